// The directory, which only administrators can open.
import extra/data_table { DataTable, column }
import ../../src/employees
import ./shell { Shell }

view EmployeesScreen() at "/" in Shell {
  live everyone = await Server.employees.list()
  live columns = [
    column("name", "Employee"),
    column("department", "Department", filter: true),
    column("title", "Title", filter: true),
  ]
  live table = data_table.table(@everyone, employee => employee.id, @columns, default_sort: "name")

  <title>"Employees"</title>
  <main class="flow">
    <h1>"Employees"</h1>
    <DataTable table={@table} label="Employees" empty="Nobody is listed yet."/>
  </main>
}
