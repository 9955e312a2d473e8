// The directory, which only administrators can open.
import fields
import icons { Icon }
import extra/data_table { DataTable, column }
import ../../src/employees { ListedEmployee }
import ./layout { TwoLines }
import ./name_filter { NameFilter }
import ./shell { Shell }

data Row { employee: ListedEmployee, department_key: Text, title_key: Text }

Row is fields.Fields

view EmployeesScreen() at "/employees" in Shell {
  live everyone = await Server.employees.list()
  live leaver_count = @everyone.count(employee => employee.has_left)
  var shows_leavers = false
  live shown = @everyone.filter(employee => @shows_leavers or not employee.has_left)
  live departments = NameFilter(@shown.map(employee => employee.department))
  live titles = NameFilter(@shown.map(employee => employee.title))
  live rows = @shown.map(employee => Row {
    employee,
    department_key: @departments.key(employee.department),
    title_key: @titles.key(employee.title),
  })

  live columns = [
    column("employee.name", "Employee", also_shows: ["employee.email"]),
    @departments.column("department_key", "Department", "employee.department"),
    @titles.column("title_key", "Job title", "employee.title"),
    column("employee.systems", "Systems", sortable: false, cell_class: "wrap"),
  ]
  live table =
    data_table.table(@rows, row => row.employee.id, @columns, default_sort: "employee.name")

  <title>"Employees"</title>
  <main class="flow">
    <header>
      <hgroup>
        <h1>"Employees"</h1>
        <p>
          "{(@everyone.size - @leaver_count).with_noun("person", "people")}, and the systems that they can use."
        </p>
      </hgroup>
      <a class="button" href="/employees/import"><Icon name={icons.upload}/>"Import"</a>
      <a class="button primary" href="/employees/new"><Icon name={icons.plus}/>"Add an employee"</a>
    </header>
    <DataTable table={@table} label="All employees" empty="Nobody is listed yet.">
      view cell(row, field) {
        employee = row.employee
        match field {
          "employee.name" => <EmployeeLink employee={employee}/>
          "department_key" => "{employee.department}"
          "title_key" => "{employee.title}"
          else => <span class="muted">{list_of(employee.systems)}</span>
        }
      }
      view filters() {
        if @leaver_count > 0 {
          <label>
            <input type="checkbox" checked={edit @shows_leavers}/>"Show {@leaver_count} who left"
          </label>
        }
      }
    </DataTable>
    if @everyone.is_empty() {
      <p class="alert">
        <span>
          "Just looking? "
          <a href="/employees/import">"Import the sample company"</a>
          " to try a review."
        </span>
      </p>
    }
  </main>
}

fn list_of(systems: [Text]) -> Text {
  systems.join(if systems.any(system => system.has(',')) { "; " } else { ", " })
}

view EmployeeLink(employee: ListedEmployee) {
  <TwoLines detail={employee.email}>
    <a class="row-link" href="/employees/{employee.id}">{employee.name}</a>
    if employee.has_left { " " <span class="badge">"Left"</span> }
  </TwoLines>
}
