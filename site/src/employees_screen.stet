// The directory, which only administrators can open.
import icons { Icon }
import extra/data_table { column }
import ../../src/employees { ListedEmployee }
import ./layout { TwoLines }
import ./name_filter { NameFilter }
import ./name_table { NameTable }
import ./shell { Shell }

view EmployeesScreen() at "/employees" in Shell {
  live everyone = await Server.employees.list()
  live leaver_count = @everyone.count(employee => employee.has_left)
  var shows_leavers = false
  live shown = @everyone.filter(employee => @shows_leavers or not employee.has_left)
  live departments = NameFilter(:department, @shown.map(employee => employee.department))
  live titles = NameFilter(:title, @shown.map(employee => employee.title))
  live columns = [
    column("name", "Employee", also_shows: ["email"]),
    column("department", "Department"),
    column("title", "Job title"),
    column("systems", "Systems", sortable: false, cell_class: "wrap"),
  ]

  <title>"Employees"</title>
  <main class="flow">
    <header>
      <hgroup>
        <h1>"Employees"</h1>
        <p>
          "{(@everyone.size - @leaver_count).with_noun("person", "people")}, and the systems that they can use."
        </p>
      </hgroup>
      <a class="button" href="/employees/import"><Icon name={icons.upload}/>"Import"</a>
      <a class="button primary" href="/employees/new"><Icon name={icons.plus}/>"Add an employee"</a>
    </header>
    <NameTable
      rows={@shown}
      id_of={employee => employee.id}
      columns={@columns}
      by_name={[@departments, @titles]}
      default_sort="name"
      label="All employees"
      empty="Nobody is listed yet."
    >
      view cell(employee, field) {
        match field {
          "name" => <EmployeeLink employee={employee}/>
          "department" => "{employee.department}"
          "title" => "{employee.title}"
          else => <span class="muted">{list_of(employee.systems)}</span>
        }
      }
      view filters() {
        if @leaver_count > 0 {
          <label>
            <input type="checkbox" checked={edit @shows_leavers}/>"Show {@leaver_count} who left"
          </label>
        }
      }
    </NameTable>
    if @everyone.is_empty() {
      <p class="alert">
        <span>
          "Just looking? "
          <a href="/employees/import">"Import the sample company"</a>
          " to try a review."
        </span>
      </p>
    }
  </main>
}

fn list_of(systems: [Text]) -> Text {
  systems.join(if systems.any(system => system.has(',')) { "; " } else { ", " })
}

view EmployeeLink(employee: ListedEmployee) {
  <TwoLines detail={employee.email}>
    <a class="row-link" href="/employees/{employee.id}">{employee.name}</a>
    if employee.has_left { " " <span class="badge">"Left"</span> }
  </TwoLines>
}
