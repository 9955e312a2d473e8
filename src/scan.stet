// Turns the directory into the flags that a review would raise.
import extra/text_order
import ../share/comparison { Comparison, Policy }
import ./outliers { Outlier }
import ./peers { Census, Colleague }
import ./records { Employee, Finding, Flag, key_of }

pub data Scan { headcount: Int, permission_count: Int, flags: List<Flag> }

pub fn Scan.new(directory: Map<Text, Employee>, policy: Policy) -> Scan {
  staff = current_staff(directory)
  flags = outliers.find(census_of(staff), policy).map(outlier => {
    (id, employee) = staff[outlier.position]
    Flag { finding: finding(id, employee, outlier), asked: whom_to_ask(directory, employee) }
  })

  Scan {
    headcount: staff.size,
    permission_count: staff.sum(((_, employee)) => employee.systems.size),
    flags,
  }
}

// Compares each of one employee's systems, in order. Someone who has left has no peers.
pub fn compare_all(
  directory: Map<Text, Employee>,
  employee_id: Str,
  policy: Policy,
) -> List<Comparison> {
  staff = current_staff(directory)
  position = staff.find_where(((id, _)) => id == employee_id) else return []
  census = census_of(staff)
  staff[position].1.systems.map(
    system => census.compare(position, key_of(system), policy.least_peers)
  )
}

// They're in order of name, which settles ties between flags.
fn current_staff(directory: Map<Text, Employee>) -> List<(Text, Employee)> {
  var staff = List<(Text, Employee)>()
  for id, employee in directory {
    if not employee.has_left { staff.push((id, employee)) }
  }

  text_order.sort_by(edit staff, ((_, employee)) => employee.name)
  staff
}

fn census_of(staff: [(Text, Employee)]) -> Census {
  Census(staff.map(((_, employee)) => Colleague(employee)))
}

fn finding(employee_id: Str, employee: Employee, outlier: Outlier) -> Finding {
  Finding {
    employee_id,
    name: employee.name,
    department: employee.department,
    title: employee.title,
    system: employee.systems.first_where(it => key_of(it) == outlier.system)
      else panic("an outlier is a system that they hold"),
    comparison: outlier.comparison,
  }
}

fn whom_to_ask(directory: Map<Text, Employee>, employee: Employee) -> Text? {
  claim if result is some(address) { not employee.answers_to(address) }

  manager = try directory.get(try employee.manager_id)
  if manager.has_left or employee.answers_to(manager.email) { none } else { manager.email }
}
