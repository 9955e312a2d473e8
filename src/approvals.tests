import test_tabs { css }
import server/scenarios { TestClient, anonymous, kill, start, wait }
import ./account { signed_in }
import ./employees { edit_employee }
import ./flags { approving, day, deciding, flag_for }
import ./imports { employee_id, import_file }
import ./main { play }
import ./people { address_of, invited }
import ./records { Name }
import ./reviews { sales_team, sample_review, starting }

with scenarios

// In Spring, which is then closed, Mia keeps Ann's Vault through September 30. Returns the
// administrator and Mia.
pub fn approved_team() -> (TestClient, TestClient) {
  (admin, (mia, _)) = (sales_team(), invited("mia"))
  _ = admin.send(starting("Spring"))
  mia.send(approving("2027-09-30"))
  admin.send(Server.reviews.close(1))
  (admin, mia)
}

pub fn in_force(admin: TestClient) -> List<Text> {
  admin.send(Server.approvals.list())
    .map(it => "{it.name}, {it.system}, {it.through}, {it.decided_by}")
}

pub const mias_approval = "Ann, Vault, 2027-09-30, mia"

// Stops the server until that moment, and returns the administrator, who has signed in again.
pub fn skip_to(moment: Str) -> TestClient {
  kill()
  wait((time.parse(moment) else panic("that isn't a time")) - Clock.now())
  start([])
  signed_in("admin")
}

pub fn import_ann(admin: TestClient, job_and_systems: Str) {
  import_file(admin, "name,email,department,title,systems\nAnn,ann@example.com,{job_and_systems}")
}

pub type Detour =
  | title
  | department
  | imported_title
  | system
  | imported_system
  | leaving
  | left_out

// Changes Ann in the directory, and then changes her back.
pub fn take_detour(admin: TestClient, detour: Detour) {
  id = employee_id(admin, "Ann")
  match detour {
    :title => edit_employee(admin, id, it => it.title = "Lead")
    :department => edit_employee(admin, id, it => it.department = "IT")
    :imported_title => import_ann(admin, "Sales,Lead,Mail;Vault")
    :system => edit_employee(admin, id, it => it.systems = ["Mail"])
    :imported_system => import_ann(admin, "Sales,Rep,Mail")
    :leaving => admin.send(Server.employees.set_left(id, true))
    :left_out => {
      var file = "name,email,department,title,systems\n"
      for other in admin.send(Server.employees.list()).filter(it => it.id != id) {
        file.add("{other.name},{other.email},Sales,Rep,Mail\n")
      }

      import_file(admin, file, is_everyone: true)
    }
  }

  import_ann(admin, "Sales,Rep,Mail;Vault")
}

pub type HarmlessEdit = respelled | new_address | new_manager | other_systems | mia_leaves

pub fn make_edit(admin: TestClient, harmless: HarmlessEdit) {
  (id, other_id) = (employee_id(admin, "Ann"), employee_id(admin, "Rep 1"))
  match harmless {
    :respelled => import_ann(admin, " sales,REP,Mail;vault")
    :new_address => edit_employee(admin, id, it => it.email = address_of("annie"))
    :new_manager => edit_employee(admin, id, it => it.manager_id = other_id)
    :other_systems => import_ann(admin, "Sales,Rep,Vault")
    :mia_leaves => admin.send(Server.employees.set_left(employee_id(admin, "Mia"), true))
  }
}

test "an approval is in force through its last day in UTC" {
  play(() => {
    _ = approved_team()
    admin = skip_to("2027-09-30T23:59:00Z")
    expect in_force(admin) == [mias_approval]
    wait(1m)
    expect in_force(admin).is_empty()
  })
}

test "an approval ends for good if its employee leaves, changes job or loses the system" {
  play(() => {
    (admin, _) = approved_team()
    take_detour(admin, each(Detour.all))
    expect in_force(admin).is_empty()
    expect flag_for(admin, 1).approved_through == day("2027-09-30")
  })
}

test "no other edit ends an approval" {
  play(() => {
    (admin, _) = approved_team()
    make_edit(admin, each(HarmlessEdit.all))
    expect in_force(admin) == [mias_approval]
  })
}

test "an approval ends at once if the directory has already moved on, but not if it has moved back" {
  play(() => {
    (admin, (mia, _), is_back) = (sales_team(), invited("mia"), each(false, true))
    _ = admin.send(starting("Spring"))
    import_ann(admin, each("Sales,Lead,Mail;Vault", "Sales,Rep,Mail"))
    if is_back { import_ann(admin, "Sales,Rep,Mail;Vault") }
    mia.send(approving("2027-09-30"))
    import_ann(admin, "Sales,Rep,Mail;Vault")
    expect flag_for(admin, 1).approved_through == day("2027-09-30")
    expect in_force(admin).size == if is_back { 1 } else { 0 }
  })
}

test "a later decision ends the approval of that system, and of no other" {
  play(() => {
    admin = sales_team(vault: "Vault;Zoom")
    _ = admin.send(starting("Spring"))
    admin.send(approving("2027-09-30"))
    admin.send(Server.flags.decide(1, 2, :keep, "Webinars", through: day("2027-10-31")))
    admin.send(Server.reviews.close(1))
    import_ann(admin, "Sales,Rep,Mail;VAULT;Zoom")
    _ = admin.send(starting("Summer"))
    admin.send(Server.flags.decide(2, 1, each(:keep, :withdraw), "I checked."))
    expect in_force(admin) == ["Ann, Zoom, 2027-10-31, Admin"]
  })
}

test "Approvals is refused to a manager and a visitor" with test_tabs {
  play(() => {
    (_, mia) = approved_team()
    expect mia.send(Server.approvals.list()) fails e and e.kind is :forbidden
    expect anonymous().send(Server.approvals.list()) fails e and e.kind is :signed_out
    expect not mia.open_tab("/").is_visible("Approvals")
  })
}

test "Approvals lists those in force, soonest date first and then by name" with test_tabs {
  play(() => {
    (admin, (omar, _)) = (sample_review(), invited("omar"))
    tab = invited("sam", :security).0.open_tab("/reviews")
    tab.click("Approvals")
    expect tab.is_visible("No approval is in force.")

    admin.send(deciding(4, :keep))
    for (number, through) in [(1, "2028-01-31"), (2, "2027-09-30"), (5, "2027-09-30")] {
      admin.send(Server.flags.decide(1, number, :keep, "On call", through: day(through)))
    }

    omar.send(Server.flags.decide(1, 12, :keep, "Escalations", through: day("2027-04-01")))
    tab.reload()
    expect tab.texts(css("tbody a"))
      == ["Rosa Alvarez", "Farid Azizi", "Jonas Weber", "Alex Morgan"]
    for text in ["Zendesk", "Apr 1, 2027", "Escalations", "omar (omar@example.com)"] {
      expect tab.has_text(css("tbody tr:first-child"), text)
    }
  })
}
