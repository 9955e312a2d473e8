import calls { Seen }
import server/scenarios { TestClient }
import ./account { signed_in }
import ./employees { edit_employee }
import ./flags { deciding }
import ./imports { employee_id, import_file }
import ./main { play }
import ./people { invited }
import ./reviewers
import ./reviews { starting }

with scenarios

const header = "name,email,department,title,manager,systems\n"

const named_staff = header + """
  Mia,mia@example.com,Sales,Lead,,Mail
  Ann,ann@example.com,Sales,Rep,mia@example.com,Mail;Vault
  Bo,bo@example.com,Sales,Rep,mia@example.com,Mail;Vault;Wiki
  Cy,cy@example.com,Sales,REP,mia@example.com,Mail;vault
  Di,di@example.com,Sales,Analyst,mia@example.com,Mail;Vault
  """

// Starts Spring, in which flag 1 is Bo's Wiki, and flags 2 to 5 are Ann's, Bo's, Cy's and Di's
// Vault. Returns the administrator and Mia.
fn spring(more_rows: Str = "") -> (TestClient, TestClient) {
  var file = "{named_staff}\n{more_rows}"
  for number in 1..=13 {
    file.add("Rep {number},rep{number}@example.com,Sales,Rep,mia@example.com,Mail\n")
  }

  spring_of(file)
}

fn spring_of(file: Str) -> (TestClient, TestClient) {
  (admin, (mia, _)) = (signed_in("admin"), invited("mia"))
  import_file(admin, file)
  _ = admin.send(starting("Spring"))
  (admin, mia)
}

// Mia has 600 Reps, and flags 1 to 102 are on the Vault of P001 to P102.
fn large_spring() -> (TestClient, TestClient) {
  var file = header + "Mia,mia@example.com,Sales,Lead,,Mail\n"
  for number in 1..=600 {
    (name, vault) = ("P{number.zero_pad(3)}", if number <= 102 { "Vault" } else { "" })
    file.add("{name},p{number}@example.com,Sales,Rep,mia@example.com,Mail;{vault}\n")
  }

  spring_of(file)
}

fn names_on(reader: TestClient, number: Int) -> List<Text> {
  reader.send(Server.flags.one(1, number)).alike.map(it => it.name)
}

fn hand_to_ned(admin: TestClient, number: Int) -> TestClient {
  (ned, ned_id) = invited("ned")
  admin.send(Server.reviewers.hand_over(1, number, Seen.of("Mia"), ned_id))
  ned
}

// ## The list

test "a flag lists the others with its job and system, however those are spelled" {
  play(() => {
    (_, mia) = spring()
    expect mia.send(Server.flags.list(1)).map(it => "{it.name} {it.system} {it.holders}/{it.peers}")
      == ["Bo Wiki 0/15", "Ann Vault 2/15", "Bo Vault 2/15", "Cy vault 2/15", "Di Vault 3/17"]
    expect [1, 2, 3, 4, 5].map(number => names_on(mia, number).join(" "))
      == ["", "Bo Cy", "Ann Cy", "Ann Bo", ""]
  })
}

test "the same title in another department is another job" {
  play(() => {
    (admin, _) = spring(more_rows: "Abe,abe@example.com,IT,Rep,mia@example.com,Mail;Wiki\n")
    wikis = admin.send(Server.flags.list(1)).filter(it => it.system == "Wiki")
    expect wikis.size == 2 and wikis.all(it => names_on(admin, it.number).is_empty())
  })
}

test "only a waiting flag has a list, or is in one" {
  play(() => {
    (admin, mia) = spring()
    mia.send(deciding(3, each(:keep, :withdraw)))
    expect names_on(mia, 2) == ["Cy"] and names_on(mia, 3).is_empty()
    admin.send(Server.reviews.close(1))
    expect names_on(mia, 2).is_empty()
  })
}

test "nobody is offered their own access, or a flag that they may not see" {
  play(() => {
    (admin, mia) = spring()
    (bo, _) = invited(each("bo", "bo+2"), :admin)
    expect names_on(bo, 2) == ["Cy"] and names_on(bo, 3).is_empty()
    ned = hand_to_ned(admin, 4)
    expect names_on(mia, 2) == ["Bo"] and names_on(ned, 4).is_empty()
    expect names_on(admin, 2) == ["Bo", "Cy"]
  })
}

test "a line says what its own flag's page does of its employee" {
  play(() => {
    (admin, mia) = spring()
    admin.send(Server.employees.set_left(employee_id(admin, "Bo"), true))
    edit_employee(admin, employee_id(admin, "Cy"), it => it.systems = ["Mail"])
    expect mia.send(Server.flags.one(1, 2)).alike.map(it => it.news else "") == [
      "Bo has left the company since this review started.",
      "The directory no longer lists vault for Cy.",
    ]
  })
}

test "a list has the first 100 that the reviewer could decide" {
  play(() => {
    (admin, mia) = large_spring()
    expect names_on(mia, 1) == List.filled_by(100, i => "P{(i + 2).zero_pad(3)}")
    expect names_on(mia, 102) == List.filled_by(100, i => "P{(i + 1).zero_pad(3)}")
    if each(true, false) { mia.send(deciding(2, :keep)) } else { _ = hand_to_ned(admin, 2) }
    expect names_on(mia, 1) == List.filled_by(100, i => "P{(i + 3).zero_pad(3)}")
  })
}
