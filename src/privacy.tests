// Each of these plays a scene twice, changing only a secret, and fails if any query or mutation
// then sends an outsider something different. They cover what privacy.stet's proofs leave out.
import calls { Edit, Seen }
import server/scenarios { Reply, TestClient, anonymous }
import server/two_worlds
import ../share/comparison { Policy }
import ./account { signed_in }
import ./details { Details }
import ./employees
import ./flags
import ./helpers/directory { edit_employee, employee_id, headings, import_file, sales_rep }
import ./helpers/reviewing { day, deciding, ending, starting }
import ./imports
import ./main { play }
import ./people { address_of, invited }
import ./reviewers
import ./reviews

with scenarios

// A review asks Mia about Ann in flag 1, and Ned about Bo in flag 2.
const company = headings + """
  Mia,mia@example.com,Sales,Rep,,
  Ned,ned@example.com,Sales,Rep,,
  Ann,ann@example.com,Sales,Rep,mia@example.com,Vault
  Bo,bo@example.com,Sales,Rep,ned@example.com,Ledger
  """

const policy = Policy { least_peers: 1 }

fn play_with_review(scene: fn()) {
  play(() => {
    admin = signed_in("admin")
    import_file(admin, company)
    _ = admin.send(starting("Spring review", policy: policy))
    scene()
  })
}

// two_worlds makes up calls of its own, but might not hit on these arguments.
pub fn pry(outsider: TestClient) {
  _ = outsider.post_call(Server.flags.one(1, 2))
  _ = outsider.post_call(deciding(2, :keep))
  _ = outsider.post_call(deciding(1, :keep, ticked: [2]))
  _ = outsider.post_call(Server.reviewers.hand_over(1, 2, Seen.of("Ned"), ""))
  _ = outsider.post_call(Server.removals.confirm(1, 2))
  _ = outsider.post_call(ending(number: 2))
  _ = outsider.post_call(Server.imports.apply(company, true, Seen.of("")))
  _ = outsider.post_call(starting("Summer review", policy: policy))
}

test "only an administrator can tell that an employee has been added" {
  set_time_limit(5m)
  two_worlds.run(play_with_review, worlds => {
    (admin, (mia, _), (sam, _)) = (signed_in("admin"), invited("mia"), invited("sam", :security))
    admin.send(deciding(2, :withdraw))                     // so that Sam has a removal to see
    admin.send(deciding(1, :keep, through: "2027-09-30"))  // and an approval to end
    newcomer = sales_rep("Cy", systems: ["Vault"], manager_id: employee_id(admin, "Mia"))
    _ = worlds.secretly(
      owner: admin,
      outsiders: [copy mia, copy sam, anonymous()],
      () => admin.post_call(Server.employees.add(newcomer)),
    )
    _ = sam.post_call(ending())
    for outsider in [mia, sam, anonymous()] { pry(outsider) }
  })
}

test "a manager can't tell that another's report has been edited, or has left" {
  set_time_limit(5m)
  two_worlds.run(play_with_review, worlds => {
    (admin, (mia, _)) = (signed_in("admin"), invited("mia"))
    id = employee_id(admin, "Bo")
    was = admin.send(Server.employees.one(id)).details
    now = Details {
      name: "Rob",
      email: address_of("rob"),
      department: "IT",
      title: "Lead",
      systems: ["Vault"],
    }

    _ = worlds.secretly(owner: admin, outsiders: [copy mia], () => {
      admin.send(Server.employees.set_left(id, true))
      admin.post_call(Server.employees.update(id, Edit.of(was, now)))
    })

    pry(mia)
  })
}

test "once their flags are settled, a manager learns nothing more of a report but their address" {
  set_time_limit(5m)
  two_worlds.run(play_with_review, worlds => {
    (admin, (ned, _)) = (signed_in("admin"), invited("ned"))
    ned.send(deciding(2, :keep))
    id = employee_id(admin, "Bo")
    was = admin.send(Server.employees.one(id)).details
    now = Details { ..sales_rep("Rob"), email: was.email }
    _ = worlds.secretly(owner: admin, outsiders: [copy ned], () => {
      admin.send(Server.employees.set_left(id, true))
      admin.post_call(Server.employees.update(id, Edit.of(was, now)))
    })

    pry(ned)
  })
}

fn start_with(admin: TestClient, bos_systems: Str, neds_systems: Str) -> Reply {
  import_file(
    admin,
    headings + """
      Bo,bo@example.com,Sales,Rep,ned@example.com,{bos_systems}
      Ned,ned@example.com,Sales,Rep,,{neds_systems}
      """,
  )
  admin.post_call(starting("Spring review", policy: policy))
}

// Everyone sees a review's total of permissions, so that's the same in both worlds. Bo's flags come
// after Ann's, since a flag's number does show how many come before it (see NOTES.md).
test "neither another manager nor the employee can tell that they've been flagged" {
  set_time_limit(5m)
  two_worlds.run(play, worlds => {
    (admin, (mia, _), (bo, _)) = (signed_in("admin"), invited("mia"), invited("bo"))
    import_file(admin, company)
    _ = worlds.secretly_either(
      owner: admin,
      outsiders: [copy mia, copy bo],
      () => start_with(admin, "Ledger;Payroll", ""),
      () => start_with(admin, "Ledger", "Ledger"),
    )
    for outsider in [mia, bo] { pry(outsider) }
  })
}

test "neither another manager nor the employee can tell that a flag has been handed over" {
  set_time_limit(5m)
  two_worlds.run(play_with_review, worlds => {
    (admin, (mia, _), (bo, _), (_, cy_id)) =
      (signed_in("admin"), invited("mia"), invited("bo"), invited("cy"))
    handing = Server.reviewers.hand_over(1, 2, Seen.of("Ned"), cy_id)
    _ = worlds.secretly(
      owner: admin,
      outsiders: [copy mia, copy bo],
      () => admin.post_call(handing),
    )
    for outsider in [mia, bo] { pry(outsider) }
  })
}

test "a manager can't tell what became of a flag that was taken from them" {
  set_time_limit(5m)
  two_worlds.run(play_with_review, worlds => {
    ((mia, mia_id), (ned, _)) = (invited("mia"), invited("ned"))
    signed_in("admin").send(Server.reviewers.hand_over(1, 2, Seen.of("Ned"), mia_id))
    _ = worlds.secretly(
      owner: mia,
      outsiders: [copy ned],
      () => mia.post_call(deciding(2, :withdraw)),
    )
    pry(ned)
  })
}

test "a manager can't tell that a removal has been confirmed, even one that they asked for" {
  set_time_limit(5m)
  two_worlds.run(play_with_review, worlds => {
    (admin, (ned, _)) = (signed_in("admin"), invited("ned"))
    ned.send(deciding(2, :withdraw))
    confirming = Server.removals.confirm(1, 2)
    _ = worlds.secretly(owner: admin, outsiders: [copy ned], () => admin.post_call(confirming))
    pry(ned)
  })
}

test "a manager who is carried another's approval can't tell who gave it, or why" {
  set_time_limit(5m)
  two_worlds.run(play_with_review, worlds => {
    (admin, (mia, _), (ned, _)) = (signed_in("admin"), invited("mia"), invited("ned"))
    mia_id = employee_id(admin, "Mia")
    edit_employee(admin, employee_id(admin, "Bo"), it => it.manager_id = mia_id)
    carry_over = Server.reviews.start("Summer review", day("2027-03-15"), policy)
    _ = worlds.secretly_either(
      owner: admin,
      outsiders: [copy mia],
      () => {
        _ = ned.post_call(deciding(2, :keep, reason: "On call", through: "2027-09-30"))
        admin.send(Server.reviews.close(1))
        admin.post_call(carry_over)
      },
      () => {
        _ = admin.post_call(deciding(2, :keep, reason: "Audits", through: "2027-09-30"))
        admin.send(Server.reviews.close(1))
        admin.post_call(carry_over)
      },
    )
    expect mia.send(Server.flags.one(2, 2)).flag.status is :carried
    pry(mia)
  })
}

test "a manager can't tell that an approval has been ended, unless their flag carried it over" {
  set_time_limit(5m)
  two_worlds.run(play_with_review, worlds => {
    (admin, (mia, _), (ned, _)) = (signed_in("admin"), invited("mia"), invited("ned"))
    _ = ned.post_call(deciding(2, :keep, reason: "On call", through: "2027-09-30"))
    _ = worlds.secretly(
      owner: admin,
      outsiders: [copy mia, copy ned],
      () => admin.post_call(ending(number: 2)),
    )
    for outsider in [mia, ned] { pry(outsider) }
  })
}

test "a manager can't tell what becomes of another's flag that's like one of their own" {
  set_time_limit(5m)
  two_worlds.run(play, worlds => {
    (admin, (mia, _)) = (signed_in("admin"), invited("mia"))
    import_file(admin, company.replace("Ledger", "Vault"))
    _ = admin.send(starting("Spring review", policy: Policy { least_peers: 1, rare_percent: 50 }))
    expect admin.send(Server.flags.one(1, 1)).alike.map(it => it.name) == ["Bo"]
    id = employee_id(admin, "Bo")
    _ = worlds.secretly(owner: admin, outsiders: [copy mia], () => {
      admin.send(Server.employees.set_left(id, true))
      admin.post_call(deciding(2, :withdraw))
    })

    _ = mia.post_call(Server.flags.one(1, 1))
    pry(mia)
  })
}

test "a line tells a manager nothing of an earlier decision that they weren't asked for" {
  set_time_limit(5m)
  two_worlds.run(play, worlds => {
    (admin, (mia, _), (ned, _)) = (signed_in("admin"), invited("mia"), invited("ned"))
    (file, half) = (company.replace("Ledger", "Vault"), Policy { least_peers: 1, rare_percent: 50 })
    import_file(admin, file)
    _ = admin.send(starting("Spring review", policy: half))
    _ = worlds.secretly(
      owner: ned,
      outsiders: [copy mia],
      () => ned.post_call(deciding(2, :withdraw, reason: "Misused it")),
    )
    admin.send(Server.reviews.close(1))
    import_file(admin, file.replace("Rep,ned@", "Rep,mia@"))
    _ = admin.send(starting("Summer review", policy: half))
    expect mia.send(Server.flags.one(2, 1)).alike.map(it => it.name) == ["Bo"]
    pry(mia)
  })
}
