import test_tabs { css }
import server/scenarios { TestClient }
import ./account { signed_in }
import ./employees
import ./flags
import ./helpers/browsing { names }
import ./helpers/companies { spring }
import ./helpers/directory {
  edit_employee, employee_id, headings, headings_without_manager, import_file, sales_rep,
}
import ./helpers/reviewing { review_again, starting }
import ./main { play }
import ./people { address_of, invited }

with scenarios

const first_file = headings + """
  Ann,ann@example.com,Sales,Rep,mia@example.com,Mail;Vault
  Bo,bo@example.com,Sales,Rep,mia@example.com,Mail
  Mia,mia@example.com,Sales,Lead,,Mail
  """

const second_file = headings + """
  Ann,ann@example.com,Sales,Lead,cy@example.com,mail;Ledger
  Cy,cy@example.com,Sales,Director,,Mail
  Mia,mia@example.com,Sales,Lead,,Mail
  """

const three_unchanged = Preview { digest: digest_of([]), unchanged: 3 }

test "a second file updates, adds and removes people as its preview says" {
  play(() => {
    admin = signed_in("admin")
    import_file(admin, first_file)
    expect admin.send(Server.imports.preview(first_file, true)) == three_unchanged
    expect admin.send(Server.imports.preview(second_file, false)).changes.size == 2
    shown = admin.send(Server.imports.preview(second_file, true))
    expect shown.unchanged == 1
    expect shown.changes.map(it => "{it.name} {it.kind.name}: {it.summary}") == [
      "Ann changed: Rep → Lead · Gains Ledger · Loses Vault · Now reports to cy@example.com",
      "Cy added: Director, Sales · 1 system",
      "Bo left: Not in the file",
    ]

    import_file(admin, second_file, is_everyone: true)
    expect admin.send(Server.imports.preview(second_file, true)) == three_unchanged
    expect admin.send(Server.employees.one(employee_id(admin, "Ann"))).manager == "Cy"
    expect admin.send(Server.employees.one(employee_id(admin, "Bo"))).has_left
    import_file(admin, first_file)
    expect not admin.send(Server.employees.one(employee_id(admin, "Bo"))).has_left
  })
}

test "a file with no column for managers leaves them as they are" {
  play(() => {
    admin = signed_in("admin")
    import_file(admin, first_file)
    import_file(admin, headings_without_manager + "Ann,ann@example.com,Sales,Rep,Mail")
    expect admin.send(Server.employees.one(employee_id(admin, "Ann"))).manager == "Mia"
  })
}

test "headings may be in Turkish capitals, and “Manager email” isn't read as the manager" {
  play(() => {
    (admin, _) = spring()
    file = """
      NAME,EMAİL,DEPARTMENT,TİTLE,Manager email,SYSTEMS
      Ann,ann@example.com,Sales,Rep,di@example.com,Mail;Vault
      Eve,eve@example.com,Sales,Rep,mia@example.com,Mail;Zoom
      """
    found = admin.send(Server.flags.list(review_again(admin, "Summer", file: file)))
    expect found
        .filter(it => it.name == "Ann" or it.name == "Eve")
        .map(it => "{it.name} {it.system} {it.holders}/{it.peers} {it.asked}")
      == ["Eve Zoom 0/16 Security team", "Ann Vault 2/16 Mia"]
  })
}

test "a comma in a system's name doesn't hide the only payroll administrator" {
  play(() => {
    var file = headings + "Mia,mia@example.com,Sales,Rep,,Mail\n"
    file.add("Ann,ann@example.com,Sales,Rep,mia@example.com,\"Payroll, admin\"\n")
    for number in 1..=6 {
      file.add("Rep,rep{number}@example.com,Sales,Rep,,\"Mail;Payroll, read only;Wiki, admin\"\n")
    }

    admin = signed_in("admin")
    import_file(admin, file)
    found = admin.send(Server.flags.list(admin.send(starting("Spring"))))
    expect found.map(it => "{it.name}: {it.system}: {it.holders} of {it.peers}")
      == ["Ann: Payroll, admin: 0 of 7"]
  })
}

test "one bad row keeps the whole file out" {
  play(() => {
    admin = signed_in("admin")
    manager = each("cy@example.com", "nobody@example.com", "mia")
    file = "{first_file}\nCy,cy@example.com,Sales,Rep,{manager},Mail"
    expect import_file(admin, file) fails e and e.message.starts_with("Line 5: ")
    expect admin.send(Server.employees.list()).is_empty()
  })
}

test "someone who was added after the preview isn't marked as having left" {
  play(() => {
    admin = signed_in("admin")
    shown = admin.send(Server.imports.preview(first_file, true))
    _ = admin.send(Server.employees.add(sales_rep("Di")))
    expect admin.send(Server.imports.apply(first_file, true, Seen.of(shown.digest))) fails e
      and e.message == "The directory has changed. Check the preview again."
  })
}

test "a system that was taken away after the preview isn't brought back" {
  play(() => {
    admin = signed_in("admin")
    import_file(admin, first_file)
    shown = admin.send(Server.imports.preview(second_file, false))
    edit_employee(admin, employee_id(admin, "Ann"), ann => ann.systems = ["Vault"])
    expect admin.send(Server.imports.apply(second_file, false, Seen.of(shown.digest))) fails e
      and e.message == "The directory has changed. Check the preview again."
  })
}

test "a file with someone's former address doesn't list them a second time" {
  play(() => {
    admin = signed_in("admin")
    import_file(admin, first_file)
    edit_employee(admin, employee_id(admin, "Bo"), bo => bo.email = address_of("robert"))
    expect import_file(admin, first_file) fails e
      and e.message.starts_with("Line 3: that address has been changed to robert@example.com.")
    _ = admin.send(Server.employees.add(sales_rep("Bo")))
    import_file(admin, first_file)
  })
}

test "an import disables those who have left, and is refused if that includes its sender" {
  play(() => {
    (admin, (bo, _), (mia, _)) = (signed_in("admin"), invited("bo", :admin), invited("mia"))
    import_file(admin, first_file)
    expect import_file(bo, second_file, is_everyone: true) fails e
      and e.message == "You can't mark yourself as having left."
    expect admin.send(Server.imports.preview(first_file, true)) == three_unchanged

    import_file(admin, second_file, is_everyone: true)
    expect bo.send(Server.account.me()) fails e and e.kind is :signed_out
    expect mia.send(Server.account.me()).name == "mia"
  })
}

test "only an administrator can import" {
  play(() => {
    shown = signed_in("admin").send(Server.imports.preview(first_file, false))
    (ann, _) = invited("ann", :security)
    expect ann.send(Server.imports.preview(first_file, false)) fails e and e.kind is :forbidden
    expect ann.send(Server.imports.apply(first_file, false, Seen.of(shown.digest))) fails e
      and e.kind is :forbidden
  })
}

// ## Through the page

test "a dropped file's problems are listed, and a good one's changes are counted" with test_tabs {
  play(() => {
    admin = signed_in("admin")
    import_file(admin, first_file)
    tab = admin.open_tab("/employees/import")
    expect tab.has_text(
      css("main"),
      "If any systems cell has a semicolon, commas are part of the names",
    )
    tab.add_file("bad.csv", "text/csv", headings + "Di,di,Sales,Rep,,")
    tab.drop_files(css(".drop-zone"), ["bad.csv"])
    expect tab.texts(css("main li")) == ["Line 2: “di” isn't an email address."]

    tab.click("Choose another file")
    tab.add_file("good.csv", "text/csv", second_file + "\nDi,di@example.com,Sales,Rep,,")
    tab.drop_files(css(".drop-zone"), ["good.csv"])
    expect tab.texts(css(".stats dd")) == ["2", "1", "0", "1"]
    tab.click(css("main > label input"))
    expect tab.texts(css(".stats dd")) == ["2", "1", "1", "1"]
    tab.click("Apply 4 changes")
    expect names(tab) == ["Ann", "Cy", "Di", "Mia"]
  })
}

test "an administrator can load the sample company" with test_tabs {
  play(() => {
    tab = signed_in("admin").open_tab("/employees/import")
    tab.click("Preview a sample company")
    tab.click("Apply 47 changes")
    expect tab.is_visible("47 people, and the systems that they can use.")
  })
}
