import test_tabs { open_tab }
import server/scenarios { TestClient, anonymous, checkpoint }
import ./account { mailed_code, signed_in, whole_address }
import ./employees
import ./helpers/companies { sample_company }
import ./helpers/directory { employee_id }
import ./main { play }
import ./people
import ./reset
import ./roles { Role }

pub fn address_of(name: Str) -> Email {
  Email.read(whole_address(name)) else panic("that isn't an address")
}

// Returns someone whom the admin has invited, and their account's id.
pub fn invited(name: Str, role: Role = :manager) -> (TestClient, Text) {
  invited_at(name, name, role)
}

pub fn invited_at(address: Str, name: Str, role: Role) -> (TestClient, Text) {
  (admin, since) = (signed_in("admin"), checkpoint())
  admin.send(Server.people.invite(name, address_of(address), role))
  anonymous().send(Server.reset.set_password(mailed_code(address, since), "a-password"))
  (signed_in(address), id_of(admin, address))
}

pub fn id_of(admin: TestClient, name: Str) -> Text {
  everyone = admin.send(Server.people.list())
  copy (everyone.first_where(it => it.email == whole_address(name)) else panic("not listed")).id
}

test "an admin invites a security reviewer, demotes them, and disables them"
    with scenarios, test_tabs {
  play(() => {
    (office, since) = (signed_in("admin").open_tab("/account"), checkpoint())
    office.click("Accounts")
    office.click("Invite someone")
    office.type("Their name", "ann")
    office.type("Their email", "ann@example.com")
    office.type("Their role", "security")
    office.click("Send invitation")
    anonymous().send(Server.reset.set_password(mailed_code("ann", since), "a-password"))

    ann = signed_in("ann")
    expect ann.send(Server.account.me()).role is :security
    office.click("Change ann@example.com")
    office.click(test_tabs.role(:menuitemradio, "Manager"))
    expect ann.send(Server.account.me()).role is :manager
    office.click("Change ann@example.com")
    office.click("Disable")
    expect ann.send(Server.account.me()) fails e and e.kind is :signed_out
  })
}

test "only an administrator can invite someone, give a role or disable an account" with scenarios {
  play(() => {
    ((ann, ann_id), (_, bo_id)) = (invited("ann", :security), invited("bo"))
    expect ann.send(Server.people.invite("cy", address_of("cy"), :manager)) fails e
      and e.kind is :forbidden
    expect ann.send(Server.people.set_role(ann_id, :admin)) fails e and e.kind is :forbidden
    expect ann.send(Server.people.set_disabled(bo_id, true)) fails e and e.kind is :forbidden
  })
}

test "an invitation can be sent again or withdrawn, but only until it's accepted" with scenarios {
  play(() => {
    (admin, (ann, ann_id)) = (signed_in("admin"), invited("ann"))
    admin.send(Server.people.invite("Bo", address_of("bo"), :manager))
    admin.send(Server.people.invite("Robert", address_of("BO"), :manager))
    expect admin.send(Server.people.list()).map(it => it.name).sorted()
      == ["Admin", "Robert", "ann"]
    admin.send(Server.people.withdraw(id_of(admin, "bo")))

    // Otherwise her decisions would lose her name, or be shown under another.
    expect admin.send(Server.people.withdraw(ann_id)) fails _
    expect admin.send(Server.people.invite("Cy", address_of("ann"), :manager)) fails _
    expect admin.send(Server.people.list()).map(it => it.name).sorted() == ["Admin", "ann"]
    expect ann.send(Server.account.me()).name == "ann"
  })
}

test "an admin can disable another, even the first, but not themselves" with scenarios {
  play(() => {
    ((ann, ann_id), first) = (invited("ann", :admin), signed_in("admin"))
    ann.send(Server.people.set_disabled(id_of(ann, "admin"), true))
    expect first.send(Server.people.list()) fails e and e.kind is :signed_out
    expect ann.send(Server.people.set_disabled(ann_id, true)) fails e and e.kind is :forbidden
  })
}

test "the list points out an account that no employee matches" with scenarios, test_tabs {
  play(() => {
    (admin, _) = (sample_company(), invited("maya"))
    jobs = admin.open_tab("/people").texts(test_tabs.css("tbody td:nth-child(2)"))
    expect jobs == ["Not in the directory", "Engineering Manager, Engineering"]
  })
}

test "the list points out an account whose employee has left" with scenarios, test_tabs {
  play(() => {
    (admin, _) = (sample_company(), invited("maya"))
    admin.send(Server.employees.set_left(employee_id(admin, "Maya Okafor"), true))
    expect admin.open_tab("/people").is_visible("Has left")
  })
}
