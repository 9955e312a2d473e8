import test_tabs
import server/scenarios { anonymous }
import ./account { signed_in }
import ./main { play }
import ./people { invited }

with scenarios

test "the directory starts empty, and only an administrator can read it" with test_tabs {
  play(() => {
    expect signed_in("admin").open_tab("/").is_visible("Nobody is listed yet.")
    (other, _) = invited("ann", each(:manager, :security))
    expect other.send(Server.employees.list()) fails e and e.kind is :forbidden
    expect anonymous().send(Server.employees.list()) fails e and e.kind is :signed_out
  })
}
