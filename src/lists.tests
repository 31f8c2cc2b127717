import test_tabs
import server/scenarios { anonymous }
import ./account { joined }
import ./main { play }

test "a new server has empty lists, which a visitor can't read" with scenarios, test_tabs {
  play(() => {
    expect joined("ann").open_tab("/").is_visible("No complaints are listed yet.")
    expect anonymous().send(Server.lists.all()) fails e and e.kind is :signed_out
  })
}
