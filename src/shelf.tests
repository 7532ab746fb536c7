import test_tabs
import server/scenarios { anonymous }
import ./account { joined }
import ./main { play }

test "a new lab's shelf is empty, and a visitor can't see it" with scenarios, test_tabs {
  play(() => {
    expect joined("ann").open_tab("/").is_visible("Nothing on the shelf yet")
    expect anonymous().send(Server.shelf.list()) fails e and e.kind is :signed_out
  })
}
