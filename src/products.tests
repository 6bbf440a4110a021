import test_tabs
import server/scenarios { anonymous }
import ./account { joined, signed_in }
import ./main { play }

with scenarios

test "the list starts empty, and only head office can read it" with test_tabs {
  play(() => {
    expect signed_in("admin").open_tab("/products").is_visible("No products are listed yet.")
    expect joined("ann").send(Server.products.list(Query {})) fails e and e.kind is :forbidden
    expect anonymous().send(Server.products.list(Query {})) fails e and e.kind is :signed_out
  })
}
