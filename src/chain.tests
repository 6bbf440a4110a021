// The supermarket chain that the scenes are set in.
import extra/data_table { Query }
import server/scenarios { TestClient }
import ./products { Product }

// These all pass their check digits.
pub const milk = "5012345678900"
pub const pens = "4006381333931"
pub const soap = "0036000291452"
pub const gum = "96385074"

pub fn listed(clerk: TestClient) -> List<Product> {
  clerk.send(Server.products.list(Query {})).rows
}
