// These tests break each rule in `State.rules` on purpose. The mutations never do, so nothing else
// would notice if a rule were weakened or removed.

const milk = "4006381333931"
const carton = Product { name: "Milk", price: 1.29 }

fn sample_state() -> State {
  var sample = State {}
  sample.products.insert(milk, carton)
  for id in ["north", "south"] { sample.stores.insert(id, Store { name: id }) }
  for (user_id, store_id) in [("ann", "north"), ("al", "north"), ("bo", "south")] {
    sample.workplaces.insert(user_id, store_id)
  }

  sample
}

table role_of(user_id: Str) -> Role {
  "admin" => :admin
  "cleo"  => :clerk
  else    => :cashier
}

// Returns the rule that stops `user_id` from making this edit to the sample, if any does.
fn broken_by(user_id: Str, make_edit: fn(edit State)) -> Text? {
  before = sample_state()
  var after = copy before
  var tx = saved_state.fake_tx(user_id, Moment.epoch(), role_of(user_id).rank())
  make_edit(edit after)
  saved_state.run_rules(before, after, edit tx)
  tx.broken_rule.map(rule => "{rule.text()}")
}

test "only head office can set someone else's name" {
  expect broken_by(each("ann", "cleo"), db => db.names.put("ann", "Ann")) is none
  expect broken_by("bo", db => db.names.put("ann", "Ann")) is not none
}

test "only clerks change the product list" {
  rule = "only clerks change the product list"
  expect broken_by("cleo", db => db.products.put("96385074", carton)) is none
  expect broken_by("ann", db => db.products.put("96385074", carton)) == rule
  expect broken_by("ann", db => db.products.remove(milk)) == rule
}

test "a code that fails its check is never a product" {
  code = each("4006381333932", "96385075", "036000291452", "0", "")
  expect broken_by("admin", db => db.products.put(code, carton))
    == "a code that fails its check is never a product"
}

test "only admins name stores, and none is removed" {
  (rule, id) = ("only admins name stores, and none is removed", each("north", "east"))
  expect broken_by("admin", db => db.stores.put(id, Store { name: "New" })) is none
  expect broken_by("cleo", db => db.stores.put(id, Store { name: "New" })) == rule
  expect broken_by("admin", db => db.stores.remove("north")) == rule
}

test "only clerks put someone in a store" {
  rule = "only clerks put someone in a store"
  expect broken_by("cleo", db => db.workplaces.put("ann", "south")) is none
  expect broken_by("ann", db => db.workplaces.put("ann", "south")) == rule
  expect broken_by("cleo", db => db.workplaces.put("ann", "nowhere")) == rule
}
