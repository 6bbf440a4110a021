// The rules about people, stores and the product list. `State.rules` holds every change to each.
import server/saved_state { Tx }
import ./roles { Role }
import ./state { State, store_name_key }

// This is true of admins too.
pub fn is_by_clerk(tx: Tx) -> Bool { tx.role >= Role.clerk.rank() }

pub fn only_admins_name_stores(before: State, after: State, edit tx: Tx) {
  holds = after.stores.all_changes(before.stores, (_, old_store, new_store) => {
    new_store is some(saved) and (old_store?.name == saved.name or tx.role >= Role.admin.rank())
  })

  kept = tx.keeps_rule("only admins name stores, and none is removed", holds)
  proved require kept
}

pub fn only_clerks_place_people(before: State, after: State, edit tx: Tx) {
  holds = after.workplaces.all_changes(before.workplaces, (_, _, store_id) => {
    is_by_clerk(tx) and (if store_id is some(id) { after.stores.has(id) } else { true })
  })

  kept = tx.keeps_rule("only clerks put someone in a store", holds)
  proved require kept
}

pub fn only_clerks_change_products(before: State, after: State, edit tx: Tx) {
  holds = after.products.all_changes(before.products, (_, _, _) => is_by_clerk(tx))
  kept = tx.keeps_rule("only clerks change the product list", holds)
  proved require kept
}

pub fn only_clerks_name_others(before: State, after: State, edit tx: Tx) {
  only_own_name = after.names.all_changes(before.names, (id, _, _) => id == tx.user_id)
  tx.guard_rule("only head office can set someone else's name", only_own_name or is_by_clerk(tx))
}

pub fn store_names_look_different(before: State, after: State, edit tx: Tx) {
  holds = after.stores.all_new_values(
    before.stores,
    saved => saved.name,
    name => after.stores.count_by(it => it.name, store_name_key(name)) <= 1,
  )

  tx.guard_rule("no two stores' names look alike", holds)
}

// No screen shows a clerk's store, and a demotion would let them back into it.
pub fn only_cashiers_have_stores(before: State, after: State, edit tx: Tx) {
  none_placed = after.workplaces.all_changes(before.workplaces, (id, _, store_id) => {
    store_id is none or (tx.members.get(id)?.role else 0) < Role.clerk.rank()
  })

  none_promoted =
    tx.members.new_roles().all(it => it.role < Role.clerk.rank() or not after.workplaces.has(it.id))
  tx.guard_rule("only cashiers have a store", none_placed and none_promoted)
}
