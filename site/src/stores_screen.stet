// The chain's stores.
import editing { Draft }
import icons { Icon }
import extra/data_table
import widgets/dialog
import ../../src/account
import ../../src/stores { StoreFigures }
import ./layout { Field, Shell }

view StoresScreen() at "/stores" in Shell {
  live all_stores = await Server.stores.figures()
  live me = await Server.account.me()
  live columns = [
    data_table.column("name", "Store"),
    data_table.column("reports", "Reports"),
    data_table.column("waiting", "Still waiting"),
    data_table.column("mistyped", "Failed the check digit"),
    data_table.actions_column("Rename"),
  ]
  live table = data_table.table(@all_stores, store => store.id, @columns, default_sort: "name")
  var opened_id: Text? = none

  <title>"Stores"</title>
  <header>
    <hgroup><h1>"Stores"</h1><p>"What each store has reported so far."</p></hgroup>
    if @me.is_admin { <NewStoreForm/> }
  </header>
  <data_table.Table table={@table} label="Stores" empty="An admin hasn't added any stores yet.">
    view cell(store, field) {
      if field != "actions" {
        "{@table.cell_text(store, field)}"
      } else if @me.is_admin {
        <button
          class="ghost icon small"
          aria-label="Rename {store.name}"
          on.click={@opened_id = store.id}
        >
          <Icon name={icons.pencil}/>
        </button>
      }
    }
  </data_table.Table>
  <data_table.Footer table={@table}/>
  if @all_stores.first_where(store => store.id == @opened_id) is some(opened) {
    <StoreEditor store={opened} on.close={@opened_id = none}/>
  }
}

view NewStoreForm() {
  <form
    class="row"
    on.submit={
      _ = await Server.stores.add(form)
      form.reset()
    }
  >
    <div><input name="name" aria-label="New store" placeholder="New store's name" required/></div>
    <button class="primary">"Add store"</button>
  </form>
}

view StoreEditor(store: StoreFigures, on.close) {
  var draft = Draft.of(store.name)

  <dialog.Dialog aria-label="Rename a store" on.close={on.close()}>
    <form
      edits={edit @draft}
      key={store.id}
      on.submit={
        await Server.stores.rename(store.id, form)
        on.close()
      }
    >
      <Field label="Store name" value={edit @draft} required/>
      <footer>
        <button type="button" on.click={on.close()}>"Cancel"</button>
        <button class="primary">"Save"</button>
      </footer>
    </form>
  </dialog.Dialog>
}
