// The dialogs that add, import and change products.
import calls
import editing { Draft }
import widgets/dialog
import widgets/toasts
import ../../share/barcode
import ../../share/scale
import ../../src/product_import { Summary }
import ../../src/products { Details, Product }
import ./layout { Field }
import ./parts { Digits }
import ./wording { price_title }

pub view NewProductDialog(on.close) {
  var typed = ""

  <dialog.Dialog aria-label="New product" on.close={on.close()}>
    <form
      on.submit={
        // allow(unchecked-edit): This only adds a product, and its fields start empty.
        await Server.products.add(form)
        toasts.show("It's on the list.", kind: :success)
        on.close()
      }
    >
      <h2>"New product"</h2>
      <Field
        label="Barcode digits"
        name="code"
        inputmode="numeric"
        autocomplete="off"
        required
        on.input={@typed = value}
      />
      <NameAndPriceFields is_weighed={barcode.read(@typed) is some(code) and scale.is_label(code)}/>
      <footer>
        <button type="button" on.click={on.close()}>"Cancel"</button>
        <button class="primary">"Add to the list"</button>
      </footer>
    </form>
  </dialog.Dialog>
}

pub view NameAndPriceFields(is_weighed: Bool) {
  <div class="name-and-price">
    <Field label="Product name" name="name" autocomplete="off" required/>
    <Field
      label={price_title(is_weighed)}
      name="price"
      inputmode="decimal"
      autocomplete="off"
      required
    />
  </div>
}

pub view ImportDialog(on.close) {
  <dialog.Dialog aria-label="Import products" on.close={on.close()}>
    <form
      on.submit={
        summary = await Server.product_import.add_all(form)
        toasts.show(describe(summary), kind: :success)
        on.close()
      }
    >
      <h2>"Import products"</h2>
      <p class="muted">
        "Paste three columns from a spreadsheet or a CSV file: barcode, name and price. "
        "For a weighed item, give any one of its labels, and its price per pound. "
        "Products that are already listed stay as they are."
      </p>
      <div>
        <textarea
          name="rows"
          aria-label="Rows"
          placeholder="5012345678900,Oat milk 1 L,2.29"
          required
        ></textarea>
      </div>
      <footer>
        <button type="button" on.click={on.close()}>"Cancel"</button>
        <button class="primary">"Import these"</button>
      </footer>
    </form>
  </dialog.Dialog>
}

fn describe(summary: Summary) -> Text {
  added = "Added {summary.added.with_noun("product", "products")}"
  if summary.already_listed == 0 { return "{added}." }
  "{added}, and left {summary.already_listed} that the list already had."
}

pub view ProductEditor(product: Product, on.close) {
  live decision = calls.deciding_on(product)
  var draft = Draft.of(Details { name: product.name, price: product.price })

  <dialog.Dialog aria-label="Edit a product" on.close={on.close()}>
    <form
      edits={edit @draft}
      key={product.code}
      on.submit={
        await Server.products.update(product.code, form)
        on.close()
      }
    >
      <h2>"Edit " <Digits code={product.code}/></h2>
      <div class="name-and-price">
        <Field label="Product name" value={edit @draft.name} required/>
        <Field
          label={price_title(scale.is_weighed(product.code))}
          value={edit @draft.price}
          inputmode="decimal"
          required
        />
      </div>
      <footer>
        <button
          type="button"
          class="ghost danger apart"
          on.click={
            question = "Remove {product.name} from the list?"
            if await dialog.confirm(question, accept: "Remove it", is_destructive: true) {
              await Server.products.remove(@decision.seen)
              await on.close()
            }
          }
        >
          "Remove"
        </button>
        <button type="button" on.click={on.close()}>"Cancel"</button>
        <button class="primary">"Save"</button>
      </footer>
    </form>
  </dialog.Dialog>
}
