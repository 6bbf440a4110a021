// Small pieces that several screens draw.
import locale
import ../../share/barcode { Barcode }
import ../../share/bars
import ../../src/products { Price, Product }

const currency = "USD"

pub fn money(price: Price) -> Text { locale.money(price, currency) }

// A code, spaced as it is on a label. The digits at the `marked` places stand out.
pub view Digits(code: Str, marked: [Int] = []) {
  <span class="digits">
    for place, digit in code.bytes key place {
      starts_group = if code.size == 8 and not barcode.is_upc_e(code) {
        place == 4
      } else {
        place is 1 | 7
      }
      <span class.gap={starts_group} class.marked={marked.has(place)}>"{Char(digit)}"</span>
    }
  </span>
}

pub view ShelfLabel(product: Product) {
  <div class="shelf-label light">
    <div class="label-words">
      <strong>{product.name}</strong>
      <span class="price">{money(product.price)}</span>
    </div>
    <div class="label-code">
      if Barcode.of(product.code) is some(code) { <Bars code={code}/> }
      <Digits code={product.code}/>
    </div>
  </div>
}

// A scanner needs this many blank stripes on each side.
const margin = 11

view Bars(code: Barcode) {
  stripes = bars.stripes(code)
  width = stripes.size + 2 * margin

  <svg
    class="bars"
    viewBox="0 0 {width} 24"
    width={2 * width}
    shape-rendering="crispEdges"
    aria-hidden="true"
  >
    for i, is_black in stripes key i {
      if is_black { <rect x={margin + i} width="1" height="24"/> }
    }
  </svg>
}
