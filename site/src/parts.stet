// Small pieces that several screens draw.
import locale
import ../../src/products { Price, Product }

const currency = "USD"

pub fn money(price: Price) -> Text { locale.money(price, currency) }

// A code, spaced as it is on a label. The digits at the `marked` places stand out.
pub view Digits(code: Str, marked: [Int] = []) {
  <span class="digits">
    for place, digit in code.bytes key place {
      starts_group = if code.size == 8 { place == 4 } else { place is 1 | 7 }
      <span class.gap={starts_group} class.marked={marked.has(place)}>"{Char(digit)}"</span>
    }
  </span>
}

pub view ShelfLabel(product: Product) {
  <div class="shelf-label light">
    <div class="label-words">
      <strong>{product.name}</strong>
      <span class="price">{money(product.price)}</span>
    </div>
    <div class="label-code"><Digits code={product.code}/></div>
  </div>
}
