// Small pieces that several screens draw.
import locale
import ../../share/barcode
import ../../share/scale
import ../../src/products { Product }

const currency = "USD"

pub fn money<D: Decimal>(price: D) -> Text { locale.money(price, currency) }

pub fn listed_price(product: Product) -> Text {
  money(product.price) + if scale.is_weighed(product.code) { " per pound" } else { "" }
}

pub view ProductDigits(code: Str) {
  if scale.item_title(code) is some(title) {
    <span class="digits">{title}</span>
  } else {
    <Digits code={code}/>
  }
}

// A code, spaced as it is under its bars. The digits at the `marked` places stand out.
pub view Digits(code: Str, marked: [Int] = []) {
  <span class="digits">
    for place, digit in code.bytes key place {
      starts_group = match code.size {
        8 if not barcode.is_upc_e(code) => place == 4
        12 => place is 1 | 6 | 11
        else => place is 1 | 7
      }
      <span class.gap={starts_group} class.marked={marked.has(place)}>"{Char(digit)}"</span>
    }
  </span>
}
