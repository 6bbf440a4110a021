// Small pieces that several screens draw.
import locale
import ../../share/barcode { Barcode }
import ../../share/bars
import ../../share/scale { Pack }
import ../../src/products { DeskProduct, Product }

const currency = "USD"

pub fn money<D: Decimal>(price: D) -> Text { locale.money(price, currency) }

pub fn listed_price(product: Product) -> Text {
  money(product.price) + if scale.is_label(product.code) { " per pound" } else { "" }
}

pub view ProductDigits(code: Str) {
  if scale.item_title(code) is some(title) {
    <span class="digits">{title}</span>
  } else {
    <Digits code={code}/>
  }
}

// A code, spaced as it is on a label. The digits at the `marked` places stand out.
pub view Digits(code: Str, marked: [Int] = []) {
  <span class="digits">
    for place, digit in code.bytes key place {
      starts_group = match code.size {
        8 if not barcode.is_upc_e(code) => place == 4
        12 => place is 1 | 6 | 11
        else => place is 1 | 7
      }
      <span class.gap={starts_group} class.marked={marked.has(place)}>"{Char(digit)}"</span>
    }
  </span>
}

pub view ShelfLabel(product: Product) {
  <ProductLabel code={product.code} name={product.name} price={listed_price(product)}/>
}

// What a cashier can ring up.
pub view RegisterLabel(product: DeskProduct, pack: Pack?) {
  if pack is some(own) {
    <Label name={product.name} price={money(own.price)}>
      <Bars code={own.label}/>
      <Digits code={own.label}/>
    </Label>

    // The check digit misses a swap of two digits that differ by 5.
    <p class="compare">"Compare this price with the one printed on the pack."</p>
  } else if product.price is some(price) {
    <ProductLabel code={product.code} name={product.name} price={money(price)}/>
  } else {
    <ProductLabel code={product.code} name={product.name} price={none}/>
    <p>"It's sold by weight, so only a pack's own label gives a price."</p>
  }
}

// A weighed item has no bars of its own.
view ProductLabel(code: Str, name: Str, price: Str?) {
  <Label name={name} price={price}>
    if Barcode.of(code) is some(valid) and not scale.is_label(code) { <Bars code={valid}/> }
    <ProductDigits code={code}/>
  </Label>
}

view Label(name: Str, price: Str?, children: view()) {
  <div class="shelf-label light">
    <div class="label-words">
      <strong>{name}</strong>
      if price is some(amount) { <span class="price">{amount}</span> }
    </div>
    <div class="label-code">children()</div>
  </div>
}

// A scanner needs this many blank stripes on each side.
const margin = 11

view Bars(code: Barcode) {
  stripes = bars.stripes(code)
  width = stripes.size + 2 * margin

  <svg
    class="bars"
    viewBox="0 0 {width} 24"
    width={2 * width}
    shape-rendering="crispEdges"
    aria-hidden="true"
  >
    // A theme can recolor a background, but leaves a drawing alone.
    <path d="M0 0h{width}v24H0z" fill="white"/>
    for i, is_black in stripes key i {
      if is_black { <rect x={margin + i} width="1" height="24"/> }
    }
  </svg>
}
