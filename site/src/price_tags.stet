// A price tag shows a product's name, price and code. "Label" is kept for what a scale prints.
import ../../share/barcode { Barcode }
import ../../share/bars
import ../../share/scale { Pack }
import ../../src/products { DeskProduct, Product }
import ./parts { Digits, ProductDigits, listed_price, money }

// The product as it's listed, so a weighed item has its price per pound.
pub view ClerkTag(product: Product) {
  <Tag name={product.name} price={listed_price(product)}><ListedCode code={product.code}/></Tag>
}

// What a cashier can ring up, which for a weighed item is just the pack that they have.
pub view CashierTag(product: DeskProduct, pack: Pack?) {
  if pack is some(own) {
    <Tag name={product.name} price={money(own.price)}>
      <Bars code={own.label}/>
      <Digits code={own.label}/>
    </Tag>

    // The check digit misses a swap of two digits that differ by 5.
    <p class="compare">"Compare this price with the one printed on the pack."</p>
  } else if product.price is some(price) {
    <Tag name={product.name} price={money(price)}><ListedCode code={product.code}/></Tag>
  } else {
    <Tag name={product.name} price={none}><ListedCode code={product.code}/></Tag>
    <p>"It's sold by weight, so only a pack's own label gives a price."</p>
  }
}

view Tag(name: Str, price: Str?, children: view()) {
  <div class="price-tag light">
    <div class="tag-words">
      <strong>{name}</strong>
      if price is some(amount) { <span class="price">{amount}</span> }
    </div>
    <div class="tag-code">children()</div>
  </div>
}

// A weighed item has no bars of its own.
view ListedCode(code: Str) {
  if Barcode.of(code) is some(valid) and not scale.is_weighed(code) { <Bars code={valid}/> }
  <ProductDigits code={code}/>
}

// A scanner needs this many blank stripes on each side.
const margin = 11

view Bars(code: Barcode) {
  stripes = bars.stripes(code)
  width = stripes.size + 2 * margin

  <svg
    class="bars"
    viewBox="0 0 {width} 24"
    width={2 * width}
    shape-rendering="crispEdges"
    aria-hidden="true"
  >
    // A theme can recolor a background, but leaves a drawing alone.
    <path d="M0 0h{width}v24H0z" fill="white"/>
    for i, is_black in stripes key i {
      if is_black { <rect x={margin + i} width="1" height="24"/> }
    }
  </svg>
}
