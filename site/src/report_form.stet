// The form where a cashier types a code, learns what's known about it, and reports it.
import icons { Icon }
import widgets/toasts
import ../../share/barcode { Code }
import ../../share/scale
import ../../src/lookup
import ../../src/reports
import ./answer_card { NoteAndClerk, OutcomeBadge }
import ./close_matches { CloseMatches }
import ./layout { Field }
import ./price_tags { CashierTag }
import ./wording { advice }

pub view ReportForm() {
  var typed = ""
  live digits = barcode.without_gaps(@typed)
  var has_paused = true

  // Every 13-digit code has 8 and then 12 digits on the way, so those wait for a pause in the
  // typing.
  live finished_code = if @digits?.size == 13 or @has_paused {
    barcode.read_as_typed(@typed)
  } else {
    none
  }

  action note_typing(text: Text) {
    restart if running

    @typed = text
    @has_paused = false
    await sleep(900ms)
    @has_paused = true
  }

  <form
    class="card"
    aria-label="New report"
    on.submit={
      // allow(unchecked-edit): This only adds a report, and its fields start empty.
      number = await Server.reports.add(form)
      form.reset()
      @typed = ""
      toasts.show("Report {number} is with head office.", kind: :success)
      Window.focus("digits")
    }
  >
    <h1>"What wouldn't scan?"</h1>
    <Field
      label="Digits under the bars"
      id="digits"
      name="digits"
      class="code-field"
      inputmode="numeric"
      autocomplete="off"
      required
      autofocus
      on.input={note_typing(value)}
    />
    <div class="stack findings" role="status">
      if @finished_code is some(code) and @digits is some(digits) {
        <Findings code={code} digits_typed={digits.size}/>
      } else {
        <p class="muted">{progress(@digits)}</p>
      }
    </div>
    <Field
      label="What is it?"
      name="words"
      placeholder="Brand, name and size"
      autocomplete="off"
      required
    />
    <button class="primary"><Icon name={icons.send}/>"Send to head office"</button>
  </form>
}

fn progress(typed_digits: Str?) -> Text {
  digits = typed_digits else return "A barcode has only digits."
  if digits.is_empty() {
    return "Type all 8, 12 or 13, including the small ones at each end."
  }

  "That's {digits.size.with_noun("digit", "digits")}. A barcode has 8, 12 or 13."
}

view Findings(code: Code, digits_typed: Int) {
  live findings = Server.lookup.find(code)

  // The page tests the check digit itself, so this shows without waiting for the server.
  if not barcode.passes_check(code) {
    <Verdict class="warning" title="These digits don't add up">
      <p>"If that's the whole code, there's a typing slip in it. Compare it with the pack."</p>
    </Verdict>
  }

  found = @findings else return

  if found.product is some(product) {
    <Verdict class="success" title="This is on the price list">
      <p>"If your register still won't take it, send a report."</p>
    </Verdict>
    <CashierTag product={product} pack={found.pack}/>
  } else if found.notice is some(answer) {
    <Verdict class="danger" title="We don't sell this">
      <p>{advice(:not_sold, :unlisted)}</p>
      <NoteAndClerk answer={answer}/>
    </Verdict>
  } else if barcode.passes_check(code) {
    <Verdict title="This isn't on the price list">
      <p>"The digits add up, so the product may be missing."</p>
    </Verdict>
  }
  if found.product is none and not found.hints.is_empty() {
    <CloseMatches hints={found.hints} digits_typed={digits_typed}/>
  }
  if found.earlier is some(earlier) {
    subject = if scale.is_label(code) { "item" } else { "code" }
    <div class="row">
      <p>"{earlier.cashier} reported this {subject} as “{earlier.entry.words}”."</p>
      <OutcomeBadge answer={earlier.answer}/>
    </div>
  }
}

view Verdict(title: Str, children: view(), ...div) {
  <div class="alert" ...><div><strong>{title}</strong>children()</div></div>
}
