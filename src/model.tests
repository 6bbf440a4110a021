// Takes generated steps on the real server and on a plain model of NOTES.md, and compares what each
// accepts and shows. The model uses none of the server's code, not even its check digit.
import calls { Seen }
import random
import server/scenarios { TestClient, kill, start, wait }
import ../share/barcode
import ./answers
import ./case_rows { Outcome }
import ./cases
import ./chain { Chain, cases_in, listed, new_chain }
import ./lookup
import ./main { play }
import ./product_import
import ./products
import ./queues { Queue }
import ./reports { Entry, Showing }

table Item       | code: Str       | other_spelling: Str | is_valid: Bool {
  soap           | "0036000291452" | "0 36000 29145 2"   | true
  mistyped_soap  | "0036000291453" | "036000-291453"     | false
  pens           | "4006381333931" | " 4 006381 333931"  | true
  swapped_pens   | "4006831333931" | "4-006831-333931"   | true
  cola           | "0049000006346" | "04963406"          | true
  near_cola      | "0049634000086" | "0 496348 6"        | true
  mistyped_cola  | "04963436"      | "0496-3436"         | false
  gum            | "96385074"      | "0000096385074"     | true
  mistyped_gum   | "0000096385075" | "000096385075"      | false
  tea            | "0720001004509" | "720001004509"      | true
  roast          | "0270001000006" | "2 70001 00000 6"   | true
  roast_450      | "0270001004509" | "270001004509"      | true
  roast_975      | "0270001009757" | "2-70001-00975-7"   | true
  mistyped_roast | "0270001004500" | "270001004500"      | false
}

// The roast is weighed, and two of its labels are for packs.
table pack_cents(item: Item) -> Int? {
  :roast_450 => 450
  :roast_975 => 975
  else       => none
}

fn product_of(item: Item) -> Item {
  if pack_cents(item) is none { item } else { :roast }
}

// The items on a shelf are each one slip from the others.
const shelves: List<List<Item>> = [
  [:soap, :mistyped_soap],
  [:pens, :swapped_pens],
  [:cola, :near_cola, :mistyped_cola],
  [:gum, :mistyped_gum],
  [:tea, :roast_450],
  [:mistyped_roast, :roast_450],
  [:roast],
  [:roast_975],
]

fn is_close(item: Item, product: Item) -> Bool {
  product != product_of(item)
    and shelves.any(it => it.has(item) and it.any(other => product_of(other) == product))
}

fn Model.close_matches(self, id: Int) -> List<Item> {
  @listed.filter(product => @reports.all(it => it.case != id or is_close(it.item, product)))
}

table Cashier | store: Int {
  ann         | 0
  al          | 0
  bo          | 1
  wes         | 2
}

data ModelCase { item: Item, outcome: Outcome? = none, answered_at: Int = 0 }
data ModelReport { cashier: Cashier, number: Int, case: Int, item: Item }

// Cases are keyed by the step that opened them.
type Model {
  now: Int = 0,
  listed: List<Item> = [],
  cases: Map<Int, ModelCase> = Map(),
  reports: List<ModelReport> = [],
  last_numbers: List<Int> = [0, 0, 0],
}

fn Model.open_case(self, item: Item) -> Int? {
  @cases.keys().first_where(id => @cases[id].item == item and @cases[id].outcome is none)
}

// Each of these steps returns whether it's accepted.
fn Model.report(edit self, cashier: Cashier, item: Item) -> Bool {
  own = @reports.filter(it => it.cashier == cashier and it.item == item)
  if own.any(it => @cases[it.case].outcome is none) { return false }
  case = (if item.is_valid { @open_case(product_of(item)) } else { none }) else @now
  @cases[case] = ModelCase { item: product_of(item) }
  @last_numbers[cashier.store] += 1
  @reports.push(ModelReport { cashier, number: @last_numbers[cashier.store], case, item })
  true
}

fn Model.withdraw(edit self, cashier: Cashier, report: ModelReport) -> Bool {
  if report.cashier != cashier or @cases[report.case].outcome is not none { return false }
  @reports.retain(it => it != report)
  if @reports.all(it => it.case != report.case) { _ = @cases.swap_remove(report.case) }
  true
}

fn Model.add_product(edit self, typed: Item) -> Bool {
  item = product_of(typed)
  if not item.is_valid or @listed.has(item) { return false }
  @listed.push(item)
  if @open_case(item) is some(id) {
    @cases[id] = ModelCase { item, outcome: :added, answered_at: @now }
  }

  true
}

fn Model.answer(edit self, id: Int, outcome: Outcome) -> Bool {
  item = @cases[id].item
  if @cases[id].outcome is not none { return false }
  fits = match outcome {
    :added => return @add_product(item)
    :matched(code) => @close_matches(id).any(it => it.code == code)
    :already_listed => @listed.has(item)
    :not_sold => not @listed.has(item)
    :check_again => true
  }

  if fits { @cases[id] = ModelCase { item, outcome, answered_at: @now } }
  fits
}

fn Model.queue_of(self, id: Int) -> Queue {
  case = @cases[id]
  if case.outcome is not none { return :answered }
  if @listed.has(case.item) { :listed } else if case.item.is_valid { :missing } else { :slips }
}

fn Model.store_count(self, id: Int) -> Int {
  [0, 1, 2].count(store => @reports.any(it => it.case == id and it.cashier.store == store))
}

fn Model.report_count(self, id: Int) -> Int { @reports.count(it => it.case == id) }

fn Model.ids_in(self, queue: Queue) -> List<Int> {
  ids = @cases.keys().filter(id => @queue_of(id) == queue)
  if queue is :answered { return ids.sorted_by(id => (-@cases[id].answered_at, -id)) }
  ids.sorted_by(id => (-@store_count(id), -@report_count(id), id))
}

fn Model.cents_shown(self, report: ModelReport) -> Int? {
  shows_item = @cases[report.case].outcome is some(:added | :already_listed | :not_sold)
  if shows_item and @listed.has(product_of(report.item)) { pack_cents(report.item) } else { none }
}

// Returns the step at which the answer in the notice was given, if the cashier gets one.
fn Model.notice(self, cashier: Cashier, item: Item) -> Int? {
  if not item.is_valid or @listed.has(product_of(item)) { return none }
  own = @reports.filter(it => it.cashier.store == cashier.store).map(it => @cases[it.case])
  answered = own.filter(it => it.item == product_of(item) and it.outcome is not none)
  latest = try answered.max_by(it => it.answered_at)
  if latest.outcome is some(:not_sold) { latest.answered_at } else { none }
}

fn client(chain: Chain, cashier: Cashier) -> TestClient {
  match cashier {
    :ann => chain.ann
    :al => chain.al
    :bo => chain.bo
    :wes => chain.wes
  }
}

table Action | odds: Int {
  report     | 10
  withdraw   | 3
  answer     | 4
  add        | 1
  paste      | 1
  remove     | 1
}

fn take_step(chain: Chain, items: [Item], edit model: Model, edit rng: random.Rng) {
  action = pick(edit rng, Action.all.flat_map(it => List.filled(Size(it.odds), it)))
  (cashier, item) = (pick(edit rng, Cashier.all), pick(edit rng, items))
  typed = if rng.below(2) == 0 { item.code } else { item.other_spelling }
  match action {
    :report => {
      reply = client(chain, cashier).post_call(Server.reports.add(typed, "An item"))
      expect is_accepted(reply) == model.report(cashier, item)
    }
    :withdraw => {
      at_store = model.reports.filter(it => it.cashier.store == cashier.store)
      if at_store.is_empty() { return }
      report = pick(edit rng, at_store)
      entry = Entry { number: report.number, code: report.item.code, words: "An item" }

      reply = client(chain, cashier).post_call(Server.reports.withdraw(Seen.of(entry)))
      expect is_accepted(reply) == model.withdraw(cashier, report)
    }
    :answer => if model.cases.size > 0 {
      outcomes: List<Outcome> = [
        :added,
        :already_listed,
        :not_sold,
        :check_again,
        :matched(items[0].code),
        :matched(item.code),
      ]
      id = pick(edit rng, model.cases.keys())
      answer(chain, edit model, id, pick(edit rng, outcomes))
    }
    :add => {
      reply = chain.cleo.post_call(Server.products.add(typed, "A product", 1.00))
      expect is_accepted(reply) == model.add_product(item)
    }
    :paste => {
      rows = "{typed},A product,1.00\n{Item.pens.code},A product,1.00"
      is_good = item.is_valid and item != :pens
      expect is_accepted(chain.cleo.post_call(Server.product_import.add_all(rows))) == is_good
      if is_good { _ = (model.add_product(item), model.add_product(:pens)) }
    }
    :remove => {
      for product in listed(chain.cleo) {
        if product.code == item.code { chain.cleo.send(Server.products.remove(Seen.of(product))) }
      }

      model.listed.retain(it => it != item)
    }
  }
}

fn answer(chain: Chain, edit model: Model, id: Int, outcome: Outcome) {
  queue = model.queue_of(id)
  place = model.ids_in(queue).find(id) else panic("a case is in its own queue")
  seen = Seen.of(chain.cleo.send(Server.cases.get(cases_in(chain.cleo, queue)[place].id)).evidence)
  reply = chain.cleo.post_call(
    if outcome is :added {
      Server.answers.add_product(seen, "A product", 1.00)
    } else {
      Server.answers.give(seen, outcome, note: "{model.now}")
    }
  )
  expect is_accepted(reply) == model.answer(id, outcome)
}

fn pick<T: Copy>(edit rng: random.Rng, choices: [T]) -> T { choices[rng.below(choices.size)] }

// A 500 would mean that a mutation had left it to a rule to refuse the step.
fn is_accepted(reply: scenarios.Reply) -> Bool {
  expect reply.status() < 500
  reply.status() == 200
}

fn compare_queues(chain: Chain, model: Model) {
  expect chain.cleo.send(Server.queues.counts()) == Queue.all.map(it => Int(model.ids_in(it).size))
  for queue in Queue.all {
    (rows, ids) = (cases_in(chain.cleo, queue), model.ids_in(queue))
    expect rows.size == ids.size
    for place, row in rows {
      (id, case) = (ids[place], model.cases[ids[place]])
      expect row.code == case.item.code and row.answer?.outcome == case.outcome
      expect row.stores == model.store_count(id) and row.reports == model.report_count(id)
      expect row.suggested.size == model.close_matches(id).size
    }
  }
}

fn compare_desk(chain: Chain, model: Model, cashier: Cashier, showing: Showing) {
  var expected = model.reports.reversed().filter(it => it.cashier.store == cashier.store)
  if showing is not :everything {
    expected.retain(it => (model.cases[it.case].outcome is none) == (showing is :waiting))
    expected.sort_by(it => -model.cases[it.case].answered_at)
  }

  var shown = List<(Int, Outcome?, Int?)>()
  page_count = (expected.size + 9) / 10
  for page in 1..=max(page_count, 1) {
    found = client(chain, cashier).send(Server.reports.list(showing: showing, page: page))
    expect found.page_count == page_count
    shown += found.reports.map(
      it => (it.entry.number, copy it.answer?.outcome, it.pack?.price.units)
    )
  }

  expect shown
    == expected.map(it => (it.number, copy model.cases[it.case].outcome, model.cents_shown(it)))
}

// Each answer's note is its step, which tells it from any other.
fn compare_notice(chain: Chain, model: Model, cashier: Cashier, item: Item) {
  code = barcode.read_as_typed(item.other_spelling) else panic("it has 8, 12 or 13 digits")
  found = client(chain, cashier).send(Server.lookup.find(code))
  expect found.notice?.note == model.notice(cashier, item).map(step => "{step}")
}

test "the server accepts and shows just what a plain model does" (seed: u64) with scenarios {
  set_time_limit(5m)
  play(() => {
    chain = new_chain()

    // A run has only a few items, so that its steps often meet.
    items = each(shelves[..2], shelves[2..4], shelves[4..]).flatten()
    var model = Model {}, rng = random.new(seed)
    for step in 1..=80 {
      model.now = step
      take_step(chain, items, edit model, edit rng)
      wait(1s)
      if step == 50 {
        kill()
        start([])
      }

      if step % 5 != 0 { continue }
      compare_queues(chain, model)
      for cashier in [Cashier.al, :bo, :wes] {
        for showing in Showing.all { compare_desk(chain, model, cashier, showing) }
        for item in items { compare_notice(chain, model, cashier, item) }
      }
    }
  })
}
