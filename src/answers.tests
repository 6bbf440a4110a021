import calls { Edit }
import tasks
import server/scenarios
import ./account { signed_in }
import ./chain {
  answer_first, answers_to, cases_in, first_case, gum, listed, milk, mistyped_milk, new_chain, pens,
  remove_first_product, reports_of, seen_case, seen_report, send_report,
}
import ./main { play }
import ./products { Details }
import ./reports

with scenarios

test "adding a product, from its case or from the list, answers that case's reports and no others" {
  play(() => {
    chain = new_chain()
    for cashier in [copy chain.ann, copy chain.al, copy chain.bo] { send_report(cashier, milk) }
    send_report(chain.bo, gum)
    seen = seen_case(chain.cleo, :missing)
    chain.cleo.send(
      each(Server.answers.add_product(seen, "Milk", 1.29), Server.products.add(milk, "Milk", 1.29))
    )
    expect answers_to(chain.ann) == ["Milk", "Milk"]
    expect answers_to(chain.bo) == ["waiting", "Milk"]
    expect cases_in(chain.cleo, :missing).map(it => Text(it.code)) == [gum]
  })
}

test "a slip waits for a clerk, who can't add it or confirm just any product" {
  play(() => {
    chain = new_chain()
    chain.cleo.send(Server.products.add(milk, "Milk", 1.29))
    chain.cleo.send(Server.products.add(pens, "Pens", 4.00))
    send_report(chain.ann, mistyped_milk)
    seen = seen_case(chain.cleo, :slips)
    expect chain.cleo.send(Server.answers.add_product(seen, "Milk", 1.29)) fails e
      and e.message.contains("fails its check digit")
    for outcome in [
      Outcome.matched(pens),
      Outcome.matched("5012345687902"),
      Outcome.added,
      Outcome.already_listed,
    ] {
      expect chain.cleo.send(Server.answers.give(seen, outcome)) fails e and e.kind is :invalid
    }

    confirmation = Server.answers.give(seen, :matched(milk))
    expect chain.ann.send(confirmation) fails e and e.kind is :forbidden
    expect answers_to(chain.ann) == ["waiting"]
    chain.cleo.send(confirmation)
    expect answers_to(chain.ann) == ["Milk"] and listed(chain.cleo).size == 2
  })
}

test "of two clerks who answer at once, one succeeds, and every store gets that answer" {
  play(() => {
    chain = new_chain()
    send_report(chain.ann, milk)
    send_report(chain.bo, milk)
    clerks = [copy chain.cleo, signed_in("admin")]
    seen = seen_case(chain.cleo, :missing)
    simulate(only: [], () => {
      replies = tasks.map_index(
        2,
        i => clerks[i].post_call(Server.answers.give(seen, :not_sold, note: "{i}")),
      )
      winner = replies.find_where(reply => reply.status() == 200) else panic("both were refused")
      expect replies[1 - winner].contains("has already answered this case")
      expect reports_of(chain.ann)[0].answer?.note == "{winner}"
      expect reports_of(chain.bo)[0].answer?.note == "{winner}"
    })
  })
}

test "a report that races an answer is never answered unseen" {
  play(() => {
    chain = new_chain()
    send_report(chain.ann, milk)
    answering = Server.answers.give(seen_case(chain.cleo, :missing), :not_sold)
    clerks_turn = each(0, 1)
    simulate(only: [], () => {
      replies = tasks.map_index(2, i => {
        if i == clerks_turn {
          chain.cleo.post_call(answering)
        } else {
          chain.bo.post_call(Server.reports.add(milk, "Milk"))
        }
      })

      still_open = if replies[clerks_turn].status() == 200 { 1 } else { 2 }
      expect answers_to(chain.bo) == ["waiting"]
      expect cases_in(chain.cleo, :missing).map(it => it.reports) == [still_open]
    })
  })
}

test "an answered report can't be withdrawn, and a later report opens a new case" {
  play(() => {
    chain = new_chain()
    send_report(chain.ann, milk)
    withdrawal = Server.reports.withdraw(seen_report(chain.ann))
    answer_first(chain.cleo, :missing, :not_sold)
    expect chain.ann.send(withdrawal) fails e and e.message.contains("already answered")

    send_report(chain.ann, milk)
    expect answers_to(chain.ann) == ["waiting", "no product"]
    reopened = first_case(chain.cleo, :missing)
    expect reopened.reports.size == 1 and reopened.other_answer?.outcome == Outcome.not_sold
  })
}

test "an answer follows its product's price, and outlasts the product" {
  play(() => {
    chain = new_chain()
    send_report(chain.ann, milk)
    chain.cleo.send(Server.products.add(milk, "Milk", 12.90))
    correction =
      Edit.of(Details { name: "Milk", price: 12.90 }, Details { name: "Milk", price: 1.29 })
    _ = chain.cleo.send(Server.products.update(milk, correction))
    expect reports_of(chain.ann)[0].answer?.product?.price == 1.29
    remove_first_product(chain.cleo)
    expect answers_to(chain.ann) == ["no product"]
  })
}

test "a case is answered whole and once, even if the server crashes or its disk fails" {
  set_time_limit(2m)
  play(() => {
    chain = new_chain()
    send_report(chain.ann, milk)
    send_report(chain.bo, milk)
    adding = Server.answers.add_product(seen_case(chain.cleo, :missing), "Milk", 1.29)
    same_call = chain.cleo.with_header("idempotency-key", "answer")
    _ = simulate(() => same_call.post_call(adding))
    expected = if listed(chain.cleo).is_empty() { "waiting" } else { "Milk" }
    expect answers_to(chain.ann) == [expected] and answers_to(chain.bo) == [expected]

    same_call.send(adding)
    expect answers_to(chain.ann) == ["Milk"] and answers_to(chain.bo) == ["Milk"]
  })
}
