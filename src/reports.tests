import server/scenarios { anonymous, kill, start }
import ./account { joined, signed_in }
import ./chain { gum, milk, new_chain, reports_of, seen_report, send_report, soap }
import ./main { play }
import ./people { invited }

with scenarios

test "a cashier sees their store's reports, newest first, and no other store's" {
  play(() => {
    chain = new_chain()
    send_report(chain.ann, milk, "Milk")
    send_report(chain.bo, milk, "Blue carton")
    send_report(chain.al, gum, "Gum")
    north = reports_of(chain.ann).map(it => "{it.entry.number} {it.entry.words} {it.cashier}")
    expect north == ["2 Gum al", "1 Milk ann"]
    expect reports_of(chain.bo).map(it => "{it.entry.number} {it.entry.words}") == ["1 Blue carton"]
    expect chain.ann.send(Server.reports.list(search: "blue")).reports.is_empty()
  })
}

test "nobody without a store can make or read reports" {
  play(() => {
    send_report(new_chain().ann, milk)
    for outsider in [joined("mal"), signed_in("admin")] {
      expect outsider.send(Server.reports.add(milk, "Milk")) fails e and e.kind is :forbidden
      expect outsider.send(Server.reports.list()) fails e and e.kind is :forbidden
    }

    expect anonymous().send(Server.reports.list()) fails e and e.kind is :signed_out
  })
}

test "a cashier who moves leaves their reports behind" {
  play(() => {
    chain = new_chain()
    (di, di_id) = invited("di", store_id: chain.north_id)
    send_report(di, milk)
    seen = seen_report(di)
    chain.cleo.send(Server.people.set_store(di_id, chain.south_id))
    expect reports_of(di).is_empty()
    expect di.send(Server.reports.withdraw(seen)) fails e and e.kind is :not_found
    expect reports_of(chain.ann).size == 1
  })
}

test "a wrong length is refused, and so is a cashier's second report of a waiting code" {
  play(() => {
    chain = new_chain()
    expect send_report(chain.ann, "50123456789") fails e and e.message == barcode.wrong_length
    send_report(chain.ann, soap)
    expect send_report(chain.ann, "036000291452") fails e and e.message.contains("already reported")
    send_report(chain.al, soap)
  })
}

test "only its cashier can withdraw a report, and its number isn't used again" {
  play(() => {
    chain = new_chain()
    send_report(chain.ann, milk)
    expect reports_of(chain.ann)[0].may_withdraw and not reports_of(chain.al)[0].may_withdraw
    withdrawal = Server.reports.withdraw(seen_report(chain.ann))
    expect chain.al.send(withdrawal) fails e and e.kind is :forbidden
    expect chain.bo.send(withdrawal) fails e and e.kind is :not_found

    chain.ann.send(withdrawal)
    send_report(chain.ann, milk)
    expect chain.ann.send(withdrawal) fails e and e.kind is :not_found
    expect reports_of(chain.ann).map(it => it.entry.number) == [2]
  })
}

test "a report is saved once, even if it's sent again after the server is killed" {
  play(() => {
    ann = new_chain().ann
    same_call = ann.with_header("idempotency-key", "first")
    send_report(same_call, milk)
    kill()
    start([])
    send_report(same_call, milk)
    expect reports_of(ann).size == 1
  })
}
