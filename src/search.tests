import extra/data_table { Query }
import server/scenarios
import ./chain { gum, new_chain, send_report, soap }
import ./main { play }
import ./product_import
import ./products
import ./queues
import ./reports

test "however a code is spelled, every form takes it and every search finds it" with scenarios {
  play(() => {
    chain = new_chain()
    gap = each("", " ", "-", " - ", "\u{a0}", "\u{2011}")
    spelled = each(["0", "36000", "29145", "2"], ["00", "360", "0029", "1452"]).join(gap)
    chain.cleo.send(Server.products.add(gum, "Gum", 0.89))
    send_report(chain.ann, gum)

    chain.cleo.send(Server.products.add(spelled, "Soap", 2.50))
    row = "{gap}{spelled}{gap},Soap,2.50"
    expect chain.cleo.send(Server.product_import.add_all(row)).already_listed == 1
    send_report(chain.ann, spelled)

    query = Query { search: spelled }
    at_desk = chain.ann.send(Server.reports.list(search: spelled)).reports
    expect at_desk.map(it => it.entry.code) == [soap]
    expect chain.cleo.send(Server.queues.list(:listed, query)).rows.map(it => it.code) == [soap]
    expect chain.cleo.send(Server.products.list(query)).rows.map(it => it.code) == [soap]
  })
}

test "the longest report can be searched for whole, with its code, in any case" with scenarios {
  play(() => {
    (ann, words) = (new_chain().ann, "Crème É ß ".repeat(20))
    send_report(ann, soap, words)
    search = "0 - 036000 - 291452 {each(words, "CREME e ß")}"
    expect ann.send(Server.reports.list(search: search)).reports.size == 1
    expect ann.send(Server.reports.list(search: "{search} milk")).reports.is_empty()
    expect ann.send(Server.reports.list(search: "x".repeat(251))) fails e and e.kind is :invalid
  })
}
