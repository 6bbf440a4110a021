import test_tabs { css }
import extra/data_table { Query }
import server/scenarios { TestClient, wait }
import ./chain { gum, ham, ham_1205, ham_310, ham_749, new_chain, pens, send_report, soap }
import ./main { play }
import ./product_import
import ./products
import ./queues { Queue }
import ./reports

test "however a code is spelled, every form takes it and every search finds it" with scenarios {
  play(() => {
    chain = new_chain()
    gap = each("", " ", "-", " - ", "\u{a0}", "\u{2011}")
    spelled = each(["0", "36000", "29145", "2"], ["00", "360", "0029", "1452"]).join(gap)
    chain.cleo.send(Server.products.add(gum, "Gum", 0.89))
    send_report(chain.ann, gum)

    chain.cleo.send(Server.products.add(spelled, "Soap", 2.50))
    row = "{gap}{spelled}{gap},Soap,2.50"
    expect chain.cleo.send(Server.product_import.add_all(row)).already_listed == 1
    send_report(chain.ann, spelled)

    query = Query { search: spelled }
    at_desk = chain.ann.send(Server.reports.list(search: spelled)).reports
    expect at_desk.map(it => it.entry.code) == [soap]
    expect chain.cleo.send(Server.queues.list(:listed, query)).rows.map(it => it.code) == [soap]
    expect chain.cleo.send(Server.products.list(query)).rows.map(it => it.code) == [soap]
  })
}

test "the longest report can be searched for whole, with its code, in any case" with scenarios {
  play(() => {
    (ann, words) = (new_chain().ann, "Crème É ß ".repeat(20))
    send_report(ann, soap, words)
    search = "0 - 036000 - 291452 {each(words, "CREME e ß")}"
    expect ann.send(Server.reports.list(search: search)).reports.size == 1
    expect ann.send(Server.reports.list(search: "{search} milk")).reports.is_empty()
    expect ann.send(Server.reports.list(search: "x".repeat(251))) fails e and e.kind is :invalid
  })
}

test "any whole label finds its item's product, cases and reports, and no others" with scenarios {
  play(() => {
    chain = new_chain()
    for code in [ham_749, ham_310, "254321004258", "212345007995"] { send_report(chain.ann, code) }
    send_report(chain.bo, ham_1205)
    _ = chain.cleo.send(
      Server.product_import.add_all("{ham},Ham item,8.99\n254321008805,Brie,12.99")
    )

    spellings = [
      "212345016206", "0212345016206", "2-12345-01620-6", "0 212345 016206", "item 2 12345 01620 6",
      "2 12345 01602 2",
      "2 1 2 3 4 5 0 1 6 2 0 6", ham, ham_1205,
    ]
    for search in spellings {
      query = Query { search }
      expect chain.cleo.send(Server.products.list(query)).rows.map(it => it.code) == [ham]
      expect chain.cleo.send(Server.queues.list(:answered, query)).rows.map(it => it.code) == [ham]
      at_desk = chain.ann.send(Server.reports.list(search: search)).reports
      expect at_desk.map(it => it.entry.code) == [ham_310, ham_749]
    }

    for search in ["212345016207", "21234501620", "2123456007497", "212345016206 brie"] {
      expect chain.cleo.send(Server.products.list(Query { search })).total == 0
      expect chain.ann.send(Server.reports.list(search: search)).reports.is_empty()
    }
  })
}

fn words_found(clerk: TestClient, queue: Queue, search: Str) -> List<Text> {
  clerk.send(Server.queues.list(queue, Query { search })).rows.map(it => it.words)
}

test "a weighed item's case is found by its name, which no other case has" with scenarios {
  play(() => {
    chain = new_chain()
    send_report(chain.ann, "233333016206", "Mince")
    send_report(chain.ann, pens, "Pens")
    for search in ["Item 33333", "item 33333", "Item 33333 mince", "Item"] {
      expect words_found(chain.cleo, :missing, search) == ["Mince"]
    }

    for search in ["Item 44444", "Item 40063"] {
      expect words_found(chain.cleo, :missing, search).is_empty()
    }

    chain.cleo.send(Server.products.add("233333016206", "Beef", 5.00))
    expect words_found(chain.cleo, :answered, "Item 33333") == ["Mince"]
  })
}

test "each queue finds each case by what its row calls it" with scenarios, test_tabs {
  set_time_limit(2m)
  play(() => {
    chain = new_chain()
    valid = [ham_749, "254321000007", "2123456007497", "04963406", soap, gum]
    for code in valid { send_report(chain.ann, code, "First") }
    for code in valid { chain.cleo.send(Server.products.add(code, "Thing", 1.00)) }
    for code in valid[..] + ["233333016206", pens, "212345007995", "04963400"] {
      send_report(chain.ann, code, "Second")
    }

    for queue in Queue.all {
      tab = chain.cleo.open_tab("/cases?queue={queue.name}")
      (names, words) = (tab.texts(css("tbody .digits")), tab.texts(css("tbody a")))
      expect names.size >= 2
      for row, name in names {
        for search in [Text(name), name.upper_ascii(), "{words[row]} {name.lower_ascii()}"] {
          tab.type("Search by words or digits", search)
          wait(1s)
          expect tab.texts(css("tbody .digits")) == [name]
        }
      }
    }
  })
}

test "a code can be searched for as it was typed, and pasted with no-break spaces"
    with scenarios, test_tabs {
  play(() => {
    ann = new_chain().ann
    typed = each("5-012345-678900", "5\u{a0}012345\u{a0}678900")
    send_report(ann, typed, "Oat milk")
    tab = ann.open_tab("/desk")
    tab.type("Search reports", typed)
    wait(1s)
    expect tab.texts(css(".reports h3")) == ["Oat milk"]
  })
}
