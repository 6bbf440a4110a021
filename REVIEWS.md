# Reviews

## 2027-01-08, at 54a2929
**I found no bug.**

### What I tried
- **The rules, on the built server.** I compared 12,000 random reports, answers, lookups and changes to the list with a model of my own, killing the server three times. The codes were UPC-Es, padded EAN-8s, scale labels and slips of each. Every product, pack price, suggestion and notice agreed.
- **Strangers and races.** Visitors and cashiers calling clerks' routes, a clerk inviting a pending admin again, and 200 races of two answers and a new report.
- **Imports and prices.** Quotes, line breaks, a byte order mark, headings, and prices such as `1,29` and `1.299`. Each was read correctly or refused. A first line that looks like a heading was skipped, as NOTES.md says.
- **Size.** 3,000 packs in one case, 30,000 other reports, and an import that answered 10,000 cases. The slowest call that I timed took 0.3 s, and a restart 0.5 s.
- **The page.** Changing the code while offline, a reload, a slow send, a case's choices changing under a clerk, a product replaced while it was being edited, and a cashier moved or disabled with the notice on screen.

### For the owner to decide
README.md or NOTES.md names each of these, so none is a bug. I saw each, and each could hurt someone. The worst is first.

1. **A scale with another layout gets a wrong price, with bars.** With Ham listed as `212345007495`, type `212345307496`, as from a scale that prints a second check digit before a four-digit price of $7.49. The desk shows Ham at $307.49. It does ask the cashier to compare that with the pack. Check every store's scales.
2. **A slip that lands on another listed code gets that product, with no warning.** List Cola as `04963406` and Wine as `04963486`. A cashier who mistypes Cola's 0 as 8 gets Wine's price and bars, and no close match. A swap in a pack's price is alike: `212345061206` for `212345016206` gives $61.20 for a $16.20 pack, with only the request to compare.
3. **A store keeps its notice after head office has changed its mind for another store.** List Tea as `720001004509`. Ann reports `270001004509` and is told "We don't sell this". Bo, at another store, reports it and is told that it's a slip for Tea. Ann's desk still says not to ring it up, though the ticket says that a later answer of another kind ends the notice. A clerk can't take the first answer back, so it stays until her store reports the code again or it's listed. Nor did Bo get the notice before he reported. This is the open question in NOTES.md.
4. **A slip's place is counted with a 0 that the cashier didn't type.** For `270001004509`, the desk says of Tea that "Digits 2 and 3 are swapped". On the pack and in the field they're digits 1 and 2. The marked digits are right.
5. **One cashier can flood the queues.** Reports have no limit, and four cashiers' 30,000 were all accepted in 71 s.

### Too small to count
- If a report's words have a very long run with no space, such as 200 Ws, the desk's line "ann reported this code as …" doesn't wrap, and a phone's page scrolls sideways.

### What the claims permit
README.md now says these.
- **The privacy proof assumes that a shared case is the same whoever else reported.** But a case has the time of its first report, which may be another store's. In a scratch copy I sent cashiers that time, and the privacy claims were still proved. Two tests in src/access.tests caught it, and the program as committed doesn't send it.
- **No claim says that a lookup gets an ordinary code's product, or its price,** or that a lookup or a list is answered at all.
- **The check digit can also miss an EAN-8's first digit typed as 0.** `06385333` for `96385333` is called valid and missing, though the right product is suggested.
