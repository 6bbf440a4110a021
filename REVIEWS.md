# Reviews

## 2027-01-08, at 54a2929
**I found no bug.**

### What I tried
- **The rules, on the built server.** I compared 12,000 random reports, answers, lookups and changes to the list with a model of my own, killing the server three times. The codes were UPC-Es, padded EAN-8s, scale labels and slips of each. Every product, pack price, suggestion and notice agreed.
- **Strangers and races.** Visitors and cashiers calling clerks' routes, a clerk inviting a pending admin again, and 200 races of two answers and a new report.
- **Imports and prices.** Quotes, line breaks, a byte order mark, headings, and prices such as `1,29` and `1.299`. Each was read correctly or refused. A first line that looks like a heading was skipped, as NOTES.md says.
- **Size.** 3,000 packs in one case, 30,000 other reports, and an import that answered 10,000 cases. The slowest call that I timed took 0.3 s, and a restart 0.5 s.
- **The page.** Changing the code while offline, a reload, a slow send, a case's choices changing under a clerk, a product replaced while it was being edited, and a cashier moved or disabled with the notice on screen.

### For the owner to decide
README.md or NOTES.md names each of these, so none is a bug. I saw each, and each could hurt someone. The worst is first.

1. **A scale with another layout gets a wrong price, with bars.** With Ham listed as `212345007495`, type `212345307496`, as from a scale that prints a second check digit before a four-digit price of $7.49. The desk shows Ham at $307.49. It does ask the cashier to compare that with the pack. Check every store's scales.
2. **A slip that lands on another listed code gets that product, with no warning.** List Cola as `04963406` and Wine as `04963486`. A cashier who mistypes Cola's 0 as 8 gets Wine's price and bars, and no close match. A swap in a pack's price is alike: `212345061206` for `212345016206` gives $61.20 for a $16.20 pack, with only the request to compare.
3. **A store keeps its notice after head office has changed its mind for another store.** List Tea as `720001004509`. Ann reports `270001004509` and is told "We don't sell this". Bo, at another store, reports it and is told that it's a slip for Tea. Ann's desk still says not to ring it up, though the ticket says that a later answer of another kind ends the notice. A clerk can't take the first answer back, so it stays until her store reports the code again or it's listed. Nor did Bo get the notice before he reported. This is the open question in NOTES.md.
4. **A slip's place is counted with a 0 that the cashier didn't type.** For `270001004509`, the desk says of Tea that "Digits 2 and 3 are swapped". On the pack and in the field they're digits 1 and 2. The marked digits are right.
5. **One cashier can flood the queues.** Reports have no limit, and four cashiers' 30,000 were all accepted in 71 s.

### Too small to count
- If a report's words have a very long run with no space, such as 200 Ws, the desk's line "ann reported this code as …" doesn't wrap, and a phone's page scrolls sideways.

### What the claims permit
README.md now says these.
- **The privacy proof assumes that a shared case is the same whoever else reported.** But a case has the time of its first report, which may be another store's. In a scratch copy I sent cashiers that time, and the privacy claims were still proved. Two tests in src/access.tests caught it, and the program as committed doesn't send it.
- **No claim says that a lookup gets an ordinary code's product, or its price,** or that a lookup or a list is answered at all.
- **The check digit can also miss an EAN-8's first digit typed as 0.** `06385333` for `96385333` is called valid and missing, though the right product is suggested.

## 2027-01-08, at 1d9ba04
**I found three bugs.** The first gives a wrong price, but only after an upgrade. The other two are small.

### Bugs
1. **A desk that stays open through the upgrade to weighed items gives the price per pound as the pack's price.**
   - **Input.** Run the release at 63c6c55, which is the last before weighed items, and open a cashier's desk. Stop the server and start this release on the same data, without reloading the tab. List `212345007495` as Ham at 8.99 per pound, and type `212345016206` at that desk.
   - **Right answer.** Ham at $16.20 with that label's bars, or else a request to reload. NOTES.md says that a pack's price is never the price per pound, and that a label with a price of `00000` never has bars. README.md's advice on this upgrade doesn't mention open tabs, and a cashier has no other screen to go to.
   - **What it did.** It showed "This is on the price list" and Ham at **$8.99**, with no "per pound", and with bars for `0212345000007`. Once the cashier had reported the pack and been told that it's listed, the card said "The code is right. Ring it up at this price", at $8.99. Nothing asked for a reload, in four minutes or on sending the report. After I reloaded, both had $16.20. A clerk's old tab did say that it was out of date, when it tried to answer a case.
2. **In a dark high-contrast theme, a label has no bars.**
   - **Input.** List `5012345678900`, and type it at the desk in Chromium with `forced-colors: active` and `prefers-color-scheme: dark`, which is how a page sees such a theme on Windows. I emulated those.
   - **Right answer.** Bars that a register can scan, as README.md promises and as ordinary dark mode has.
   - **What it did.** It showed the name, price and digits, but the bars were black on black. So were a pack's, a UPC-E's and an EAN-8's.
3. **Some hyphens and spaces in a code aren't ignored.**
   - **Input.** `5012345`, then a soft hyphen (U+00AD), a full-width hyphen (U+FF0D), a small hyphen (U+FE63) or a zero-width space (U+200B), and then `678900`. The first and the last can't be seen in pasted text.
   - **Right answer.** It's `5012345678900`. NOTES.md says that spaces and hyphens of any kind are ignored, in a search too.
   - **What it did.** The desk said "A barcode has only digits". A report, a new product and an import were refused with "A barcode has 8, 12 or 13 digits", though it has 13. The product search found it with the first two, and had no results with the last two.

### What I tried
The last review covered the rules, so I used the built server with real Chromium, and looked at how it's run.
- **Upgrades.** Eleven sets of data from the release at 0ffdd24, with packs' labels, UPC-Es and EAN-8s as products and as reports. Each opened, or was refused with its code named, and README.md's way back worked unless the case had been answered.
- **Running it.** Data files cut short or missing, two servers on one folder, a send during a 45 s outage, and invitations across a kill with the mail relay down and one bad address. A cut that lost data was always refused or logged. `stet release --verify` passed, but verifying and `stet deploy docker` need tools that I didn't have, so I tried neither those nor backups.
- **The page.** Prices typed in five locales, a half-filled answer after a reload or Back, two people taking turns in one browser, nine tabs, two editors of one product, a card that leaves while its Withdraw is being confirmed, and a picked store while the list changes. I read the bars back from screenshots, light and dark and down to 320 pixels wide.
- **Privacy.** A desk's live updates got nothing when another store reported.
- **Size.** 110,000 products, 600 stores and 8,000 people. With eight head-office screens open, a report and a lookup took under 40 ms together.

### For the owner to decide
README.md or NOTES.md names each of these, and I saw each. The last review's five still stand.

1. **One answered report can block the upgrade for good.** In the release at 0ffdd24, report `04963406` or `212345007495`, and answer "Ask them to check the digits". This release won't start on that data, and the old one can't take the answer back. Any chain that has answered a report of a weighed pack under such a release is in that position.
2. **A case with over about 50,000 reports can't be answered from its screen.** Reports have no limit, and with 60,000 packs of one item, "We don't sell this" was refused with "the request is too large". The screen took 4.5 s to open with 5,000.

### Too small to count
- A desk that's still on an earlier release says that the product may be missing, in place of the notice, until it's reloaded.
- A queue calls a weighed item "Item 33333", but a search for those words finds nothing.
- At 360 pixels wide, a close match's "Digits 9 and 10 are swapped" is cut short.
- On People, the "Invited" badge touches the name.
