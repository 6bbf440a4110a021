# Notes

## Open questions
There are none.

## Rules that must always hold

### Who may see and do what
- **A visitor** can only sign in, or create an account.
- **A newcomer** sees nothing, and can do nothing, until head office puts them in a store.
- **A cashier** works at one store. They can look up a code, report it, and withdraw a report of their own that's still waiting. They see their store's reports and the answers to those.
- **A clerk** sees every store's reports, keeps the product list and answers cases. They can also invite cashiers, put them in stores and disable them.
- **An admin** can do all that a clerk can. Only admins add and rename stores, and give out roles.
- Only cashiers have a store, so someone who is demoted starts as a newcomer.

### Barcodes
- A code that fails its check digit is never a product.
- However a valid code is written, it has one product and one open case at most.
- An ignored character never changes which code is read, wherever the code is entered.
- Eight digits that begin with 0 are always a UPC-E. They stand for a 12-digit code, and pass their check only if it does.
- A valid EAN-8 that's padded with zeros to 12 or 13 digits is another form of that EAN-8.
- The suggestions for a code are just the listed products that are one wrong digit, or one swap of neighbors, away from it. A code that fails its check is judged as it was typed, and for a valid one, a slip in any of its forms counts.
- Each suggestion is shown once, and a product is never suggested for its own code. An ordinary product is shown in the form that explains the slip.
- When a close match names a digit's place, counting along the digits shown beside it leads to the marked digit.
- A suggestion isn't an answer until a clerk confirms it. A case offers and accepts only the products that are suggested for every report in it.

### Weighed items
- A valid `2iiiiipppppk`, with or without a 0 in front, is a scale label, with the item's number and the pack's price in cents. Thirteen digits that begin with 2 are an ordinary code.
- A weighed item has one product and one open case at most, whichever of its labels names it. Both are under its label with a price of `00000`, and the product's price is per pound.
- A pack's price and bars come only from the valid label of that very lookup or report. They're never another report's, a guess, or the price per pound.
- A label with a price of `00000` is no pack, and never has a pack price or bars. Nor does a label that fails its check.
- However long a desk has been open, it's never given a price per pound as a pack's price, or bars for a label with a price of `00000`. So a cashier is never sent a price per pound at all.
- Each report keeps its own label. Where an answer shows the case's item, "since listed" included, each report gets its own pack's price and bars.
- Sharing a case tells a cashier nothing of another store's labels or pack prices.
- A listed item is suggested if any valid label of it is one slip from the code, but never for its own valid labels. The suggestion has its name and number, and no guess at the label.
- A confirmed match to a weighed item names it and asks for the label again, with no pack price or bars.

### Reports and cases
- A cashier never sees another store's reports, or anything that counts them.
- A report is made in the cashier's own name, for their own store. Nobody can reword it, or move it to another case.
- Every report is in exactly one case, which is about the same code, or the same weighed item.
- A case always has a report, so withdrawing its only one removes the case.
- A valid code never has two open cases.
- Each report that fails its check digit is a case of its own, since the same wrong digits can come from different products.
- Adding a product answers its open case, whether it's added from the case, from the product list or by an import.
- A store's report numbers only go up, and a withdrawn report's number isn't used again.
- Open cases are ranked by how many different stores have reported them.
- Answering a case answers every report in it, exactly once. The answer never changes and can't be taken back, and no report joins or leaves the case afterward.
- A cashier is never told not to ring up a code that's on the list, unless by the clerk's own note. "Not sold here" stays on record, but while its code is listed, each place that shows it says so, and its card has the product's label in place of the advice.

### The notice that we don't sell something
- The desk shows it just when the typed code is valid, isn't on the list, and the latest answer to the store's own reports of it is "We don't sell this". Any form of the code counts, and so does any label of a weighed item.
- It's never shown for a code that's on the list, or for one that fails its check digit.
- A case that the store has no report in never starts, changes or ends its notice, since a cashier mustn't learn of another store's reports. So each store has to ask once.
- It only repeats an answer that a clerk gave, with their note, their name and the time. It has no price and no bars, and showing it changes no report, case or answer.

## Other rules that a user would notice
- There's one price list for the whole chain, in dollars.
- Every kind of space, hyphen and dash in a code is ignored, and so are the minus sign and invisible formatting characters. A letter or any other mark gets it refused. In an import, a tab still ends a cell and a line break a row, and in a search a space still ends a word.
- A code of any length but 8, 12 or 13 is refused, and the cashier is asked to count again.
- A label's bars are black on white, with a white margin at each side, in any theme.
- A search takes up to 250 characters, and finds the rows that have all of its words. Digits may be from any form of the row's code.
- A 12-digit code is the same product as that code with a 0 in front, and is shown that way. So is a valid UPC-E, whose label has the long form's bars.
- A padded EAN-8 is shown as its 8 digits. So is a UPC-E whose long form is one, such as `00001250`, which is `12000050`.
- Several UPC-E codes can stand for one long form, as `01204504` and `01204534` do. All of them are forms of it.
- If a cashier types 12 digits, the desk shows a 13-digit close match without the 0 in front, and counts its slip in those 12. If it has no such 0, all 13 are shown and marked, with "It has 13 digits, and you typed 12" for the slip. Clerks always see 13.
- If several forms explain a slip, the desk shows the one that was typed. A report doesn't keep which form of a valid code that was, so a clerk sees the form that the case is under.
- A valid code can have suggestions too, since the check digit misses a swap of two digits that differ by 5.
- A search for any whole, valid label finds its item's product, cases and reports.
- Two labels of one item in an import are a repeated code.
- Clerks see a weighed item's price marked as per pound, with no bars, and each report's label with its pack's price. The queues and the case's screen call it by its number, as in "Item 33333", and a queue's search counts those among its case's words.
- Wherever a cashier gets a pack's price, they're asked to compare it with the printed one, since the check digit misses some swaps.
- The earlier report that the desk mentions is the store's latest of the code, or of any of the item's labels.
- The notice that we don't sell something takes the place of "This isn't on the price list". Close matches and the earlier report come under it, and the code can still be reported.
- A report that's still waiting doesn't end that notice. Listing the code only hides it until the product is removed, unless that answers a waiting report of the store's.
- A weighed item whose number is just as typed is the first suggestion.
- A listed code's close matches are shown to clerks, and not to cashiers.
- A listed code can be reported, as when a register's list is behind. Those reports are gathered too, in a queue of their own.
- Among cases with as many stores, the one with more reports is first, and then the older one.
- Answered cases come with the latest answer first. Of those that one import answered, the newer case is first.
- A suggestion shows a cashier its name and digits, but not its price. They get that for any listed code that they type, apart from a weighed item's.
- A cashier can't report a code again while their own report of it is waiting at the same store. A colleague can, and they can report another of a weighed item's labels. There's no other limit on reports.
- A code that's reported after its case was answered opens a new case.
- An answer shows its product's current name and price, or says that it has since left the list. Changing a price per pound changes no pack's price.
- Every store in a case reads the clerk's note, and the form says so beside it.
- An answer is refused if the case's reports or products have changed since the clerk saw them. They can look, and press again.
- A product's code can't be edited. Remove the product and add another.
- An import adds all of its new products or none, and leaves listed products as they are. It takes up to 10,000 rows or 2 MB, and skips a first line that has no digits, or whose first and last cells both begin with a letter.
- Picking a cashier's store changes nothing until the clerk presses Move.
- A cashier who moves sees the new store's reports and notices. Their old reports stay with the old store.
- A store can't be given another's name. That ignores case, invisible characters and the spaces at each end, and counts any run of spaces of any kind as one. Stores that an earlier release let look alike keep their names until one is renamed.
- A store can't be removed.
- Saved data isn't converted. The server won't start if a product, a case or a match has a code that's now read differently, such as a pack's label, and it names the code.
