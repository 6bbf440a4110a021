# Notes

## Open questions
There are none.

## Rules that must always hold

### Who may see and do what
- **A visitor** can only sign in, or create an account.
- **A newcomer** sees nothing, and can do nothing, until head office puts them in a store. Only cashiers have a store, so someone who is demoted starts as a newcomer.
- **A cashier** works at one store. They can look up a code, report it in their own name, and withdraw a report of their own that's still waiting. They see their store's reports and the answers to those, and never another store's reports, its labels or pack prices, or anything that counts them.
- **A clerk** sees every store's reports, keeps the product list and answers cases. They can also invite cashiers, put them in stores and disable them.
- **An admin** can do all that a clerk can. Only admins add and rename stores, and give out roles. Nobody can remove a store.

### Codes
- A code that fails its check digit is never a product.
- A valid code has one product and one open case at most, however it's written. So does a weighed item, whichever label names it, and both are under its label with a price of `00000`.
- Wherever a code is entered, every kind of space, hyphen and dash in it is ignored, and so are the minus sign and invisible formatting characters. A letter or any other mark gets it refused. In an import, a tab still ends a cell and a line break a row, and in a search a space still ends a word.
- Twelve digits are the same code as those with a 0 in front, and a valid EAN-8 is the same code when it's padded with zeros to 12 or 13 digits.
- Eight digits that begin with 0 are always a UPC-E. They stand for a 12-digit code, and pass their check only if it does. Several can stand for the same one, as `01204504` and `01204534` do.
- A valid `2iiiiipppppk`, with or without a 0 in front, is a scale's label. Thirteen digits that begin with 2 are an ordinary code.

### A pack's price
- A pack's price and bars come only from the valid label of that very lookup or report, wherever its own item is shown, "since listed" included. They're never another report's, a guess, or worked out from the price per pound. So a label with a price of `00000` has neither, and a confirmed match to a weighed item just names it and asks for the label again.
- A weighed item is listed by the pound, and a cashier is never sent that price, since a desk that has been open since an earlier release could show it as a pack's.

### Suggestions
- The suggestions for a code are just the other listed products that are one wrong digit, or one swap of neighbors, away from it, once each. A code that fails its check is judged as it was typed. For a valid code or a product, any form counts, and so does any valid label of a listed weighed item.
- An ordinary product is shown in the form that explains the slip, and counting along those digits to the place that's named leads to the marked one. A weighed item is shown by its name and number, with no guess at the label.
- A suggestion isn't an answer until a clerk confirms it. A case offers and accepts only the products that are suggested for every report in it.

### Reports and cases
- Every report is in exactly one case, which is about the same code or weighed item. Nobody can reword a report, or move it to another case.
- A case always has a report, so withdrawing its only one removes the case.
- Each report that fails its check digit is a case of its own, since the same wrong digits can come from different products.
- A store's report numbers only go up, and a withdrawn report's number isn't used again.
- Open cases are ranked by how many different stores have reported them, then by their number of reports, and then oldest first.
- Adding a product answers its open case, whether it's added from the case, from the product list or by an import.
- Answering a case answers every report in it, exactly once. The answer never changes and can't be taken back, and no report joins or leaves the case afterward, so a later report opens a new case.
- A cashier is never told not to ring up a code that's on the list, unless by the clerk's own note. "Not sold here" stays on record, but while its code is listed, each place that shows it says so, and its card has the product's price tag in place of the advice.

### The notice that we don't sell something
- The desk shows it just when the typed code is valid, isn't on the list, and the latest answer to the store's own reports of it is "We don't sell this". Any form of the code counts, and so does any label of a weighed item. So neither a waiting report nor another store's case starts, changes or ends it, and listing the code only hides it, unless that answers a waiting report of the store's.
- It only repeats that answer, with the clerk's note, their name and the time. It has no price and no bars, and showing it changes nothing.

## Other rules that a user would notice

### At the desk
- A code of any length but 8, 12 or 13 is refused, and the cashier is asked to count again.
- A valid code is shown, and its bars are drawn, as an EAN-8 if it has that form, and otherwise as 13 digits. So the UPC-E `00001250` is shown as `12000050`.
- Bars are black on white, with a white margin at each side, in any theme.
- Wherever a cashier gets a pack's price, they're asked to compare it with the printed one.
- A cashier gets a close match's name and digits, but not its price. Only clerks are shown a listed code's close matches.
- A weighed item whose number is just as typed is the first suggestion.
- If several forms explain a slip, the desk shows the one that was typed, and a clerk sees the one that the case is under.
- If a cashier types 12 digits, the desk shows a 13-digit close match without the 0 in front, and counts its slip in those 12. If it has no such 0, all 13 are shown and marked, with "It has 13 digits, and you typed 12" for the slip. Clerks always see 13.
- The earlier report that the desk mentions is the store's latest of the code, or of any of the item's labels.
- The notice takes the place of "This isn't on the price list". Close matches and the earlier report come under it, and the code can still be reported.
- A cashier can't report a code again while their own report of it is waiting at the same store. A colleague can, and they can report another of a weighed item's labels.

### Cases and answers
- A listed code can be reported, as when a register's list is behind. Those cases have a queue of their own.
- Answered cases come with the latest answer first. Of those that one import answered, the newer case is first.
- Clerks see a weighed item's price marked as per pound, with no bars, and each report's label with its pack's price. The queues and the case's screen call it by its number, as in "Item 33333".
- An answer is refused if the case's reports or products have changed since the clerk saw them. They can look, and press again.
- Every store in a case reads the clerk's note, and the form says so beside it.
- An answer shows its product's current name and price, or says that it has since left the list.

### Products, stores and people
- A product's code can't be edited. Remove the product and add another.
- An import adds all of its new products or none, and skips those that are already listed. It's refused if two rows have one code or one weighed item. It skips a first line that has no digits, or whose first and last cells both begin with a letter.
- A search finds the rows that have all of its words. Digits may be from any form of the row's code, and any whole, valid label finds its item's product, cases and reports. A queue's search also finds a case by its "Item 33333".
- A store can't be given another's name. That ignores case, invisible characters and the spaces at each end, and counts any run of spaces of any kind as one. Stores that an earlier release let look alike keep their names until one is renamed.
- Picking a cashier's store changes nothing until the clerk presses Move. The cashier then sees the new store's reports and notices, and their old reports stay with the old store.
- Someone who is disabled is signed out, and can't sign in. Once they're enabled again, they're still at their store.

### Limits
- A report's words may have 200 characters, a note 300, a product's or a person's name 100, a store's name 60 and a search 250.
- There's one price list for the whole chain, in dollars, and a price is from 0.01 to 99,999.99.
- An import takes up to 10,000 rows or 2 MB.
