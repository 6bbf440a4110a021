# It Wouldn't Scan

This is a web app for a supermarket chain, for barcodes that fail at the checkout. A cashier types the digits, learns at once whether they're mistyped, listed or missing from the price list, and can send a report. Clerks at head office get the reports as cases, with those that most stores have met first. A clerk adds the product, confirms a suggested match or gives another answer, and every store in the case gets that answer.

NOTES.md has the rules in full.

## Trying it
You need Stet, and Node 22.15 or later. This starts the server with one admin, and keeps its data in the folder data/:

    ADMIN_EMAIL=you@example.com ADMIN_PASSWORD=a-long-password stet run

1. **Sign in as head office.** Open http://127.0.0.1:8080, and sign in with that address and password. An admin can do all that a clerk can.
2. **Add a store.** Under Stores, type `Northgate` and press "Add store".
3. **Invite a cashier.** Under People, press "Invite someone". Enter `Ann` and `ann@example.com`, pick Northgate as her store, and press "Invite".
4. **Sign in as the cashier.** The server has no mail settings, so it prints her invitation in the terminal. Open its link, which begins `http://127.0.0.1:8080/reset#`, in a private window, so that you stay signed in as the admin. Enter `another-password`, press "Set password" and then "Sign in with it", and sign in as `ann@example.com`.
5. **Report a code.** At Ann's desk, type `5012345678900`. The desk says "This isn't on the price list". Describe it as `Oat milk`, and press "Send to head office".
6. **Answer the case.** In the admin's window, go to Cases and open "Oat milk". Choose "Add it to the price list", enter `Oat milk` and `1.29`, and press "Answer 1 report".
7. **Read the answer.** Ann's report now says "Added to the list", and shows Oat milk at $1.29 with bars to scan.

To see a typing slip, have Ann type `5012345687900`. The desk suggests Oat milk, and says that digits 9 and 10 are swapped. To see a weighed item, go to Products and add `212345007495` as Ham at 8.99 per pound. When Ann types another pack's label, `212345016206`, she gets that pack's price of $16.20.

A whole price list can be pasted from a spreadsheet, with "Import" under Products. People can also create their own accounts, but they see nothing until head office puts them in a store.

## Limits to know about
- **Scales have to print one layout.** A weighed pack's label is the 12 digits `2iiiiipppppk`, where `iiiii` is the item's number, `ppppp` is the pack's price in cents, and `k` is the check digit. Every valid 12-digit code that begins with 2 is read that way, so a scale that puts a weight or a second check digit there gets a wrong price.
- **It reads four kinds of barcode,** which are EAN-13, UPC-A, EAN-8 and the short UPC-E. Eight digits that begin with 0 are always read as a UPC-E, so an EAN-8 can't begin with 0 here.
- **The check digit doesn't catch every slip.** It misses a swap of two digits that differ by 5, even in a pack's price. One wrong digit can also turn a short code into another valid one, as it does `04963406` into `04963486`. If that code is listed, the cashier gets its product with no warning.
- **Each store has to ask once.** After head office has told a store "We don't sell this", its desk gives that notice whenever the code is typed. Other stores don't get it, since a cashier never sees the answer to another store's report.
- **Nothing limits how many reports a cashier sends,** and a case with over about 50,000 can't be answered from its screen.
- **Admins can demote or disable each other.**

## What's proved
`stet prove --thorough` proves everything in this section. The proofs take Stet's store and sign-in on trust, and say nothing of a call that panics. They're about what the server saves and sends. They don't say that it accepts a call when it should, or that the page draws the reply, and "What's only tested" has those and the other gaps.

### What the server saves
No call to the server can break these rules, which are also checked whenever something is saved.
- A code that fails its check digit is never added as a product.
- Only clerks and admins change the product list, put people in stores and answer cases. Only admins add or rename a store, and none is removed.
- A valid code has one product and one open case at most, however it's written. So does a weighed item, whichever of its labels names it.
- Every report is in a case for its own code or weighed item, and every case has a report. Reports that fail the check digit never share a case.
- A report is made or withdrawn only by its own cashier, at their own store, and is never edited. Its number is never used again there.
- A report only joins an open case, and can't leave it once it's answered. The case holds one answer for all its reports, and that never changes.
- Adding a product answers its open case, however it's added.
- A clerk can only confirm a match to another listed product, which has to be one slip from every report in the case. A slip is one wrong digit or one swap of neighbors, in any form of either code or any valid label of a weighed product.

### What the server works out
- **Reading a code.** Any 8, 12 or 13 digits are read as just the code that was typed, with plain spaces and hyphens anywhere. Two valid codes count as one just when they stand for the same 13 digits.
- **The check digit** agrees with the EAN standard, and catches any one wrong digit in a 12- or 13-digit code. It does so in an 8-digit code too, apart from a UPC-E's seventh digit, and a first digit that is 0 or should have been.
- **Prices.** A lookup, or a report in a store's list, gets a pack's price and bars just when its own code is a label of the product shown, with a price above zero. Both come from that very label. The product that comes with either has a price just when it isn't a weighed item. A listed item's label finds that item.
- **"Not sold here."** While its code is listed, that answer comes with the product's current name and price, and otherwise with no product. A cashier's copy leaves out a price per pound.
- **The notice** never comes for a code that fails its check, or is listed in any form or under any label. For any other code, it comes just when the store's newest answered report of that code or item was answered "We don't sell this". It has that answer's note, clerk and time, and looking it up changes nothing.
- **Suggestions.** The desk is sent all the other listed products that are one slip away, and no more. Clerks are sent, and offered to confirm, just those that are one slip from every report in the case. An ordinary product comes with its slip, and a weighed item with no guess at its label. When the page takes the 0 off the front of a match, no other digit changes, and the slip is in the right place in those 12.
- **Queues.** Each open case is in the right queue, once, and in no other. They're ranked by how many different stores have reported them, then by reports, and then by age.
- **Privacy.** A cashier can open their own store's reports, and no other store's. Their list and their lookups don't depend on other stores' reports, down to the order, the page count and any refusal. This allows them to see any case that their store is in, even one that another store opened, and they do get whatever the clerk wrote in its note.

## What's only checked as it runs
- Each change is checked to see that only head office sets someone else's name, that no store is given a name that looks like another's, and that only cashiers have a store.
- Data that another release saved is checked when the server starts, as "Upgrading" describes.

## What's only tested
`stet test --thorough --scripts` runs the tests, and its scripts need Python and Chromium. Nothing in this section is proved.
- **Accepting calls.** Reports, withdrawals, products and answers are accepted when they should be, and a case gets the answer that the clerk picked. src/model.tests compares the server with a plain model on that, and on the queues and each store's list and notices.
- **People.** Each person has the role and the store that head office chose, and is shown under the right name.
- **Screens.** Each screen shows the right rows and figures, and the desk mentions the right earlier report. None advises against ringing up a code that has since been listed, and the notice has no price or bars.
- **Reading a code.** The right codes count as scale labels, and a UPC-E or an EAN-8 stands for the right 13 digits. Of all Unicode's characters, just the spaces, dashes and invisible ones are ignored. The desk, reports, new products, imports and searches all read codes alike, and an import skips the right first lines.
- **Prices.** Beyond the proved cases, a lookup or an answer has the right product and shelf price. No other reply tells a cashier a price per pound. A desk from before weighed items can't read a reply that has one of those items, though the test only copies how that page reads a reply.
- **The notice.** A store's newest answered report is also the one that was answered last.
- **Suggestions.** They come in the right order, and a slip is shown in the form that was typed. The desk takes off the 0 just for 12 typed digits, and names the place that it marks.
- **Queues and searches.** Each page or search of a queue keeps its order and loses no case. The totals on the tabs and the order of answered cases are right. A search finds a code by any of its forms, a weighed item by any whole label, and a case by what its queue calls it.
- **Privacy.** A cashier can't tell that a case was opened before their report. Making or withdrawing a report gives nothing away about another store, and nor does any other call.
- **Bars.** They read back as their code by the standard's tables, and Chromium draws them black on white in light, dark and high-contrast themes.
- **Faults and size.** The app copes with people acting at once, screens that are out of date, lost replies and crashes. It imports a list of 40,000 products, and no search of that is slow.

Two things aren't checked at all. The bars haven't been tried with a real scanner, and nothing tests what a cashier could learn from how long a reply takes.

## Putting it online
Stet's pages are experimental, and `stet doc KNOWN.pages` lists their known bugs.

For a hosting service, run `stet release --verify --target x86_64-linux-gnu` and then `stet deploy docker`, which adds a Dockerfile and out/backup. Ship everything in out/, and give it these settings. `stet doc DEPLOY BACKUPS` has the rest.
- HOST=0.0.0.0 serves other machines, and PORT is 8080 by default. HOSTS lists the names that people call it by, separated by commas, such as notes.example.com or a router's nas.lan or nas.fritz.box. The server refuses any other, apart from an address or a local name such as localhost.
- STET_BEHIND_PROXY=https says that a proxy in front of it handles TLS. With no proxy, as on a local network, set it to `none`. Passwords and cookies then travel unencrypted.
- DATA is the folder that it saves in, which has to be on a disk that lasts. After the first start, set DATA_THERE=1, so that it won't start empty if that disk is missing. Back it up with `out/backup --from FOLDER --to NEW_FOLDER`, and never with cp.
- ADMIN_EMAIL and ADMIN_PASSWORD add an admin. Use an address that's yours, since its mail can reset the password. If no admin can sign in, a new address adds another.
- SMTP is the mail relay's HOST:PORT, and SMTP_LOGIN is user:password@HOST if it needs a login. MAIL_FROM is the sender's address, and SITE_URL is where a mail's links lead.

## Upgrading
**Have everyone reload after an upgrade,** since it doesn't reload open screens. An old page goes on working for as long as it can read the server's replies. Once it can't, it says "This page is out of date. Please reload it." It says that only once, shows nothing of such a reply, and keeps what was already on the screen. A desk from before weighed items, or from a release that sent cashiers the price per pound, gets that request in place of any listed weighed item. A clerk's screen from before weighed items doesn't mark a price as per pound.

**Saved data is never converted.** The server refuses to start, and changes nothing, if it finds any of these:
- A product's code fails its check digit.
- A report has no case for its code, a case has no report, a valid code has two open cases, or mistyped reports share a case.
- A product, a case or a confirmed match is saved under a code that's now read differently, which is a valid UPC-E, a padded EAN-8 or a pack's label. Data from before the app read those may have one.

For the last of those, the log names the code. Go back to the earlier release to remove that product or withdraw those reports. An answered case can't be mended that way.

A product that was listed under a label with a price of `00000` isn't refused, and becomes a weighed item, so check that its price is per pound. While any report has a pack's label, a release from before scale labels won't start on the data.

## Working on the code
- share/ is the code that the server and the page can both use. Start with barcode.stet, which explains the forms that a code takes, and likenesses.stet, which explains close matches.
- src/ is the server. state.stet has the data and lists its rules, access.stet says who may see what, and startup.stet says what data stops a start. The largest proofs are in consistency.stet, privacy.stet and notice.stet.
- site/ is the page, which starts in site/src/app.stet.

To see your edits as you make them, put `SMTP=log SITE_URL=http://127.0.0.1:8081` before the command above and `--watch` after it, and open that address. Without those two settings, an invitation's link leads to a blank page. After changing a saved type, run `stet accept` and commit what it writes.

The page uses Stet's look, data tables, tabs, dialogs, menus and toasts. It leaves out uploads, since pasted rows can be corrected where they're refused, and the combobox, since a plain select does for picking a store. A cashier's reports are cards and not a data table, since each holds an answer with its price tag.
