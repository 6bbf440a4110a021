# It Wouldn't Scan

A supermarket's desk for barcodes that fail at the checkout. A cashier types the digits, learns at once whether they're mistyped, listed or missing, and sends a report. Clerks at head office get the reports as cases, with those that most stores have met first. They add the product or confirm a suggested match, and every store in the case gets the answer, with bars to scan.

    ADMIN_EMAIL=you@example.com ADMIN_PASSWORD=a-long-password stet run --watch

Open http://127.0.0.1:8081 and sign in. Add a store, import some products and invite a cashier. `stet run` prints the mail that it would send, and needs Node 22.15 or later. To see a slip, list `5012345678900` and have the cashier type `5012345687900`.

It takes EAN-13, UPC-A, EAN-8 with or without zeros in front, and the short UPC-E. A code's forms are all one product. Eight digits that begin with 0 are always read as a UPC-E, so an EAN-8 can't begin with 0 here. One wrong digit can turn a short code into another valid one, as it does `04963406` into `04963486`.

A scale's label for a weighed pack is a valid 12-digit `2iiiiipppppk`, with or without a 0 in front. `iiiii` is the item's number, `ppppp` is the pack's price in cents, and `k` is the check digit. **No other layout is read,** so set your scales to this one. A 12-digit code that begins with 2 is taken for it even if the scale put a weight or a second check digit there, and 13 digits that begin with 2 are an ordinary code. A weighed item is one product, listed under its label with a price of `00000`, and priced per pound. To see one, list `212345007495` and have the cashier type `212345016206`.

Once head office has told a store "We don't sell this", its desk says so whenever that code is typed, until the code is listed or the store gets another answer. A cashier never sees the answer to another store's report, so each store has to ask once.

Anyone can create an account, but sees nothing until head office puts them in a store. Admins can demote or disable each other. NOTES.md has all the rules, and the open questions.

## What's proved
`stet prove --thorough` proves the rules in this section. It takes Stet's store and sign-in on trust, and says nothing of a call that panics. These gaps apply throughout, and are only tested:
- That a call is accepted when it should be, and that the page draws what the server sends.
- Which codes count as scale labels, and which 13-digit long form a UPC-E or an EAN-8 stands for.
- That each person has the role and the store that head office chose, and is shown under the right name.

**No call to the server can break these.** They're also checked whenever something is saved.
- A code that fails its check digit is never added as a product.
- Only clerks and admins change the product list, put people in stores and answer cases. Only admins add or rename a store, and none is removed.
- A valid code has one product and one open case at most, however it's written. So does a weighed item, whichever of its labels names it.
- Reports that fail the check digit never share a case.
- A clerk can only confirm a match to another listed product, which has to be one slip from every report in the case. A slip is one wrong digit or one swap of neighbors, in any form of either code or any valid label of a weighed product.
- Every report is in a case for its own code or weighed item, and every case has a report.
- A report only joins an open case, and can't leave it once it's answered. The case holds one answer for all its reports, and that never changes. That it's the answer the clerk picked is only tested.
- Adding a product answers its open case, however it's added.
- A report is made or withdrawn only by its own cashier, at their own store, and is never edited.
- A store's report numbers only go up, so none is used twice.

**These are proved of what the server works out.**
- **Reading a code.** Any 8, 12 or 13 digits are read as just the code that was typed, with plain spaces and hyphens anywhere. Two valid codes count as one just when they have the same long form. Which other characters are ignored is only tested, with every character in Unicode, and so is that the desk, reports, new products, imports and searches all read codes this way.
- **The check digit** agrees with the EAN standard, and catches any one wrong digit in a 12- or 13-digit code. In an 8-digit code it can miss a wrong first digit, if either that or the right one is 0, and a UPC-E's wrong seventh digit. It catches any other wrong digit there, but can miss a swap in any code.
- **Prices.** A lookup, or a report in a store's list, gets a pack's price and bars just when its own code is a label of the product shown, with a price above zero. Both come from that very label. The product that comes with a lookup or a report has a price just when it isn't a weighed item. A listed item's label finds that item. That any other lookup, or an answer, has the right product and shelf price is only tested, apart from the next rule.
- **"Not sold here."** While its code is listed, that answer comes with the product's current name and price, and otherwise with no product. A cashier's copy leaves out a price per pound. That each screen then drops the advice not to ring it up is only tested.
- **The notice that we don't sell something** never comes for a code that fails its check, or is listed in any form or under any label. For any other code, it comes just when the store's newest answered report of that code or item was answered "We don't sell this". It has that answer's note, clerk and time, and looking it up changes nothing. That the newest answered report is also the one that was answered last is only tested.
- **Suggestions.** The desk is sent all the other listed products that are one slip away, and no more, though it hides them for a listed code. Clerks are sent, and offered to confirm, just those that are one slip from every report in the case. An ordinary product comes with its slip, and a weighed item with no guess at its label. Their order is only tested, and so is that a slip is shown in the form that was typed. Taking the 0 off the front of a match changes no other digit, and leaves a slip that's in the right place in those 12. That the desk does so just for 12 typed digits, and names the place that it marks, is only tested.
- **Queues.** Each open case is in the right queue, once, and in no other. They're ranked by how many different stores have reported them, then by reports, then by age. That each page or search of a queue keeps that order and loses no case is only tested, and so are the totals on the tabs and the order of answered cases.
- **Privacy.** A cashier can open their own store's reports, and no other store's. Their list and their lookups don't depend on other stores' reports, down to the order, the page count and any refusal. But the proof lets them see any case that their store is in, even one that another store opened. They do get its answer, with whatever the clerk wrote in the note. That they can't tell that the case was opened before their report is only tested, and so is that making or withdrawing a report gives nothing away. How long a reply takes isn't checked at all.

## What's only checked at run time
- Only head office can set someone else's name, and no store is given a name that looks like another's.
- Only cashiers have a store.
- Rows that another release saved are checked when the server starts. It won't start if a product's code fails its check, a report has no case for its code, a case has no report, a valid code has two open cases, or mistyped reports share one. Nor will it if a product, a case or a confirmed match has a valid UPC-E, a padded EAN-8 or a pack's label for its code.

## What's only tested
`stet test --thorough --scripts` covers the rest, and its scripts need Python and Chromium.
- That reports, withdrawals, products and answers are accepted when they should be. src/model.tests compares the server with a plain model on that, and on the queues and each store's list and notices.
- That each screen shows the right rows and figures, and that the notice has no price or bars.
- That the other calls tell a cashier nothing about another store's reports.
- That no other reply tells a cashier a price per pound, and that a desk from before weighed items can't read a reply that has one of those items. The test copies how that page reads a reply, and doesn't run it.
- People acting at once, screens that are out of date, lost replies and crashes.
- That a search finds a code by any of its forms, a weighed item by any whole label, and a case by what its queue calls it. Also which earlier report the desk mentions, and which first lines an import skips.
- That a code with a letter or another mark in it is refused, importing a list of 40,000 products, and that no search is slow.
- That the bars read back as their code by the standard's tables, for every first digit, and that Chromium draws them black on white in light, dark and high-contrast themes. They haven't been tried with a real scanner.

## Reading the code
- share/ has the check digit, a code's forms, scale labels, the slips and the bars, which both sides can use.
- src/ is the server. Start with state.stet, case_rows.stet and case_rules.stet for the data and its rules, and access.stet for who may see what. consistency.stet and privacy.stet state the two largest proofs.
- site/ is the page, which starts in site/src/app.stet.

The page uses Stet's look, data tables, tabs, dialogs, menus and toasts. It leaves out uploads, since pasted rows can be corrected where they're refused, and the combobox, since a plain select does for picking a store. A cashier's reports are cards and not a data table, since each holds an answer with its label.

After changing a saved type, run `stet accept` and commit what it writes.

## Putting it online
Stet's pages are experimental, and `stet doc KNOWN.pages` lists their known bugs.

For a hosting service, run `stet release --verify --target x86_64-linux-gnu` and then `stet deploy docker`, which adds a Dockerfile and out/backup. Ship everything in out/, and give it these settings. `stet doc DEPLOY BACKUPS` has the rest.
- HOST=0.0.0.0 serves other machines, and PORT is 8080 by default. HOSTS lists the names that people call it by, separated by commas, such as notes.example.com or a router's nas.lan or nas.fritz.box. The server refuses any other, apart from an address or a local name such as localhost.
- STET_BEHIND_PROXY=https says that a proxy in front of it handles TLS. With no proxy, as on a local network, set it to `none`. Passwords and cookies then travel unencrypted.
- DATA is the folder that it saves in, which has to be on a disk that lasts. After the first start, set DATA_THERE=1, so that it won't start empty if that disk is missing. Back it up with `out/backup --from FOLDER --to NEW_FOLDER`, and never with cp.
- ADMIN_EMAIL and ADMIN_PASSWORD add an admin. Use an address that's yours, since its mail can reset the password. If no admin can sign in, a new address adds another.
- SMTP is the mail relay's HOST:PORT, and SMTP_LOGIN is user:password@HOST if it needs a login. MAIL_FROM is the sender's address, and SITE_URL is where a mail's links lead.

**An upgrade doesn't reload open desks.** Each keeps its old page, which goes on working for as long as it can read the server's replies. Once it can't, it says "This page is out of date. Please reload it." It says that only once, shows nothing of such a reply, and keeps what was already on the screen. A desk from a release that sent cashiers the price per pound, or from before weighed items, gets that request in place of any listed weighed item. So have everyone reload after an upgrade, and clerks too, whose screens from before weighed items don't mark a price as per pound.

Data from before the app read UPC-E codes, padded EAN-8s and scale labels may have a code that's now read differently. The server then won't start, changes nothing, and names the code in its log. Go back to the earlier release to remove that product or withdraw those reports. An answered case can't be mended that way, and nothing is converted. A product that was listed under a label with a price of `00000` isn't refused, and becomes a weighed item, so check that its price is per pound. While any report has a pack's label, a release from before scale labels won't start on the data.
