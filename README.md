# It Wouldn't Scan

A supermarket's desk for barcodes that fail at the checkout. A cashier types the digits, learns at once whether they're mistyped, listed or missing, and sends a report. Clerks at head office get the reports as cases, with those that most stores have met first. They add the product or confirm a suggested match, and every store in the case gets the answer, with bars to scan.

    ADMIN_EMAIL=you@example.com ADMIN_PASSWORD=a-long-password stet run --watch

Open http://127.0.0.1:8081 and sign in. Add a store, import some products and invite a cashier. `stet run` prints the mail that it would send, and needs Node 22.15 or later. To see a slip, list `5012345678900` and have the cashier type `5012345687900`.

It takes EAN-13, UPC-A, EAN-8 with or without zeros in front, and the short UPC-E. A code's forms are all one product. Eight digits that begin with 0 are always read as a UPC-E, so an EAN-8 can't begin with 0 here. One wrong digit can turn a short code into another valid one, as it does `04963406` into `04963486`.

A scale's label for a weighed pack is a valid 12-digit `2iiiiipppppk`, with or without a 0 in front. `iiiii` is the item's number, `ppppp` is the pack's price in cents, and `k` is the check digit. **No other layout is read,** so set your scales to this one. A 12-digit code that begins with 2 is taken for it even if the scale put a weight or a second check digit there, and 13 digits that begin with 2 are an ordinary code. A weighed item is one product, listed under its label with a price of `00000`, and priced per pound. To see one, list `212345007495` and have the cashier type `212345016206`.

Once head office has told a store "We don't sell this", its desk says so whenever that code is typed, until the code is listed or the store gets another answer. A cashier never sees the answer to another store's report, so each store has to ask once.

Anyone can create an account, but sees nothing until head office puts them in a store. Admins can demote or disable each other. NOTES.md has all the rules, and the open questions.

## What's proved
`stet prove --thorough` proves all of this section. It takes Stet's store and sign-in on trust, and says nothing of a call that panics.

**No call to the server can break these.** They're also checked whenever something is saved.
- A code that fails its check digit is never added as a product.
- Only clerks and admins change the product list, put people in stores and answer cases. Only admins add or rename a store, and none is removed.
- A valid code is only saved in one of its forms, as a product or a case, so it has one product at most. A weighed item is only saved under its label with a price of `00000`, so the same goes for all of its labels.
- A clerk can only confirm another listed product. For every report in the case, some form or valid label of that product has to be one wrong digit or one swap from a form of the reported code.
- Every report is in a case for its code, or for its label's item, and every case has a report.
- A valid code never has two open cases, however it's written, and nor does a weighed item. Reports that fail the check digit never share a case.
- A report only joins an open case, and can't leave it once it's answered. The case holds the one answer for all its reports, and that never changes. That it's the answer the clerk picked, and that cashiers are sent it with the right product and price, is only tested.
- Adding a product answers its open case, however it's added.
- A report is made or withdrawn only by its own cashier, at their own store, and is never edited.
- A store's report numbers only go up, so none is used twice.

**These are proved of what the server works out.** That the page then draws it is only tested.
- **Reading a code.** Any 8, 12 or 13 digits are read, with plain spaces and hyphens anywhere. The code is just those digits, with a 0 in front of 12, or else the one form that they're saved in if they're valid. Two codes are saved alike just when they have the same long form. That a UPC-E or an EAN-8 is given the right long form is only tested. Other kinds of space and hyphen are only tested, and so is that reports, new products, imports and searches all read codes this way.
- **The check digit** agrees with the EAN standard's sum, which for a UPC-E is over its long form. It catches any one wrong digit, except in the first or seventh place of a UPC-E.
- **Packs.** A lookup, or a report in a store's list, comes with a pack just when its own code is a label, with a price above zero, of the product that it's shown. The pack has that very label for its bars, and that label's cents for its price. A listed item's label finds that item. Which codes count as labels is only tested, and so is that an answer shows the right product.
- **Suggestions.** The desk is sent all the listed products that are one slip away in some form or valid label, and no others. The queues and the case screen are sent just those that are so for every report in the case. An ordinary product comes with two forms that its slip is between, and a weighed item with no label or slip at all. That the typed form is preferred, and that an item whose number is as typed comes first, are only tested. An open case offers just those to confirm. The desk doesn't show them for a code that's itself listed.
- **"Not sold here."** That answer comes with its code's product, at today's name and price, just when the code is listed. That each screen passes it on, and drops the advice not to ring it up, is only tested.
- **The notice that we don't sell something.** A lookup never comes with it if the code fails its check, or is listed in any form or under any label. Otherwise it does just when the store's newest answered report of that code or item was answered "We don't sell this", and it has that answer's note, clerk and time. That this is also the answer that the store was given last is only tested. A lookup can only read, so it changes nothing.
- **Queues.** Each open case is in the right queue, once, and in no other. They're ranked by stores, then reports, then age. A case's count of stores is the number of different ones that have a report in it. That searching and paging keep the order and lose no case is only tested, and so are the totals on the tabs and the order of answered cases.
- **Privacy.** A cashier can open the reports of the store that they're in, and no other store's. That they're in the store that head office chose is only tested. Their list and their lookup of a code are the same whatever other stores have reported, even labels in the same case, down to the order, the page count and any refusal. Stores that share a case do share its answer, with whatever the clerk wrote in its note. That making or withdrawing a report gives nothing away is only tested, and how long a reply takes isn't checked at all.

## What's only checked at run time
- Only head office can set someone else's name, and no store is given a name that looks like another's.
- Only cashiers have a store.
- Rows that another release saved are checked when the server starts. It won't start if a product's code fails its check, a report has no case for its code, a case has no report, a valid code has two open cases, or mistyped reports share one. Nor will it if a product, a case or a confirmed match has a valid UPC-E, a padded EAN-8 or a pack's label for its code.

## What's only tested
`stet test --thorough --scripts` covers the rest, and its scripts need Python and Chromium.
- That reports, withdrawals, products and answers are accepted when they should be. src/model.tests compares the server with a plain model on that, and on the queues and each store's list and notices.
- That each screen shows the right rows and figures, and that the notice has no price or bars.
- That the other calls tell a cashier nothing about another store's reports.
- People acting at once, screens that are out of date, lost replies and crashes.
- That a search finds a code by any of its forms, and a weighed item by any whole label. Also which earlier report the desk mentions, and which first lines an import skips.
- That a code with a letter in it is refused, importing a list of 40,000 products, and that no search is slow.
- That the bars read back as their code by the standard's tables, for every first digit. They haven't been tried with a real scanner.

## Reading the code
- share/ has the check digit, a code's forms, scale labels, the slips and the bars, which both sides can use.
- src/ is the server. Start with state.stet, case_rows.stet and case_rules.stet for the data and its rules, and access.stet for who may see what. consistency.stet and privacy.stet state the two largest proofs.
- site/ is the page, which starts in site/src/app.stet.

The page uses Stet's look, data tables, tabs, dialogs, menus and toasts. It leaves out uploads, since pasted rows can be corrected where they're refused, and the combobox, since a plain select does for picking a store. A cashier's reports are cards and not a data table, since each holds an answer with its label.

After changing a saved type, run `stet accept` and commit what it writes.

## Putting it online
Stet's pages are experimental, and `stet doc KNOWN.pages` lists their known bugs.

For a hosting service, run `stet release --verify --target x86_64-linux-gnu` and then `stet deploy docker`, which adds a Dockerfile and out/backup. Ship everything in out/, and give it these settings. `stet doc DEPLOY BACKUPS` has the rest.
- HOST=0.0.0.0 serves other machines, and PORT is 8080 by default. HOSTS lists the names that people call it by, separated by commas, such as notes.example.com or a router's nas.lan or nas.fritz.box. The server refuses any other, apart from an address or a local name such as localhost.
- STET_BEHIND_PROXY=https says that a proxy in front of it handles TLS. With no proxy, as on a local network, set it to `none`. Passwords and cookies then travel unencrypted.
- DATA is the folder that it saves in, which has to be on a disk that lasts. After the first start, set DATA_THERE=1, so that it won't start empty if that disk is missing. Back it up with `out/backup --from FOLDER --to NEW_FOLDER`, and never with cp.
- ADMIN_EMAIL and ADMIN_PASSWORD add an admin. Use an address that's yours, since its mail can reset the password. If no admin can sign in, a new address adds another.
- SMTP is the mail relay's HOST:PORT, and SMTP_LOGIN is user:password@HOST if it needs a login. MAIL_FROM is the sender's address, and SITE_URL is where a mail's links lead.

Data from before the app read UPC-E codes, padded EAN-8s and scale labels may have a code that's now read differently. The server then won't start, changes nothing, and names the code in its log. Go back to the earlier release to remove that product or withdraw those reports. An answered case can't be mended that way, and nothing is converted. A product that was listed under a label with a price of `00000` isn't refused, and becomes a weighed item, so check that its price is per pound. While any report has a pack's label, a release from before scale labels won't start on the data.
