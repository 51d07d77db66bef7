# Postage Saved Together

Mail costs less when enough pieces go to the same postal area. This is a web app for a mailing house that combines its customers' letters to reach that discount, and divides the savings among them.

A *planner* opens a *mailing* with a threshold and two rates. Each *customer* adds *jobs* to it, which say how many pieces they have for each area, and sees their postage alone and together. The planner then closes the mailing, which locks its jobs and makes the charges final. The app works out the charges and exports them, but it doesn't take payments.

## Running a mailing
Start the server from this folder, and open http://127.0.0.1:8081.

    ADMIN_EMAIL=you@example.com ADMIN_PASSWORD=a-long-password stet run --watch

1. **Open a mailing.** Sign in with that address and password, as an admin, who is also a planner. Press "New mailing". Give it the name `Spring`, today's date, a threshold of `200`, a standard rate of `0.70` and a bulk rate of `0.50`. Press "Open the mailing", and then sign out.
2. **Join as Ann.** Press "Create an account", enter `ann@example.com`, `Ann` and a password such as `a-long-password`, and press "Join". The server prints her mail in your terminal. Enter the code from it, and press "Join" again.
3. **Add her job.** Open Spring, press "Add a job", and name it `Flyers`. Press "Paste or import", paste these two lines, and press "Use these counts" and then "Save job".

       941,120
       100,50

   Neither area has 200 pieces yet, so her postage is $119.00 both alone and together. Sign out.
4. **Join as Bo, and add his job.** Do the same with `bo@example.com`, `Bo`, a job named `Catalogs` and the one line `941,80`. The area 941 now has 200 pieces, so it's "Pooled" and gets the bulk rate. He sees $56.00 alone and $40.00 together. Sign out.
5. **Close the mailing.** Sign in as the admin, and open Spring, which costs $175.00 alone and $135.00 together. Press "Close mailing" and then "Close and charge". The Customers tab has the final charges, and "Download charges" saves them as a spreadsheet.

| Customer | Pieces | Alone | Saves | Charge |
|-|-|-|-|-|
| Ann | 170 | $119.00 | $24.00 | $95.00 |
| Bo | 80 | $56.00 | $16.00 | $40.00 |

The pool saved $40.00 in 941, which Ann and Bo share by their 120 and 80 pieces there. Her 50 pieces for 100 stay at the standard rate.

## What's proved and what's tested
    stet prove --thorough             # proves the claims
    stet test --thorough --scripts    # needs Node 22.15 or later, Chromium and Python 3.9 or later

### Proved
**The charges** are proved for any terms and counts.
- Nobody pays more than they would by mailing alone, and no charge is below zero. "Alone" is the post office's price for just that customer's pieces, rounded up to a cent.
- The charges add up to the post office's price for all of the mail, with any missing pieces that are paid for to *top up* an area, rounded up to a cent.
- Everyone with mail has one bill, with their number of pieces, and nobody else has one. Its charge is within a cent of their exact postage alone, less their shares of the savings.
- Each area is labeled, topped up and shared just as "Prices" says below, to within a tenth of a cent.

**Every change to the saved data** keeps these rules, including any kind of change that's added later. All but the second are also checked at each change, which saves nothing if it breaks one.
- No job changes in a closed mailing, leaves it or joins it, and that mailing's terms and charges never change.
- A closing saves charges that keep the four rules above, for just the jobs that it locks, on the mailing's own terms.
- A job is in at most one mailing, which exists. If that mailing takes only ZIP codes, all of the job's areas fit it.
- Only its customer can write, edit or delete a job, and each change gives it a higher revision number. A planner can only take someone else's job out of its mailing, with a reason.
- Only a planner can change or close a mailing, or set someone else's name.
- No job overfills a mailing, and no customer's jobs there grow past their own limit, which is too low to fill it. Their drafts only grow past their limit when a planner sends a job back.

**Today's kinds of change** do what was asked.
- A mailing is saved with what the page sent, and no other mailing changes.
- A job is saved with what the page sent, and lists each area once. It's only deleted or sent back at the revision that was seen, and changing it changes no other job.
- A closing is accepted exactly when a planner asks, and the mailing is open, has jobs, and still has the terms and jobs that they saw. It changes nothing else.
- "Send back all jobs" is accepted exactly when a planner asks, the mailing is open, and the customer has jobs there, which are still the ones that the planner saw. Each becomes a draft with the reason and the same contents, and no other job changes.
- Before a mailing's choice of areas changes, the server finds exactly the jobs that wouldn't fit, oldest first.

**What the server gives out** keeps these rules.
- An open mailing is priced from every row of its own jobs and nothing else, each under its customer and the area that it counts under. A closed one gives the charges that were saved.
- A job can only be opened by its customer, or by a planner once it's in a mailing. A customer's list has all of their own jobs and no others.
- A customer's statement has their own bill and all of their own areas, in order, and nobody else's. The home screen's figures are their own, or for a planner the whole mailing's.
- Only a planner gets a mailing's plan. While the mailing is open, the plan's charges are for just the jobs and terms that closing from it would lock.

**In an address list,** each row that's read is one piece for its ZIP's area, or else is reported as left out, and the numbers that were counted and given a zero are exact.

The proofs are about one call at a time, and only about calls that return. They trust Stet's library to say who is signed in, to store and index the rows, and never to use an id twice. They say nothing of charges that another release saved.

### Only tested
- **Reading a list is only tested, so check a job's form before saving it.** A line that's misread is billed like any other. That goes for all of the reading of counts, and for finding an address list's rows and ZIPs and choosing three digits or five. Generated lists are compared with the mail that they were made from.
- Everything on the page is only tested, including its figures, notes, marked mistakes and downloads, and the example above. So are joining, signing in and managing people.
- Tests show that no reply gives away another customer's job, or a draft to a planner, by comparing an outsider's replies under different secrets. They use rates in whole cents, and mailings that are far from full. Chromium's requests and storage are searched for the names and streets in an address file, and just the storage for those in a pasted list.
- Plain models and sums done by hand check that a closed mailing keeps the very cents that the planner saw, and which charges round up. They also check that a ZIP mailing costs what its digits would "As written", and that with topping up off the cents are as they always were.
- It's only tested that a valid job, edit, single send-back or query is accepted, even from a customer who is already past their limit, and what a refusal says.
- The figures and the counting for the limits, and how an area is spelled, are only tested, since the claims share them with the code. So is the rest of each reply, such as an area's label there, the planner's table of areas, the names, the plan's totals and which mailings are listed.
- Tests try stale screens, racing calls, lost replies, crashes and restarts. Scripts run the largest mailing, whose sums mustn't overflow, 100 closed mailings, strangers' drafts on a small server, and 100,000 addresses within ten seconds.

## The rules in detail
NOTES.md has the rules that must always hold, and the finer points that aren't here.

### Prices
An area qualifies when it has the threshold's number of pieces or more, and then all of its pieces go at the bulk rate. All of one customer's pieces for an area are their *lot*, which is *large* if it qualifies by itself. Each area gets one of five labels.

| Label | When | Who pays what |
|-|-|-|
| Pooled | The lots qualify together, and none is large. | Each piece costs the bulk rate. |
| Shared | A large lot carries smaller ones. | What the smaller lots save is shared by pieces among everyone there. |
| Bulk alone | Every lot is large. | Each piece costs the bulk rate, as it would alone. |
| Topped up | The house pays for a near miss's missing pieces. | The threshold times the bulk rate is divided by pieces. |
| Standard | The area neither qualifies nor is topped up. | Each piece costs the standard rate. |

So if Ann has 300 pieces, Bo has 100 and the threshold is 200, she gets three quarters of what his pieces save. If a share would pay someone to mail, each large lot goes free, and the smaller lots share the rest by pieces.

A *near miss* is an area whose pieces fall short of the threshold by a quarter of it or less, even if they're all one customer's. It's topped up if the mailing has "Top up near misses" on, unless that would cost more than its pieces do at the standard rate.

### Areas
An area is up to 10 letters and digits, and capitals, spaces and hyphens don't matter. A planner chooses how each mailing takes them.

"As written" is the default. There "941", "94107" and "94107-1234" are three areas, so the mailing's note should say how to write one.

A "5-digit ZIP" mailing takes areas of five or nine digits, and a "3-digit ZIP" one takes three digits too. Pieces count under their first five or three digits, alone as well as together, though the job keeps its areas as they were entered. A job with any other area is refused, so "21" is never taken for "021". A job that's in no mailing is a *draft*, and may have any area. A planner can change an open mailing's choice if every job there would fit.

### Pasting or importing counts
"Paste or import" takes text or one UTF-8 file, and replaces the form's areas. Each line has an area and then its pieces, and lines for the same area are added up. A line that can't be read stops the import.

**Columns.** A line is divided by its tabs if it has any, even at an end, or else by a semicolon, a comma or its last space, in that order. Blank cells beside tabs at its ends are ignored. A line that may have a third column is refused. Where only spaces divide it, that's when it has three or more words and the last two are all digits, so "941 120 305" and "SW1A 1 120" are refused, while "SW1A 1AA 85" is taken.

**Totals.** A line whose first column contains "total", in any capitals, is left out, wherever it stands and whatever its count. So is a line that contains "total" and has no digit, tab, comma or semicolon, such as "ZIP Total". The form says how many were left out. Areas that are typed by hand or already saved are never taken for totals.

**Headings.** The first line, apart from blank lines and totals, is left out as headings if its first column has a letter and the rest has no digit. The form then quotes up to 60 characters of it.

### Counting an address list
"Count an address list" also takes text or one UTF-8 file, and replaces the form's areas. Each address is one piece, duplicates included. The list is counted in the page, so names and streets never reach the server or the browser's storage.

**Cells.** The first row that isn't blank is headings, which the form quotes. Tabs divide the cells if that row has one outside quotes, or else semicolons, or else commas. A quoted cell may hold dividers, doubled quotes and line breaks, and a quote that's never closed has the list refused. A quote that stands by itself in a cell is a *ditto mark*. If two of those would join rows, the list is refused at the first one's row.

**ZIPs.** The customer picks the ZIP column, and the first whose heading contains "zip" or "postal", in any capitals, starts out picked. A ZIP is five digits, perhaps followed by four more after a hyphen, a space or nothing. Just four digits get back the leading zero that spreadsheets drop, so "2134" is a ZIP, but "501" and "21341234" aren't.

**Rows.** Blank rows are ignored. A row without a ZIP, or with more or fewer cells than the headings, is left out. The form says how many addresses were counted, how many got a zero and how many rows were left out, and numbers the first ten of those as a spreadsheet would.

**Areas.** Addresses are counted by three digits if a 3-digit mailing is chosen in the form at that moment, and otherwise by five. So a job that was counted by three has to be counted again for a 5-digit mailing.

### Accounts
Anyone can join as a customer, unless you change share/joining.stet so that they come only by invitation. On the People screen, planners invite and disable customers, and admins give out roles. Any admin can demote or disable another.

## Limits
These are known, and have been left as they are.

### In a list of counts
- **Lines that aren't mail can be read as areas,** with no note. "Sum,1200", "ZIP,2027", "Jan 9, 2027" and "Page 1" all are, and only a ZIP mailing refuses them. A total's figure isn't checked against the other lines.
- **Columns can be misread.** The first is the area whatever the headings say, so under "Pieces,ZIP", the line "120,941" is 941 pieces for 120. "941, 120,305" is 120,305 pieces, and "941 120 A5 305" is 305 for 941120A5.
- **A single column is pasted with no tabs,** so a line of just "1,200" is 200 pieces for the area 1.
- **A ZIP that has lost two zeros fits a 3-digit mailing as another area.** A spreadsheet writes 00926 as 926, which is priced under 926 and not 009.
- **Two imports into one job are added together** if the second was begun before the first was saved, as in two tabs. The save is stopped once, with both lists in the form, and a second press saves them both.

### In an address list
- **A list with no headings loses its first address.**
- **Any four digits pass for a ZIP,** and no ZIP is checked to exist. With the headings "Name,ZIP+4,ZIP", the second column starts out picked, and its 1234 becomes 01234. Totals aren't looked for, so "Total,1200" under "Name,ZIP" is one piece for 01200. The only sign is the number that got a leading zero.
- **Stray quotes that pair up can join rows,** with no note, as when a ditto mark is followed further down by a cell that ends in `12"`.

### In accounts
- **Anyone who joins can work out the others' counts for each area,** from their own shares of a job that they then delete. They aren't told whose mail it is, but with one other customer, it's all theirs.
- **Ten accounts can fill a mailing** with jobs of one piece, since the limits on a customer's jobs are for each account. The remedy is to have customers join by invitation.
- **An invitation outlasts the admin who sent it,** even one to be an admin. So whoever disables an admin should look for invitations on the People screen.

### In statements and downloads
- **A printed statement has only its table's present page,** of 100 areas at most, under the total for all of them.
- **Downloads put an apostrophe before some areas,** as in `'021` and `'1E5`, so that a spreadsheet won't change them. A program that reads the file gets it as part of the area.

## The code
- The server is in src/. Start at state.stet, which has the saved data and its rules, and access.stet, which says who may see and do what. Run `stet accept` after changing a saved type.
- The money goes through shares.stet, pricing.stet (one area), pooling.stet (every area) and billing.stet (each customer). None of them reads the store, and in_mailing.stet says which jobs they're given.
- The page is in site/, and starts in site/src/app.stet. A job's form gets its lists through list_buttons.stet, from count_list.stet and address_list.stet. What both sides use is in share/.
- Claims are written in the functions that they're about. Tests are in the .tests files, and the scripts in test/ run the built server.
- The page uses Stet's look, data tables, tabs, dialogs, toasts, icons and file drop zone. A job's rows are a plain form and not data_table's grid, since the grid edits rows that exist, while a form's draft also adds them and outlasts a reload. A mailing is chosen with a select and not a combobox, since few are open at once, and so are its kind of area and an address list's ZIP column. The bars are drawn by hand, as there's no part for charts.

## Putting it online
Stet's pages are experimental, and `stet doc KNOWN.pages` lists their known bugs.

For a hosting service, run `stet release --verify --target x86_64-linux-gnu` and then `stet deploy docker`, which adds a Dockerfile and out/backup. Ship everything in out/, and give it these settings. `stet doc DEPLOY BACKUPS` has the rest.
- HOST=0.0.0.0 serves other machines, and PORT is 8080 by default. HOSTS lists the names that people call it by, separated by commas, such as notes.example.com or a router's nas.lan or nas.fritz.box. The server refuses any other, apart from an address or a local name such as localhost.
- STET_BEHIND_PROXY=https says that a proxy in front of it handles TLS. With no proxy, as on a local network, set it to `none`. Passwords and cookies then travel unencrypted.
- DATA is the folder that it saves in, which has to be on a disk that lasts. After the first start, set DATA_THERE=1, so that it won't start empty if that disk is missing. Back it up with `out/backup --from FOLDER --to NEW_FOLDER`, and never with cp.
- ADMIN_EMAIL and ADMIN_PASSWORD add an admin. Use an address that's yours, since its mail can reset the password. If no admin can sign in, a new address adds another.
- SMTP is the mail relay's HOST:PORT, and SMTP_LOGIN is user:password@HOST if it needs a login. MAIL_FROM is the sender's address, and SITE_URL is where a mail's links lead.
