# Postage Saved Together

A web app for a mailing house. A planner opens a mailing with a threshold and two rates, and customers type, paste or import how many pieces they have for each postal area, or have an address list counted. The app pools their jobs, finds the areas that reach the bulk rate only together, and shows each customer their postage alone and together. Closing the mailing locks its jobs and makes the charges final. It works out and exports the charges, but doesn't take payments.

NOTES.md has the rules, including how savings are shared.

## What an area is
A planner chooses "As written", "3-digit ZIP" or "5-digit ZIP" for each mailing. The first is the default, and there "941", "94107" and "94107-1234" are three areas.

An area fits a ZIP mailing if, without spaces and hyphens, it's five or nine digits, or three in a 3-digit mailing. Its pieces count under its first three or five digits, alone as well as together, though its job keeps it as entered. A job with an area that doesn't fit is refused, and "21" is never taken for "021". Drafts take any area. A planner can change an open mailing's choice, if every job there would fit.

## Topping up near misses
The post office gives an area the bulk rate if the threshold's number of pieces is paid for. With "Top up near misses" on, which is one of a mailing's terms, the house does that wherever everyone's pieces together are short by a quarter of the threshold or less. The area is labeled "Topped up", and the customers with mail there divide its postage by pieces. Counts are still of real pieces, and postage alone is never topped up.

**An area stays "Standard" if topping it up would cost more,** since nobody may pay more than they would alone. That can only happen when the bulk rate is over three quarters of the standard one. If it would cost just the same, it's topped up.

## Counting an address list
"Count an address list", in a job's form, takes pasted text or one UTF-8 file. Each address is one piece, duplicates included, and the result replaces the form's areas. It's counted in the page, so names and streets never reach the server or the browser's storage.

**Cells.** The first row that isn't blank is headings, **even if it's really an address,** so the form quotes it. Tabs divide the cells if that row has one outside quotes, else semicolons likewise, else commas. A quoted cell may hold dividers, doubled quotes and line breaks, and if its quote is never closed, the list is refused. A quote in the middle of a cell is just text.

**Ditto marks.** A quote is a ditto mark if, apart from spaces, it has a divider or a line's edge on each side. Where two would open and close a quoted cell with a line break in it, the list is refused. The message gives the first one's row, and says to write out what the marks stand for. **Other stray quotes that pair up can still join rows,** with no note, as when a ditto mark is followed further down by a cell that ends in `12"`.

**ZIPs.** The customer picks the ZIP column. The first whose heading contains "zip" or "postal", in any capitals, starts out picked. A ZIP is five digits, perhaps followed by four more after a hyphen, a space or nothing, and spaces around it don't matter. Just four digits get back the leading zero that spreadsheets drop, so "501" and "21341234" aren't ZIPs. **ZIPs aren't checked to exist, and a mistyped four digits get a zero too.**

**Rows.** A row without a ZIP, or with more or fewer cells than the headings, is left out. Blank rows, including those of just dividers, are ignored, and the rule below about totals doesn't apply. The form says how many addresses were counted, how many got a zero, and how many rows were left out, with the first ten numbered as a spreadsheet would.

**Areas.** Addresses are counted by three digits if a 3-digit mailing is chosen in the form at that moment, and otherwise by five. So **a job that was counted by three digits has to be counted again for a 5-digit mailing.** A list that gives no area, or over 2,000, is refused, and the form stays as it was.

## Pasting or importing counts
**Lines.** A line ends at a carriage return, a line feed or the two together, and one list may mix them. So may an address list.

**Columns.** Each line has an area and then its pieces. Where only spaces divide a line of three or more words, and its last two are both all digits, it stops the import like any line that can't be read. That refuses "941 120 305", whose 305 may be a third column, and "SW1A 1 120" too, while "SW1A 1AA 85" is taken. Only the last two words are tested, so "941 120 A5 305" is still 305 pieces for 941120A5. Lines of totals are left out first.

**Tabs.** If a line has a tab anywhere, even at an end, only tabs divide it. Apart from blank cells at its ends, it needs just an area and its pieces, or it stops the import. So a sum with no label is refused, and so is "941,700" with a tab after it. Blank lines, headings and totals are left out first.

**Headings.** The first line, apart from blank lines and totals, is skipped as headings if its first column has a letter and the rest has no digit. The form then says so, and quotes up to 60 characters of it: "Line 1, “SW1A,n/a”, was left out as headings." Headings with a number aren't known as such, so **"ZIP,2027" is still read as an area.** And **the first column is the area, whatever the headings say.**

**Totals.** In pasted or imported counts, a line whose first column contains "total", in any capitals, is left out, wherever it stands and whatever its count. So is a line that contains "total" and has no digit, tab, comma or semicolon, even a first line of "ZIP Total". The form says how many lines of totals were left out. Their figures aren't checked against the other lines. **A total under another name, such as "Sum", is still read as an area.** The rule doesn't apply to areas that are typed by hand, or to jobs that are already saved.

## Limits
The owner knows of each of these, and has chosen to leave it.

Importing counts
- **Lines that aren't mail can be read as areas,** with no note. "Sum,1200", "ZIP,2027", "Jan 9, 2027" and "Page 1" all are, and only a ZIP mailing refuses them.
- **Columns can be misread.** Under "Pieces,ZIP", the line "120,941" is 941 pieces for 120. "941, 120,305" is 120,305 pieces, and "941 120 A5 305" is 305 for 941120A5.
- **A single column is pasted with no tabs,** so a line of just "1,200" is 200 pieces for the area 1.
- **A ZIP that has lost two zeros fits a 3-digit mailing as another area.** A spreadsheet writes 00926 as 926, which is priced under 926 and not 009.
- **Two imports into one job are added together** if the second was begun before the first was saved, as in two tabs. The save is stopped once, with both lists in the form, and a second press saves them both.

Address lists
- **A list can be counted by the wrong column.** With the headings "Name,ZIP+4,ZIP", the second starts out picked, and its 1234 becomes 01234. A list with no headings loses its first address.
- **A line of totals can be counted as an address.** "Total,1200" under "Name,ZIP" is one piece for 01200. As with the wrong column, the only sign is the number that got a leading zero.

Accounts
- **Anyone who joins can work out the others' counts for each area,** from their own shares of a job that they then delete. They aren't told whose mail it is, but with one other customer, it's all theirs.
- **Ten accounts can fill a mailing** with jobs of one piece, and other customers are then told that it's full.
- **An invitation outlasts the admin who sent it,** even one to be an admin. So whoever disables an admin should look for invitations on the People screen.

Statements and downloads
- **A printed statement has only its table's present page,** of 100 areas at most, under the total for all of them.
- **Downloads put an apostrophe before some areas,** as in `'021` and `'1E5`, so that a spreadsheet won't change them. A program that reads the file gets it as part of the area.

## Starting it
    ADMIN_EMAIL=you@example.com ADMIN_PASSWORD=a-long-password stet run --watch

Open http://127.0.0.1:8081, and sign in as that admin to open a mailing. Anyone can join as a customer, with a code that's mailed to them, and `stet run` prints the mail. To have customers come only by invitation, change share/joining.stet. **Joining by invitation is the remedy against someone with many accounts,** since the limits on a customer's jobs are for each account. On the People screen, planners invite and disable customers, and admins give out roles. Any admin can demote or disable another.

    stet prove --thorough             # proves the claims
    stet test --thorough --scripts    # needs Node 22.15 or later, Chromium and Python 3.9 or later
    stet accept                       # records the saved types, after they change

## What's proved
A *lot* is all of one customer's pieces for one area, and it's *large* if it reaches the threshold by itself. A job's *revision* is a number that tells its versions apart.

For any terms and counts, in src/billing.stet, src/pooling.stet, src/pricing.stet and share/postage.stet:
- **Nobody pays more than they would by mailing alone,** and no charge is below zero. "Alone" is the post office's price for just that customer's pieces, with no topping up, rounded up to a cent.
- **The charges add up to the combined postage,** which is the post office's price for all of the pieces, including the missing ones that are paid for, rounded up to a cent.
- Everyone with mail has one bill, with their number of pieces, and nobody else has one. Its charge is within a cent of their exact postage alone, less their shares of the savings.
- **An area's savings go to the customers with mail there, by pieces,** to within a tenth of a cent. Where that would pay someone to mail, each large lot goes free, and the small lots share the rest by pieces.
- An area is "Pooled" exactly when its lots reach the threshold together and none does alone, and each piece then costs the bulk rate. The other four labels are exact too.
- **An area is topped up exactly when that's turned on, it's short by a quarter of the threshold or less, and that costs no more than its pieces would at the standard rate.** Its postage is then the threshold times the bulk rate, which its customers divide by pieces, to within a tenth of a cent. With topping up off, only real pieces are paid for.

For every change to the saved data, including any kind that's added later, in src/state.stet:
- **No job changes in a closed mailing, leaves it or joins it,** and that mailing's terms and saved charges never change.
- **A closing saves charges that keep all of the rules above,** for just the jobs that it locks, on the mailing's own terms.
- **Every job in a ZIP mailing fits it,** even after the job is edited or the mailing's choice of areas is changed.
- Only its customer can write, edit or delete a job. All that a planner can do to someone else's is take it out of its mailing, with a reason, so they can't touch a draft.
- A job's revision rises with each change to it.
- No job is saved in a mailing that it would overfill, and a customer's drafts only grow past their limit by a planner's send-back.
- **No customer's jobs in a mailing grow past their limit,** and if they're already past it, neither their number nor their areas grow. One customer who is within that limit can't fill a mailing, though several together can.
- Only a planner can change or close a mailing, or set someone else's name.
- A job's mailing always exists. A job can't be in two, since it has room for one mailing's id.

For the kinds of change that there are now, in src/jobs.stet, src/mailings.stet and src/closing.stet:
- A job that's added or edited is saved with the title, mailing, areas and pieces that the page sent, and lists each area once.
- A job is only deleted or sent back at the revision that was seen. Adding, editing, deleting or sending back a job changes no other.
- **"Send back all jobs" takes exactly the jobs that the planner saw, or none, and changes no other job.** It's accepted exactly when a planner asks, the mailing is open, and the customer has jobs there, which are just the ones that the planner saw, unchanged. Each becomes a draft with the reason, and keeps its contents.
- A mailing that's opened or edited is saved with the name, date, terms and note that the page sent, and no other mailing changes.
- A planner's closing is accepted exactly when the mailing is open, has jobs, and still has the terms and the jobs that they reviewed, each at the same revision. It changes nothing else.

For what's read, in src/access.stet and the queries that use it:
- An open mailing is priced from every row of its own jobs and from nothing else, each under its job's customer. A closed one gives the charges that were saved.
- **In a ZIP mailing, each row is priced under its first three or five digits,** both in an estimate and at the closing. In any other, it's priced under its area as it was saved.
- When a planner changes a mailing's choice of areas, the server finds exactly the jobs that wouldn't fit, oldest first.
- **A job can only be opened by its customer,** or by a planner once it's in a mailing. That no other reply gives away what's in it is only tested. A customer's list has all of their own jobs and no others.
- A customer's statement has their own bill and all of their own lots, in the order of the areas' codes, and nobody else's. The overview gives a customer the figures on their own bill, and a planner the whole mailing's.
- Only a planner gets a mailing's plan. While the mailing is open, the plan's charges are for just the jobs and terms that closing it from that plan would lock.

For an address list, in site/src/address_list.stet:
- **Each row that's read is one piece for its ZIP's area, or else is listed as left out,** and the numbers counted and given a zero are exact. Dividing the text into rows, reading a row's ZIP, and choosing three digits or five are only tested.

### Where the proofs stop
- **The proofs are about the counts that were saved, and not the list that those came from.** Nothing is proved about reading pasted or imported counts, and a line that's misread is billed like any other, so check the form before saving. "Limits", above, has lines that are misread.
- **They don't stop a customer from working out how many pieces the others have for an area,** from their own share of its savings. If the mailing has just one other customer, those pieces are all theirs.
- They're about calls that return. That the sums don't overflow at the largest mailing is only tested.
- They trust Stet's library to say who is signed in, and to store and index the rows. They don't cover how a reply is sent, or what the page shows.
- The rules in src/state.stet are about this release's changes, so they say nothing of charges that another release saved.
- Each claim is about one call. That a revision still means the same job a while later also depends on ids never being used twice.

## What's checked at run time
Each rule in src/state.stet is also checked at every change, which saves nothing if it breaks one. The exception is the rule about a closing's charges, which is only proved.

## What's only tested
- That a closed mailing keeps the very cents that the planner saw, whatever happened between the review and the closing. The server is compared with a plain model on generated steps, and the bills with another model and with sums done by hand.
- That a valid job, edit or single send-back is accepted, that a statement, the overview or a plan isn't wrongly refused, and the figures at which a mailing, a customer's part of it or their drafts are full, since the rules and the code share those figures and the counting.
- That a ZIP mailing's charges match, to the cent, those of an "As written" mailing in which everyone wrote only its digits. Generated jobs are put in both.
- That with topping up off, the cents are just as they were before it was added. The earlier tests' figures are unchanged.
- That a job or a choice of areas that fits is accepted, and what a refusal says.
- How an address list is divided into rows and cells, what a ZIP is, and when a list is refused. Generated lists are compared with the addresses that they were made from, and those with ditto marks have to be refused or account for every row.
- That no name or street is sent or stored. Chromium counts a file of 100,000 addresses within ten seconds, and its requests and storage are searched before and after the job is saved. For a pasted list, just the storage is searched.
- Whose charges round up and whose down. The claims allow either, and generated mailings show that where nothing pools, it doesn't depend on anyone's areas or on who they are.
- That a customer whose older jobs are past their limit can still edit them, and is billed for them all.
- That every query still answers once 100 mailings have closed, 25 of them full, and that two strangers' drafts can't fill a small server.
- How an area is spelled when it's saved, since the claim and the code share that function.
- The rest of each reply: the label beside an area, the planner's table of areas, the name and address beside each charge, the plan's totals of pieces and of postage alone, what's shown of a job or a list of jobs, and which mailings are listed.
- That no reply gives away another customer's job, or a draft to a planner. Tests call the queries and mutations as an outsider, and compare the replies with different secrets. Adding and editing a job are tried where nothing pools, and where each area's total is the same but the mail is someone else's. They use rates in whole cents, and mailings that are far from full. NOTES.md says what a customer can still infer.
- Joining, signing in, and who may invite, disable or give a role to whom.
- That a list gives the same areas and pieces however its lines end, and with its lines of totals as without them. Generated lists are compared with the mail that they were made from. Generated rows with more columns of numbers have to give their first two or be refused, whatever divides them.
- That a cell in a line with tabs is never split. Generated rows, with blank cells anywhere, have to give just their area and pieces or be refused.
- That a row's message, outline and cursor go to the field that's wrong. Generated rows, good, blank and wrong, are typed into new, copied and edited jobs.
- That the form says when it leaves out a line as headings or totals.
- Everything on the page, with its figures, bars and downloads.
- Stale screens, a late job or an edit that races a closing, a job that races "Send back all jobs" or a new choice of areas, a closing that races topping up, lost replies, crashes and restarts.

## The code
- src/ is the server. Start at state.stet, which has the saved data and its rules, and access.stet, which says who may see and do what.
- The money goes through shares.stet, pricing.stet (one area), pooling.stet (every area) and billing.stet (each customer). None of them reads the store. in_mailing.stet says which jobs they're given.
- site/ is the page, which starts in site/src/app.stet. share/ has what both sides use.
- The page uses Stet's look, data tables, tabs, dialogs, toasts, icons and file drop zone. A job's rows are a plain form and not data_table's grid, since the grid edits rows that exist, while a form's draft also adds them and outlasts a reload. A mailing is chosen with a select and not a combobox, since few are open at once, and so are its kind of area and an address list's ZIP column. The bars are drawn by hand, as there's no part for charts.

## Putting it online
Stet's pages are experimental, and `stet doc KNOWN.pages` lists their known bugs.

For a hosting service, run `stet release --verify --target x86_64-linux-gnu` and then `stet deploy docker`, which adds a Dockerfile and out/backup. Ship everything in out/, and give it these settings. `stet doc DEPLOY BACKUPS` has the rest.
- HOST=0.0.0.0 serves other machines, and PORT is 8080 by default. HOSTS lists the names that people call it by, separated by commas, such as notes.example.com or a router's nas.lan or nas.fritz.box. The server refuses any other, apart from an address or a local name such as localhost.
- STET_BEHIND_PROXY=https says that a proxy in front of it handles TLS. With no proxy, as on a local network, set it to `none`. Passwords and cookies then travel unencrypted.
- DATA is the folder that it saves in, which has to be on a disk that lasts. After the first start, set DATA_THERE=1, so that it won't start empty if that disk is missing. Back it up with `out/backup --from FOLDER --to NEW_FOLDER`, and never with cp.
- ADMIN_EMAIL and ADMIN_PASSWORD add an admin. Use an address that's yours, since its mail can reset the password. If no admin can sign in, a new address adds another.
- SMTP is the mail relay's HOST:PORT, and SMTP_LOGIN is user:password@HOST if it needs a login. MAIL_FROM is the sender's address, and SITE_URL is where a mail's links lead.
