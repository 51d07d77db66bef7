# Postage Saved Together

A web app for a mailing house. A planner opens a mailing with a threshold and two rates, and customers type, paste or import how many pieces they have for each postal area. The app pools their jobs, finds the areas that reach the bulk rate only together, and shows each customer their postage alone and together. Closing the mailing locks its jobs and makes the charges final. It works out and exports the charges, but doesn't take payments.

NOTES.md has the rules, including how savings are shared.

## Totals in a spreadsheet
In pasted or imported counts, a line whose first column contains "total", in any capitals, is left out, wherever it stands and whatever its count. The form says how many lines of totals were left out. Their figures aren't checked against the other lines. **A total under another name, such as "Sum", is still read as an area.** The rule doesn't apply to areas that are typed by hand, or to jobs that are already saved.

## Starting it
    ADMIN_EMAIL=you@example.com ADMIN_PASSWORD=a-long-password stet run --watch

Open http://127.0.0.1:8081, and sign in as that admin to open a mailing. Anyone can join as a customer, with a code that's mailed to them, and `stet run` prints the mail. To have customers come only by invitation, change share/joining.stet. On the People screen, planners invite and disable customers, and admins give out roles. Any admin can demote or disable another.

    stet prove --thorough             # proves the claims
    stet test --thorough --scripts    # needs Node 22.15 or later, Chromium and Python 3.9 or later
    stet accept                       # records the saved types, after they change

## What's proved
For any terms and counts, in src/billing.stet:
- **Nobody pays more than they would by mailing alone,** and no charge is below zero. "Alone" is the post office's price for just that customer's pieces, rounded up to a cent.
- **The charges add up to the combined postage,** which is its price for all of the pieces, rounded up to a cent.

For any one area, in src/pricing.stet and src/pooling.stet:
- It's marked "Pooled" exactly when its lots reach the threshold together and none does alone. Each piece then costs the bulk rate.
- Its savings are shared by pieces, to within a tenth of a cent, unless they come to more than the area's whole postage.

Those proofs are about calls that return. That the sums don't overflow at the largest mailing is only tested.

For every mutation, in src/state.stet:
- No job changes in a closed mailing, leaves it or joins it, and that mailing's terms and saved charges never change.
- Only its customer can write, edit or delete a job. All that a planner can do to one is take it out of its mailing, with a reason.
- Only a planner can change or close a mailing, and a job's mailing always exists. A job can't be in two, since it has room for one mailing's id.

In src/access.stet:
- The function that opens a job does so only for its customer, or for a planner once it's in a mailing.
- The function behind a statement gives a customer only their own bill and lots, and the one behind a whole mailing only answers a planner.

## What's only tested
- That the right jobs are fed into the pricing, that each area's shares reach the right bills, and that closing saves the figures that the planner saw. The bills are compared with a plain model on generated mailings, and with sums done by hand.
- How the savings are shared when they come to more than an area's postage.
- That no reply gives away another customer's job. Tests call every query as an outsider, and compare the replies with different secrets. A share does say something about its area's total, as NOTES.md explains.
- That a list gives the same areas and pieces with its lines of totals as without them. Generated lists are compared with the mail that they were made from.
- Everything on the page, with its figures, bars and downloads.
- Stale screens, a late job that races a closing, lost replies, crashes and restarts.

## The code
- src/ is the server. Start at state.stet, which has the saved data and its rules, and access.stet, which says who may see and do what.
- The money goes through shares.stet, pricing.stet (one area), pooling.stet (every area) and billing.stet (each customer). None of them reads the store.
- site/ is the page, which starts in site/src/app.stet. share/ has what both sides use.
- The page uses Stet's look, data tables, tabs, dialogs, toasts, icons and file drop zone. A job's rows are a plain form and not data_table's grid, since the grid edits rows that exist, while a form's draft also adds them and outlasts a reload. A mailing is chosen with a select and not a combobox, since few are open at once. The bars are drawn by hand, as there's no part for charts.

## Putting it online
Stet's pages are experimental, and `stet doc KNOWN.pages` lists their known bugs.

For a hosting service, run `stet release --verify --target x86_64-linux-gnu` and then `stet deploy docker`, which adds a Dockerfile and out/backup. Ship everything in out/, and give it these settings. `stet doc DEPLOY BACKUPS` has the rest.
- HOST=0.0.0.0 serves other machines, and PORT is 8080 by default. HOSTS lists the names that people call it by, separated by commas, such as notes.example.com or a router's nas.lan or nas.fritz.box. The server refuses any other, apart from an address or a local name such as localhost.
- STET_BEHIND_PROXY=https says that a proxy in front of it handles TLS. With no proxy, as on a local network, set it to `none`. Passwords and cookies then travel unencrypted.
- DATA is the folder that it saves in, which has to be on a disk that lasts. After the first start, set DATA_THERE=1, so that it won't start empty if that disk is missing. Back it up with `out/backup --from FOLDER --to NEW_FOLDER`, and never with cp.
- ADMIN_EMAIL and ADMIN_PASSWORD add an admin. Use an address that's yours, since its mail can reset the password. If no admin can sign in, a new address adds another.
- SMTP is the mail relay's HOST:PORT, and SMTP_LOGIN is user:password@HOST if it needs a login. MAIL_FROM is the sender's address, and SITE_URL is where a mail's links lead.
