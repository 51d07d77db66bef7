# Reviews
The three bugs below have been fixed, and a list whose ditto marks would join rows is now refused. The owner has left the other points as they are, and README.md gives each as a limit.

## 2027-01-09, at a21364f
Two bugs, both in "Paste or import". I found none in the pricing, the closing or who may open what.

### Bugs, worst first
**1. A pasted row with a blank cell is billed as mail that doesn't exist.** Copy these two columns from a spreadsheet, whose last row is a sum with no label, and paste them into a job's "Paste or import". `⇥` is a tab. The mailing is "As written", with a threshold of 200 and rates of $0.70 and $0.50.

    941⇥700
    100⇥500
    ⇥1,200

- Right answer: the import stops at line 3, which has no area. README.md says that the first column is the area, and NOTES.md that a line that can't be read stops the import. The same row is refused as `⇥900`, or as `,"1,200"` in a CSV file. The customer's 1,200 pieces cost $600.00.
- What it did: it took line 3 as 200 pieces for an area "1", with no note. The job was saved with 1,400 pieces, and the mailing closed with a charge of $700.00.
- A ZIP mailing doesn't always catch it. In a 3-digit one, `941⇥70,000`, `100⇥50,500` and `⇥120,500` were saved with 500 more pieces for 120, at $60,500.00 in place of $60,250.00.
- A blank count does the like. In a 5-digit mailing, the rows `94107 1234⇥` and `10001⇥5` were saved with 1,234 pieces for 94107, which added $617.00. That first row has a ZIP+4 and no count, and should have stopped the import.

**2. A good file of counts is refused if its lines end in a carriage return alone,** as in a spreadsheet's "CSV (Macintosh)". In "Paste or import", open a file with the bytes `ZIP,Pieces\r941,5\r100,7\r`.
- Right answer: 5 pieces for 941 and 7 for 100, with line 1 left out as headings. The dialog shows the file as just those three lines, and "Count an address list" takes such line ends.
- What it did: it refused it with "Line 1 should have an area and then from 1 to 1,000,000 pieces", though nothing that's shown is wrong. The form stayed as it was.

### For the owner to decide
README.md or NOTES.md allows each of these. I tried them, and each could hurt a user.
- **Anyone who joins can work out the others' counts for each area.** In a 3-digit mailing, Ann alone had 137, 12 and 88 pieces for three areas. A stranger added one job with 200 pieces for each of the 1,000 areas. The shares on their statement gave Ann's three areas and her exact counts, and they then deleted the job. They aren't told whose mail it is, but where a mailing has one other customer, that's all of that customer's mail. Joining by invitation only keeps out strangers.
- **Lines that aren't mail are still imported as areas, with no note.** `Sum⇥1,200` is 1,200 pieces for SUM, `ZIP,2027` is 2,027 for ZIP, a date line `Jan 9, 2027` is 2,027 for JAN9, and `Page 1` is one for PAGE. Only a ZIP mailing refuses those.
- **Columns can be misread.** Under `Pieces,ZIP`, the line `120,941` is 941 pieces for 120. `941, 120,305` is 120,305 pieces, and `941 120 A5 305` is 305 for 941120A5. The first two would fit a 3-digit mailing.
- **An address list can be counted by the wrong column.** With the headings `Name,ZIP+4,ZIP`, the second starts out picked, and its 1234 becomes the area 01234. The only sign is the number that got a leading zero. A list with no headings loses its first address, which the form quotes.
- **A near miss stays "Standard" where topping it up would cost more,** though the ticket says that all are topped up. At $0.70 and $0.60, 150 pieces cost $105.00. This is the open question in NOTES.md.
- **Ten accounts can fill a mailing** with jobs of one piece, and a real customer is then told that it's full.

### What I tried
All on the built server, with its page in Chromium.
- 250 random mailings against a model of my own, with each kind of area, topping up on and off, and rates from $0.001 to $100. Labels, postage and totals agreed, before and after a closing and a restart.
- Another customer's and a visitor's calls, a planner's calls on a draft and on an admin, inviting a taken address, and two people using one browser in turn.
- 40 closings that raced a late job, and five kills while three callers were closing mailings. No closing that had been answered was lost.
- Forms that were reloaded, copied twice or changed by someone else meanwhile, odd numbers, and markup and formulas in names, on the page and in downloads.
- About 120 generated address lists with quotes, line breaks and each divider, against the addresses that they were made from. All agreed.
- The largest inputs. A plan of 200,000 areas opens in 1.5 s, and the home screen's query takes under 4 s with 40 such mailings open. Pasting and counting 100,000 addresses takes 6 s. A job's form with 2,000 areas takes 2 to 3 s to fill, and up to a second for a key.

## 2027-01-09, a second look, at a9a4093
One more bug, a small one in the job's form. No code has changed since the review above, so its two are still open.

### Bugs
**1. Below a blank row, a mistake in a job is marked on the wrong row.** In a new job, type these four rows, going past the second with Enter, and press "Save job".

    941    120
    (blank)
    100    500
    941    30

- Right answer: "941 is already listed." is shown at the last row, as it is when there's no blank row.
- What it did: it showed that message under the area 100, outlined that field in red, and put the cursor in it. The second 941 wasn't marked. Someone who mends or removes the marked row changes 500 good pieces.
- Other messages go astray too. With `606` and `x` as the last row, "Enter a whole number." is shown under the 500. With `21` there in a 3-digit mailing, "21 doesn't fit…" is shown under the 100. With two blank rows, the message is two rows too high.
- It also happens in editing a job, after clearing both fields of a row. Nothing is saved by that press, and a second press marks the right row.

### For the owner to decide
I tried each of these, and each could hurt a user, though an owner could fairly have wanted it.
- **Ditto marks lose addresses, with no note.** This list of five was counted as "3 addresses", with "0 rows were left out". Each two marks make one quoted cell with a line break in it, as README.md allows, so two rows become one. Yet NOTES.md says that every address is counted once or reported. `⇥` is a tab.

      Name⇥Street⇥City⇥ZIP
      Ann⇥1 Main⇥SF⇥94107
      Bo⇥2 Main⇥"⇥94107
      Cy⇥3 Main⇥"⇥94107
      Di⇥4 Main⇥"⇥94107
      Ed⇥5 Main⇥"⇥94107

- **Two imports into one job are added together.** With a job's form open in two tabs, I pasted `941,120` and `100,500` in one, and saved `606,300` from the other. The first tab's save was stopped once, with "this has changed since you opened it", and its form had all three rows. A second press saved 920 pieces, though each list was to replace the job's areas. An unsaved import that's come back to later is joined to the other list in the same way.
- **A ZIP that has lost two zeros fits a 3-digit mailing as another area.** A spreadsheet writes 00926 as 926. The pasted lines `94107,10` and `926,500` were priced under 941 and 926, where the second belongs under 009.
- **A line of totals can be counted as an address.** In an address list, `Total,1200` under `Name,ZIP` is one piece with the ZIP 01200. The only sign is the number that got a leading zero.
- **An invitation outlasts the admin who sent it.** An admin invited another admin, and was then disabled. The link still worked, and the newcomer became an admin, who may disable all the others. So whoever removes an admin should also look for invitations on the People screen.
- **A printed statement has only the table's present page,** such as 25 of 80 areas, under the total for all of them. It says "1–25 of 80", and a page holds 100 at most.
- **Downloads put an apostrophe before some areas,** as in `'021` and `'1E5`, but not before `21`. A program that reads the file gets it as part of the area, and neither README.md nor NOTES.md says so.

### What I tried
All on the built server, with its page in Chromium. I left out what the review above covered, such as comparing the prices with a model.
- Real data from two older releases, cc297db and 8a5d227, with open and closed mailings. The charges were unchanged, the ticket's case 8 held, and going back to the older release was refused.
- Each data file cut short at three places. The server either refused to start or still had both closings.
- Invitations that were repeated, withdrawn or disabled, joining with an invited or taken address, old links and sessions after a disabling or a new password, a planner demoted with the plan open, and restarts with each kind of ADMIN_EMAIL.
- Unsaved jobs for two mailings, a mailing deleted or a job sent back during an edit, Back with a closing's or a send-back's dialog open, a tab closed before a save's reply came, and a session that ended in a form.
- The mailing's form after Cancel, a reload and another planner's change, with thresholds up to 2⁶³ − 1, the year 20270, and rates with commas. Also counts typed in German and French browsers, time zones at both ends of the day, and the main screens' widths on a phone.
- Large inputs. Counting 1,000,000 addresses takes 3 s, as does 100,000 with 41 columns. Replacing, reloading, saving or copying a job of 2,000 areas takes up to 4 s. A plan of 200,000 areas is searched, sorted, downloaded or closed within 3 s. With a mailing nearly that large, 100 calls for the home screen at once took 3 s in all, and didn't hold up a save.
