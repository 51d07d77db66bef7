# Reviews

## 2027-01-09, at a21364f
Two bugs, both in "Paste or import". I found none in the pricing, the closing or who may open what.

### Bugs, worst first
**1. A pasted row with a blank cell is billed as mail that doesn't exist.** Copy these two columns from a spreadsheet, whose last row is a sum with no label, and paste them into a job's "Paste or import". `⇥` is a tab. The mailing is "As written", with a threshold of 200 and rates of $0.70 and $0.50.

    941⇥700
    100⇥500
    ⇥1,200

- Right answer: the import stops at line 3, which has no area. README.md says that the first column is the area, and NOTES.md that a line that can't be read stops the import. The same row is refused as `⇥900`, or as `,"1,200"` in a CSV file. The customer's 1,200 pieces cost $600.00.
- What it did: it took line 3 as 200 pieces for an area "1", with no note. The job was saved with 1,400 pieces, and the mailing closed with a charge of $700.00.
- A ZIP mailing doesn't always catch it. In a 3-digit one, `941⇥70,000`, `100⇥50,500` and `⇥120,500` were saved with 500 more pieces for 120, at $60,500.00 in place of $60,250.00.
- A blank count does the like. In a 5-digit mailing, the rows `94107 1234⇥` and `10001⇥5` were saved with 1,234 pieces for 94107, which added $617.00. That first row has a ZIP+4 and no count, and should have stopped the import.

**2. A good file of counts is refused if its lines end in a carriage return alone,** as in a spreadsheet's "CSV (Macintosh)". In "Paste or import", open a file with the bytes `ZIP,Pieces\r941,5\r100,7\r`.
- Right answer: 5 pieces for 941 and 7 for 100, with line 1 left out as headings. The dialog shows the file as just those three lines, and "Count an address list" takes such line ends.
- What it did: it refused it with "Line 1 should have an area and then from 1 to 1,000,000 pieces", though nothing that's shown is wrong. The form stayed as it was.

### For the owner to decide
README.md or NOTES.md allows each of these. I tried them, and each could hurt a user.
- **Anyone who joins can work out the others' counts for each area.** In a 3-digit mailing, Ann alone had 137, 12 and 88 pieces for three areas. A stranger added one job with 200 pieces for each of the 1,000 areas. The shares on their statement gave Ann's three areas and her exact counts, and they then deleted the job. They aren't told whose mail it is, but where a mailing has one other customer, that's all of that customer's mail. Joining by invitation only keeps out strangers.
- **Lines that aren't mail are still imported as areas, with no note.** `Sum⇥1,200` is 1,200 pieces for SUM, `ZIP,2027` is 2,027 for ZIP, a date line `Jan 9, 2027` is 2,027 for JAN9, and `Page 1` is one for PAGE. Only a ZIP mailing refuses those.
- **Columns can be misread.** Under `Pieces,ZIP`, the line `120,941` is 941 pieces for 120. `941, 120,305` is 120,305 pieces, and `941 120 A5 305` is 305 for 941120A5. The first two would fit a 3-digit mailing.
- **An address list can be counted by the wrong column.** With the headings `Name,ZIP+4,ZIP`, the second starts out picked, and its 1234 becomes the area 01234. The only sign is the number that got a leading zero. A list with no headings loses its first address, which the form quotes.
- **A near miss stays "Standard" where topping it up would cost more,** though the ticket says that all are topped up. At $0.70 and $0.60, 150 pieces cost $105.00. This is the open question in NOTES.md.
- **Ten accounts can fill a mailing** with jobs of one piece, and a real customer is then told that it's full.

### What I tried
All on the built server, with its page in Chromium.
- 250 random mailings against a model of my own, with each kind of area, topping up on and off, and rates from $0.001 to $100. Labels, postage and totals agreed, before and after a closing and a restart.
- Another customer's and a visitor's calls, a planner's calls on a draft and on an admin, inviting a taken address, and two people using one browser in turn.
- 40 closings that raced a late job, and five kills while three callers were closing mailings. No closing that had been answered was lost.
- Forms that were reloaded, copied twice or changed by someone else meanwhile, odd numbers, and markup and formulas in names, on the page and in downloads.
- About 120 generated address lists with quotes, line breaks and each divider, against the addresses that they were made from. All agreed.
- The largest inputs. A plan of 200,000 areas opens in 1.5 s, and the home screen's query takes under 4 s with 40 such mailings open. Pasting and counting 100,000 addresses takes 6 s. A job's form with 2,000 areas takes 2 to 3 s to fill, and up to a second for a key.
