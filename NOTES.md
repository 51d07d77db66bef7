# Notes

## Rules that must always hold
Money
- Nobody pays more than they would by mailing alone, and nobody is paid to mail.
- The charges add up to the combined postage, to the cent, including what's paid for a topped-up area's missing pieces.
- What pooling saves in an area goes to the customers with mail there, by pieces.
- Where one customer fills an area alone, what the smaller lots save is shared by pieces among everyone there, that customer included. If Ann has 300 pieces, Bo has 100 and the threshold is 200, Ann gets three quarters of it. These areas are shown as "Shared", apart from the "Pooled" ones.
- A share stops where the customer's pieces in that area are free, and the rest goes to the smaller lots, by pieces.
- A topped-up area costs the threshold times the bulk rate, which the customers with mail there divide by pieces. Nothing is topped up unless the mailing has "Top up near misses" on, and with it off, it affects no figure.
- "Alone" counts a customer's own jobs in a mailing together, so splitting a job in two gains nothing. It's never topped up.
- A ZIP mailing's charges are just what they'd be had everyone written only its three or five digits.

Jobs and mailings
- A job is in at most one mailing. Until it's in one, it's a draft.
- Every job in a ZIP mailing fits it. An area fits if, without spaces and hyphens, it's five or nine digits, or three in a 3-digit mailing. A missing zero is never guessed.
- Once a mailing is closed, no job in it can be changed, moved or deleted, and none can join it.
- A closed mailing's threshold, rates, choice of areas, "Top up near misses" and charges never change, and it's never reopened or deleted.
- A planner only closes the jobs and terms that they were looking at, including the choice of areas and "Top up near misses", so a job's revision rises with each change.
- A closing saves the charges for just the jobs that it locks.
- A job is only saved where there's room for it, in its mailing or among its customer's drafts. A send-back is the exception.
- No customer's jobs in a mailing grow past their limit, so nobody fills one alone.
- "Send back all jobs" takes exactly the jobs that the planner saw, or none, and changes no other job.
- A count in a spreadsheet's cell is never split into an area and its pieces. A pasted row is known to be a spreadsheet's by its tabs, so a single column is the exception, as README.md's limits say.
- A pasted or imported list gives the same areas and pieces however its lines end, and with its lines of totals as without them.
- Each line of a list that's taken is in the form, or else the form says that it was left out, unless it's blank.
- Every address in an address list that's taken is counted once, or reported as left out. The exception is where stray quotes that aren't two ditto marks pair up, as README.md says.
- A message that's shown at a row of a job's form is about that row.
- An address list's names and streets never reach the server or the browser's storage.

Who may see and do what
- A **visitor** can only join or sign in.
- A **customer** sees every mailing's date and terms, and their own jobs and statements. They can't open anyone else's job, or learn who else is in a mailing. Only they can write, edit or delete their jobs.
- Of the pool, a customer is shown only their own pieces, how each of their areas came out, and their share. They may infer an area's total from their share, but are never shown whose mail it is. The order of their areas doesn't depend on anyone else's mail. Where nothing pools or is topped up, their charge doesn't depend on where that goes, or whose it is.
- A customer may also infer two small things, neither of which says whose mail it is. Where their postage has tenths of a cent, which way their charge rounds depends on the totals of those with older jobs. And a mailing that's full gives away something of how many jobs or areas the others have.
- A **planner** opens, edits and closes mailings, and sees every job that's in one and every statement. They can send a job back to its customer, or all of that customer's jobs in a mailing, with a reason, but can't edit it, or see or touch anyone else's drafts. They also invite and disable customers, and may have jobs of their own.
- An **admin** is a planner who also gives out roles.

## Other rules that a user would notice
- An area qualifies when it has the threshold's number of pieces or more, and then all of its pieces go at the bulk rate.
- "Top up near misses" is off by default and in older mailings. When it's on, that's shown wherever the threshold is. A planner can change it while the mailing is open.
- With it on, an area is "Topped up" if everyone's pieces together fall short of the threshold by a quarter of it or less, even if they're all one customer's, unless that would cost more than the standard rate does. If it costs just the same, it's topped up.
- Every count of pieces is of real ones. A topped-up area's pieces count as "At the bulk rate", and what it saves is part of "Pooling saves", but it isn't one of the "Areas that qualify only by pooling".
- Amounts are in dollars. Rates run from $0.001 to $100, to a tenth of a cent, and the bulk rate has to be the lower one.
- Areas are worked out to a tenth of a cent. The combined postage and each customer's postage alone are rounded up to a cent, and each charge goes up or down by less than a cent so that they add up. They're rounded in the order of each customer's oldest job.
- An area is up to 10 letters and digits. Capitals, spaces and hyphens don't matter.
- A mailing's areas are "As written", "3-digit ZIP" or "5-digit ZIP", which is shown wherever its threshold is. The first is the default, and what older mailings have. There "941" and "94107" are different areas, so a planner should say in the mailing's note how to write them.
- In a ZIP mailing, pieces count under their area's first three or five digits, alone as well as together, and statements, the plan and downloads show those. A job keeps its areas as entered, and the limits count them as listed.
- Adding, editing or moving in a job with an area that doesn't fit is refused, at the first such area, even if there's no room for the job either. Drafts take any area.
- A planner can change an open mailing's choice of areas. If any job there wouldn't fit, none of the edit is saved, and they're told how many jobs, with the name and customer of the oldest, which is the one that was first saved.
- A job lists each area once, with up to 2,000 areas and 1,000,000 pieces in each. A mailing is full at 2,000 jobs, or when its jobs list 200,000 areas between them.
- In any one mailing, a customer or a planner may have up to 200 jobs, which list up to 50,000 areas between them. Adding, lengthening or moving in a job that would pass either figure is refused, and they're told of this limit even if the mailing is full too.
- A customer whose older jobs are past that limit keeps them, and is billed for them all. They can edit them, take them out or delete them, but neither figure may grow while they're past it.
- A customer's drafts are full at the same figures as a mailing. They can't then add a draft, lengthen one or take a job out of a mailing until they've made room. A planner can still send jobs back. The limit is for each account, and nobody else can delete an account's drafts.
- "Save job" drops the form's blank rows, which don't stop it. On the first press, a row's message, outline and cursor go to the field that's wrong, in a new, copied or edited job.
- Pasted or imported counts replace the ones in the form, and come from one file at a time. Lines for the same area are added up, and a line that can't be read stops the import.
- Where commas divide a line, a count with a comma needs quotes around it or a space before it. "941,1,200" stops the import, since the 200 may be a third column.
- A third column isn't hidden by quotes around it. So `941 120 "305"` stops the import, as "941 120 305" does.
- In a line with tabs, a blank cell between the area and its pieces stops the import. So does a first line whose only cell is "SW1A" or "K1A 120", which isn't taken for headings.
- A first line such as "Total,Pieces" is a line of totals, so headings may still follow it. The line numbers in messages and notes count blank lines and lines of totals too. The form's notes are for the last list that it took, whether of counts or of addresses, and aren't saved.
- Where only spaces divide a line, its last word is its count, so "941 total" stops the import. With a tab at either end it's one cell, and so a line of totals.
- In an address list, a quote only opens a quoted cell at that cell's start, or after spaces there, so `12" Subs` is just a name. A list is also refused where text follows a closing quote and rows or cells may have run together, as when the quoted part has a line break. Either refusal gives the row's number.
- Beside a ditto mark, only the list's own divider counts as one, and any white space counts as spaces. Two marks on one line don't have the list refused, but make that row too short, so it's reported as left out. A mark that nothing closes is refused as any such quote is.
- An address list's row is blank if it has only spaces, tabs, commas and semicolons, whichever of them divides the list. A list with over 1,000,000 addresses for one area is refused, as a job couldn't hold it.
- An address list's file has to be UTF-8, as a file of counts does, and only its name is shown. The column that was picked stays picked until the headings change.
- Until a mailing is closed, its figures are estimates, which move as jobs come and go or the terms change.
- A planner is shown up to four areas that are within a quarter of the threshold and aren't topped up.
- A customer's list of closed mailings has only those that they had mail in.
- A mailing's date can't be set in the past, give or take a day for time zones. The date doesn't close it. Only a planner does.
- A mailing with no jobs can be deleted but not closed, and one with jobs can be closed but not deleted.
- A job that's sent back becomes a draft, and shows the planner's reason until its customer puts it in a mailing again.
- On a customer's statement in an open mailing, a planner can send back all of their jobs there, with one reason, even if the customer is disabled or their drafts are full. If any has been added, changed or removed since the planner saw them, none is sent back, and the planner is told why. Other customers' changes don't stop it, and nor does a job that came and went again in between.
- Disabling a customer leaves their jobs where they are.
