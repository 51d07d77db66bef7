# Notes
There are no open questions for the owner. The words used here are explained in README.md.

## Rules that must always hold
### Money
- Nobody pays more than they would by mailing alone, and nobody is paid to mail. "Alone" counts a customer's own jobs in a mailing together, so splitting a job in two gains nothing.
- The charges add up to the combined postage, to the cent.
- What pooling saves in an area goes to the customers with mail there, by pieces, as README.md's "Prices" says.
- Topping up affects no figure unless the mailing has it on, and never affects postage alone. The missing pieces are paid for by the customers with mail in that area, as part of the combined postage, but every count is of real pieces.
- Every job in a ZIP mailing fits it, with no missing zero guessed, and its charges are just what they'd be had everyone written only its three or five digits.

### Jobs and mailings
- A job is in at most one mailing.
- A planner only closes the jobs and terms that they were looking at, and the closing saves the charges for just those. So a job's revision rises with each change.
- A closed mailing is final. Its terms and charges never change, no job changes in it, leaves it or joins it, and it's never reopened or deleted.
- A job is only saved where there's room for it, in its mailing, within its customer's limit there, or among their drafts. So nobody fills a mailing alone. A send-back is the exception, and is taken even if the drafts are full.
- "Send back all jobs" takes exactly the jobs that the planner saw, or none, and changes no other job.

### Lists and the job's form
- A count in a spreadsheet's cell is never split into an area and its pieces. A pasted row is known to be a spreadsheet's by its tabs, so a single column is the exception, as README.md's limits say.
- A list of either kind gives the same areas and pieces whether its lines end in a carriage return, a line feed, both or a mixture. A list of counts gives the same with its lines of totals as without them.
- In a list that's taken, each line or address that isn't blank is counted once, or else the form says that it was left out. Stray quotes that pair up are the exception, as README.md's limits say.
- An address list's names and streets never reach the server or the browser's storage.
- A message that's shown at a row of the form is about that row. From the first press, its outline and the cursor go to the field that's wrong.
- A save that's stopped by an empty name leaves the form's rows as they were, and marks none of them.
- Pressing "Save job" twice saves one job.

### Who may see and do what
- A **visitor** can only join or sign in.
- A **customer** sees every mailing's date and terms, and their own jobs and statements. They can't open anyone else's job, or learn who else is in a mailing. Only they can write, edit or delete their jobs.
- Of the pool, a customer is shown only their own pieces, how each of their areas came out, and their share. The order of their areas doesn't depend on anyone else's mail. Where nothing pools or is topped up, their charge doesn't depend on where that goes, or whose it is.
- A customer may infer three things, none of which says whose mail it is. Their share gives away an area's total. Where their postage has tenths of a cent, which way their charge rounds depends on the totals of those with older jobs. And a mailing that's full gives away something of how many jobs or areas the others have.
- A **planner** opens, edits and closes mailings, and sees every job that's in one and every statement. They can send a job back to its customer, or all of that customer's jobs in a mailing, with a reason, but can't edit it, or see or touch anyone else's drafts. They also invite and disable customers, and may have jobs of their own.
- An **admin** is a planner who also gives out roles.

## Other rules that a user would notice
### Mailings
- Amounts are in dollars. Rates run from $0.001 to $100, to a tenth of a cent, and the bulk rate has to be the lower one.
- Areas are worked out to a tenth of a cent. Each charge then goes up or down by less than a cent so that they add up, in the order of each customer's oldest job.
- Until a mailing is closed, a planner can change any of its terms, and its figures are estimates, which move with the terms and the jobs.
- A mailing's choice of areas is shown wherever its threshold is, and so is "Top up near misses" if it's on. That starts out off. Mailings from before these choices have it off, and are "As written".
- A topped-up area's pieces count as "At the bulk rate", and what it saves is part of "Pooling saves", but it isn't one of the "Areas that qualify only by pooling". A planner is shown up to four near misses that aren't topped up.
- A ZIP mailing's statements, plan and downloads show its three or five digits, but the limits count a job's areas as they're listed.
- If any job wouldn't fit a new choice of areas, none of the planner's edit is saved. They're told how many jobs, with the name and customer of the one that was first saved.
- A mailing's date can't be set in the past, give or take a day for time zones. The date doesn't close it.
- A mailing with no jobs can be deleted but not closed, and one with jobs can be closed but not deleted.
- A customer's list of closed mailings has only those that they had mail in.

### Jobs
- A job lists each area once, with up to 2,000 areas and 1,000,000 pieces in each. A mailing is full at 2,000 jobs, or when its jobs list 200,000 areas between them.
- A customer's drafts are full at the same figures as a mailing. They can't then add a draft, lengthen one or take a job out of a mailing until they've made room. Nobody else can delete an account's drafts.
- In any one mailing, a customer or a planner may have up to 200 jobs, which list up to 50,000 areas between them. One whose older jobs are past that keeps them and is billed for them all. They can edit them, take them out or delete them, but neither figure may grow.
- A job that's added, edited or moved in is refused first for its first area that doesn't fit, then for its customer's limit, and last for a full mailing.
- "Save job" drops the form's blank rows, unless it has only one row or "Job name" is empty.
- While "Job name" is empty, "Save job" or Enter in the name only shows "This is required." under it, and puts the cursor there. A name of just spaces isn't empty, and is refused along with any row that can't be read.
- A job that's sent back becomes a draft, and shows the planner's reason until its customer puts it in a mailing again.
- "Send back all jobs" is on a customer's statement in an open mailing, and takes one reason, even if the customer is disabled. If one of their jobs there has been added, changed or removed since the planner saw them, the planner is told so. Other customers' changes don't stop it, and nor does a job that came and went again in between.
- Disabling a customer leaves their jobs where they are.

### Lists of either kind
- A list that gives no area, over 2,000 areas, or over 1,000,000 pieces for one is refused. A refusal leaves the form as it was.
- A line or a row is blank if it has only spaces, tabs, commas and semicolons. The numbers in messages and notes count blank lines and lines of totals too.
- The form's notes are for the last list that it took, of either kind, and aren't saved.
- Two files at once are refused, and leave the dialog's text as it was. A file that isn't text empties it.

### Lists of counts
- Where commas divide a line, a count with a comma needs quotes around it or a space before it. So "941,1,200" stops the import, as does "SW 1,999", which could be read in two ways.
- Where only spaces divide a line, its last word is its count, so "941 total" stops the import. With a tab at either end it's one cell, and so a line of totals. Quotes don't hide a third column, so `941 120 "305"` stops it too.
- A line of mail with tabs needs just two cells, side by side. So a sum with no label stops the import, as do a blank cell between the two, and "941,700" with a tab after it.
- In looking for headings, a tab at a line's end is ignored. So a first line whose only cell is "Spring mailing" is headings, while "SW1A" or "K1A 120" stops the import. A first line such as "Total,Pieces" is a line of totals, so headings may still follow it.

### Address lists
- A quote only opens a quoted cell at that cell's start, or after spaces there, so `12" Subs` is just a name. A list is also refused where text follows a closing quote and rows or cells may have run together, as when the quoted part has a line break. A refusal for a quote gives the row's number.
- A ditto mark has the list's own divider or a line's edge on each side, apart from any white space. Two on one line don't have the list refused, but make that row too short, so it's reported as left out. One that nothing closes is refused as any such quote is, and two that would join rows get a message to write out what they stand for.
- Spaces around a ZIP don't matter.
- Only a file's name is shown, and not its text. The column that was picked stays picked until the headings change.
