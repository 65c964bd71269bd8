# Notes

## Open questions
There are none.

## Rules that must always hold
1. At every level, the totals are those of the two files, with no line lost or counted twice, and the causes add up to their difference to the cent.
2. A worker who moved between clients is never an agency starter or leaver. Nobody whom the files show working before this week is a starter, and nobody whom they show paid for this week or later is a leaver.
3. Pay for another week is wholly a correction. It never adds to the hours worked or gives an old rate, and apart from showing who is on the books it changes no other cause.
4. If a pair's hours didn't change, nothing in it is blamed on hours. If only its hours changed, at one stated rate, and none moved in from another rate, nothing is blamed on rates but a miscalculated amount.
5. Miscalculating the amount on a line with hours and a rate never moves Hours by more than rounding.
6. Unless a pair's old or new rate is negative, more hours never take pay away under Hours, and fewer never add any, beyond payroll's own rounding.
7. If a worker's lines all state rates, no hour of theirs is priced above the highest or below the lowest, but for rounding.
8. If a worker's total hours of one kind of pay didn't change, their Hours for it adds up to 0.00, but for rounding, whatever their clients. Rule 6 comes first where a negative rate makes them clash.
9. Adding a line and its exact reversal to a run never changes a pair's rate.
10. Every row or call that changed names a cause, and none names one that's 0.00 there or that went the other way.
11. No cent is at stake twice, and every level's count and totals are just those of its open findings. Findings and ticks change no cause, total or bookmark.
12. I can trust my files. A bookmark or a tick that I can see is saved, one that's said not to be saved isn't in the file, and a tick never covers pay that has changed since I ticked it. My pay files are never changed, and a report never takes their place or that of my bookmarks, even before there are any.
13. A report that's said to be written is all there, with nothing left of an earlier one, and every figure in it is the screen's for that level, to the cent.

## Other rules

### Reading the runs
- Workers, clients, branches and kinds are matched ignoring case and the spaces around them. The ids 007 and 7 are different workers.
- A worker's name and phone number each come from the first of their lines in this run that gives one, at any client, or else from the last run.
- A file with any line that can't be read is refused whole, and so are a file with no lines and two files for the same week. Runs that aren't seven days apart get a warning.
- An amount must be within a billion, and hours and rates within a million. A comparison is refused if a pair's hours come to over a billion at the rate that prices them, if hours × rate over all the lines is over ten quadrillion, or if the findings are too much to add up. In each case, the message blames a worker's hourly rate.
- Any line for another week shows that a worker is on the books in the week that it pays for, even a reversal or a line for nothing. Someone who has only such lines is neither a starter nor a leaver.

### Miscalculated lines
- The totals use the amounts as paid. Hours is what it would be if a miscalculated line had paid hours × rate. A starter's or a leaver's is wholly under Starters or Leavers.
- A flat fee pays its rate exactly, or if that has a fraction of a cent, either cent beside it. So 75.01 for no hours at 75.00 is miscalculated in full. A line with hours is checked even at a rate of 0.
- A line within a cent of hours × rate is taken as paid. Unless the pair is priced by its stated rates, that cent is part of the old rate, and is scaled with the hours if they and the rate both change.

### Reversals, rates and Hours
- An exact reversal has the same day and rate as its line, and the opposite hours and amount. A blank rate matches only a blank one, and blank hours are 0.
- A line that states no rate and its exact reversal in the same run cancel, one for one, and every cause and rate is what it would be without them. They're still shown, and still show that the worker is on the books.
- A pair's other hours in one run are netted at each stated rate. Its rate is the average over the rates that still have positive hours and the positive hours that state none, or if there are none, over the reversals that are left.
- Apart from a move, Hours is the change in net hours at the old rate. A pair whose net hours last week were 0 has no old rate, so this week's is used. What's due beyond the net hours at the pair's rate is under Rates, in either run.
- A pair with a reversal in either week, other than one that cancels as above, is priced by its stated rates exactly, and any other by what was due over its hours. So a reversed line that states a rate may move payroll's rounding between Hours and Rates. Work that begins or ends is worth what was due for it, unless a reversal is left at another rate.
- Prices are rounded to the nearest cent, with a half going away from zero. If a pair's work in both weeks, and any hours that moved in, are all at one stated rate, the hours are worth what was due for them, so payroll's own rounding stays under Hours.

### Moves
- For one worker and one kind of pay, the hours that pairs lost are matched with those that others gained, first within each client and then across clients, and the smaller total has moved. Several pairs give or take in proportion to their unmatched hours. So a client that goes to another branch keeps its own old rate. A starter's or a leaver's hours don't move.
- Hours that move bring their share of the cents that the givers lost under Hours. Each client's share, and then each pair's, is rounded to a ten-thousandth of an hour and to the cent. A pair that fell, and the rest of a gain, are priced as if there were no move.
- If hours move in from a negative rate, the pair's Hours stops at 0.00, by rule 6. New work isn't stopped, since its old rate is the givers'.
- A pair with a move shows the lines at its other ends: last week's where the hours came from, and this week's where they went. If an end has no hours in that week, it shows the other week's reversal.

### Findings
- For Paid twice, each exact reversal in either run cancels one copy. At stake are the copies that are left beyond the first, but no more than this run has before its reversals. With two copies in the last run, and a copy and a reversal in this one, one copy is at stake.
- Putting Paid twice right takes this run's later copies out, so they aren't also Mistyped, and give no hours and no rate. The last run is taken as it was paid.
- For Mistyped, what the lines paid beyond hours × rate is at stake. A line and its reversal in this run are both listed, and net to 0.00. Other reversals are left out, one for one, if they take back a line that the last run didn't itself reverse, even a deduction. They're still pointed out among the pair's lines.
- Rate jump needs positive hours in both weeks and a positive old rate. It compares the pair's own two rates exactly, whatever hours moved in. This week's hours are priced to the cent at each, and the difference is at stake.
- Long week counts this run's lines for its own week, through all branches. The excess comes from the pair with the most hours, and then the next, with ties by branch and then client. Each share is priced to the cent at its pair's rate, or the old one if that jumped. `--max-hours` is rounded to a ten-thousandth of an hour.
- A finding of 0.00 counts as open, and is neither over nor under.
- Findings of the same size go by worker id, and then by branch, client, kind and reason. These are ordered as text, ignoring case, so W10 comes before W2.

### The screen
- A cause lists a row in which it's at work even if it nets to zero there.
- On a tie, Mostly names the cause that's first in the chart. A row that didn't change says "Cancels out", or nothing if all five causes are 0.00. The cause beside a call follows the same rule. The column is only shown with all five causes chosen, on a screen at least 70 columns wide.
- The sentence above a pair's lines says how far its miscalculated lines for each run's own week were over or under, netted for each stated rate, even if they have no hours.
- It gives a rate as "about" so much only for an average of several rates, or where a line states none. That average is of what was due, unless the week has a reversal that isn't set against an exact copy.
- At 80 columns or more, a heading, a call or a finding that doesn't fit has its worker's name, client and branch shortened, the longest first. The id, the kind, the phone number, the reason and the amount stay whole, except that an id, a kind or a number of over 20 characters is shortened as a name is. A narrower screen cuts the line at its end.
- Esc or `f` leaves the list of findings for the level, cause and row that were open. Esc or `c` leaves the calls for whichever of those was behind them. Opening a call forgets the way back to the findings.
- With `--report`, the footer at the kinds of pay says "Enter" for "Enter open", to make room for `w`. The footers of the two lists leave `w` out.

### Bookmarks and ticks
- A bookmark whose lines have gone from the files stays in the call list until it's removed.
- A tick is for one reason, in one week's run, and takes a blank day as the run's `pay_week`. One that no longer holds stays in the file, and holds again if the pay goes back to what was ticked.
- What another window adds or removes shows when this one next saves or starts.
- If adding one fails, the file is read again. If it has the mark, or can't be read, the notice says that it may have been saved. It isn't shown until a later save or start finds it, and its key tries again. A file that isn't a bookmarks file has no marks.
- If removing one fails, a notice says so, and the file is read again to see whether it has gone. If that fails too, a bookmark stays listed, but a tick isn't shown.

### Reports
- For rule 12, a name counts by where it leads, through any chain of links. The rule also covers the usual bookmarks folder and a pay file that has been moved away. Nor does a report go to a folder, a pipe or a device, and no folder is made for it. In each case `w` says why, and the file is as it was.
- If the disk fails once the whole report has taken the file's place, the notice says that it was written but may not survive a power cut. If the file can't then be read, it says that the report may not have been written.
- A report is UTF-8 text with the heading, the warning for runs that aren't seven days apart, the causes, the findings' summary and the rows, whatever the window's size. It has no bookmark stars. At a pair's lines, the sentences take the rows' place, and include each finding's, with ✓ if that's ticked. A line break or another control character in a name becomes a space.
