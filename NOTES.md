# Notes

## Open questions
- Should a line that states a rate and its exact reversal leave Hours the same to the cent? They leave the pair's rate alone, by rule 18. But such reversals are to be treated as they were, so the pair is then priced by its stated rates exactly, and payroll's rounding can move between Hours and Rates. From 0.25 × 15.02, paid as 3.76, to 40 × 15.03, Rates is -0.40 without the two lines and +0.39 with them.

## Rules that must always hold
1. At every level, the causes add up to the difference to the cent.
2. No pay line is lost or counted twice: the totals at every level are those of the two files.
3. A worker who moved between clients is never counted as an agency starter or leaver. Nobody whom the files show working before this week is a starter, and nobody whom they show paid for this week or later is a leaver.
4. Pay for another week is wholly a correction. It never adds to the hours worked or gives an old rate, and apart from showing who is on the books it changes no other cause.
5. If a pair's hours didn't change, nothing in it is blamed on hours. If only its hours changed, at one stated rate, and none moved in from another rate, nothing is blamed on rates but a mistyped amount.
6. Mistyping the amount on a line with hours and a rate never moves Hours by more than rounding.
7. A bookmark that I can see is saved, and my pay files are never changed.
8. A row or a call never names a cause that's 0.00 there, or that went the other way from its change.
9. Every row or call that changed names a cause.
10. Unless a pair's old or new rate is negative, more hours never take pay away under Hours, and fewer never add any, beyond payroll's own rounding.
11. If a worker's lines all state rates, no hour of theirs is priced above the highest or below the lowest, but for rounding.
12. If a worker's total hours of one kind of pay didn't change, their Hours for it adds up to 0.00, but for rounding, whatever their clients. Rule 10 comes first where a negative rate makes them clash.
13. No cent is at stake twice, and every level's count and totals are just those of its open findings.
14. A tick that I can see is saved, and never covers pay that has changed since I ticked it.
15. Findings and ticks change no cause, total or bookmark.
16. Every figure in a report is the one that the screen gives for that level, to the cent.
17. A report that's said to be written is all there, with nothing left of an earlier one.
18. Adding a line and its exact reversal to a run never changes a pair's rate.
19. A report never takes the place of my bookmarks or my pay files, whether or not there are bookmarks yet.
20. A tick or a bookmark that's said not to be saved isn't in the file.

## Other rules
- A line that states no rate and its exact reversal in the same run cancel, one for one. Every cause and rate is what it would be without them, so they don't make "a pair with a reversal" below. They're still shown, and still show that the worker is on the books.
- A pair's other hours in one run are netted at each stated rate. Its rate is the average over the rates that still have positive hours, and the lines with positive hours that state none, so a shift of hours between those rates shows under Rates. If there are none, it's the average of the reversals that are left.
- Apart from a move, Hours is the change in net hours at the old rate, or at this week's if the pair's net hours last week were 0. What's due beyond the net hours at the pair's rate is under Rates, in either run, and the sentence calls it pay for hours that cancel out.
- A pair whose hours last week were all reversed at one rate and booked again at another had no hours, so it has no old rate. After -40 hours at 15.00 and 40 at 20.00, this week's 5 at 22.00 are Hours +110.00.
- The branch is part of a pair too, so that each branch's totals match the files. A client that goes to another branch looks like a move, and keeps its own old rate.
- A move covers just the hours that moved. For one worker and one kind of pay, the hours that pairs lost are matched with those that others gained, first within each client and then across clients, and the smaller total has moved. Several pairs give or take in proportion to their unmatched hours. A starter's or a leaver's hours don't move.
- Hours that moved in are priced at the givers' old rates, averaged by the hours given, and the rest of a gain as if there were no move. A pair that fell is priced as if there were no move, so one that fell from 0 gives its hours at this week's rate. New work that replaces none, such as a first overtime line, is all Hours unless it's flagged.
- Hours that move in from a negative rate don't take pay away: the pair's Hours stops at 0.00, by rule 10. New work isn't stopped, since its old rate is the givers'.
- Hours that move bring their share of the cents that the givers lost under Hours. Each client's share, and then each pair's, is rounded to a ten-thousandth of an hour and to the cent, so the order of the lines doesn't matter.
- Every pair with a move shows the lines at its other ends: last week's where the hours came from, and this week's where they went. If an end has no hours in that week, it shows the other week's reversal.
- Hours at the old rate, and a line's hours × rate, are rounded to the nearest cent, with a half going away from zero. If a pair's work in both weeks, and any hours that moved in, are all at one stated rate, the hours are worth what was due for them, so payroll's own rounding stays under Hours.
- A pair with a reversal in either week is priced by its stated rates exactly, and any other by what was due over its hours. Work that begins or ends is worth what was due for it, unless a reversal is left at another rate.
- Any line for another week shows that a worker is on the books then, even a reversal or a line for nothing. It counts by the week that it pays for, so if the runs are a fortnight apart, an advance for the week between them is pay for a week before this one.
- Someone who has only pay for other weeks is neither a starter nor a leaver.
- The totals use the amounts as paid. A line whose amount is more than a cent from hours × rate is flagged. Hours is what it would be if that line had paid hours × rate, rounded to the cent, and the rest is under Rates. A starter's or leaver's flagged line is wholly under Starters or Leavers, and flagged pay for another week under Corrections.
- A flat fee pays its rate exactly, or if that has a fraction of a cent, either cent beside it. So 75.01 for no hours at 75.00 is flagged in full. The sentence gives a flagged line with no hours as pay that was over or under, and not as flat pay. A line with hours is checked even at a rate of 0.
- A line within a cent of hours × rate isn't mistyped. It's taken as paid, so unless the pair has a reversal its cent is part of the old rate, and is scaled with the hours if they and the rate both change.
- The sentence above a pair's lines says how much its flagged lines for each run's own week were over or under, netted for each stated rate. It gives a rate as "about" so much only for an average of several rates, or where a line states none.
- Workers, clients, branches and kinds are matched ignoring case and the spaces around them. The ids 007 and 7 are different workers.
- A worker's name and phone number each come from the first of their lines in this run that gives one, at any client, or else from the last run.
- A file with any line that can't be read is refused whole, and so are a file with no lines and two files for the same week. Runs that aren't seven days apart get a warning.
- An amount must be within a billion, and hours and rates within a million. A comparison is refused if a pair's hours come to over a billion at the rate that prices them, or if hours × rate over all the lines is too much to add up (ten quadrillion). So is one whose findings are too much to add up.
- A cause lists every row in which it's at work, even if it nets to zero there, with the largest first.
- A bookmark whose lines have gone from the files stays in the call list until it's removed. What another window adds or removes shows when this one next saves or starts.
- If adding a tick or a bookmark fails, the file is read again. If it has the mark, or can't be read, the notice says that the mark may have been saved. The mark isn't shown until a later save or start finds it, and its key tries again. A file that isn't a bookmarks file has no marks.
- If removing a bookmark fails, a notice says so, and the file is read again to see whether it has gone. If that fails too, the list stays as it was.
- At 80 columns or more, a heading, a call or a finding that doesn't fit has its worker's name, client and branch shortened, the longest first. The id, the kind of pay, the phone number, the reason and the amount stay whole, except that an id, a kind or a number of over 20 characters is shortened as a name is. A narrower screen cuts the line at its end.
- An exact reversal has the same day and rate as the line, and the opposite hours and amount. A blank rate matches only a blank one, and blank hours are 0.
- Paid twice's "no more than this run has" counts this run's copies before its reversals. With two copies in the last run, and a copy and a reversal in this one, one copy is at stake.
- Putting Paid twice right takes this run's later copies out, so a copy that's at stake isn't also mistyped, and gives no hours and no rate. The last run is taken as it was paid.
- Mistyped sets a reversal against this run's lines once Paid twice has been put right. A slip and its reversal in this run are both still listed, and net to 0.00. A line that's left out is still marked among the pair's lines, and it may be a positive one that takes back a mistyped deduction.
- A rate jump compares the pair's own two rates exactly, with no rounding, and whatever hours moved in. At stake is this week's hours at the new rate less the same hours at the old one, each rounded to the nearest cent.
- A long week counts this run's lines for its own week, through all branches, and not an advance in the last run. A pair's share of the excess is priced at its old rate if it has a rate jump, or else at this week's, and is rounded to the nearest cent.
- `--max-hours` may have decimals, and is rounded to a ten-thousandth of an hour.
- A finding of 0.00 counts as open, and is neither over nor under.
- Findings of the same size go by worker id, and then by branch, client, kind and reason. Names and ids are ordered as text, ignoring case, so W10 comes before W2.
- Esc or `f` leaves the list of findings for the level, cause and row that were open. Opening a call forgets the way back to that list.
- A tick is for one reason, in one week's run. A blank day and the run's `pay_week` are the same day to it.
- A tick that no longer holds stays in the file, and holds again if the pay goes back to what was ticked. What another window ticks or unticks shows when this one next saves or starts.
- If unticking fails, a notice says so, and the tick is only shown again if the file can be read and still has it.
- For rule 19, a name counts by where it leads, through any chain of links. The rule also covers the usual bookmarks folder and a pay file that has been moved away. Nor does a report go to a folder, a pipe or a device, and no folder is made for it. In each case `w` says why.
- If the disk fails once the whole report has taken the file's place, the notice says that it was written but may not survive a power cut. If the file can't then be read to find out, it says that the report may not have been written.
- `w` works at every level, even in a window that's too low for the chart.
- A report has the heading's hours and the warning for runs that aren't seven days apart, but no bookmark stars. At a pair's lines, its sentences include each finding's, with ✓ if that's ticked.
- In a report, a line break or another control character in a name becomes a space.
- With `--report`, the footer at the kinds of pay says "Enter" for "Enter open", to make room for `w`. The footers of the two lists leave `w` out.
