# Notes

## Open questions
- May hours that move in from a negative rate take pay away? Say that 24 hours at -15.00 move to a pair that's on 20.00 in both weeks. The rule for moves gives that pair Hours -360.00, which rule 10 forbids. I've kept rule 10, so its Hours stops at 0.00, and the worker has Hours +360.00 for the same total hours. New work isn't stopped, since its old rate is the givers'.
- Does a pair have an old rate if last week's hours were reversed at one rate and booked again at another? With -40 hours at 15.00 and 40 at 20.00, one rate still has positive hours, but the net hours are 0. I've taken it that the pair had no hours, so this week's 5 at 22.00 are Hours +110.00, and not +100.00.

## Rules that must always hold
1. At every level, the causes add up to the difference to the cent.
2. No pay line is lost or counted twice: the totals at every level are those of the two files.
3. A worker who moved between clients is never counted as an agency starter or leaver. Nobody whom the files show working before this week is a starter, and nobody whom they show paid for this week or later is a leaver.
4. Pay for another week is wholly a correction. It never adds to the hours worked or gives an old rate, and apart from showing who is on the books it changes no other cause.
5. If a pair's hours didn't change, nothing in it is blamed on hours. If only its hours changed, at one stated rate, and none moved in from another rate, nothing is blamed on rates but a mistyped amount.
6. Mistyping the amount on a line with hours and a rate never moves Hours by more than rounding.
7. A bookmark that I can see is saved, and my pay files are never changed.
8. A row or a call never names a cause that's 0.00 there, or that went the other way from its change.
9. Every row or call that changed names a cause.
10. Unless a pair's old or new rate is negative, more hours never take pay away under Hours, and fewer never add any, beyond payroll's own rounding.
11. If a worker's lines all state rates, no hour of theirs is priced above the highest or below the lowest, but for rounding.
12. If a worker's total hours of one kind of pay didn't change, their Hours for it adds up to 0.00, but for rounding, whatever their clients. Rule 10 comes first where a negative rate makes them clash.

## Other rules
- A pair's hours in one run are netted at each stated rate. Its rate is the average over the rates that still have positive hours, and the lines with positive hours that state none, so a shift of hours between those rates shows under Rates. If there are none, it's the average of the reversals that are left.
- Apart from a move, Hours is the change in net hours at the old rate, or at this week's if the pair's net hours last week were 0. What's due beyond the net hours at the pair's rate is under Rates, in either run, and the sentence calls it pay for hours that cancel out.
- The branch is part of a pair too, so that each branch's totals match the files. A client that goes to another branch looks like a move, and keeps its own old rate.
- A move covers just the hours that moved. For one worker and one kind of pay, the hours that pairs lost are matched with those that others gained, first within each client and then across clients, and the smaller total has moved. Several pairs give or take in proportion to their unmatched hours. A starter's or a leaver's hours don't move.
- Hours that moved in are priced at the givers' old rates, averaged by the hours given, and the rest of a gain as if there were no move. A pair that fell is priced as if there were no move, so one that fell from 0 gives its hours at this week's rate. New work that replaces none, such as a first overtime line, is all Hours unless it's flagged.
- Hours that move bring their share of the cents that the givers lost under Hours. Each client's share, and then each pair's, is rounded to a ten-thousandth of an hour and to the cent, so the order of the lines doesn't matter.
- Every pair with a move shows the lines at its other ends: last week's where the hours came from, and this week's where they went. If an end has no hours in that week, it shows the other week's reversal.
- Hours at the old rate, and a line's hours × rate, are rounded to the nearest cent, with a half going away from zero. If a pair's work in both weeks, and any hours that moved in, are all at one stated rate, the hours are worth what was due for them, so payroll's own rounding stays under Hours.
- A pair with a reversal in either week is priced by its stated rates exactly, and any other by what was due over its hours. Work that begins or ends is worth what was due for it, unless a reversal is left at another rate.
- Any line for another week shows that a worker is on the books then, even a reversal or a line for nothing. It counts by the week that it pays for, so if the runs are a fortnight apart, an advance for the week between them is pay for a week before this one.
- Someone who has only pay for other weeks is neither a starter nor a leaver.
- The totals use the amounts as paid. A line whose amount is more than a cent from hours × rate is flagged. Hours is what it would be if that line had paid hours × rate, rounded to the cent, and the rest is under Rates. A starter's or leaver's flagged line is wholly under Starters or Leavers, and flagged pay for another week under Corrections.
- A line within a cent of hours × rate isn't mistyped. It's taken as paid, so unless the pair has a reversal its cent is part of the old rate, and is scaled with the hours if they and the rate both change.
- The sentence above a pair's lines says how much its flagged lines for each run's own week were over or under, netted for each stated rate. It gives a rate as "about" so much only for an average of several rates, or where a line states none.
- Workers, clients, branches and kinds are matched ignoring case and the spaces around them. The ids 007 and 7 are different workers.
- A worker's name and phone number each come from the first of their lines in this run that gives one, at any client, or else from the last run.
- A file with any line that can't be read is refused whole, and so are a file with no lines and two files for the same week. Runs that aren't seven days apart get a warning.
- An amount must be within a billion, and hours and rates within a million. A comparison is refused if a pair's hours come to over a billion at the rate that prices them, or if hours × rate over all the lines is too much to add up (ten quadrillion).
- A cause lists every row in which it's at work, even if it nets to zero there, with the largest first.
- A bookmark whose lines have gone from the files stays in the call list until it's removed. What another window adds or removes shows when this one next saves or starts.
- If removing a bookmark fails, a notice says so, and the file is read again to see whether it has gone. If that fails too, the list stays as it was.
- At 80 columns or more, a heading or a call that doesn't fit has its worker's name, client and branch shortened, the longest first. The id, the kind of pay, the phone number and the change stay whole, except that an id, a kind or a number of over 20 characters is shortened as a name is. A narrower screen cuts the line at its end.
