# Notes

## Open questions
- **Where does a move between clients go?** The spec names five causes, and says only that a mover isn't a starter or a leaver. Here the old client loses the hours, the new one gains them at the worker's old rate, and any difference in rate is under Rates. A sixth cause, Moves, is the alternative.
- **Is someone who missed a week a leaver?** Two runs can't tell a leaver from unpaid leave or a late timesheet. Here a leaver is anyone with pay for last week in last week's run and none for this week in this week's, and a starter is the reverse.
- **Where does pay without hours go,** such as a bonus or expenses? Here a change in it is under Rates, since it's different pay for the same hours.
- **What about pay for a later week?** Here it's a correction, like back pay, and is shown as an advance.

## Rules that must always hold
1. At every level, the causes add up to the difference to the cent.
2. No pay line is lost or counted twice: the totals at every level are those of the two files.
3. A worker who moved between clients is never counted as an agency starter or leaver.
4. Back pay for an earlier week counts as a correction, and leaves this week's hours alone.
5. If someone's hours didn't change, nothing is blamed on hours. If only their hours changed, nothing is blamed on rates.
6. A bookmark that I can see is saved, and my pay files are never changed.
