# Why Payroll Moved

A full-screen terminal program that explains the difference between two weekly pay runs. It divides the change among starters, leavers, hours, rates and corrections. You can open any of them by branch, client, worker and kind of pay, down to the original lines, and bookmark those that need a phone call. It also finds the pay that looks wrong, for you to tick off before you release the run.

```
 Why payroll moved                         Weeks ending 2026-12-27 → 2027-01-03
 Agency
 Up 2,058.64 (10.0%)                                        Hours 1,113 → 1,130
   Last week   20,584.30  █≈█████████
 1 Starters    +1,050.00             ██████████████████████
 2 Leavers     -1,033.20             ██████████████████████
 3 Hours         +562.64             ████████████
 4 Rates       +1,267.20                         ██████████████████████████▌
 5 Corrections   +212.00                                                   ▐████
   This week   22,642.94  █≈████████████████████████████████████████████████████
                          └20,069.64 ──────────────────────────────── 22,642.94┘
 Findings: 1 open, 662.80 over and nothing under
 Change by branch  all five causes together
 Branch                                Change    Last week    This week  Mostly
 Northside                          +1,733.14     7,205.00     8,938.14   Hours
 Harbor                               +988.30     7,024.50     8,012.80   Rates
```

## Running it

    stet build
    tmp/main examples/last-week.csv examples/this-week.csv

Press `f` to find a mistyped amount, Enter to see its lines, `b` to bookmark it, and `c` to see whom to call.

| Key | What it does |
|-|-|
| `1` to `5`, `0` | Choose a cause, or all of them. Tab and Shift-Tab go round them |
| ↑ ↓, Page Up, Page Down | Choose a row, or scroll the lines |
| Enter or → | Open the row |
| Esc, ← or Backspace | Go back |
| `b` | Add or remove a bookmark, on a kind of pay, its lines or a finding |
| `c` | List the calls to make |
| `f` | List the findings within the level that's open |
| Space | In that list, tick a finding as right as paid, or untick it |
| `w` | Write the level that's open to the file that `--report FILE` names |
| `q` | Quit |

Bookmarks and ticks are saved at once, in `bookmarks/WEEK.json` in the working folder, or in the file that `--bookmarks FILE` names. If that fails, a notice says whether the mark wasn't saved or may have been.

## The pay files

Each run is a comma-separated file in UTF-8, with a heading. The two files can be given in either order, and so can the columns. Other columns are ignored.

| Column | What it holds |
|-|-|
| `pay_week` | The last day of the week that the run pays, such as 2027-01-03. It's the same on every line |
| `branch`, `client`, `kind` | Where the work was, and the kind of pay, such as Basic or Overtime |
| `worker` | An id that's the same in both runs. Invisible characters count, so an id with a zero-width space is another worker's |
| `work_week` | Blank, or a day in the week that the line pays for. A day outside the run's week makes it a correction |
| `hours`, `rate` | These may be blank, as for a bonus |
| `amount` | What's paid, such as 612.50, with no fraction of a cent |
| `name`, `phone` | These two columns may be left out |

## The causes

- **Starters** is this week's pay of workers whom neither run pays for an earlier week, at any client. A late timesheet is enough to show that someone isn't new.
- **Leavers** is last week's pay of workers whom neither run pays for this week or a later one. Holiday pay in advance keeps someone on the books, but back pay doesn't.
- **Hours** is the change in hours, at last week's rate. Hours that a worker lost in one place and gained in another have moved, and arrive at the rate that they left. A week's rate is the average over the hours that are still booked once reversals are netted. A line that states no rate is only netted with its exact reversal, one for one.
- **Rates** is the change in rate, on this week's hours, any change in pay that has no hours or is for hours that cancel out, and whatever a mistyped amount paid over or under its hours × rate.
- **Corrections** is this run's pay for other weeks, earlier or later, less the last run's.

The program knows only these two runs. Someone who simply missed a week, with nothing in either file to show it, is counted as a starter or a leaver.

### The Mostly column

Mostly names the cause that explains the way that a row moved. If the row went up, it's the cause that added the most, and if it went down, the one that took away the most. A larger cause may have gone the other way. On a tie, it's the one that comes first in the chart.

A row that didn't change says "Cancels out" if any of its five causes isn't 0.00, and is blank if they all are. The cause beside each call in the call list follows the same rule.

The column is shown when all five causes are chosen (`0`), on a screen at least 70 columns wide.

## Findings

A finding is a pair, a reason and the amount at stake in this run, which is negative if too little was paid. Each reason is worked out as if those above it had been put right. Starters count too.

1. **Paid twice.** A line with a positive amount has the same hours, rate, amount and `work_week` day as another of its pair, in either run. A blank day is its run's `pay_week`, so **equal daily lines need their own days**. Each exact reversal for that day cancels one copy. At stake are the copies that are left beyond the first, but no more than this run has.
2. **Mistyped.** Lines in this run, for any week, are more than a cent from hours × rate. At stake is what they paid beyond that, even if it nets to 0.00. A line with 0 or blank hours is checked too, unless its rate is 0 or blank, or it's a *flat fee*, which pays just its rate or takes just that back. An exact reversal of a line that the last run paid and didn't itself reverse is left out, one for one, after reversals have been set against this run's own lines.
3. **Rate jump.** The pair has positive hours in both weeks and a positive old rate, and its rate rose or fell by more than a quarter. At stake is the difference, on this week's hours.
4. **Long week.** A worker's net hours of one kind of pay for this run's week, at all clients together, are over 60, or over the limit that `--max-hours N` sets. The excess comes from the pair with the most hours, and then the next, with ties by branch and then client. At stake are those hours at that pair's rate.

Every level says how many of its findings are open, and their totals over and under. The list has the largest first, and the evidence is above each pair's lines.

A finding that's ticked (✓) stays listed, but isn't open. When you load a corrected run, a tick holds only if its amount at stake is the same, and so are the days, hours, rates and amounts of its pair's lines in this run, in any order.

### What isn't found

"Findings: none" doesn't mean that the run is right. This wrong pay gets no finding:

- **A rate that jumps on a move.** 40 × 15.00 at one client and then 40 × 150.00 at another shows under Rates, but the new pair has no old rate of its own.
- **A week that's paid again under another day or client.** Paid twice only compares one pair's lines for the same day.
- **A reversal that's keyed twice.** Paid twice only looks at positive amounts.
- **Flat pay or back pay that's simply too large,** such as a bonus of 60,000.00, or 400 × 150.00 for an earlier week.

One slip can also give two findings. A rate keyed as 150.00, with the right amount for 15.00, is both Mistyped and a Rate jump.

NOTES.md has the finer rules, of both the causes and the findings.

## Reports

    tmp/main examples/last-week.csv examples/this-week.csv --report why.txt

At any level, `w` writes what you're looking at to that file as plain UTF-8 text, in place of what it held. It does nothing in the lists of calls and findings.

```
Weeks ending 2026-12-27 → 2027-01-03
Agency
Up 2,058.64 (10.0%)  Hours 1,113 → 1,130

Last week    20,584.30
Starters     +1,050.00
Leavers      -1,033.20
Hours          +562.64
Rates        +1,267.20
Corrections    +212.00
This week    22,642.94

Findings: 1 open, 662.80 over and nothing under

Chosen: all five causes together
Branch        Change  Last week  This week  Mostly
Northside  +1,733.14   7,205.00   8,938.14   Hours
Harbor       +988.30   7,024.50   8,012.80   Rates
Downtown     -662.80   6,354.80   5,692.00   Hours
```

Every row is there, with its whole name, whatever the size of the window. At a pair's lines, the sentences above them take the rows' place. A notice says where the report was written, or why it wasn't, and then the file is as it was. A report won't take the place of either pay file or the bookmarks file, through any chain of links, even before there are bookmarks.

## What's proved

These hold for any lines, once they've been read and the comparison has been accepted. They say nothing of a run of the program that stops with a panic. What each key does, and how the figures are drawn or written in a report, are only tested.

A *pair* is one worker's lines of one kind of pay, at one branch and client, in both runs. A line is *mistyped* if its amount is more than a cent from hours × rate, unless it has no hours and is a flat fee or has a rate of 0.

**Totals and rows**

- At every level, the five causes add up to the difference to the cent.
- At every level, the two totals are the sums of the two runs' lines there. Corrections is exactly the change in pay for other weeks, and the hours worked leave those lines out.
- Every line is in just one pair, with all the others for its branch, client, worker and kind of pay.
- Every figure of a row is the total of the level that it opens. A cause lists just the rows in which it's at work, each once and the largest first, and they add up to that cause.
- The totals and rows that are kept for the screen are always those of the level and the cause that are open. Each call has its own pair.
- Given the five causes of a row or a call, the word for Mostly is just as described above.

**The causes**

- Someone whom either run pays for a week before this one has nothing under Starters. Someone whom either pays for this week or a later one has nothing under Leavers. That's so whatever their clients.
- A starter's or a leaver's pay for the run's own week is all under that cause. Everyone else's change in it is divided between Hours and Rates, to the cent, by the rules in src/work.stet and src/matching.stet.
- Adding, removing or changing pay for other weeks moves none of the other four causes, as long as the files still show the same people on the books.
- Mistyping an amount that should be hours × rate doesn't move Hours at any level. An amount that's just a cent out is taken as paid, and can move it.
- A pair whose hours didn't change has nothing under Hours.
- If a pair's hours changed but all state one rate, and none moved in from another rate, Rates has only its change in mistyping and in pay that has no hours.
- More hours never make a pair's Hours negative, and fewer never make it positive. The proof leaves out negative rates, and a pair whose hours in both weeks all state one rate, apart from lines that cancel, since that keeps payroll's own rounding.
- If a worker's total hours of one kind of pay didn't change, their Hours for it adds up to 0.00, within two cents a pair. The proof leaves out hours that moved at a negative rate, or into work that's all at the rate that they left.
- Adding a line and its exact reversal to a pair's lines in one run, anywhere among them, leaves their average rate exactly as it was. That the sentence gives the same rate, and that no cause changes if the line states no rate, are only tested.
- If a pair's hours in one run all state rates, their average is between the lowest and the highest, whatever was reversed. That hours are then priced within the worker's rates is only tested, and isn't exact: payroll's rounding of a very short week grows with the new hours.

**Findings and ticks**

It isn't proved that pay which looks wrong gets a finding, or that sound pay gets none. That's only tested, and so is what a long week costs. These steps of the search are proved:

- A line is flagged just if it's mistyped.
- Paid twice picks out just the copies that its rule gives.
- Of the lines that are left, Mistyped picks out just the flagged ones that don't take back a line of the last run's.
- A pair's amounts for Paid twice, Mistyped and Rate jump, with the pay that's left once they're put right, add up to what it was paid, to the cent.
- Given two rates, the test for a change of more than a quarter is exact.
- Given the pairs of a long week, their shares come to just the hours over the limit, and none is more than its pair's hours.

Once the findings have been found:

- A level's list has just its own findings, each once and the largest first. Its count and its totals over and under are just those of the ones that aren't ticked.
- Browsing and ticking change no finding and no pair's causes.
- A finding only shows as ticked if a tick has its week, pair, reason and amount, and just the days, hours, rates and amounts of its pair's lines in this run. That a tick still holds when those lines come in another order is only tested.

**Saving**

- The bookmarks and ticks on the screen come only from a load or a successful save, except that a tick is withdrawn if unticking it fails. Adding one to those that were loaded, or removing one, leaves the others alone. That the file then really holds them all is only tested.
- A report only counts as written if saving all of its text succeeded, or if just that text was then read back from the file. Saving it leaves the level, the cause and the selected row alone. The notice's words are only tested.
- Before each report is saved, its file is checked against the two pay files and the bookmarks file. That the check is given those three files, and knows them under other names and through links, is only tested, on drawn sets of links. While there's no bookmarks file, it can't see two things: a name that differs only in case, on a disk that ignores case, and a link that sends `--bookmarks` into a missing folder with the report's name, where no bookmark could be saved anyway.

## What's only tested

- Reading the files, matching names, finding a worker's name and phone number, and that ordinary runs are accepted.
- That the rule for Hours and Rates is the one described here. Every cause at every level is compared with a plain model, on drawn runs.
- That the same total hours leave only rounding under Hours when they move at one stated rate.
- The screen and the keys. After each key of a drawn walk, the heading, the chart's figures, the rows, the calls and the numbers of a pair's lines are compared with that model.
- That the findings are the ones described here, with no cent at stake twice over all four reasons. They're compared with a plain model on drawn runs, and so are the summary, the list and the sentences' amounts after each key of a drawn walk. The evidence in the sentences, and Esc's return to the list, are tested by examples.
- The chart's bars and their colors, the sentence above a pair's lines with the hours and the rate that it gives for a move, and the lines that are shown from a move's other ends.
- That at 80 columns or more, long names leave a call's id, number and change whole, a finding's id, kind, reason and amount, and the heading's id and kind.
- That a saved bookmark or tick survives a kill, a failing disk and a second window, that a save changes no other in the file, that one isn't still shown after a failed removal has taken it from the file, that one that's said not to be saved isn't in the file, that a file from before there were ticks opens, and that a pay file is refused as a bookmarks file.
- That a report has the screen's figures, rows and sentences. They're compared with the plain models or the screen after each key of the drawn walks. Whole names, the window's size, and that only `w` writes one are tested by examples.
- That a report is all there or the file is as it was, as the notice says, wherever the disk fails, and that a power cut or a second window leaves a whole report.
- Two runs of 100,000 lines each. Measured by hand, they open in under a second and take about 220 MB, or 350 MB if every worker has a name and has moved. With 300,000 findings, a tick takes about 20 ms. A report of 100,000 rows takes about 0.1 s.

The limits in package.stet are checked at run time. They let the program read the two pay files, and write only its bookmarks file, the bookmarks folder and its report. Sums are checked for overflow at run time too.

## The code

In src/, `pay_file` reads a run, `pairing` pairs the lines, `ties` finds who is on the books by their pay for other weeks, `side` and `blend` find a week's rate, `ledger` sets lines against their exact reversals, `moves` matches the hours that moved, `pricing` prices hours, `bridge` divides each pair's change, and `drill` adds those up. `findings` finds the pay that looks wrong, with `repeats`, `slips` and `long_weeks`, `stakes` adds it up for a level, and `ticks` says what a tick holds for. `browser` holds where the user is, the four views and `chart` draw it, `fitting` shortens names, `contacts` finds each worker's name and number, `report` puts a level into plain text, and only `main`, `bookmarks` and `report_file` touch files.

`work` and `matching` state the rules for Hours, `harms` says what must never happen, and `sums` has lemmas for them. None of those runs. The plain models are model.tests and findings_model.tests, and the drawn walks are screen.tests and findings_screen.tests.
