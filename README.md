# Why Payroll Moved

This full-screen terminal program explains the difference between two weekly pay runs. It divides the change among starters, leavers, hours, rates and corrections. You can open any of those by branch, client, worker and kind of pay, down to the original lines, and bookmark the ones that need a phone call. It also finds pay that looks wrong, for you to tick off before you release the run.

```
 Why payroll moved                         Weeks ending 2026-12-27 → 2027-01-03
 Agency
 Up 2,058.64 (10.0%)                                        Hours 1,113 → 1,130
   Last week   20,584.30  █≈█████████
 1 Starters    +1,050.00             ██████████████████████
 2 Leavers     -1,033.20             ██████████████████████
 3 Hours         +562.64             ████████████
 4 Rates       +1,267.20                         ██████████████████████████▌
 5 Corrections   +212.00                                                   ▐████
   This week   22,642.94  █≈████████████████████████████████████████████████████
                          └20,069.64 ──────────────────────────────── 22,642.94┘
 Findings: 1 open, 662.80 over and nothing under
 Change by branch  all five causes together
 Branch                                Change    Last week    This week  Mostly
 Northside                          +1,733.14     7,205.00     8,938.14   Hours
 Harbor                               +988.30     7,024.50     8,012.80   Rates
```

## Running it

    stet build
    tmp/main examples/last-week.csv examples/this-week.csv --report why.txt

That opens the screen above. Press `w` to write it to why.txt as plain text, with every row and whole names, in place of what that file held. Then press `f` to find a mistyped amount, Enter to see its lines, `b` to bookmark it, and `c` to see whom to call.

| Key | What it does |
|-|-|
| `1` to `5`, `0` | Choose a cause, or all of them. Tab and Shift-Tab go round them |
| ↑ ↓, Page Up, Page Down | Choose a row, or scroll the lines |
| Enter or → | Open the row |
| Esc, ← or Backspace | Go back |
| `b` | Add or remove a bookmark, on a kind of pay, its lines or a finding |
| `c` | List the calls to make |
| `f` | List the findings within the level that's open |
| Space | In that list, tick a finding as right as paid, or untick it |
| `w` | Write a report of the level that's open, except in the two lists |
| `q` | Quit |

Bookmarks and ticks are saved at once, in `bookmarks/WEEK.json` in the working folder, or in the file that `--bookmarks FILE` names. You can leave out `--report` if you don't need one.

### The pay files

Each run is a comma-separated file in UTF-8, with a heading. The two files can be given in either order, and so can the columns. Other columns are ignored.

| Column | What it holds |
|-|-|
| `pay_week` | The last day of the week that the run pays, such as 2027-01-03. It's the same on every line |
| `branch`, `client`, `kind` | Where the work was, and the kind of pay, such as Basic or Overtime |
| `worker` | An id that's the same in both runs. Invisible characters count, so an id with a zero-width space is another worker's |
| `work_week` | Blank, or a day in the week that the line pays for. A day outside the run's week makes it a correction |
| `hours`, `rate` | These may be blank, as for a bonus |
| `amount` | What's paid, such as 612.50, with no fraction of a cent |
| `name`, `phone` | These two columns may be left out |

## The causes

A *pair* is one worker's lines of one kind of pay, at one branch and client, in both runs. A line is *miscalculated* if its amount is more than a cent from hours × rate. A line with no rate is never miscalculated, and nor is one with no hours whose rate is 0 or that's a *flat fee*, which pays just its rate or takes that back.

- **Starters** is this week's pay of workers whom neither run pays for an earlier week, at any client.
- **Leavers** is last week's pay of workers whom neither run pays for this week or a later one.
- **Hours** is the change in hours, at last week's rate. Hours that a worker lost in one place and gained in another have moved, and arrive at the rate that they left.
- **Rates** is the change in rate, on this week's hours. It also has any change in pay that has no hours, in pay for hours that cancel out, and in what miscalculated lines paid over or under.
- **Corrections** is this run's pay for other weeks, earlier or later, less the last run's.

The Mostly column names the cause that went furthest in the way that a row moved.

The program knows only these two runs. Someone who simply missed a week, with nothing in either file to show it, is counted as a starter or a leaver.

## Findings

A finding is a pair, a reason and the amount at stake in this run, which is negative if too little was paid. Starters are checked too. Each reason is worked out as if those above it had been put right.

1. **Paid twice** means that a line with a positive amount has the same hours, rate, amount and `work_week` day as another of its pair, in either run. A blank day is its run's `pay_week`, so **equal daily lines need their own days**.
2. **Mistyped** means that this run has miscalculated lines, for any week, other than those that exactly reverse one of the last run's.
3. **Rate jump** means that the pair's rate rose or fell by more than a quarter.
4. **Long week** means that a worker's net hours of one kind of pay, at all clients together, are over 60, or over the limit that `--max-hours N` sets.

A finding that you tick (✓) stays listed, but is no longer open. When you load a corrected run, the tick holds only if the amount at stake and the pair's pay are the same.

### What isn't found

"Findings: none" doesn't mean that the run is right. This wrong pay gets no finding:

- **A rate that jumps on a move.** 40 × 15.00 at one client and then 40 × 150.00 at another shows under Rates, but the new pair has no old rate of its own.
- **A week that's paid again under another day or client.** Paid twice only compares one pair's lines for the same day.
- **A reversal that's keyed twice.** Paid twice only looks at positive amounts.
- **Flat pay or back pay that's simply too large,** such as a bonus of 60,000.00, or 400 × 150.00 for an earlier week.

One mistake can also give two findings. A rate keyed as 150.00, with the right amount for 15.00, is both Mistyped and a Rate jump.

NOTES.md has the finer rules of the causes, the findings, the screen and the files.

## What's proved

These hold for any lines, once they've been read and the comparison has been accepted. They say nothing of a run of the program that stops with a panic.

**Totals and rows**

- Every line is in just one pair. At every level, the two totals are the sums of the lines there, and the five causes add up to their difference to the cent.
- A row's figures are the totals of the level that it opens. A cause lists just the rows in which it's at work, each once and the largest first, and they add up to that cause.
- The totals and rows that are kept for the screen are those of the level and the cause that are open, and each call has its own pair.
- Given the five causes of a row or a call, the word for Mostly follows its rule.

**The causes**

- Nobody whom either run pays for an earlier week has anything under Starters, and nobody whom either pays for this week or a later one has anything under Leavers, whatever their clients.
- A starter's or a leaver's pay for the run's own week is all under that cause. Everyone else's change in it is divided between Hours and Rates by the rules in src/work.stet and src/matching.stet.
- Corrections is exactly the change in pay for other weeks. That pay adds no hours worked, and moves no other cause as long as the same people are on the books.
- Miscalculating an amount that should be hours × rate doesn't move Hours. An amount that's just a cent out is taken as paid, and can move it.
- A pair whose hours didn't change has nothing under Hours. If they changed but all state one rate, and none moved in from another, Rates has only the change in miscalculated amounts and in pay that has no hours.
- More hours never make a pair's Hours negative, and fewer never make it positive. This leaves out negative rates, and a pair whose hours in both weeks all state one rate, apart from lines that cancel, since that keeps payroll's own rounding.
- If a worker's total hours of one kind of pay didn't change, their Hours for it adds up to 0.00, within two cents a pair. This leaves out hours that moved at a negative rate, or into work that's all at the rate that they left.
- Adding a line and its exact reversal to a run leaves the pair's average rate as it was. If its hours in that run all state rates, that average is between the lowest and the highest.

**Findings**

- A line counts as miscalculated just if it fits the definition above. Paid twice and Mistyped pick out just the lines that their rules give.
- A pair's amounts for Paid twice, Mistyped and Rate jump, with the pay that's left once they're put right, add up to what it was paid.
- Given two rates, the test for a jump is exact. Given the pairs of a long week, their shares come to just the hours over the limit, and none is more than its pair's hours.
- Of the findings that were found, a level lists just its own, each once and the largest first, and counts and totals just the open ones. Browsing and ticking change no finding and no cause.
- A finding only shows as ticked if a tick has its week, pair, reason and amount, and just the days, hours, rates and amounts of its pair's lines in this run.

**Saving**

- The bookmarks and ticks on the screen come only from a load or a successful save, except that a tick is withdrawn if unticking it fails. Adding one to those that were loaded, or removing one, leaves the others alone.
- Before each report is saved, its file is checked against the three files that it's told to spare. It only counts as written if saving all of its text succeeded, or if just that text was then read back. Saving it leaves the level, the cause and the selected row alone.

## What's only tested

- Reading the files, matching names, finding a worker's name and phone number, and accepting ordinary runs are tested by examples and on drawn files.
- Every cause at every level is compared with a plain model on drawn runs, to check that the rules for Hours and Rates are the ones described here.
- Drawn runs also check that the same total hours leave only rounding under Hours when they move at one stated rate, and that hours are priced within the worker's rates. They check that a reversed line leaves the sentence's rate alone, and changes no cause if it states no rate.
- It isn't proved that pay which looks wrong gets a finding, or that sound pay gets none. The findings, with what a long week costs, are compared with a plain model. Tests also check that no cent is at stake twice over all four reasons, and that a tick holds when its lines change order.
- The keys, the screen and the reports are compared with those models after each key of drawn walks. The chart's bars, the sentences, the notices, a move's other ends and the shortening of long names have tests of their own.
- Simulations check that saved bookmarks and ticks survive a kill, a failing disk and a second window, and that what's shown or said of them is true of the file. An older file still opens, and a pay file is refused as a bookmarks file.
- They also check that a report is whole or the file is as it was, as the notice says, and that the files it spares are the two pay files and the bookmarks file, even under other names and through links.

## Limits

- Payroll's rounding of a very short week grows with the new hours, so those can be priced a little outside the worker's rates.
- While there's no bookmarks file, the check on a report's file misses two things. One is a name that differs only in case, on a disk that ignores case. The other is a link that sends `--bookmarks` into a missing folder with the report's name, where no bookmark could be saved anyway.
- The limits in package.stet let the program read the two pay files, and write only its bookmarks file, the bookmarks folder and its report. They're checked at run time, and so is overflow in sums.
- A script tests two runs of 100,000 lines each. Measured by hand, they open in under a second and take about 220 MB, or 350 MB if every worker has a name and has moved. With 300,000 findings, a tick takes about 20 ms, and a report of 100,000 rows takes about 0.1 s.

## The code

The modules are in src/.

- **Reading.** `pay_file` reads a run into the types of `pay`, and `contacts` finds each worker's name and number.
- **The causes.** `pairing` pairs the lines or gives a `refusal`, and `books` decides who is a starter or a leaver. `ledger` sets lines against their exact reversals, `side` and `blend` find a week's rate, `moves` matches the hours that moved, and `pricing` prices them. `bridge` divides each pair's change, and `drill` adds those up.
- **The findings.** `findings` collects them from `repeats`, `mistyped` and `long_weeks`, and finds rate jumps itself. `stakes` adds them up for a level, and `ticks` says what a tick holds for.
- **The words.** `figures` writes numbers, and `wording` puts them into phrases. `headings` names a level, `row_table` has its columns, `story` tells what happened to a pair, and `findings_text` gives the evidence. `other_ends` finds the lines that are shown with a move.
- **The screen.** `browser` holds where the user is. `view`, the three other views and `chart` draw that, and `fitting` shortens names. `report` puts a level into plain text.
- **The files.** Only `main`, `marks` and `report_file` touch files. A *mark* is a bookmark or a tick.
- **The proofs.** `work` and `matching` state the rules for Hours, `harms` says what must never happen, and `sums` and the `_proofs` files have lemmas. None of those runs.

The plain models are model.tests and findings_model.tests, and the drawn walks are screen.tests and findings_screen.tests. main.tests, main_marks.tests and main_reports.tests run the real program on a simulated machine. The tests share the helpers in samples.tests, drawn.tests, keys.tests, session.tests and machine.tests.
