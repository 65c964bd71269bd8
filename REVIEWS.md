# Reviews

## 2027-01-07, at 3f67476

One bug, which takes a symbolic link. No figure differed from what the rules give.

In the examples, the runs are for the weeks ending 2026-12-27 and 2027-01-03. Lines are W1's Basic pay at North › Acme for the run's own week, and pay hours × rate, unless it says otherwise.

### What I tried
All of it was on the built program, in a terminal.

- 17,477 drawn pairs of runs, with reversals, copies, moves, slips, other weeks, and blank or negative rates. The agency's report was compared with a model written for this review, and then 30 random keys were pressed. The findings' count and totals, Starters, Leavers, Corrections and the sum of Hours and Rates agreed exactly. Hours agreed within 5.00, since the model doesn't round. Nothing panicked.
- Pay files with each kind of line ending, a byte-order mark, quoted line breaks, odd numbers, the years 0000 and 9999, the largest amounts, control characters and other scripts. Files that were cut short, or came through a pipe or a link.
- Reports to the pay files and the bookmarks file under other names, and to links, folders, pipes and devices.
- Keys sent in a burst, the mouse, lists opened from lists, and windows from 1 by 1 up. Two windows that ticked at once lost nothing, and odd or huge ticks survived a restart.
- 100,000 lines as one pair, as one worker's 100,000 clients, and all paid twice. Each opened in under a second.

I didn't try a failing disk or a file that I may not write.

### Bug 1. Through a link, a report takes the place of the bookmarks file
**Input.** The last run has 40 × 15.00, and this run has the same, keyed as 6,000.00. Nothing has been bookmarked or ticked yet.

    mkdir bookmarks
    ln -s bookmarks/2027-01-03.json why.txt
    tmp/main last.csv this.csv --report why.txt

Press `w`, `f`, Space, `b` and `q`, and start it again. The same happens with the link the other way round: `ln -s why.txt marks.json`, and `--bookmarks marks.json --report why.txt`.

**Right.** `w` refuses and says why, as it does once the bookmarks file exists. NOTES.md says that a report never replaces the bookmarks file "under any name, or takes the bookmarks' place before there are any". The tick and the bookmark are then saved.

**Seen.** "The report was written to why.txt.", and the bookmarks file now holds the report. Space gives "The tick wasn't saved: it isn't a bookmarks file", and `b` fails in the same way. The next start exits with 1 and "can't read the bookmarks in bookmarks/2027-01-03.json: it isn't a bookmarks file". Nothing that had been saved is lost.

### For the owner to decide
Each of these follows the rules as they're written, but could mislead a supervisor.

1. **Should a rate jump be found when a worker moves?** Last run: 40 × 15.00. This run: 40 × 150.00 at Bolt. The sentence says "rate 15.00 → 150.00" and Rates is +5,400.00, but it says "Findings: none", since the pair had no hours last week.
2. **Should Paid twice compare weeks, and not days?** Last run: 40 × 15.00 for 2026-12-21. This run: 40 × 15.00, and 40 × 15.00 for 2026-12-27. The same week is paid again under another of its days, and nothing is found.
3. **Should a line with no hours be checked?** Last run: 40 × 15.00. This run: blank hours, a rate of 15.00 and an amount of 6,000.00. Nothing is found. Nor is anything when flat pay goes from 600.00 to 60,000.00. And a file that's cut short in its last amount, so that flat pay of 600 reads as 60, is accepted with no warning.
4. **Should an exact reversal cancel a line that states no rate?** Last run: 40 hours for 600.00. This run: 40 hours for 6,000.00, -40 hours for -6,000.00, and 40 hours for 600.00. No line states a rate. The pay is right and hasn't changed, but there's an open Rate jump of +2,700.00, "from about 15.00 to about 82.50". Nobody was paid that rate. README.md's "once reversals are netted" suggests 15.00, but NOTES.md nets only at a stated rate.
5. **Should the reversal of last week's slip count as Mistyped?** Last run: 40 × 15.00, keyed as 6,000.00. This run: 40 × 15.00, and for 2026-12-27, -40 × 15.00 for -6,000.00 and 40 × 15.00. That puts the slip right, but it's listed as Mistyped, with 5,400.00 under.
6. **Should a stated rate price the hours, when last week had very few?** Last run: 0.25 × 15.02, rightly paid as 3.76. This run: 40 × 15.03. The sentence says "rate 15.02 → 15.03", but Rates is -0.40, since the new hours are priced at 15.04. From 0.01 × 15.50 to 40 × 15.60, Rates is -16.00. Rule 11 allows this as rounding.
7. **Should `w` read the ticks again first?** Tick the only finding in one window, and untick it in a second. The first still shows the tick, and its report says "none open, 1 ticked", though the file no longer has it.

## 2027-01-08, at 948af97

One small bug, which takes a failing disk. The code hasn't changed since the review above, so its bug and questions still stand. These are numbered on from them, and the examples use the same runs.

### What I tried
I looked where that review didn't, again on the built program in a terminal.

- A failing disk: errors in each sync, the write and the rename, a full disk, denied access, and kills during a save. Each met `w`, and adding and removing a tick and a bookmark. Every file was left whole, and no mark was shown that wasn't saved. The errors were injected with strace, and didn't come from a real disk.
- The reports of 10,490 drawn pairs, with moves, reversals, slips and other weeks. Shuffling the lines and swapping the files changed no cause or amount at stake. For the 1,750 whose sentence gives both rates, Hours, Rates and Corrections could be worked out from the sentence alone, within its rounding.
- 48 walks of 200 keys through long lists, half of them with resizing. The selection stayed in view, and in the lists of calls and findings, Enter, Space and `b` acted on the highlighted one. The other half ended the same when sent as one burst.
- Stray quotes, invisible characters, linked folders, a private report file, options in any order, a second window that's slow to save, Ctrl-Z, signals and a closed terminal.
- 50,000 bookmarks with 50,000 ticks, and the lines of a pair that has 50,000. No key took half a second.

### Bug 2. A tick that "wasn't saved" is saved, and closes its finding
**Input.** The last run has 40 × 15.00, and this run has the same, keyed as 6,000.00. Nothing has been bookmarked or ticked yet. The disk fails at the last step of the save:

    strace -f -o /dev/null -e inject=fsync:error=EIO:when=3 tmp/main last.csv this.csv

Press `f`, Space and `q`, and start it again without strace.

**Right.** The notice is true. Either the finding is still open, or the notice says that the tick may have been saved. The notices for a report and for a removal both allow for this failure.

**Seen.** "The tick wasn't saved: …", and the finding stays open, with 5,400.00 over. But the next start says "Findings: none open, 1 ticked". Without a restart, the tick appears at the next successful save, such as a `b`. A bookmark that "wasn't saved" turns up in the same way. Nothing is lost, and it's a mark that she asked for.

### For the owner to decide
8. **Should a quoted cell that swallows pay lines get a warning?** Both runs pay W1 to W4 600.00 each. This run has a last column of notes, typed in a text editor, where W2 and W3 each have a ditto mark (`"`). That's valid CSV, in which W3's whole line is part of W2's note. So the program says "Down 600.00" and calls W3 a leaver, with no warning. A single stray quote is refused.
9. **Should quitting repeat that the report wasn't written?** If the save fails and `q` is typed straight after `w`, the notice is gone before it can be read. The program prints nothing and exits with 0. The earlier why.txt is still there, and could be sent on as the new one.
10. **Should invisible characters count in an id?** Last run: W1 at Acme. This run: W1 at Bolt, with a zero-width space after the id, as pasting can leave. That gives Starters +600.00 and Leavers -600.00 for a worker who moved, and the two ids look the same on the screen. A no-break space inside an id does the same.
11. **Should a reversal that's keyed twice be found?** Last run: 40 × 15.00. This run: 40 × 15.00, and for 2026-12-27, -40 × 15.00 twice and 40 × 16.00. The worker gets 40.00 where 640.00 is due, and it says "Findings: none", since Paid twice looks only at positive amounts.
12. **Should back pay's hours and rate be checked?** Add 400 × 150.00 for 2026-12-20 to an ordinary week of 40 × 15.00. Corrections is +60,000.00, and nothing is found. Nor is anything when last week's 30 × 15.00 at Acme is paid again as back pay at Bolt.
13. **Should one slip in the rate give two findings?** Last run: 40 × 15.00. This run: a rate keyed as 150.00, and the right amount of 600.00. It says "2 open, 5,400.00 over and 5,400.00 under", though the pay is right. Hours keyed as 400 give 5,100.00 over and 5,400.00 under.
14. **Should the default bookmarks file be allowed to be a link?** If bookmarks/2027-01-03.json is a link to a file outside that folder, the program won't start, and gives advice about package.stet. With a link inside the folder it starts, but every save is denied. A linked folder works, and so does a link that `--bookmarks` names.
