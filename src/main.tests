// These tests run the real main on a simulated machine.
import file_details
import system
import extra/tui
import server/scenarios {
  CommandResult, HostProcess, becomes_true, main_host, read_file, run_command, start_command,
  write_file,
}
import ./keys { backspace, control_c, down, enter, escape, to_kinds, to_lines }
import ./samples
import ./session { squeezed }

const last_csv = samples.csv_text(samples.last_week, [
  "North,Acme,W1,Basic,,40,15,600", "North,Acme,W2,Basic,,20,20,400",
])

const this_csv = samples.csv_text(samples.this_week, [
  "North,Acme,W1,Basic,,40,16,640", "North,Acme,W2,Basic,,23,20,460",
])

fn write_runs() {
  write_file("last.csv", last_csv)
  write_file("this.csv", this_csv)
}

fn write_this(rows: [Text]) {
  write_file("this.csv", samples.csv_text(samples.this_week, rows))
}

fn screen(app: HostProcess) -> Text {
  var pane = tui.Pane.new(80, 24, 0)
  _ = pane.push(app.terminal_output().bytes)
  pane.frame(0).text()
}

fn wait_for(app: HostProcess, expected: Str) {
  expect becomes_true(1s, () => screen(app).contains(expected))
}

fn refused(message: Str) -> CommandResult {
  CommandResult { exit_code: 1, stderr: "why-payroll-moved: {message}\n" }
}

test "the files can come in either order, and q quits" with scenarios {
  arguments = each("last.csv this.csv", "this.csv last.csv")
  scenarios.run(main, autostart: false, () => {
    write_runs()
    app = start_command(arguments, has_terminal: true)
    wait_for(app, "Up 100.00 (10.0%)")
    app.type_text("q")
    expect app.wait_for_exit(1s) == 0
  })
}

test "Ctrl-C isn't a success" with scenarios {
  scenarios.run(main, autostart: false, () => {
    write_runs()
    app = start_command("last.csv this.csv", has_terminal: true)
    wait_for(app, "1,100.00")
    app.type_text(control_c)
    expect app.wait_for_exit(1s) == 130
  })
}

test "what can't be compared is refused before the screen opens" with scenarios {
  scenarios.run(main, autostart: false, () => {
    write_runs()
    write_file("bad.csv", this_csv.replace("W2", ""))
    expect run_command("last.csv bad.csv") == refused("bad.csv: line 3: worker can't be blank")
    expect run_command("last.csv gone.csv") == refused("gone.csv: no such file or folder")
    expect run_command("last.csv last.csv")
      == refused("both files are for the week ending 2026-12-27")
    expect run_command("last.csv this.csv").stderr.contains("can't use the terminal")
  })
}

fn start(arguments: Str = "") -> HostProcess {
  app = start_command("last.csv this.csv{arguments}", has_terminal: true)
  wait_for(app, "Agency")
  app
}

fn press(app: HostProcess, keys: Str, expected: Str) {
  app.type_text(keys)
  wait_for(app, expected)
}

test "--max-hours sets the limit of a week" with scenarios {
  (option, summary) = each(
    ("", "Findings: 1 open, 180.00 over"),
    (" --max-hours 72", "Findings: none"),
    (" --max-hours 1000000000000000000000", "Findings: none"),
    (" --max-hours 30", "Findings: 2 open, 640.00 over"),
    (" --max-hours 70.1", "Findings: 1 open, 28.50 over"),
    (" --max-hours 0.00001", "Findings: 2 open, 1,240.00 over"),
  )
  scenarios.run(main, autostart: false, () => {
    write_runs()
    write_this(["North,Acme,W1,Basic,,40,15,600", "North,Bolt,W1,Basic,,32,20,640"])
    wait_for(start(option), summary)
  })
}

test "--max-hours has to be a positive number" with scenarios {
  value = each("0", "-1", "-0.0", "many", "nan", "inf", "")
  scenarios.run(main, autostart: false, () => {
    write_runs()
    ended = run_command("last.csv this.csv --max-hours={value}")
    expect ended.exit_code == 2 and ended.stderr.contains("--max-hours")
  })
}

test "a bookmark that's shown survives a kill, and the pay files are untouched" with scenarios {
  (option, file) = each(("", "bookmarks/2027-01-03.json"), (" --bookmarks mine.json", "mine.json"))
  scenarios.run(main, autostart: false, () => {
    write_runs()
    first = start(option)
    press(first, "4{to_kinds}b", "★ Basic")
    first.signal(:kill)
    expect read_file(file)
      == `{"bookmarks":[{"branch":"North","client":"Acme","worker":"W1","kind":"Basic"}]}`

    second = start(option)
    wait_for(second, "★ North")
    press(second, "4{to_lines}b", "\n Agency › North › Acme › W1 › Basic")
    expect read_file(file) == `{"bookmarks":[]}`
    expect read_file("last.csv") == last_csv and read_file("this.csv") == this_csv
  })
}

test "two windows keep each other's bookmarks" with scenarios {
  scenarios.run(main, autostart: false, () => {
    write_runs()
    (first, second) = (start(), start())
    first.type_text("3{to_kinds}b")
    second.type_text("4{to_kinds}b")
    wait_for(first, "★ Basic")
    wait_for(second, "★ Basic")
    wait_for(start(), "★2 North")
  })
}

test "a bookmark that can't be saved isn't shown" with scenarios {
  scenarios.run(main, autostart: false, () => {
    write_runs()
    app = start()
    write_file("bookmarks/2027-01-03.json", "damaged")
    press(app, "{to_kinds}b", "The bookmark wasn't saved: it isn't a bookmarks file")
    expect not screen(app).contains("★")
  })
}

test "a bookmark isn't shown once a removal that failed has taken it from the file" with scenarios {
  good_changes = each(0..8)
  scenarios.run(main, autostart: false, () => {
    write_runs()
    app = start()
    press(app, "4{to_kinds}b", "★ Basic")
    main_host().edit_disk(disk => { disk.failing_changes = [good_changes] })
    app.type_text("b")
    expect becomes_true(
      5s,
      () => screen(app).contains("The bookmark") or not screen(app).contains("★"),
    )
    saved = read_file("bookmarks/2027-01-03.json") else panic("it was saved")
    expect screen(app).contains("★") == saved.contains("W1")
  })
}

// b is pressed on one of two workers, and the disk fails after so many changes, if it makes them.
type Toggle { is_first_worker: Bool, good_changes: Int where 0 <= it <= 12 }

test "every call that's listed is in the file, wherever the disk fails" (toggles: [Toggle; 6])
    with scenarios {
  set_time_limit(120s)
  scenarios.run(main, autostart: false, () => {
    write_runs()
    app = start()
    for toggle in toggles {
      main_host().edit_disk(disk => { disk.failing_changes = [toggle.good_changes] })
      press(app, "{if toggle.is_first_worker { 4 } else { 3 }}{to_kinds}bc", "to make")
      saved = read_file("bookmarks/2027-01-03.json") else ""
      for worker in ["W1", "W2"] {
        expect saved.contains(worker) or not screen(app).contains("★ {worker}")
      }

      press(app, backspace.repeat(4), "by branch")
    }
  })
}

test "a pay file can't be used for bookmarks" with scenarios {
  scenarios.run(main, autostart: false, () => {
    write_runs()
    expect run_command("last.csv this.csv --bookmarks this.csv")
      == refused("can't read the bookmarks in this.csv: it isn't a bookmarks file")
  })
}

const w1_slip = "North,Acme,W1,Basic,,40,15,60"
const w2_slip = "South,Bolt,W2,Basic,,40,15,6000"
const marks_file = "bookmarks/2027-01-03.json"

fn write_slips() {
  write_file("last.csv", samples.csv_text(samples.last_week, ["North,Acme,W1,Basic,,40,15,600"]))
  write_this([w1_slip, w2_slip])
}

test "a tick survives a kill and a new order, but not a change in the pay" with scenarios {
  scenarios.run(main, autostart: false, () => {
    write_slips()
    first = start()
    press(first, "f {down}b", "★ W1")
    first.signal(:kill)

    write_this([w2_slip, w1_slip])
    second = start()
    wait_for(second, "Findings: 1 open, nothing over and 540.00 under")
    press(second, "f", "✓   W2")
    press(second, "c", "1 call to make\n ★ W1")
    second.signal(:kill)

    write_this([w1_slip, "South,Bolt,W2,Basic,,20,15,5700"])
    third = start()
    wait_for(third, "Findings: 2 open, 5,400.00 over and 540.00 under")
    press(third, "f", "+5,400.00")
    expect not screen(third).contains("✓")
  })
}

test "two windows keep each other's ticks, and an older file's bookmarks" with scenarios {
  scenarios.run(main, autostart: false, () => {
    write_slips()
    write_file(
      marks_file,
      `{"bookmarks":[{"branch":"North","client":"Acme","worker":"W1","kind":"Basic"}]}`,
    )
    (first, second) = (start(), start())
    press(first, "f ", "✓   W2")
    press(second, "f{down} ", "✓ ★ W1")

    third = start()
    wait_for(third, "Findings: none open, 2 ticked")
    press(third, "c", "1 call to make\n ★ W1")
  })
}

test "a tick on a corrected run leaves the one that another window shows" with scenarios {
  scenarios.run(main, autostart: false, () => {
    write_slips()
    press(start(), "f ", "✓   W2")
    write_this([w1_slip, "South,Bolt,W2,Basic,,20,15,5700"])
    press(start(), "f ", "✓   W2")
    write_slips()
    press(start(), "f", "✓   W2")
  })
}

test "a tick that can't be saved isn't shown" with scenarios {
  scenarios.run(main, autostart: false, () => {
    write_slips()
    app = start()
    main_host().edit_disk(disk => { disk.failing_changes = [0] })
    press(app, "f ", "The tick wasn't saved: ")
    expect not screen(app).contains("✓") and screen(app).contains("Findings: 2 open")
  })
}

test "a mark may have been saved if the disk fails once it's in the file, and otherwise wasn't"
    with scenarios {
  (key, noun, sign) = each((" ", "tick", "✓"), ("b", "bookmark", "★"))
  is_in_file = each(true, false)
  scenarios.run(main, autostart: false, () => {
    write_slips()
    write_file(marks_file, `{"bookmarks":[]}`)
    app = start()

    // A save syncs the new folder, the new file, and then the folder once the file is in place.
    main_host().edit_disk(disk => {
      disk.syncs_before_failure = if is_in_file { 2 } else { 1 }
    })

    press(app, "f{key}", "The {noun} ")
    expect read_file(marks_file)?.lower_ascii().contains("w2") == is_in_file
    wait_for(app, "The {noun} {if is_in_file { "may have been" } else { "wasn't" }} saved: ")
    expect not screen(app).contains(sign)

    next = start()
    press(next, "f", "+5,400.00")
    expect screen(next).contains(sign) == is_in_file
  })
}

// Sixty is enough to try every call of a save.
const most_calls = 60

test "what's shown or said of a new mark is true of the file, whichever calls fail" with scenarios {
  set_time_limit(120s)
  (key, sign, in_file) = each((" ", "✓", `"w2"`), ("b", "★", `"W2"`))

  // Another window may have marked the other finding, or the same one.
  (other_keys, other_sees) = each(("", ""), ("f{down} b", "✓ ★ W1"), ("f b", "✓ ★ W2"))

  // One call fails, or that and the next ones too.
  (good_calls, failures) = (each(0..=most_calls), each(1, 20))
  scenarios.run(main, autostart: false, () => {
    write_slips()
    app = start()
    if other_keys != "" { press(start(), other_keys, other_sees) }

    main_host().edit_disk(disk => {
      disk.failing_calls = [good_calls] + List.filled(failures - 1, 0)
    })

    app.type_text("f{key}")
    expect becomes_true(5s, () => screen(app).contains(" saved: ") or screen(app).contains(sign))
    unused = main_host().edit_disk(disk => replace(edit disk.failing_calls, []).size)
    expect good_calls < most_calls or unused == failures

    is_there = (read_file(marks_file) else "").contains(in_file)
    if screen(app).contains("wasn't saved") {
      expect not is_there and not screen(app).contains(sign)
    } else if screen(app).contains("may have been saved") {
      expect (is_there or failures > 1) and not screen(app).contains(sign)
    } else {
      expect is_there
    }
  })
}

test "a tick is shown just if it's still in the file, wherever unticking fails" with scenarios {
  good_changes = each(0..8)
  scenarios.run(main, autostart: false, () => {
    write_slips()
    app = start()
    press(app, "f ", "✓")
    main_host().edit_disk(disk => { disk.failing_changes = [good_changes] })
    app.type_text(" ")
    expect becomes_true(5s, () => screen(app).contains("The tick") or not screen(app).contains("✓"))
    saved = read_file(marks_file) else panic("it was saved")
    expect screen(app).contains("✓") == saved.contains("w2")
  })
}

test "a tick isn't shown if unticking fails and the file can't be read" with scenarios {
  scenarios.run(main, autostart: false, () => {
    write_slips()
    app = start()
    press(app, "f ", "✓")
    write_file(marks_file, "damaged")
    press(app, " ", "The tick may not have been removed: it isn't a bookmarks file")
    expect not screen(app).contains("✓")
  })
}

const with_report = " --report why.txt"
const written = "The report was written to why.txt."

fn write_mixed() {
  write_file("last.csv", samples.csv_text(samples.last_week, samples.mixed_last))
  write_this(samples.mixed_this)
}

fn saved_report() -> Text {
  squeezed(read_file("why.txt") else panic("there's no report"))
}

fn above_footer(app: HostProcess) -> Text { screen(app).lines()[..23].join("\n") }

const mixed_chart = "Weeks ending 2026-12-27 → 2027-01-03\nAgency\n"
  + "Up 1,334.00 (95.3%) Hours 80 → 54\n\n"
  + "Last week 1,400.00\nStarters +2,000.00\nLeavers -800.00\nHours +60.00\nRates +44.00\n"
  + "Corrections +30.00\nThis week 2,734.00\n\n"

const mixed_finding = "Findings: 1 open, 1,800.00 over and nothing under\n\n"

const mixed_rows = "Chosen: all five causes together\nBranch Change Last week This week Mostly\n"
  + "South +1,200.00 800.00 2,000.00 Starters\nNorth +134.00 600.00 734.00 Hours"

test "w writes the open level, in place of the last report" with scenarios {
  scenarios.run(main, autostart: false, () => {
    write_mixed()
    app = start(with_report)
    wait_for(app, "w write")
    press(app, "w", written)
    expect saved_report() == mixed_chart + mixed_finding + mixed_rows

    press(app, "4", "Rates by branch")
    expect saved_report().contains("South")
    press(app, "w", written)
    expect saved_report()
      == mixed_chart
        + mixed_finding
        + "Chosen: Rates (new rates on this week's hours, and flat pay)\n"
        + "Branch Rates Last week This week Change\nNorth +44.00 600.00 734.00 +134.00"
  })
}

test "w at a pair's lines writes its sentences, and leaves the lines on the screen" with scenarios {
  scenarios.run(main, autostart: false, () => {
    write_mixed()
    app = start(with_report)
    press(app, "{down}{to_lines}", "Line 2:  44 h × 16.00")
    before = above_footer(app)
    press(app, "w", written)
    expect saved_report().contains("\nAgency › North › Acme › W1 › Basic\nUp 134.00")
    expect saved_report()
      .ends_with("\nHours 40 → 44, rate 15.00 → 16.00. Pay for other weeks 0.00 → 30.00.")
    expect above_footer(app) == before
  })
}

test "w writes the level that was open when it was pressed, however fast the next key"
    with scenarios {
  scenarios.run(main, autostart: false, () => {
    write_mixed()
    press(start(with_report), "w\r", "Agency › South")
    expect saved_report() == mixed_chart + mixed_finding + mixed_rows
  })
}

test "w does nothing in the lists, and a report counts the ticks" with scenarios {
  scenarios.run(main, autostart: false, () => {
    write_mixed()
    app = start(with_report)
    press(app, "cwcf w", "✓")
    press(app, escape, "Change by branch")
    expect read_file("why.txt") is none
    press(app, "w", written)
    expect saved_report() == mixed_chart + "Findings: none open, 1 ticked\n\n" + mixed_rows
  })
}

test "a report that can't be written says why, and the program goes on" with scenarios {
  scenarios.run(main, autostart: false, () => {
    write_mixed()
    app = start(" --report missing/why.txt")
    press(app, "w", "The report wasn't written: ")
    expect screen(app).contains("missing/why.txt")
      and screen(app).contains("no such file or folder")
    press(app, enter, "Agency › South")
  })
}

test "without --report, w names the option and changes no file" with scenarios {
  scenarios.run(main, autostart: false, () => {
    write_mixed()
    app = start()
    expect not screen(app).contains("w write")
    main_host().edit_disk(disk => { disk.failing_changes = [0] })
    press(app, "w", "--report FILE")
    main_host().edit_disk(disk => { expect disk.failing_changes == [0] })
    expect run_command("--help").stdout.contains("--report FILE")
  })
}

test "starting and quitting leave an earlier report as it was" with scenarios {
  scenarios.run(main, autostart: false, () => {
    write_mixed()
    write_file("why.txt", "earlier")
    app = start(with_report)
    app.type_text("\r4q")
    expect app.wait_for_exit(1s) == 0 and read_file("why.txt") == "earlier"
  })
}

test "a report never replaces a pay file or the bookmarks" with scenarios {
  option =
    each("last.csv", "./this.csv", "bookmarks/2027-01-03.json", "mine.json --bookmarks mine.json")
  scenarios.run(main, autostart: false, () => {
    write_runs()
    app = start(" --report {option}")
    refusal = "The report wasn't written: {option.cut(' ').0} is for a pay run"
    press(app, "w", refusal)
    press(app, "4{to_kinds}b", "★ Basic")
    press(app, "w", refusal)
    expect read_file("last.csv") == last_csv and read_file("this.csv") == this_csv
    wait_for(start(" --report {option}"), "★ North")
  })
}

// Each of sixty workers gains an hour of overtime, at a rate that's their number.
fn write_sixty(long_name: Str) {
  var last = List<Text>(), this = List<Text>()
  for number in 1..=60 {
    name = if number == 60 { long_name } else { "" }
    basic = "North,Acme,W{number},Basic,,40,15,600,{name},"
    last.push(basic)
    this += [basic, "North,Acme,W{number},Overtime,,1,{number},{number},{name},"]
  }

  write_file("last.csv", samples.named_csv_text(samples.last_week, last))
  write_file("this.csv", samples.named_csv_text(samples.this_week, this))
}

test "a report has every row and whole names, whatever the window's size" with scenarios {
  (columns, rows) = each((140, 50), (60, 12))
  scenarios.run(main, autostart: false, () => {
    long_name = "n".repeat(90)
    write_sixty(long_name)
    to_last_row = "\r\r" + down.repeat(59)
    app = start(with_report)
    press(app, to_last_row, " W1 ")
    before = above_footer(app)
    press(app, "w", written)
    expect above_footer(app) == before
    press(app, enter, "Acme › W1\n")

    wanted = List.filled_by(60, at => {
      number = 60 - at
      title = if number == 60 { "{long_name} (W60)" } else { "W{number}" }
      "{title} +{number}.00 600.00 {600 + number}.00 Hours"
    })

    expect saved_report().contains("\nHours +1,830.00\n")
    expect saved_report().ends_with(" Mostly\n{wanted.join("\n")}")

    other = start(" --report other.txt")
    other.resize(columns, rows)
    other.type_text("{to_last_row}wq")
    expect other.wait_for_exit(1s) == 0 and read_file("other.txt") == read_file("why.txt")
  })
}

test "a report doesn't take the place of the bookmarks' folder" with scenarios {
  scenarios.run(main, autostart: false, () => {
    write_runs()
    app = start(" --report bookmarks")
    press(app, "w", "The report wasn't written: bookmarks is for a pay run or your bookmarks.")
    press(app, "4{to_kinds}b", "★ Basic")
    press(app, "w", "it's a folder")
  })
}

// Each link is written as "name -> target".
fn make_links(links: [Text]) {
  main_host().edit_disk(disk => with Fs, Disk, FileInfo, FileControl = edit disk {
    for link in links {
      (name, some(target)) = link.cut_text(" -> ") else panic("it has an arrow")
      file_details.make_symlink(system.any_path(target), system.any_path(name)) catch e {
        panic("{e}")
      }
    }
  })
}

const in_use = "The report wasn't written: why.txt is for a pay run or your bookmarks."
const with_marks = " --bookmarks marks.json"

test "a report doesn't take the bookmarks' place through links, before there are any"
    with scenarios {
  (option, links, has_folder) = each(
    ("", "why.txt -> {marks_file}", true),
    ("", "why.txt -> {marks_file}", false),
    ("", "why.txt -> bookmarks", false),
    (with_marks, "marks.json -> why.txt", false),
    (with_marks, "why.txt -> other, other -> marks.json", false),
    (with_marks, "why.txt -> other, marks.json -> other", false),
  )
  scenarios.run(main, autostart: false, () => {
    write_slips()
    if has_folder { write_file("bookmarks/2026-12-27.json", "") }
    make_links(links.split_text(", ").map(link => Text(link)))
    files = main_host().edit_disk(disk => disk.files.keys())
    app = start(option + with_report)
    press(app, "w", in_use)
    expect main_host().edit_disk(disk => disk.files.keys()) == files
    press(app, "f b", "✓ ★ W2")
    press(start(option + with_report), "f", "✓ ★ W2")
  })
}

test "nor does it if the usual bookmarks file or its folder is the link" with scenarios {
  (link, file) =
    each(("bookmarks -> why.txt", "why.txt"), ("{marks_file} -> why.txt", "bookmarks/why.txt"))
  scenarios.run(main, autostart: false, () => {
    write_slips()
    if file != "why.txt" { write_file("bookmarks/2026-12-27.json", "") }
    make_links([link])
    press(start(" --report {file}"), "w", "The report wasn't written: {file} is for a pay run")
    wait_for(start(), "Findings: 2 open")
  })
}

test "a pay file that has been moved away keeps its place, and stops no other report"
    with scenarios {
  (file, removed, notice) =
    each(("runs/this.csv", "runs/this.csv", "is for a pay run"), ("why.txt", "runs", written))
  scenarios.run(main, autostart: false, () => {
    write_runs()
    write_file("runs/this.csv", this_csv)
    app = start_command("last.csv runs/this.csv --report {file}", has_terminal: true)
    wait_for(app, "Agency")
    main_host().edit_disk(disk => {
      disk.files.retain((name, _) => not name.ends_with("runs/this.csv"))
      disk.folders.retain((name, _) => not name.ends_with(removed))
      expect disk.is_folder("runs") == (removed != "runs")
    })

    press(app, "w", notice)
    expect read_file("runs/this.csv") is none
  })
}

test "a report goes through a link to anywhere else" with scenarios {
  scenarios.run(main, autostart: false, () => {
    write_mixed()
    make_links(["why.txt -> other", "other -> sent.txt", "marks.json -> mine.json"])
    press(start(each("", with_marks) + with_report), "w", written)
    expect squeezed(read_file("sent.txt") else "") == mixed_chart + mixed_finding + mixed_rows
  })
}
