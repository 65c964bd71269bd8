// These tests run the real main on a simulated machine.
import extra/tui
import server/scenarios {
  CommandResult, HostProcess, becomes_true, main_host, read_file, run_command, start_command,
  write_file,
}
import ./samples

const heading = "pay_week,branch,client,worker,kind,work_week,hours,rate,amount\n"

const last_week = heading
  + "2026-12-27,North,Acme,W1,Basic,,40,15,600\n"
  + "2026-12-27,North,Acme,W2,Basic,,20,20,400\n"

const this_week = heading
  + "2027-01-03,North,Acme,W1,Basic,,40,16,640\n"
  + "2027-01-03,North,Acme,W2,Basic,,23,20,460\n"

fn write_runs() {
  write_file("last.csv", last_week)
  write_file("this.csv", this_week)
}

fn write_this(rows: [Text]) {
  write_file("this.csv", samples.csv_text(samples.this_week, rows))
}

fn screen(app: HostProcess) -> Text {
  var pane = tui.Pane.new(80, 24, 0)
  _ = pane.push(app.terminal_output().bytes)
  pane.frame(0).text()
}

fn wait_for(app: HostProcess, expected: Str) {
  expect becomes_true(1s, () => screen(app).contains(expected))
}

fn refused(message: Str) -> CommandResult {
  CommandResult { exit_code: 1, stderr: "why-payroll-moved: {message}\n" }
}

test "the files can come in either order, and q quits" with scenarios {
  arguments = each("last.csv this.csv", "this.csv last.csv")
  scenarios.run(main, autostart: false, () => {
    write_runs()
    app = start_command(arguments, has_terminal: true)
    wait_for(app, "Up 100.00 (10.0%)")
    app.type_text("q")
    expect app.wait_for_exit(1s) == 0
  })
}

test "Ctrl-C isn't a success" with scenarios {
  scenarios.run(main, autostart: false, () => {
    write_runs()
    app = start_command("last.csv this.csv", has_terminal: true)
    wait_for(app, "1,100.00")
    app.type_text("\x03")
    expect app.wait_for_exit(1s) == 130
  })
}

test "what can't be compared is refused before the screen opens" with scenarios {
  scenarios.run(main, autostart: false, () => {
    write_runs()
    write_file("bad.csv", this_week.replace("W2", ""))
    expect run_command("last.csv bad.csv") == refused("bad.csv: line 3: worker can't be blank")
    expect run_command("last.csv gone.csv") == refused("gone.csv: no such file or folder")
    expect run_command("last.csv last.csv")
      == refused("both files are for the week ending 2026-12-27")
    expect run_command("last.csv this.csv").stderr.contains("can't use the terminal")
  })
}

fn start(arguments: Str = "") -> HostProcess {
  app = start_command("last.csv this.csv{arguments}", has_terminal: true)
  wait_for(app, "Agency")
  app
}

fn press(app: HostProcess, keys: Str, expected: Str) {
  app.type_text(keys)
  wait_for(app, expected)
}

test "--max-hours sets the limit of a week" with scenarios {
  (option, summary) = each(
    ("", "Findings: 1 open, 180.00 over"),
    (" --max-hours 72", "Findings: none"),
    (" --max-hours 1000000000000000000000", "Findings: none"),
    (" --max-hours 30", "Findings: 2 open, 640.00 over"),
    (" --max-hours 70.1", "Findings: 1 open, 28.50 over"),
    (" --max-hours 0.00001", "Findings: 2 open, 1,240.00 over"),
  )
  scenarios.run(main, autostart: false, () => {
    write_runs()
    write_this(["North,Acme,W1,Basic,,40,15,600", "North,Bolt,W1,Basic,,32,20,640"])
    wait_for(start(option), summary)
  })
}

test "--max-hours has to be a positive number" with scenarios {
  value = each("0", "-1", "-0.0", "many", "nan", "inf", "")
  scenarios.run(main, autostart: false, () => {
    write_runs()
    ended = run_command("last.csv this.csv --max-hours={value}")
    expect ended.exit_code == 2 and ended.stderr.contains("--max-hours")
  })
}

test "a bookmark that's shown survives a kill, and the pay files are untouched" with scenarios {
  (option, file) = each(("", "bookmarks/2027-01-03.json"), (" --bookmarks mine.json", "mine.json"))
  scenarios.run(main, autostart: false, () => {
    write_runs()
    first = start(option)
    press(first, "4\r\r\rb", "★ Basic")
    first.signal(:kill)
    expect read_file(file)
      == `{"bookmarks":[{"branch":"North","client":"Acme","worker":"W1","kind":"Basic"}]}`

    second = start(option)
    wait_for(second, "★ North")
    press(second, "4\r\r\r\rb", "\n Agency › North › Acme › W1 › Basic")
    expect read_file(file) == `{"bookmarks":[]}`
    expect read_file("last.csv") == last_week and read_file("this.csv") == this_week
  })
}

test "two windows keep each other's bookmarks" with scenarios {
  scenarios.run(main, autostart: false, () => {
    write_runs()
    (first, second) = (start(), start())
    first.type_text("3\r\r\rb")
    second.type_text("4\r\r\rb")
    wait_for(first, "★ Basic")
    wait_for(second, "★ Basic")
    wait_for(start(), "★2 North")
  })
}

test "a bookmark that can't be saved isn't shown" with scenarios {
  scenarios.run(main, autostart: false, () => {
    write_runs()
    app = start()
    write_file("bookmarks/2027-01-03.json", "damaged")
    press(app, "\r\r\rb", "The bookmark wasn't saved: it isn't a bookmarks file")
    expect not screen(app).contains("★")
  })
}

test "a bookmark isn't shown once a removal that failed has taken it from the file" with scenarios {
  good_changes = each(0..8)
  scenarios.run(main, autostart: false, () => {
    write_runs()
    app = start()
    press(app, "4\r\r\rb", "★ Basic")
    main_host().edit_disk(disk => { disk.failing_changes = [good_changes] })
    app.type_text("b")
    expect becomes_true(
      5s,
      () => screen(app).contains("The bookmark") or not screen(app).contains("★"),
    )
    saved = read_file("bookmarks/2027-01-03.json") else panic("it was saved")
    expect screen(app).contains("★") == saved.contains("W1")
  })
}

// b is pressed on one of two workers, and the disk fails after so many changes, if it makes them.
type Toggle { is_first_worker: Bool, good_changes: Int where 0 <= it <= 12 }

test "every call that's listed is in the file, wherever the disk fails" (toggles: [Toggle; 6])
    with scenarios {
  set_time_limit(120s)
  scenarios.run(main, autostart: false, () => {
    write_runs()
    app = start()
    for toggle in toggles {
      main_host().edit_disk(disk => { disk.failing_changes = [toggle.good_changes] })
      press(app, "{if toggle.is_first_worker { 4 } else { 3 }}\r\r\rbc", "to make")
      saved = read_file("bookmarks/2027-01-03.json") else ""
      for worker in ["W1", "W2"] {
        expect saved.contains(worker) or not screen(app).contains("★ {worker}")
      }

      press(app, "\x7f".repeat(4), "by branch")
    }
  })
}

test "a pay file can't be used for bookmarks" with scenarios {
  scenarios.run(main, autostart: false, () => {
    write_runs()
    expect run_command("last.csv this.csv --bookmarks this.csv")
      == refused("can't read the bookmarks in this.csv: it isn't a bookmarks file")
  })
}

const w1_slip = "North,Acme,W1,Basic,,40,15,60"
const w2_slip = "South,Bolt,W2,Basic,,40,15,6000"
const marks_file = "bookmarks/2027-01-03.json"

fn write_slips() {
  write_file("last.csv", samples.csv_text(samples.last_week, ["North,Acme,W1,Basic,,40,15,600"]))
  write_this([w1_slip, w2_slip])
}

test "a tick survives a kill and a new order, but not a change in the pay" with scenarios {
  scenarios.run(main, autostart: false, () => {
    write_slips()
    first = start()
    press(first, "f \x1b[Bb", "★ W1")
    first.signal(:kill)

    write_this([w2_slip, w1_slip])
    second = start()
    wait_for(second, "Findings: 1 open, nothing over and 540.00 under")
    press(second, "f", "✓   W2")
    press(second, "c", "1 call to make\n ★ W1")
    second.signal(:kill)

    write_this([w1_slip, "South,Bolt,W2,Basic,,20,15,5700"])
    third = start()
    wait_for(third, "Findings: 2 open, 5,400.00 over and 540.00 under")
    press(third, "f", "+5,400.00")
    expect not screen(third).contains("✓")
  })
}

test "two windows keep each other's ticks, and an older file's bookmarks" with scenarios {
  scenarios.run(main, autostart: false, () => {
    write_slips()
    write_file(
      marks_file,
      `{"bookmarks":[{"branch":"North","client":"Acme","worker":"W1","kind":"Basic"}]}`,
    )
    (first, second) = (start(), start())
    press(first, "f ", "✓   W2")
    press(second, "f\x1b[B ", "✓ ★ W1")

    third = start()
    wait_for(third, "Findings: none open, 2 ticked")
    press(third, "c", "1 call to make\n ★ W1")
  })
}

test "a tick on a corrected run leaves the one that another window shows" with scenarios {
  scenarios.run(main, autostart: false, () => {
    write_slips()
    press(start(), "f ", "✓   W2")
    write_this([w1_slip, "South,Bolt,W2,Basic,,20,15,5700"])
    press(start(), "f ", "✓   W2")
    write_slips()
    press(start(), "f", "✓   W2")
  })
}

test "a tick that can't be saved isn't shown" with scenarios {
  scenarios.run(main, autostart: false, () => {
    write_slips()
    app = start()
    main_host().edit_disk(disk => { disk.failing_changes = [0] })
    press(app, "f ", "The tick wasn't saved: ")
    expect not screen(app).contains("✓") and screen(app).contains("Findings: 2 open")
  })
}

test "a tick is shown just if it's still in the file, wherever unticking fails" with scenarios {
  good_changes = each(0..8)
  scenarios.run(main, autostart: false, () => {
    write_slips()
    app = start()
    press(app, "f ", "✓")
    main_host().edit_disk(disk => { disk.failing_changes = [good_changes] })
    app.type_text(" ")
    expect becomes_true(5s, () => screen(app).contains("The tick") or not screen(app).contains("✓"))
    saved = read_file(marks_file) else panic("it was saved")
    expect screen(app).contains("✓") == saved.contains("w2")
  })
}

test "a tick isn't shown if unticking fails and the file can't be read" with scenarios {
  scenarios.run(main, autostart: false, () => {
    write_slips()
    app = start()
    press(app, "f ", "✓")
    write_file(marks_file, "damaged")
    press(app, " ", "The tick may not have been removed: it isn't a bookmarks file")
    expect not screen(app).contains("✓")
  })
}
