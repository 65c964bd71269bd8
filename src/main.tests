// Starting up and quitting, with the real main on a simulated machine.
import server/scenarios { main_host, run_command, start_command, write_file }
import ./keys { control_c }
import ./machine { refused, start, this_csv, wait_for, write_runs, write_this }
import ./samples

test "the files can come in either order, and q quits" with scenarios {
  arguments = each("last.csv this.csv", "this.csv last.csv")
  scenarios.run(main, autostart: false, () => {
    write_runs()
    app = start_command(arguments, has_terminal: true)
    wait_for(app, "Up 100.00 (10.0%)")
    app.type_text("q")
    expect app.wait_for_exit(1s) == 0
  })
}

test "Ctrl-C isn't a success" with scenarios {
  scenarios.run(main, autostart: false, () => {
    write_runs()
    app = start_command("last.csv this.csv", has_terminal: true)
    wait_for(app, "1,100.00")
    app.type_text(control_c)
    expect app.wait_for_exit(1s) == 130
  })
}

test "what can't be compared is refused before the screen opens" with scenarios {
  scenarios.run(main, autostart: false, () => {
    write_runs()
    write_file("bad.csv", this_csv.replace("W2", ""))
    expect run_command("last.csv bad.csv") == refused("bad.csv: line 3: worker can't be blank")
    expect run_command("last.csv gone.csv") == refused("gone.csv: no such file or folder")
    expect run_command("last.csv last.csv")
      == refused("both files are for the week ending 2026-12-27")
    expect run_command("last.csv this.csv").stderr.contains("can't use the terminal")
  })
}

test "an absurd rate is refused before the screen opens, and no file is made" with scenarios {
  scenarios.run(main, autostart: false, () => {
    write_file("last.csv", samples.csv_text(samples.last_week, [
      "North,Acme,W7,Basic,,0.0001,,1000000000",
    ]))
    write_this(["North,Acme,W7,Basic,,40,15,600"])
    names = main_host().edit_disk(disk => (disk.files.keys(), disk.folders.keys()))
    expect run_command("last.csv this.csv")
      == refused("worker w7 has an hourly rate that's too high to be real")
    expect main_host().edit_disk(disk => (disk.files.keys(), disk.folders.keys())) == names
  })
}

test "--max-hours sets the limit of a week" with scenarios {
  (option, summary) = each(
    ("", "Findings: 1 open, 180.00 over"),
    (" --max-hours 72", "Findings: none"),
    (" --max-hours 1000000000000000000000", "Findings: none"),
    (" --max-hours 30", "Findings: 2 open, 640.00 over"),
    (" --max-hours 70.1", "Findings: 1 open, 28.50 over"),
    (" --max-hours 0.00001", "Findings: 2 open, 1,240.00 over"),
  )
  scenarios.run(main, autostart: false, () => {
    write_runs()
    write_this(["North,Acme,W1,Basic,,40,15,600", "North,Bolt,W1,Basic,,32,20,640"])
    wait_for(start(option), summary)
  })
}

test "--max-hours has to be a positive number" with scenarios {
  value = each("0", "-1", "-0.0", "many", "nan", "inf", "")
  scenarios.run(main, autostart: false, () => {
    write_runs()
    ended = run_command("last.csv this.csv --max-hours={value}")
    expect ended.exit_code == 2 and ended.stderr.contains("--max-hours")
  })
}
