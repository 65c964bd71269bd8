// These tests run the real main on a simulated machine.
import extra/tui
import server/scenarios {
  CommandResult, HostProcess, becomes_true, run_command, start_command, write_file,
}

const heading = "pay_week,branch,client,worker,kind,work_week,hours,rate,amount\n"

const last_week = heading
  + "2026-12-27,North,Acme,W1,Basic,,40,15,600\n"
  + "2026-12-27,North,Acme,W2,Basic,,20,20,400\n"

const this_week = heading
  + "2027-01-03,North,Acme,W1,Basic,,40,16,640\n"
  + "2027-01-03,North,Acme,W2,Basic,,23,20,460\n"

fn write_runs() {
  write_file("last.csv", last_week)
  write_file("this.csv", this_week)
}

fn screen(app: HostProcess) -> Text {
  var pane = tui.Pane.new(80, 24, 0)
  _ = pane.push(app.terminal_output().bytes)
  pane.frame(0).text()
}

fn wait_for(app: HostProcess, expected: Str) {
  expect becomes_true(1s, () => screen(app).contains(expected))
}

fn refused(message: Str) -> CommandResult {
  CommandResult { exit_code: 1, stderr: "why-payroll-moved: {message}\n" }
}

test "the files can come in either order, and q quits" with scenarios {
  arguments = each("last.csv this.csv", "this.csv last.csv")
  scenarios.run(main, autostart: false, () => {
    write_runs()
    app = start_command(arguments, has_terminal: true)
    wait_for(app, "Up 100.00 (10.0%)")
    app.type_text("q")
    expect app.wait_for_exit(1s) == 0
  })
}

test "Ctrl-C isn't a success" with scenarios {
  scenarios.run(main, autostart: false, () => {
    write_runs()
    app = start_command("last.csv this.csv", has_terminal: true)
    wait_for(app, "1,100.00")
    app.type_text("\x03")
    expect app.wait_for_exit(1s) == 130
  })
}

test "what can't be compared is refused before the screen opens" with scenarios {
  scenarios.run(main, autostart: false, () => {
    write_runs()
    write_file("bad.csv", this_week.replace("W2", ""))
    expect run_command("last.csv bad.csv") == refused("bad.csv: line 3: worker can't be blank")
    expect run_command("last.csv gone.csv") == refused("gone.csv: no such file or folder")
    expect run_command("last.csv last.csv")
      == refused("both files are for the week ending 2026-12-27")
    expect run_command("last.csv this.csv").stderr.contains("can't use the terminal")
  })
}
