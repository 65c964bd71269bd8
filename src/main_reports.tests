// Writing reports, with the real main on a simulated machine.
import file_details
import system
import server/scenarios {
  HostProcess, main_host, read_file, run_command, start_command, write_file,
}
import ./keys { down, enter, escape, to_kinds, to_lines }
import ./machine {
  last_csv, marks_file, press, screen, start, this_csv, wait_for, write_runs, write_two_findings,
  write_this,
}
import ./main
import ./samples
import ./session { squeezed }

const with_report = " --report why.txt"
const written = "The report was written to why.txt."

fn write_mixed() {
  write_file("last.csv", samples.csv_text(samples.last_week, samples.mixed_last))
  write_this(samples.mixed_this)
}

fn saved_report() -> Text {
  squeezed(read_file("why.txt") else panic("there's no report"))
}

fn above_footer(app: HostProcess) -> Text { screen(app).lines()[..23].join("\n") }

const mixed_chart = "Weeks ending 2026-12-27 → 2027-01-03\nAgency\n"
  + "Up 1,334.00 (95.3%) Hours 80 → 54\n\n"
  + "Last week 1,400.00\nStarters +2,000.00\nLeavers -800.00\nHours +60.00\nRates +44.00\n"
  + "Corrections +30.00\nThis week 2,734.00\n\n"

const mixed_finding = "Findings: 1 open, 1,800.00 over and nothing under\n\n"

const mixed_rows = "Chosen: all five causes together\nBranch Change Last week This week Mostly\n"
  + "South +1,200.00 800.00 2,000.00 Starters\nNorth +134.00 600.00 734.00 Hours"

test "w writes the open level, in place of the last report" with scenarios {
  scenarios.run(main.main, autostart: false, () => {
    write_mixed()
    app = start(with_report)
    wait_for(app, "w write")
    press(app, "w", written)
    expect saved_report() == mixed_chart + mixed_finding + mixed_rows

    press(app, "4", "Rates by branch")
    expect saved_report().contains("South")
    press(app, "w", written)
    expect saved_report()
      == mixed_chart
        + mixed_finding
        + "Chosen: Rates (new rates on this week's hours, and flat pay)\n"
        + "Branch Rates Last week This week Change\nNorth +44.00 600.00 734.00 +134.00"
  })
}

test "w at a pair's lines writes its sentences, and leaves the lines on the screen" with scenarios {
  scenarios.run(main.main, autostart: false, () => {
    write_mixed()
    app = start(with_report)
    press(app, "{down}{to_lines}", "Line 2:  44 h × 16.00")
    before = above_footer(app)
    press(app, "w", written)
    expect saved_report().contains("\nAgency › North › Acme › W1 › Basic\nUp 134.00")
    expect saved_report()
      .ends_with("\nHours 40 → 44, rate 15.00 → 16.00. Pay for other weeks 0.00 → 30.00.")
    expect above_footer(app) == before
  })
}

test "w writes the level that was open when it was pressed, however fast the next key"
    with scenarios {
  scenarios.run(main.main, autostart: false, () => {
    write_mixed()
    press(start(with_report), "w\r", "Agency › South")
    expect saved_report() == mixed_chart + mixed_finding + mixed_rows
  })
}

test "w does nothing in the lists, and a report counts the ticks" with scenarios {
  scenarios.run(main.main, autostart: false, () => {
    write_mixed()
    app = start(with_report)
    press(app, "cwcf w", "✓")
    press(app, escape, "Change by branch")
    expect read_file("why.txt") is none
    press(app, "w", written)
    expect saved_report() == mixed_chart + "Findings: none open, 1 ticked\n\n" + mixed_rows
  })
}

test "a report that can't be written says why, and the program goes on" with scenarios {
  scenarios.run(main.main, autostart: false, () => {
    write_mixed()
    app = start(" --report missing/why.txt")
    press(app, "w", "The report wasn't written: ")
    expect screen(app).contains("missing/why.txt")
      and screen(app).contains("no such file or folder")
    press(app, enter, "Agency › South")
  })
}

test "without --report, w names the option and changes no file" with scenarios {
  scenarios.run(main.main, autostart: false, () => {
    write_mixed()
    app = start()
    expect not screen(app).contains("w write")
    main_host().edit_disk(disk => { disk.failing_changes = [0] })
    press(app, "w", "--report FILE")
    main_host().edit_disk(disk => { expect disk.failing_changes == [0] })
    expect run_command("--help").stdout.contains("--report FILE")
  })
}

test "starting and quitting leave an earlier report as it was" with scenarios {
  scenarios.run(main.main, autostart: false, () => {
    write_mixed()
    write_file("why.txt", "earlier")
    app = start(with_report)
    app.type_text("\r4q")
    expect app.wait_for_exit(1s) == 0 and read_file("why.txt") == "earlier"
  })
}

test "a report never replaces a pay file or the bookmarks" with scenarios {
  option =
    each("last.csv", "./this.csv", "bookmarks/2027-01-03.json", "mine.json --bookmarks mine.json")
  scenarios.run(main.main, autostart: false, () => {
    write_runs()
    app = start(" --report {option}")
    refusal = "The report wasn't written: {option.cut(' ').0} is for a pay run"
    press(app, "w", refusal)
    press(app, "4{to_kinds}b", "★ Basic")
    press(app, "w", refusal)
    expect read_file("last.csv") == last_csv and read_file("this.csv") == this_csv
    wait_for(start(" --report {option}"), "★ North")
  })
}

// Each of sixty workers gains an hour of overtime, at a rate that's their number.
fn write_sixty(long_name: Str) {
  var last = List<Text>(), this = List<Text>()
  for number in 1..=60 {
    name = if number == 60 { long_name } else { "" }
    basic = "North,Acme,W{number},Basic,,40,15,600,{name},"
    last.push(basic)
    this += [basic, "North,Acme,W{number},Overtime,,1,{number},{number},{name},"]
  }

  write_file("last.csv", samples.named_csv_text(samples.last_week, last))
  write_file("this.csv", samples.named_csv_text(samples.this_week, this))
}

test "a report has every row and whole names, whatever the window's size" with scenarios {
  (columns, rows) = each((140, 50), (60, 12))
  scenarios.run(main.main, autostart: false, () => {
    long_name = "n".repeat(90)
    write_sixty(long_name)
    to_last_row = "\r\r" + down.repeat(59)
    app = start(with_report)
    press(app, to_last_row, " W1 ")
    before = above_footer(app)
    press(app, "w", written)
    expect above_footer(app) == before
    press(app, enter, "Acme › W1\n")

    wanted = List.filled_by(60, at => {
      number = 60 - at
      title = if number == 60 { "{long_name} (W60)" } else { "W{number}" }
      "{title} +{number}.00 600.00 {600 + number}.00 Hours"
    })

    expect saved_report().contains("\nHours +1,830.00\n")
    expect saved_report().ends_with(" Mostly\n{wanted.join("\n")}")

    other = start(" --report other.txt")
    other.resize(columns, rows)
    other.type_text("{to_last_row}wq")
    expect other.wait_for_exit(1s) == 0 and read_file("other.txt") == read_file("why.txt")
  })
}

test "a report doesn't take the place of the bookmarks' folder" with scenarios {
  scenarios.run(main.main, autostart: false, () => {
    write_runs()
    app = start(" --report bookmarks")
    press(app, "w", "The report wasn't written: bookmarks is for a pay run or your bookmarks.")
    press(app, "4{to_kinds}b", "★ Basic")
    press(app, "w", "it's a folder")
  })
}

// Each link is written as "name -> target".
fn make_links(links: [Text]) {
  main_host().edit_disk(disk => with Fs, Disk, FileInfo, FileControl = edit disk {
    for link in links {
      (name, some(target)) = link.cut_text(" -> ") else panic("it has an arrow")
      file_details.make_symlink(system.any_path(target), system.any_path(name)) catch e {
        panic("{e}")
      }
    }
  })
}

const in_use = "The report wasn't written: why.txt is for a pay run or your bookmarks."
const with_marks = " --bookmarks marks.json"

test "a report doesn't take the bookmarks' place through links, before there are any"
    with scenarios {
  (option, links, has_folder) = each(
    ("", "why.txt -> {marks_file}", true),
    ("", "why.txt -> {marks_file}", false),
    ("", "why.txt -> bookmarks", false),
    (with_marks, "marks.json -> why.txt", false),
    (with_marks, "why.txt -> other, other -> marks.json", false),
    (with_marks, "why.txt -> other, marks.json -> other", false),
  )
  scenarios.run(main.main, autostart: false, () => {
    write_two_findings()
    if has_folder { write_file("bookmarks/2026-12-27.json", "") }
    make_links(links.split_text(", ").map(link => Text(link)))
    files = main_host().edit_disk(disk => disk.files.keys())
    app = start(option + with_report)
    press(app, "w", in_use)
    expect main_host().edit_disk(disk => disk.files.keys()) == files
    press(app, "f b", "✓ ★ W2")
    press(start(option + with_report), "f", "✓ ★ W2")
  })
}

test "nor does it if the usual bookmarks file or its folder is the link" with scenarios {
  (link, file) =
    each(("bookmarks -> why.txt", "why.txt"), ("{marks_file} -> why.txt", "bookmarks/why.txt"))
  scenarios.run(main.main, autostart: false, () => {
    write_two_findings()
    if file != "why.txt" { write_file("bookmarks/2026-12-27.json", "") }
    make_links([link])
    press(start(" --report {file}"), "w", "The report wasn't written: {file} is for a pay run")
    wait_for(start(), "Findings: 2 open")
  })
}

test "a pay file that has been moved away keeps its place, and stops no other report"
    with scenarios {
  (file, removed, notice) =
    each(("runs/this.csv", "runs/this.csv", "is for a pay run"), ("why.txt", "runs", written))
  scenarios.run(main.main, autostart: false, () => {
    write_runs()
    write_file("runs/this.csv", this_csv)
    app = start_command("last.csv runs/this.csv --report {file}", has_terminal: true)
    wait_for(app, "Agency")
    main_host().edit_disk(disk => {
      disk.files.retain((name, _) => not name.ends_with("runs/this.csv"))
      disk.folders.retain((name, _) => not name.ends_with(removed))
      expect disk.is_folder("runs") == (removed != "runs")
    })

    press(app, "w", notice)
    expect read_file("runs/this.csv") is none
  })
}

test "a report goes through a link to anywhere else" with scenarios {
  scenarios.run(main.main, autostart: false, () => {
    write_mixed()
    make_links(["why.txt -> other", "other -> sent.txt", "marks.json -> mine.json"])
    press(start(each("", with_marks) + with_report), "w", written)
    expect squeezed(read_file("sent.txt") else "") == mixed_chart + mixed_finding + mixed_rows
  })
}
