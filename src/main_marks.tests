// Saving bookmarks and ticks, with the real main on a simulated machine.
import server/scenarios { becomes_true, main_host, read_file, run_command, write_file }
import ./keys { backspace, down, enter, to_kinds, to_lines }
import ./machine {
  last_csv, marks_file, press, refused, screen, start, this_csv, w1_underpaid, w2_overpaid,
  wait_for, write_runs, write_two_findings, write_this,
}
import ./main
import ./samples
import ./session { squeezed }

test "a bookmark that's shown survives a kill, and the pay files are untouched" with scenarios {
  (option, file) = each(("", "bookmarks/2027-01-03.json"), (" --bookmarks mine.json", "mine.json"))
  scenarios.run(main.main, autostart: false, () => {
    write_runs()
    first = start(option)
    press(first, "4{to_kinds}b", "★ Basic")
    first.signal(:kill)
    expect read_file(file)
      == `{"bookmarks":[{"branch":"North","client":"Acme","worker":"W1","kind":"Basic"}]}`

    second = start(option)
    wait_for(second, "★ North")
    press(second, "4{to_lines}b", "\n Agency › North › Acme › W1 › Basic")
    expect read_file(file) == `{"bookmarks":[]}`
    expect read_file("last.csv") == last_csv and read_file("this.csv") == this_csv
  })
}

test "a bookmark follows its pair into a corrected run that spells it another way" with scenarios {
  scenarios.run(main.main, autostart: false, () => {
    write_file("last.csv", samples.csv_text(samples.last_week, ["North,Acme,W1,Basic,,40,15,600"]))
    write_this(["North,Acme,W1,Basic,,40,16,640"])
    first = start()
    press(first, "{to_kinds}b", "★ Basic")
    first.type_text("q")
    expect first.wait_for_exit(1s) == 0

    write_this(["NORTH,ACME,w1,BASIC,,40,17,680"])
    second = start()
    wait_for(second, "★ NORTH")
    press(second, "c", "1 call to make")
    expect squeezed(screen(second)).contains("\n★ w1 +80.00\n")
    press(second, enter, "★ Agency › NORTH › ACME › w1 › BASIC")
    press(second, "b", "\n Agency › NORTH")
    expect read_file(marks_file) == `{"bookmarks":[]}`
  })
}

test "two windows keep each other's bookmarks" with scenarios {
  scenarios.run(main.main, autostart: false, () => {
    write_runs()
    (first, second) = (start(), start())
    first.type_text("3{to_kinds}b")
    second.type_text("4{to_kinds}b")
    wait_for(first, "★ Basic")
    wait_for(second, "★ Basic")
    wait_for(start(), "★2 North")
  })
}

test "a bookmark that can't be saved isn't shown" with scenarios {
  scenarios.run(main.main, autostart: false, () => {
    write_runs()
    app = start()
    write_file("bookmarks/2027-01-03.json", "damaged")
    press(app, "{to_kinds}b", "The bookmark wasn't saved: it isn't a bookmarks file")
    expect not screen(app).contains("★")
  })
}

test "a bookmark isn't shown once a removal that failed has taken it from the file" with scenarios {
  good_changes = each(0..8)
  scenarios.run(main.main, autostart: false, () => {
    write_runs()
    app = start()
    press(app, "4{to_kinds}b", "★ Basic")
    main_host().edit_disk(disk => { disk.failing_changes = [good_changes] })
    app.type_text("b")
    expect becomes_true(
      5s,
      () => screen(app).contains("The bookmark") or not screen(app).contains("★"),
    )
    saved = read_file("bookmarks/2027-01-03.json") else panic("it was saved")
    expect screen(app).contains("★") == saved.contains("W1")
  })
}

// b is pressed on one of two workers, and the disk fails after so many changes, if it makes them.
type Toggle { is_first_worker: Bool, good_changes: Int where 0 <= it <= 12 }

test "every call that's listed is in the file, wherever the disk fails" (toggles: [Toggle; 6])
    with scenarios {
  set_time_limit(120s)
  scenarios.run(main.main, autostart: false, () => {
    write_runs()
    app = start()
    for toggle in toggles {
      main_host().edit_disk(disk => { disk.failing_changes = [toggle.good_changes] })
      press(app, "{if toggle.is_first_worker { 4 } else { 3 }}{to_kinds}bc", "to make")
      saved = read_file("bookmarks/2027-01-03.json") else ""
      for worker in ["W1", "W2"] {
        expect saved.contains(worker) or not screen(app).contains("★ {worker}")
      }

      press(app, backspace.repeat(4), "by branch")
    }
  })
}

test "a pay file can't be used for bookmarks" with scenarios {
  scenarios.run(main.main, autostart: false, () => {
    write_runs()
    expect run_command("last.csv this.csv --bookmarks this.csv")
      == refused("can't read the bookmarks in this.csv: it isn't a bookmarks file")
  })
}

test "a tick survives a kill and a new order, but not a change in the pay" with scenarios {
  scenarios.run(main.main, autostart: false, () => {
    write_two_findings()
    first = start()
    press(first, "f {down}b", "★ W1")
    first.signal(:kill)

    write_this([w2_overpaid, w1_underpaid])
    second = start()
    wait_for(second, "Findings: 1 open, nothing over and 540.00 under")
    press(second, "f", "✓   W2")
    press(second, "c", "1 call to make\n ★ W1")
    second.signal(:kill)

    write_this([w1_underpaid, "South,Bolt,W2,Basic,,20,15,5700"])
    third = start()
    wait_for(third, "Findings: 2 open, 5,400.00 over and 540.00 under")
    press(third, "f", "+5,400.00")
    expect not screen(third).contains("✓")
  })
}

test "two windows keep each other's ticks, and an older file's bookmarks" with scenarios {
  scenarios.run(main.main, autostart: false, () => {
    write_two_findings()
    write_file(
      marks_file,
      `{"bookmarks":[{"branch":"North","client":"Acme","worker":"W1","kind":"Basic"}]}`,
    )
    (first, second) = (start(), start())
    press(first, "f ", "✓   W2")
    press(second, "f{down} ", "✓ ★ W1")

    third = start()
    wait_for(third, "Findings: none open, 2 ticked")
    press(third, "c", "1 call to make\n ★ W1")
  })
}

test "a tick on a corrected run leaves the one that another window shows" with scenarios {
  scenarios.run(main.main, autostart: false, () => {
    write_two_findings()
    press(start(), "f ", "✓   W2")
    write_this([w1_underpaid, "South,Bolt,W2,Basic,,20,15,5700"])
    press(start(), "f ", "✓   W2")
    write_two_findings()
    press(start(), "f", "✓   W2")
  })
}

test "a tick that can't be saved isn't shown" with scenarios {
  scenarios.run(main.main, autostart: false, () => {
    write_two_findings()
    app = start()
    main_host().edit_disk(disk => { disk.failing_changes = [0] })
    press(app, "f ", "The tick wasn't saved: ")
    expect not screen(app).contains("✓") and screen(app).contains("Findings: 2 open")
  })
}

test "a mark may have been saved if the disk fails once it's in the file, and otherwise wasn't"
    with scenarios {
  (key, noun, sign) = each((" ", "tick", "✓"), ("b", "bookmark", "★"))
  is_in_file = each(true, false)
  scenarios.run(main.main, autostart: false, () => {
    write_two_findings()
    write_file(marks_file, `{"bookmarks":[]}`)
    app = start()

    // A save syncs the new folder, the new file, and then the folder once the file is in place.
    main_host().edit_disk(disk => {
      disk.syncs_before_failure = if is_in_file { 2 } else { 1 }
    })

    press(app, "f{key}", "The {noun} ")
    expect read_file(marks_file)?.lower_ascii().contains("w2") == is_in_file
    wait_for(app, "The {noun} {if is_in_file { "may have been" } else { "wasn't" }} saved: ")
    expect not screen(app).contains(sign)

    next = start()
    press(next, "f", "+5,400.00")
    expect screen(next).contains(sign) == is_in_file
  })
}

// Sixty is enough to try every call of a save.
const most_calls = 60

test "what's shown or said of a new mark is true of the file, whichever calls fail" with scenarios {
  set_time_limit(120s)
  (key, sign, in_file) = each((" ", "✓", `"w2"`), ("b", "★", `"W2"`))

  // Another window may have marked the other finding, or the same one.
  (other_keys, other_sees) = each(("", ""), ("f{down} b", "✓ ★ W1"), ("f b", "✓ ★ W2"))

  // One call fails, or that and the next ones too.
  (good_calls, failures) = (each(0..=most_calls), each(1, 20))
  scenarios.run(main.main, autostart: false, () => {
    write_two_findings()
    app = start()
    if other_keys != "" { press(start(), other_keys, other_sees) }

    main_host().edit_disk(disk => {
      disk.failing_calls = [good_calls] + List.filled(failures - 1, 0)
    })

    app.type_text("f{key}")
    expect becomes_true(5s, () => screen(app).contains(" saved: ") or screen(app).contains(sign))
    unused = main_host().edit_disk(disk => replace(edit disk.failing_calls, []).size)
    expect good_calls < most_calls or unused == failures

    is_there = (read_file(marks_file) else "").contains(in_file)
    if screen(app).contains("wasn't saved") {
      expect not is_there and not screen(app).contains(sign)
    } else if screen(app).contains("may have been saved") {
      expect (is_there or failures > 1) and not screen(app).contains(sign)
    } else {
      expect is_there
    }
  })
}

test "a tick is shown just if it's still in the file, wherever unticking fails" with scenarios {
  good_changes = each(0..8)
  scenarios.run(main.main, autostart: false, () => {
    write_two_findings()
    app = start()
    press(app, "f ", "✓")
    main_host().edit_disk(disk => { disk.failing_changes = [good_changes] })
    app.type_text(" ")
    expect becomes_true(5s, () => screen(app).contains("The tick") or not screen(app).contains("✓"))
    saved = read_file(marks_file) else panic("it was saved")
    expect screen(app).contains("✓") == saved.contains("w2")
  })
}

test "a tick isn't shown if unticking fails and the file can't be read" with scenarios {
  scenarios.run(main.main, autostart: false, () => {
    write_two_findings()
    app = start()
    press(app, "f ", "✓")
    write_file(marks_file, "damaged")
    press(app, " ", "The tick may not have been removed: it isn't a bookmarks file")
    expect not screen(app).contains("✓")
  })
}
