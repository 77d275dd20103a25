// These tests run the real main on a simulated machine.
import file_details
import sim
import sockets { FakeSignals }
import system { FakeDisk, FakeEnv, FakeLog, FakeStdin, FakeStdout }
import tasks
import unix { FakeTerminal }
import extra/tui
import server/scenarios { HostProcess, becomes_true, read_file, start_command, write_file }
import ./samples { with_down, with_etch2 }
import ./screen_tests/go
import ./screen_tests/keys { down, right }

fn screen(app: HostProcess) -> Text {
  var pane = tui.Pane.new(80, 24, 0)
  _ = pane.push(app.terminal_output().bytes)
  pane.frame(0).text()
}

// Types the keys, and waits for the screen to show the text.
fn press(app: HostProcess, keys: Str, expected: Str) {
  app.type_text(keys)
  expect becomes_true(5s, () => screen(app).contains(expected))
}

fn start(arguments: Str) -> HostProcess {
  app = start_command(arguments, has_terminal: true)
  press(app, "", "[Moves]")
  app
}

fn exit_code(app: HostProcess, keys: Str) -> Int? {
  app.type_text(keys)
  app.wait_for_exit(10s)
}

fn etch_time(name: Str) -> Int? {
  saved = document.decode(try read_file(name)) catch _ { panic("the file is damaged") }
  saved.chambers[0].process
}

fn link(at: Path, target: Path) {
  scenarios.main_host().edit_disk(disk => with Fs, Disk, FileInfo, FileControl = edit disk {
    file_details.make_symlink(target, at) catch _ { panic("the name is free") }
  })
}

fn hard_link(at: Path, target: Path) {
  scenarios.main_host().edit_disk(disk => with Fs, Disk, FileInfo, FileControl = edit disk {
    file_details.make_hard_link(target, at) catch _ { panic("the name is free") }
  })
}

test "the example in README.md runs as it's shown" with scenarios {
  scenarios.run(main, autostart: false, () => {
    app = start("demo.json")
    press(app, "", "Cycle 69,000 ms for 1 wafer · 52.17 wafers/hour · paced by Etch")
    press(app, "\t{down}{right}{right}1s\r", "✗ Move 2: the wafer in Rinse waits 7,000 ms too long")
    press(app, "o", "48.64    74,000     13,000       2  In 3 1 2")
    press(app, "\r", "Cycle 74,000 ms for 1 wafer · 48.64 wafers/hour · paced by Etch, Rinse")
    expect exit_code(app, "xqy") == 0 and read_file("demo.json") is not none
    expect read_file("demo.cycle.csv") == """
      move,from,to,start_ms,arm_wait_ms,cause,pick_ms,done_ms,wafer_wait_ms,cycle_ms,Etch holds,Etch ready_ms,Rinse holds,Rinse ready_ms,Dry holds,Dry ready_ms
      start,,,,,,,,,74000,,,,,W1,20000
      1,In,Etch,0,0,,2500,6000,,74000,W2,66000,,,W1,20000
      2,Dry,Out,6000,12000,Dry process,20000,23500,0,74000,W2,66000,,,,
      3,Etch,Rinse,23500,40000,Etch process,66000,69500,0,74000,,,W2,70500,,
      4,Rinse,Dry,69500,1000,Rinse process,70500,74000,0,74000,,,,,W2,94000

      """
  })
}

test "a table that's saved is there the next time" with scenarios {
  scenarios.run(main, autostart: false, () => {
    first = start("")
    press(first, go.etch_process + "71s\r", "moves.json (changed)")
    press(first, "s", "Saved moves.json")
    expect exit_code(first, "q") == 0 and etch_time("moves.json") == 71_000

    second = start("moves.json")
    press(second, "", "Cycle 80,000 ms")
    expect exit_code(second, "q") == 0
  })
}

test "a chamber is still down the next time, and comes back with all its times" with scenarios {
  scenarios.run(main, autostart: false, () => {
    tool = with_etch2(1_500)
    write_file("t.json", document.encode(tool))
    first = start("t.json")
    press(first, go.etch_name + " x", "Not exported")
    press(first, "o\rs", "Saved t.json")
    expect exit_code(first, "q") == 0 and read_file("t.cycle.csv") is none

    second = start("t.json")
    press(second, "", "Etch      1   60,000    10,000    down")
    press(second, go.etch_name + " ", "Etch      1   60,000    10,000  unused")
    press(second, "s", "Saved t.json")
    saved = document.decode(read_file("t.json") else panic("it was saved"))
    expect plan.Plan { ..saved, moves: tool.moves } == tool

    press(second, "o", "82.28    87,500     27,000       4  In 3 2 1")
    press(second, "\r", "Cycle 87,500 ms")
    expect exit_code(second, "qn") == 0
  })
}

test "a table opens through a link to another folder" with scenarios {
  scenarios.run(main, autostart: false, () => {
    write_file("/share/line.json", document.encode(plan.Plan { ..plan.example(), pick: 2_000 }))
    link("t.json", "/share/line.json")
    app = start("t.json")
    press(app, "", "Cycle 71,000 ms")
    expect exit_code(app, "q") == 0
  })
}

test "however the table and the export are named, the files that the names lead to are used"
    with scenarios {
  scenarios.run(main, autostart: false, () => {
    write_file("/share/line.json", document.encode(plan.example()))
    link("share", "/share")
    link("moves.json", "/share/line.json")
    link("chained.json", "moves.json")
    link("out.csv", "/share/line.csv")
    table = each("", "/share/line.json", "../share/line.json", "share/line.json", "chained.json")
    app = start("--export {each("/share/line.csv", "share/line.csv", "out.csv")} {table}".trim())
    press(app, go.etch_process + "71s\rs", "Saved")
    press(app, "x", "Exported")
    expect etch_time("/share/line.json") == 71_000
    expect read_file("/share/line.csv") is some(text) and text.contains(",80000,")
    expect exit_code(app, "q") == 0
  })
}

test "quitting with changes asks first" with scenarios {
  scenarios.run(main, autostart: false, () => {
    app = start("t.json")
    press(app, go.etch_process + "7\rq", "Save the changes?")
    expect exit_code(app, "n") == 0 and read_file("t.json") is none

    again = start("t.json")
    press(again, go.etch_process + "7\r\x03", "Save the changes?")
    expect exit_code(again, "y") == 0 and etch_time("t.json") == 7
  })
}

test "q closes the help, and only a second q quits" with scenarios {
  scenarios.run(main, autostart: false, () => {
    app = start("")
    press(app, "?", "Help (Esc closes it)")
    expect exit_code(app, "q") is none
    expect screen(app).contains("[Moves]") and not screen(app).contains("Help")
    expect exit_code(app, "q") == 0
  })
}

test "of two copies that save at once, one is told, and may then overwrite" with scenarios {
  scenarios.run(main, autostart: false, () => {
    apps = [start("t.json"), start("t.json")]
    press(apps[0], go.etch_process + "100\r", "(changed)")
    press(apps[1], go.etch_process + "101\r", "(changed)")
    for app in apps { app.type_text("s") }
    expect becomes_true(5s, () => apps.count(app => screen(app).contains("Saved t.json")) == 1)

    winner = apps.find_where(app => screen(app).contains("Saved t.json")) else panic("one saved")
    loser = 1 - winner
    press(apps[loser], "", "Something else has changed the file")
    expect etch_time("t.json") == 100 + winner
    press(apps[loser], "w", "Saved t.json")
    expect etch_time("t.json") == 100 + loser
    expect apps.all(app => exit_code(app, "q") == 0)
  })
}

test "another program's changes stay until w is pressed, however the save was asked for"
    with scenarios {
  scenarios.run(main, autostart: false, () => {
    app = start("t.json")
    if each(false, true) { press(app, "s", "Saved t.json") }
    write_file("t.json", "someone else's")
    press(app, go.etch_process + "7\r{each("s", "qy")}", "Something else has changed the file")
    app.type_text("\x1b")
    expect becomes_true(5s, () => not screen(app).contains("Something else"))
    expect read_file("t.json") == "someone else's" and screen(app).contains("(changed)")

    press(app, "s", "Something else has changed the file")
    press(app, "w", "Saved t.json")
    expect etch_time("t.json") == 7 and exit_code(app, "q") == 0
  })
}

test "looking for orders straight after a save doesn't overwrite another version" with scenarios {
  scenarios.run(main, autostart: false, () => {
    app = start("")
    press(app, "s", "Saved moves.json.")
    press(app, go.etch_name + " ", "Etch is out of service")
    var theirs = plan.example()
    theirs.chambers[0].process = 61_000
    write_file("moves.json", document.encode(theirs))
    press(app, each("s", "qy"), "Something else has changed the file")

    app.type_text("o\r")
    _ = tasks.sleep(1s)
    expect read_file("moves.json") == document.encode(theirs)
    expect screen(app).contains("w overwrite it")

    press(app, "w", "Saved moves.json.")
    expect read_file("moves.json") == document.encode(with_down(plan.example(), "Etch"))
    expect exit_code(app, "q") == 0
  })
}

test "a save doesn't ask if the file has gone, or has been changed to just this table"
    with scenarios {
  scenarios.run(main, autostart: false, () => {
    app = start("")
    press(app, "s", "Saved moves.json.")
    saved = read_file("moves.json") else panic("it was saved")
    scenarios.remove_file("moves.json")
    app.type_text("s")
    expect becomes_true(5s, () => read_file("moves.json") == saved)
    press(app, "", "Saved moves.json.")

    write_file("moves.json", saved.replace("60000", "61000"))
    press(app, go.etch_process + "61s\r", "(changed)")
    press(app, "s", "Saved moves.json.")
    expect etch_time("moves.json") == 61_000 and exit_code(app, "q") == 0
  })
}

test "a save that fails doesn't quit" with scenarios {
  scenarios.run(main, autostart: false, () => {
    app = start("t.json")
    scenarios.main_host().edit_disk(disk => disk.free_bytes = 0)
    press(app, "dqy", "Not saved")
    expect exit_code(app, "qn") == 0
  })
}

test "x exports the sequence, and leaves it alone once a wafer overstays" with scenarios {
  scenarios.run(main, autostart: false, () => {
    app = start("t.json")
    press(app, "x", "Exported ./t.cycle.csv")
    expected = export.sequence(plan.example())
    expect read_file("t.cycle.csv") == expected
    press(app, go.rinse_process + "1s\rx", "Not exported: mend the problem")
    expect read_file("t.cycle.csv") == expected and exit_code(app, "qn") == 0
  })
}

test "o says that it's searching, keys typed ahead reach the list, and only x writes a file"
    with scenarios {
  scenarios.run(main, autostart: false, () => {
    app = start("t.json")
    press(app, go.rinse_process + "1s\roj\r", "Cycle 98,000 ms")
    expect app.terminal_output().contains("Searching…") and not screen(app).contains("Searching")
    press(app, "o", "Best orders")
    press(app, "\r", "Cycle 74,000 ms")
    expect read_file("t.json") is none and read_file("t.cycle.csv") is none

    press(app, "x", "Exported")
    expect read_file("t.cycle.csv") is some(text) and text.contains(",74000,")
    expect exit_code(app, "qn") == 0
  })
}

test "a search with nothing to list gives the foot back" with scenarios {
  scenarios.run(main, autostart: false, () => {
    app = start("t.json")
    press(app, go.rinse_step + "3\ro", "No chamber does step 2.")
    expect screen(app).contains("q quit") and not screen(app).contains("Searching")
    expect exit_code(app, "qn") == 0
  })
}

test "an export never replaces the table" with scenarios {
  scenarios.run(main, autostart: false, () => {
    app = start("t.json --export ./t.json")
    press(app, "s", "Saved")
    press(app, "x", "would replace the table")
    expect etch_time("t.json") == 60_000 and exit_code(app, "q") == 0
  })
}

test "an export doesn't replace the table by way of a hard link" with scenarios {
  scenarios.run(main, autostart: false, () => {
    app = start("--export twin.csv")
    press(app, "s", "Saved moves.json.")
    hard_link("twin.csv", "moves.json")
    press(app, "x", "Not exported: that would replace the table's own file.")
    expect read_file("moves.json") == document.encode(plan.example()) and exit_code(app, "q") == 0
    scenarios.main_host().edit_disk(disk => with Fs, Disk, FileInfo, FileControl = edit disk {
      is_linked = io.is_same_file("twin.csv", "moves.json") catch _ { panic("both can be read") }
      expect is_linked
    })
  })
}

test "a link at the default export's name is neither followed nor replaced" with scenarios {
  scenarios.run(main, autostart: false, () => {
    write_file("other.csv", "")
    link("moves.cycle.csv", "other.csv")
    app = start("")
    press(app, "x", "Not exported:")
    expect read_file("other.csv") == "" and exit_code(app, "q") == 0
    scenarios.main_host().edit_disk(disk => with Fs, Disk, FileInfo, FileControl = edit disk {
      target = file_details.link_target("moves.cycle.csv") catch _ { panic("it's still a link") }
      expect target == "other.csv".bytes
    })
  })
}

test "an export doesn't take the name of a table that hasn't been saved yet" with scenarios {
  scenarios.run(main, autostart: false, () => {
    app = start(each("t.json --export t.json", "t.json --export ./t.json", "--export ./moves.json"))
    press(app, "x", "would replace the table")
    expect read_file("t.json") is none and read_file("moves.json") is none
    expect exit_code(app, "q") == 0
  })
}

test "an export doesn't follow a link to a table that hasn't been saved yet" with scenarios {
  scenarios.run(main, autostart: false, () => {
    link("out.csv", "t.json")
    app = start("t.json --export out.csv")
    press(app, "x", "xported")
    expect read_file("t.json") is none and screen(app).contains("would replace the table")
    expect exit_code(app, "q") == 0
  })
}

test "an export doesn't replace a table that isn't the open one" with scenarios {
  scenarios.run(main, autostart: false, () => {
    write_file("line2.json", document.encode(plan.example()))
    app = start(each("--export line2.json", "line2.csv --export line2.json"))
    press(app, "x", "xported")
    expect read_file("line2.json") == document.encode(plan.example())
    expect screen(app).contains("Not exported: line2.json holds something other than an export.")
    expect exit_code(app, "q") == 0
  })
}

test "changes survive a signal, in a file of their own" with scenarios {
  scenarios.run(main, autostart: false, () => {
    write_file("t.unsaved-1.json", "from an earlier run")
    app = start("t.json")
    press(app, go.etch_process + "7\r", "(changed)")
    app.signal(each(:term, :hup))
    _ = app.wait_for_exit(10s)
    expect etch_time("t.unsaved-2.json") == 7 and read_file("t.json") is none
    expect read_file("t.unsaved-1.json") == "from an earlier run"
  })
}

test "an interruption leaves one copy of the changes, and says where" with scenarios {
  scenarios.run(main, autostart: false, () => {
    app = start("t.json")
    press(app, go.etch_process + "7\r", "(changed)")
    if each(false, true) {
      app.signal(each(:term, :hup, :int, :quit))
    } else {
      app.type_text("\x03\x03")
    }

    _ = app.wait_for_exit(10s)
    expect etch_time("t.unsaved-1.json") == 7 and read_file("t.unsaved-2.json") is none
    expect app.stderr() == "wafer: the unsaved changes are in ./t.unsaved-1.json\n"
  })
}

test "a signal in the middle of editing keeps the last table that was shown, or a later one"
    with scenarios {
  scenarios.run(main, autostart: false, () => {
    app = start("t.json")
    press(app, go.etch_process + "7\r", "(changed)")
    _ = tasks.all(
      () => for time in 8..=12 {
        app.type_text("{time}\r")
        _ = tasks.sleep(10ms)
      },
      () => {
        _ = tasks.sleep(10ms * each(0..5))
        app.signal(:term)
      },
    )

    _ = app.wait_for_exit(10s)
    kept = etch_time("t.unsaved-2.json") else etch_time("t.unsaved-1.json") else panic("no copy")
    drawn = app.terminal_output()
    expect [7, 8, 9, 10, 11, 12].filter(time => drawn.contains("     {time}\x1b")).max()
        is some(shown)
      and shown <= kept <= 12
  })
}

test "changes that were saved, undone or discarded leave no copy" with scenarios {
  scenarios.run(main, autostart: false, () => {
    (keys, code) = each(("qy", 0), ("qn", 0), ("s\x03", 130), ("u\x03", 130))
    expect exit_code(start("t.json"), go.etch_process + "7\r" + keys) == code
    expect read_file("t.unsaved-1.json") is none
  })
}

test "changes that can't be saved at an interruption are printed" with scenarios {
  scenarios.run(main, autostart: false, () => {
    app = start("t.json")
    scenarios.main_host().edit_disk(disk => disk.free_bytes = 0)
    expect exit_code(app, go.etch_process + "7\r\x03\x03") == 130
    expect app.terminal_output().contains(`"process_ms": 7,`)
  })
}

test "a kill, a power cut or a failing disk during a save leaves the old table or the new" {
  (before, after) = (plan.example(), plan.Plan { ..plan.example(), pick: 7 })
  var disk = FakeDisk.new()
  disk.files["t.json"] = document.encode(before).into_bytes()
  with Fs, Disk, FileInfo, FileControl = edit disk {
    simulate(() => sim.with_crashes(() => {
      var file = storage.open("t.json").0 catch _ { return }
      file.save("t.json", after, false) catch _ {}
    }))

    Disk.restart(Sim.below(9))
    found = document.decode(Fs.files["t.json"])
    expect found == before or found == after
  }
}

test "a file that isn't a table is left alone" with scenarios {
  scenarios.run(main, autostart: false, () => {
    write_file("t.json", "shopping list")
    result = scenarios.run_command("t.json")
    expect result.exit_code == 1 and result.stderr.contains("isn't a move table")
    expect read_file("t.json") == "shopping list"
  })
}

test "Ctrl-C isn't a success" with scenarios {
  scenarios.run(main, autostart: false, () => { expect exit_code(start(""), "\x03") == 130 })
}

test "it says so if there's no terminal" with scenarios {
  scenarios.run(main, autostart: false, () => {
    result = scenarios.run_command("")
    expect result.exit_code == 1 and result.stderr.contains("can't use the terminal")
  })
}

test "the terminal is put back after a quit, and after SIGTERM"
    with Env = FakeEnv.new(),
      Fs, Disk = FakeDisk.new(),
      Log = FakeLog.new(),
      Signals = FakeSignals.new(),
      Stdin = FakeStdin { input: [], stays_open: true },
      Stdout, Console = FakeStdout.new(),
      Terminal = FakeTerminal.new() {
  run_as_written()  // If the key or the signal were lost, the program would rightly keep running.
  Stdin.after(1s, "q")
  expect main() == 0 and Terminal.mode is :normal

  Signals.after(1s, :term)
  _ = main()
  expect Terminal.mode is :normal and Signals.exit_signal == :term
}
