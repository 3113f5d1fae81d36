// These tests run the real main on a simulated machine. Waiting takes no time there.
import server/scenarios {
  becomes_true, main_host, read_file, run_command, start_command, write_file,
}
import ./end_to_end/logs { b_counted, counted, one_sample, rejected, two_samples }
import ./end_to_end/monitor {
  comes_to_list, comes_to_show, delete_file, down, listed, screen, sheet, start_example,
  start_monitor, write_short_run,
}
import ./fixtures { example_setup, log_text, setup_text, short_run }

// Runs the scene on a machine that has the program installed, and hasn't started it.
pub fn on_machine(scene: fn()) { scenarios.run(main, autostart: false, scene) }

test "it waits for the log, follows it and quits at q" with scenarios {
  on_machine(() => {
    write_file("run/setup.txt", setup_text)
    monitor = start_monitor()
    expect comes_to_show(monitor, "Can't follow the log")

    write_file("run/rig.log", log_text(short_run) + "1970-01-01T02:35:00Z result c2 A=62 B=3")
    expect comes_to_show(monitor, "no newline yet") and comes_to_show(monitor, "39.39%")

    write_file("run/rig.log", log_text(short_run) + "1970-01-01T02:35:00Z result c2 A=62 B=38\n")
    expect comes_to_show(monitor, "38.00%") and not screen(monitor).contains("newline")

    monitor.type_text("q")
    expect monitor.wait_for_exit(1s) == 0
  })
}

test "Ctrl-C isn't a success" with scenarios {
  on_machine(() => {
    write_short_run()
    monitor = start_monitor()
    monitor.type_text("\x03")
    expect monitor.wait_for_exit(1s) == 130
  })
}

fn is_refused(arguments: Str, message: Str) -> Bool {
  ended = run_command(arguments)
  ended.exit_code == 1 and ended.stderr.contains(message)
}

test "it says why it can't start" with scenarios {
  on_machine(() => {
    expect is_refused("run", "setup.txt")

    write_file("run/setup.txt", "\nyield = B")
    expect is_refused("run", "setup.txt: line 2: B isn't a reading, a flow or an earlier formula")

    write_short_run()
    expect is_refused("run", "can't use the terminal")

    write_file("run/rejected.txt", [0xff])
    expect is_refused("run", "rejected.txt")
  })
}

test "the terminal is put back after SIGTERM" with scenarios {
  on_machine(() => {
    write_short_run()
    monitor = start_monitor()
    monitor.signal(:term)
    expect monitor.wait_for_exit(6s) == 143

    // This leaves the alternate screen.
    expect monitor.terminal_output().contains("\x1b[?1049l")
  })
}

test "a rejected sample leaves its trend, even after a kill, until it's restored" with scenarios {
  on_machine(() => {
    write_short_run()
    first = start_monitor()
    first.type_text("1x")
    expect comes_to_show(first, "× rejected")
    first.signal(:kill)

    second = start_monitor()
    expect comes_to_show(second, "78.00%") and comes_to_show(second, "2/4")
    second.type_text("1ub")
    expect comes_to_show(second, "76.00%") and comes_to_show(second, "3/4")
    expect read_file("run/rig.log") == log_text(short_run)
      and read_file("run/setup.txt") == setup_text
  })
}

test "monitors that reject at the same time keep and show each other's decisions" with scenarios {
  on_machine(() => {
    write_short_run()
    monitors = [start_monitor(), start_monitor(), start_monitor()]
    for i, monitor in monitors { monitor.type_text("1{down.repeat(i)}xb") }
    for monitor in monitors { expect comes_to_show(monitor, "1/4") }
    expect read_file("run/rejected.txt").map(text => text.lines().sorted().join(" ")) == "n2 n3 n4"
  })
}

test "a rejection that can't be saved isn't shown as made" with scenarios {
  on_machine(() => {
    write_short_run()
    monitor = start_monitor()
    main_host().edit_disk(disk => disk.free_bytes = 0)
    monitor.type_text("1x")
    expect comes_to_show(monitor, "Couldn't reject sample n4")
    expect not screen(monitor).contains("× rejected")

    main_host().edit_disk(disk => disk.free_bytes = 1 << 20)
    monitor.type_text("x")
    expect comes_to_show(monitor, "× rejected") and not screen(monitor).contains("Couldn't")
  })
}

test "rejections that become unreadable are kept in force, and it says so" with scenarios {
  on_machine(() => {
    write_short_run()
    write_file("run/rejected.txt", "n4\n")
    monitor = start_monitor()
    write_file("run/rejected.txt", [0xff])
    expect comes_to_show(monitor, "Can't read the rejections") and screen(monitor).contains("2/4")

    write_file("run/rejected.txt", "")
    expect comes_to_show(monitor, "3/4") and not screen(monitor).contains("Can't")
  })
}

test "when the whole folder goes missing, rejections are kept in force, and it says so"
    with scenarios {
  on_machine(() => {
    write_short_run()
    write_file("run/rejected.txt", "n4\n")
    monitor = start_monitor()
    main_host().edit_disk(disk => disk.files.retain((path, _) => not path.contains("run/")))
    expect comes_to_show(monitor, "Can't follow the log") and screen(monitor).contains("2/4")
    expect screen(monitor).contains("Can't read the rejections")
  })
}

test "the demo runs by itself, and takes rejections" with scenarios {
  on_machine(() => {
    expect run_command(each("", "run --demo")).exit_code == 2

    monitor = start_command("--demo", has_terminal: true)
    expect comes_to_show(monitor, "Ni/CeO2") and comes_to_show(monitor, "as of 2027-01-08 00:02:00")
    monitor.type_text("1x")
    expect comes_to_show(monitor, "× rejected")
  })
}

fn with_notes(notes: Str) -> Text { two_samples.replace("sample 1\n", "sample 1\n{notes}\n") }

test "a note that ends in a space doesn't hide the valve change that runs into it" with scenarios {
  on_machine(() => {
    monitor = start_example(with_notes("# changed cylinder 2027-01-07T09:10:00Z valve 2"))
    expect comes_to_list(monitor, ["2: - - no reactor", "1: {counted}"])
    monitor.type_text("p")
    expect comes_to_show(monitor, "Line 5: a line has run into this comment")
  })
}

test "a line that's commented out, or is quoted within a note, changes nothing" with scenarios {
  on_machine(() => {
    line = "2027-01-07T09:10:00Z valve 2"
    monitor = start_example(with_notes("# {line}\n# the line {line} was a slip"))
    expect comes_to_list(monitor, ["2: {counted}", "1: {counted}"])
    monitor.type_text("p")
    expect comes_to_show(monitor, "Every line of the log can be used.")
  })
}

fn change_setup(from: Str, to: Str) { write_file("run/setup.txt", example_setup.replace(from, to)) }

test "a changed tolerance is taken up for the whole run" with scenarios {
  on_machine(() => {
    monitor = start_example()
    change_setup("tolerance: 3", "tolerance: 0.3")
    missed = "1 75.01 72.00 99.68 ! carbon miss"
    expect comes_to_list(monitor, ["2: {missed}", "1: {missed}"])
    monitor.type_text("m1")
    expect comes_to_show(monitor, "yield: too few good samples for a trend")

    change_setup("tolerance: 3", "tolerance: 0.32")
    expect comes_to_list(monitor, ["2: {counted}", "1: {counted}"])
    expect screen(monitor).contains("yield 0.00 points/h")
  })
}

test "a changed flush volume is taken up, and the rejection and selection stay" with scenarios {
  on_machine(() => {
    monitor = start_example()
    monitor.type_text("x")
    expect comes_to_list(monitor, ["2: {rejected}", "1: {counted}"])

    change_setup("volume: 90", "volume: 300")
    expect comes_to_list(monitor, ["2: {rejected}", "1: - ~ not flushed"])
    expect screen(monitor).contains("Sample 2. Rejected. Reactor 1")
  })
}

test "a setup that can't be used leaves the last good one, and it says why" with scenarios {
  on_machine(() => {
    monitor = start_example()
    change_setup("volume: 90", "volume: 0")
    expect comes_to_show(monitor, "the last good setup is in use")
    expect screen(monitor).contains("line 13: expected a number of mL above 0")
    expect listed(monitor) == ["2: {counted}", "1: {counted}"]

    write_file("run/setup.txt", example_setup)
    expect becomes_true(3s, () => not screen(monitor).contains("setup"))
  })
}

const lost_rejections = "rejected.txt is missing"

test "rejections outlast their file, and the next one saves them all again" with scenarios {
  on_machine(() => {
    first = start_example()
    first.type_text("x")
    expect comes_to_list(first, ["2: {rejected}", "1: {counted}"])

    delete_file("run/rejected.txt")
    expect comes_to_show(first, lost_rejections)
    expect listed(first) == ["2: {rejected}", "1: {counted}"]
    expect not becomes_true(5s, () => read_file("run/rejected.txt") is not none)

    first.type_text("{down}x")
    expect comes_to_list(first, ["2: {rejected}", "1: {rejected}"])
    expect read_file("run/rejected.txt") == "2\n1\n" and not screen(first).contains("missing")

    first.signal(:kill)
    expect comes_to_list(start_example(), ["2: {rejected}", "1: {rejected}"])
  })
}

test "monitors that decide at the same time after the file is lost keep every rejection"
    with scenarios {
  on_machine(() => {
    write_short_run()
    write_file("run/rejected.txt", "n1\n")
    monitors = [start_monitor(), start_monitor(), start_monitor()]
    delete_file("run/rejected.txt")
    for i, monitor in monitors { monitor.type_text("1{down.repeat(i)}xb") }
    for monitor in monitors { expect comes_to_show(monitor, "0/4") }
    expect read_file("run/rejected.txt").map(text => text.lines().sorted().join(" "))
      == "n1 n2 n3 n4"
  })
}

test "a restoration saves the other rejections again, and an empty file restores all"
    with scenarios {
  on_machine(() => {
    monitor = start_example()
    monitor.type_text("x{down}x")
    expect comes_to_list(monitor, ["2: {rejected}", "1: {rejected}"])

    delete_file("run/rejected.txt")
    monitor.type_text("u")
    expect comes_to_list(monitor, ["2: {rejected}", "1: {counted}"])
    expect read_file("run/rejected.txt") == "2\n"

    write_file("run/rejected.txt", "")
    expect comes_to_list(monitor, ["2: {counted}", "1: {counted}"])
    expect not screen(monitor).contains("missing")
  })
}

test "samples that go from the log are counted until they're back" with scenarios {
  on_machine(() => {
    new_log = """
      2027-01-07T09:30:00Z flow 2 in=50 out=30.8
      2027-01-07T09:30:00Z valve 2
      2027-01-07T09:38:00Z sample 3
      2027-01-07T09:45:00Z result 3 CO2=6.49 CH4=18.70 CO=0.70

      """
    third: Text = "3: 2 75.01 72.00 99.68 ● counted"

    monitor = start_example()
    write_file("run/rig.log", new_log)
    expect comes_to_list(monitor, [third])
    expect screen(monitor).contains("2 samples have gone from the log.")

    write_file("run/rig.log", two_samples.replace("2027-01-07T09:08:00Z sample 1\n", "") + new_log)
    expect comes_to_show(monitor, "1 sample has gone from the log.")

    write_file("run/rig.log", two_samples + new_log)
    expect comes_to_list(monitor, [third, "2: {counted}", "1: {counted}"])
    expect not screen(monitor).contains("gone from the log")
  })
}

const b_unassigned = "b: - - no reactor"

const one_problem = "1 line of the log can't be used."

fn with_third_line(line: Str) -> Text { one_sample.replace("valve 1\n", "valve 1\n{line}\n") }

test "a valve change or a flow isn't hidden between other writes" with scenarios {
  on_machine(() => {
    log = with_third_line(
      each(
        "2027-01-07T09:09:00Z sample a2027-01-07T09:10:00Z val2027-01-07T09:11:00Z sample c",
        "2027-01-07T09:09:00Z sample a2027-01-07T09:10:00Z fl2027-01-07T09:11:00Z sample c",
        "# note2027-01-07T09:10:00Z valve2027-01-07T09:11:00Z flow 2 in=50 out=32",
        "# note2027-01-07T09:10:00Z valve 22027-01-07T09:11:00Z sample c",
      )
    )

    monitor = start_example(log)
    expect comes_to_list(monitor, [b_unassigned]) and screen(monitor).contains(one_problem)

    again = "2027-01-07T09:20:00Z valve 1\n2027-01-07T09:20:00Z flow 1 in=50 out=32\n"
    write_file("run/rig.log", log + again)
    expect comes_to_list(monitor, [b_counted])
  })
}

test "draws that have run together, and a mere comment, hide nothing" with scenarios {
  on_machine(() => {
    line = each(
      "2027-01-07T09:09:00Z sample a2027-01-07T09:10:00Z sample e2027-01-07T09:11:00Z sample c",
      "2027-01-07T09:09:00Z sample b2027-01-07T09:11:00Z sample c",
      "# refilled at 2027-01-07T09:10:00Z by hand",
    )

    monitor = start_example(with_third_line(line))
    expect comes_to_list(monitor, [b_counted])
    expect screen(monitor).contains(one_problem) == not line.starts_with("#")
  })
}

test "a sample has no figures while it has a result that can't be read" with scenarios {
  on_machine(() => {
    no_figures: Text = "b: 1 ? no figures"
    monitor = start_example(one_sample.replace("CO=0", "CO=n.d."))
    expect comes_to_list(monitor, [no_figures])
    expect screen(monitor).contains("line 4") and screen(monitor).contains("0 in analyzer")

    write_file("run/rig.log", one_sample)
    expect comes_to_list(monitor, [b_counted])

    write_file("run/rig.log", one_sample + "2027-01-07T09:45:00Z result b CO2=9 CH4=16 CO=n.d.\n")
    expect comes_to_list(monitor, [no_figures]) and screen(monitor).contains("line 5")
    monitor.type_text("e")
    row = "b,2027-01-07T09:30:00Z,1,Ni/Al2O3,1,0.50,,,,no figures"
    expect becomes_true(1s, () => read_file("run/samples.csv") == sheet([row]))

    monitor.type_text("x")
    expect comes_to_list(monitor, ["b: 1 × rejected"]) and screen(monitor).contains("line 5")
  })
}

test "a sample has no reactor while it has a draw that can't be read" with scenarios {
  on_machine(() => {
    monitor = start_example(
      one_sample.cut_text("2027-01-07T09:37").0 + """
        2027-01-07T09:31:00Z flow 2 in=50 out=32
        2027-01-07T09:31:00Z valve 2
        2027-01-07T09:50:00Z sample b x
        2027-01-07T09:57:00Z result b CO2=5 CH4=20 CO=0

        """
    )
    expect comes_to_list(monitor, [b_unassigned]) and screen(monitor).contains("line 6")

    monitor.type_text("x")
    expect comes_to_list(monitor, ["b: - × rejected"]) and screen(monitor).contains("line 6")
  })
}

test "a comment with a whole line after a carriage return is reported" with scenarios {
  on_machine(() => {
    monitor = start_example(with_third_line("# run 5\r2027-01-07T09:10:00Z valve 2\r# end"))
    expect comes_to_list(monitor, [b_unassigned])
    monitor.type_text("p")
    expect comes_to_show(monitor, "Line 3: a line has run into this comment")
  })
}
