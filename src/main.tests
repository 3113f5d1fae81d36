// How the program starts and stops. These tests, and those on other subjects in end_to_end/, run
// the real main on a simulated machine. Waiting takes no time there.
import server/scenarios { read_file, run_command, start_command, write_file }
import ./end_to_end/monitor {
  comes_to_show, comes_to_tile, down, says, start_example, start_monitor, write_short_run,
}

const example_log: Str = embed "../example/rig.log"

// Runs the scene on a machine that has the program installed, and hasn't started it.
pub fn on_machine(scene: fn()) { scenarios.run(main, autostart: false, scene) }

fn is_refused(arguments: Str, message: Str) -> Bool {
  ended = run_command(arguments)
  ended.exit_code == 1 and ended.stderr.contains(message)
}

test "the example folder opens and is exported as README.md shows" with scenarios {
  on_machine(() => {
    monitor = start_example(example_log)
    expect comes_to_tile(monitor, 1, "Ni/Al2O3", ["66.30% too few", "33.0 mL/min 3/4"])
    expect comes_to_tile(monitor, 2, "Ni/CeO2", ["83.95% too few", "28.4 mL/min 3/3"])
    expect says(monitor, "Valve on 2 flushed 1 in analyzer as of 2027-01-07 12:18:00")

    monitor.type_text("1{down}")
    expect comes_to_show(
      monitor,
      "Sample 6. Reactor 1, Ni/Al2O3: carbon is 90.04%, outside 100 ± 3.",
    )

    monitor.type_text("e")
    expect comes_to_show(monitor, "Saved 9 samples to samples.csv.")
    expect read_file("run/samples.csv") == """
      sample,drawn,reactor,catalyst,charge,hours,conversion,yield,carbon,status
      1,2027-01-07T09:08:00+01:00,1,Ni/Al2O3,1,0.13,75.01,72.00,99.68,counted
      2,2027-01-07T09:11:00+01:00,,,,,,,,not flushed
      3,2027-01-07T09:18:00+01:00,2,Ni/CeO2,1,0.30,84.98,84.14,100.04,counted
      4,2027-01-07T10:08:00+01:00,1,Ni/Al2O3,1,1.13,71.99,68.93,99.90,counted
      5,2027-01-07T10:18:00+01:00,2,Ni/CeO2,1,1.30,84.56,83.46,99.86,counted
      6,2027-01-07T11:08:00+01:00,1,Ni/Al2O3,1,2.13,72.14,59.35,90.04,carbon miss
      7,2027-01-07T11:18:00+01:00,2,Ni/CeO2,1,2.30,83.95,83.07,100.11,counted
      8,2027-01-07T12:08:00+01:00,1,Ni/Al2O3,1,3.13,66.30,62.99,100.16,counted
      9,2027-01-07T12:18:00+01:00,2,Ni/CeO2,1,3.30,,,,in analyzer

      """
  })
}

test "it says why it can't start" with scenarios {
  on_machine(() => {
    expect is_refused("run", "setup.txt")

    write_file("run/setup.txt", "\nyield = B")
    expect is_refused("run", "setup.txt: line 2: B isn't a reading, a flow or an earlier formula")

    write_short_run()
    expect is_refused("run", "can't use the terminal")

    write_file("run/rejected.txt", [0xff])
    expect is_refused("run", "rejected.txt")
  })
}

test "the demo runs by itself, and takes rejections" with scenarios {
  on_machine(() => {
    expect run_command(each("", "run --demo")).exit_code == 2

    monitor = start_command("--demo", has_terminal: true)
    expect comes_to_show(monitor, "Ni/CeO2") and comes_to_show(monitor, "as of 2027-01-08 00:02:00")
    monitor.type_text("1x")
    expect comes_to_show(monitor, "× rejected")
  })
}

test "Ctrl-C isn't a success" with scenarios {
  on_machine(() => {
    write_short_run()
    monitor = start_monitor()
    monitor.type_text("\x03")
    expect monitor.wait_for_exit(1s) == 130
  })
}

test "the terminal is put back after SIGTERM" with scenarios {
  on_machine(() => {
    write_short_run()
    monitor = start_monitor()
    monitor.signal(:term)
    expect monitor.wait_for_exit(6s) == 143

    // This leaves the alternate screen.
    expect monitor.terminal_output().contains("\x1b[?1049l")
  })
}
