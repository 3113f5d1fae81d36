// Following the log and the setup as they change.
import server/scenarios { becomes_true, write_file }
import ../fixtures { example_setup, log_text, setup_text, short_run }
import ../main { on_machine }
import ./logs { counted, rejected, two_samples }
import ./monitor { comes_to_list, comes_to_show, listed, screen, start_example, start_monitor }

fn change_setup(from: Str, to: Str) { write_file("run/setup.txt", example_setup.replace(from, to)) }

test "it waits for the log, follows it and quits at q" with scenarios {
  on_machine(() => {
    write_file("run/setup.txt", setup_text)
    monitor = start_monitor()
    expect comes_to_show(monitor, "Can't follow the log")

    write_file("run/rig.log", log_text(short_run) + "1970-01-01T02:35:00Z result c2 A=62 B=3")
    expect comes_to_show(monitor, "no newline yet") and comes_to_show(monitor, "39.39%")

    write_file("run/rig.log", log_text(short_run) + "1970-01-01T02:35:00Z result c2 A=62 B=38\n")
    expect comes_to_show(monitor, "38.00%") and not screen(monitor).contains("newline")

    monitor.type_text("q")
    expect monitor.wait_for_exit(1s) == 0
  })
}

test "samples that go from the log are counted until they're back" with scenarios {
  on_machine(() => {
    new_log = """
      2027-01-07T09:30:00Z flow 2 in=50 out=30.8
      2027-01-07T09:30:00Z valve 2
      2027-01-07T09:38:00Z sample 3
      2027-01-07T09:45:00Z result 3 CO2=6.49 CH4=18.70 CO=0.70

      """
    third: Text = "3: 2 75.01 72.00 99.68 ● counted"

    monitor = start_example()
    write_file("run/rig.log", new_log)
    expect comes_to_list(monitor, [third])
    expect screen(monitor).contains("2 samples have gone from the log.")

    write_file("run/rig.log", two_samples.replace("2027-01-07T09:08:00Z sample 1\n", "") + new_log)
    expect comes_to_show(monitor, "1 sample has gone from the log.")

    write_file("run/rig.log", two_samples + new_log)
    expect comes_to_list(monitor, [third, "2: {counted}", "1: {counted}"])
    expect not screen(monitor).contains("gone from the log")
  })
}

test "a changed tolerance is taken up for the whole run" with scenarios {
  on_machine(() => {
    monitor = start_example()
    change_setup("tolerance: 3", "tolerance: 0.3")
    missed = "1 75.01 72.00 99.68 ! carbon miss"
    expect comes_to_list(monitor, ["2: {missed}", "1: {missed}"])
    monitor.type_text("m1")
    expect comes_to_show(monitor, "yield: too few good samples for a trend")

    change_setup("tolerance: 3", "tolerance: 0.32")
    expect comes_to_list(monitor, ["2: {counted}", "1: {counted}"])
    expect screen(monitor).contains("yield 0.00 points/h")
  })
}

test "a changed flush volume is taken up, and the rejection and selection stay" with scenarios {
  on_machine(() => {
    monitor = start_example()
    monitor.type_text("x")
    expect comes_to_list(monitor, ["2: {rejected}", "1: {counted}"])

    change_setup("volume: 90", "volume: 300")
    expect comes_to_list(monitor, ["2: {rejected}", "1: - ~ not flushed"])
    expect screen(monitor).contains("Sample 2. Rejected. Reactor 1")
  })
}

test "a setup that can't be used leaves the last good one, and it says why" with scenarios {
  on_machine(() => {
    monitor = start_example()
    change_setup("volume: 90", "volume: 0")
    expect comes_to_show(monitor, "the last good setup is in use")
    expect screen(monitor).contains("line 13: expected a number of mL above 0")
    expect listed(monitor) == ["2: {counted}", "1: {counted}"]

    write_file("run/setup.txt", example_setup)
    expect becomes_true(3s, () => not screen(monitor).contains("setup"))
  })
}
