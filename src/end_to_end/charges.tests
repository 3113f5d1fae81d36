// Charge lines and break-ins, on every page and in an export.
import server/scenarios { HostProcess, becomes_true, read_file, write_file }
import ../fixtures { example_setup }
import ../main { on_machine }
import ./logs { fast, fast_half_life, hourly, one_sample, slow, slow_half_life }
import ./monitor {
  add_to_setup, comes_to_rank, comes_to_show, comes_to_tile, down, listed, says, screen, sheet,
  start_example,
}

fn comes_to_export(monitor: HostProcess, row: Str) -> Bool {
  monitor.type_text("e")
  becomes_true(1s, () => read_file("run/samples.csv") == sheet([row]))
}

test "a charge line that's added while it runs divides the samples by their draws" with scenarios {
  on_machine(() => {
    monitor = start_example(hourly(1, fast + slow))
    expect comes_to_rank(monitor, ["1 1 Ni/Al2O3 01-07 09:00 10 73.00 over 17.0 h"])

    add_to_setup("charge 1: 2027-01-07T13:12:00Z Ni/ZrO2")
    expect comes_to_rank(monitor, [
      "1 1 Ni/ZrO2 01-07 13:12 5 73.00 {slow_half_life}",
      "2 1 Ni/Al2O3 01-07 09:00 5 5.00 {fast_half_life} ended",
    ])
    expect comes_to_tile(monitor, 1, "Ni/ZrO2", ["73.00% 29.4 h", "32.0 mL/min 5/5"])

    monitor.type_text("1")
    expect comes_to_show(monitor, "-1.80 ± 0.16 points/h")
    for hour in reverse 0..10 {
      name = if hour < 5 { "Ni/Al2O3" } else { "Ni/ZrO2" }
      expect comes_to_show(monitor, "Sample 1-{hour}. Reactor 1, {name}:")
      monitor.type_text(down)
    }
  })
}

test "a charge line restarts the flush, and without a name keeps the old one" with scenarios {
  on_machine(() => {
    monitor = start_example(hourly(1, fast + slow))
    add_to_setup("charge 1: 2027-01-07T14:08:00Z")
    expect becomes_true(1500ms, () => listed(monitor).has("1-5: - ~ not flushed"))
    monitor.type_text(down.repeat(4))
    expect comes_to_show(monitor, "only 71% flushed by reactor 1")
    expect comes_to_rank(monitor, [
      "1 1 Ni/Al2O3 01-07 09:00 5 5.00 {fast_half_life} ended",
      "- 1 Ni/Al2O3 01-07 14:08 4 73.00 too few",
    ])

    add_to_setup("charge 1: 2027-01-07T14:07:00Z")
    expect comes_to_rank(monitor, [
      "1 1 Ni/Al2O3 01-07 14:07 5 73.00 {slow_half_life}",
      "2 1 Ni/Al2O3 01-07 09:00 5 5.00 {fast_half_life} ended",
    ])
  })
}

test "a charge begins when the log reaches it, and two can't begin at once" with scenarios {
  on_machine(() => {
    lines = "charge 1: 2027-01-07T19:00:00Z Ru/C\ncharge 1: 2027-01-07T14:00:00Z"
    second = "1 1 Ni/Al2O3 01-07 14:00 5 73.00 {slow_half_life}"
    first = "2 1 Ni/Al2O3 01-07 09:00 5 5.00 {fast_half_life} ended"

    monitor = start_example(hourly(1, fast + slow))
    add_to_setup(lines)
    expect comes_to_rank(monitor, [second, first])
    expect comes_to_tile(monitor, 1, "Ni/Al2O3", ["73.00% 29.4 h", "32.0 mL/min 5/5"])

    write_file("run/rig.log", hourly(1, fast + slow) + "2027-01-07T19:00:00Z valve off\n")
    all_three: List<Text> = ["{second} ended", first, "- 1 Ru/C 01-07 19:00 0 - too few"]
    expect comes_to_rank(monitor, all_three)
    expect comes_to_tile(monitor, 1, "Ru/C", ["no good result", "32.0 mL/min 0/0"])

    add_to_setup("{lines}\ncharge 1: 2027-01-07T15:00:00+01:00")
    added = example_setup.count("\n") + 3
    expect comes_to_show(monitor, "line {added}: line {added - 1} already charges reactor 1")
    expect screen(monitor).contains("last good setup") and comes_to_rank(monitor, all_three)
  })
}

test "a break-in leaves out the samples that are drawn before it's over" with scenarios {
  on_machine(() => {
    monitor = start_example(hourly(3, [30.0, 60.0] + slow))
    expect comes_to_rank(monitor, ["1 3 Ni/SiO2 01-07 09:00 7 73.00 over 16.3 h"])

    add_to_setup("break-in: 2.5")
    expect comes_to_rank(monitor, ["1 3 Ni/SiO2 01-07 09:00 5 73.00 {slow_half_life}"])
    monitor.type_text("s")
    expect becomes_true(
      1s,
      () => listed(monitor).last_items(3) == [
        "3-2: 3 80.00 80.00 100.00 ● counted",
        "3-1: 3 60.00 60.00 100.00 ○ break-in",
        "3-0: 3 30.00 30.00 100.00 ○ break-in",
      ],
    )

    add_to_setup("break-in: 2.51")
    expect becomes_true(1500ms, () => listed(monitor).has("3-2: 3 80.00 80.00 100.00 ○ break-in"))
    expect comes_to_rank(monitor, ["- 3 Ni/SiO2 01-07 09:00 4 73.00 too few"])
  })
}

test "the table, the account and the export agree on a sample's charge" with scenarios {
  on_machine(() => {
    monitor = start_example(one_sample)
    add_to_setup("""
      charge 1: 2027-01-07T12:00:00Z Later
      charge 1: 2027-01-07T09:35:00Z New
      charge 1: 2027-01-07T08:30:00Z
      charge 1: 2027-01-07T08:00:00Z Old
      """)
    expect comes_to_rank(monitor, [
      "- 1 Old 01-07 08:00 0 - too few ended",
      "- 1 Old 01-07 08:30 1 80.00 too few ended",
      "- 1 New 01-07 09:35 0 - too few",
    ])

    monitor.type_text("1")
    expect comes_to_show(monitor, "Charge #3, from 01-07 09:35:00") and says(monitor, " 1 New ")
    expect says(monitor, "b 01-07 09:30:00 #2 80.00") and says(monitor, "Sample b. Reactor 1, Old:")
    expect comes_to_export(
      monitor,
      "b,2027-01-07T09:30:00Z,1,Old,2,1.00,80.00,80.00,100.00,counted",
    )
  })
}

test "a catalyst is unnamed with no reactor line, and has an empty name with a blank one"
    with scenarios {
  on_machine(() => {
    (line, name) = each(("", "unnamed"), ("reactor 1:\n", ""))
    monitor = start_example(one_sample)
    write_file("run/setup.txt", example_setup.replace("reactor 1: Ni/Al2O3\n", line))
    expect comes_to_show(monitor, "Sample b. Reactor 1, {name}: carbon")
    expect comes_to_export(
      monitor,
      "b,2027-01-07T09:30:00Z,1,{name},1,0.50,80.00,80.00,100.00,counted",
    )
  })
}
