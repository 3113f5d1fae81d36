// Half-lives, charges and break-ins, on the ranking, the tiles and the pages.
import server/scenarios { becomes_true, write_file }
import ../fixtures { example_setup }
import ../main { on_machine }
import ./logs { fast, fast_half_life, gas, hourly, hourly_results, slow, slow_half_life }
import ./monitor {
  add_to_setup, comes_to_rank, comes_to_show, comes_to_tile, down, listed, screen, start_example,
}

const steady: [F64] = [80.0, 80.2, 80.4, 80.6, 80.8]
const poisoned: [F64] = [80.0, 80.2, 80.4, 80.6, 80.8, 1.5, 0.4, 0.0]

test "the ranking has no decline first, then the longest low end, and too few last" with scenarios {
  on_machine(() => {
    monitor = start_example(
      hourly(1, fast)
        + hourly(2, slow)
        + hourly(3, [60.0, 66.0, 54.0, 66.0, 57.0])
        + hourly(4, [50.0; 5])
        + hourly(5, [70.0, 60.0, 50.0, 40.0])
    )

    expect comes_to_rank(monitor, [
      "1 4 Ni-Fe/MgO 01-07 09:00 5 50.00 no decline",
      "2 2 Ni/CeO2 01-07 09:00 5 73.00 {slow_half_life}",
      "3 3 Ni/SiO2 01-07 09:00 5 57.00 over 9.5 h",
      "4 1 Ni/Al2O3 01-07 09:00 5 5.00 {fast_half_life}",
      "- 5 Ru/TiO2 01-07 09:00 4 40.00 too few",
    ])
    expect comes_to_tile(monitor, 2, "Ni/CeO2", ["73.00% 29.4 h", "32.0 mL/min 5/5"])
  })
}

test "m ranks by yield" with scenarios {
  on_machine(() => {
    monitor = start_example(
      hourly(1, slow, fast)
        + hourly(2, [80.0, 70.0, 60.0, 50.0, 40.0], [40.0, 39.0, 38.5, 37.0, 36.5])
    )

    expect comes_to_rank(monitor, [
      "1 1 Ni/Al2O3 01-07 09:00 5 73.00 {slow_half_life}",
      "2 2 Ni/CeO2 01-07 09:00 5 40.00 4.2 h (3.8 to 4.8)",
    ])

    monitor.type_text("m")
    expect comes_to_rank(monitor, [
      "1 2 Ni/CeO2 01-07 09:00 5 36.50 {slow_half_life}",
      "2 1 Ni/Al2O3 01-07 09:00 5 5.00 {fast_half_life}",
    ])
  })
}

test "values below 2 are counted, but aren't fitted" with scenarios {
  on_machine(() => {
    monitor = start_example(hourly(1, [32.0, 16.0, 8.0, 4.0, 2.0, 1.96, 0.0, -0.6]))
    expect becomes_true(1s, () => listed(monitor).count(row => row.ends_with("● counted")) == 8)
    expect comes_to_rank(monitor, ["1 1 Ni/Al2O3 01-07 09:00 5 -0.60 {fast_half_life}"])

    monitor.type_text("s{down.repeat(7)}x")
    expect comes_to_rank(monitor, ["- 1 Ni/Al2O3 01-07 09:00 4 -0.60 too few"])
  })
}

test "a carbon miss or a rejected sample shapes no half-life, even after a restart" with scenarios {
  on_machine(() => {
    results = slow.map(value => gas(value, value)) + ["CO2=22.5 CH4=2.5 CO=5", gas(20.0, 20.0)]
    first = start_example(hourly_results(1, results))
    expect comes_to_rank(first, ["1 1 Ni/Al2O3 01-07 09:00 6 20.00 over 4.7 h"])

    without = "1 1 Ni/Al2O3 01-07 09:00 5 73.00 {slow_half_life}"
    first.type_text("sx")
    expect comes_to_rank(first, [without])
    first.signal(:kill)
    expect comes_to_rank(start_example(hourly_results(1, results)), [without])
  })
}

test "a poisoned catalyst ranks by the time that it took to halve" with scenarios {
  on_machine(() => {
    monitor = start_example(hourly(1, poisoned) + hourly(2, slow) + hourly(3, fast))
    last: Text = "3 3 Ni/SiO2 01-07 09:00 5 5.00 {fast_half_life}"
    expect comes_to_rank(monitor, [
      "1 2 Ni/CeO2 01-07 09:00 5 73.00 {slow_half_life}",
      "2 1 Ni/Al2O3 01-07 09:00 5 0.00 under 5.0 h",
      last,
    ])
    expect comes_to_tile(monitor, 1, "Ni/Al2O3", ["0.00% under 5.0 h", "32.0 mL/min 8/8"])

    monitor.type_text("1")
    expect comes_to_show(monitor, "half-life under 5.0 h")

    monitor.type_text("x{down}x{down}x")
    expect comes_to_rank(monitor, [
      "1 1 Ni/Al2O3 01-07 09:00 5 80.80 no decline",
      "2 2 Ni/CeO2 01-07 09:00 5 73.00 {slow_half_life}",
      last,
    ])
  })
}

test "a charge reads under only if it has halved, and its fit says far longer" with scenarios {
  on_machine(() => {
    cases: List<(List<F64>, Str)> = [
      (steady + [3.0, 2.5, 2.1], "under 5.0 h"),
      (steady + [10.0, 10.0, 10.0], "over 4.9 h"),
      (slow + [0.0], "under 5.0 h"),
      ([80.0, 80.0, 80.0, 80.0, 80.0, 0.0, 80.0], "no decline"),
      ([80.0, 80.0, 80.0, 80.0, 80.0, 0.0, 80.0, 0.0], "under 7.0 h"),
      ([4.0, 4.0, 4.0, 4.0, 4.0, 1.0], "under 5.0 h"),
      ([3.96, 3.96, 3.96, 3.96, 3.96, 1.0], "no decline"),
      ([80.0, 80.0, 0.0, 0.0, 0.0], "too few"),
    ]

    (conversions, reading) = cases[each(0..cases.size)]
    monitor = start_example(hourly(1, conversions))
    monitor.type_text("1")
    expect comes_to_show(monitor, "half-life {reading}\n")
  })
}

test "whether a charge has halved follows m" with scenarios {
  on_machine(() => {
    monitor = start_example(hourly(1, [90.0; 8], poisoned))
    expect comes_to_rank(monitor, ["1 1 Ni/Al2O3 01-07 09:00 8 90.00 no decline"])
    monitor.type_text("m")
    expect comes_to_rank(monitor, ["1 1 Ni/Al2O3 01-07 09:00 5 0.00 under 5.0 h"])
  })
}

test "the time to halve goes by a charge's own counted samples" with scenarios {
  on_machine(() => {
    log = "2027-01-07T09:00:00Z valve 1\n" + hourly(1, [30.0] + steady + [1.5, 0.4])
    monitor = start_example(log)
    expect comes_to_rank(monitor, ["1 1 Ni/Al2O3 01-07 09:00 6 0.40 over 10.9 h"])

    add_to_setup("break-in: 1")
    expect comes_to_rank(monitor, ["1 1 Ni/Al2O3 01-07 09:00 5 0.40 under 5.0 h"])

    add_to_setup("break-in: 1\ncharge 1: 2027-01-07T14:30:00Z")
    expect comes_to_rank(monitor, [
      "1 1 Ni/Al2O3 01-07 09:00 5 80.80 no decline ended",
      "- 1 Ni/Al2O3 01-07 14:30 0 0.40 too few",
    ])
  })
}

test "a charge line that's added while it runs divides the samples by their draws" with scenarios {
  on_machine(() => {
    monitor = start_example(hourly(1, fast + slow))
    expect comes_to_rank(monitor, ["1 1 Ni/Al2O3 01-07 09:00 10 73.00 over 17.0 h"])

    add_to_setup("charge 1: 2027-01-07T13:12:00Z Ni/ZrO2")
    expect comes_to_rank(monitor, [
      "1 1 Ni/ZrO2 01-07 13:12 5 73.00 {slow_half_life}",
      "2 1 Ni/Al2O3 01-07 09:00 5 5.00 {fast_half_life} ended",
    ])
    expect comes_to_tile(monitor, 1, "Ni/ZrO2", ["73.00% 29.4 h", "32.0 mL/min 5/5"])

    monitor.type_text("1")
    expect comes_to_show(monitor, "-1.80 ± 0.16 points/h")
    for hour in reverse 0..10 {
      name = if hour < 5 { "Ni/Al2O3" } else { "Ni/ZrO2" }
      expect comes_to_show(monitor, "Sample 1-{hour}. Reactor 1, {name}:")
      monitor.type_text(down)
    }
  })
}

test "a charge line restarts the flush, and without a name keeps the old one" with scenarios {
  on_machine(() => {
    monitor = start_example(hourly(1, fast + slow))
    add_to_setup("charge 1: 2027-01-07T14:08:00Z")
    expect becomes_true(1500ms, () => listed(monitor).has("1-5: - ~ not flushed"))
    monitor.type_text(down.repeat(4))
    expect comes_to_show(monitor, "only 71% flushed by reactor 1")
    expect comes_to_rank(monitor, [
      "1 1 Ni/Al2O3 01-07 09:00 5 5.00 {fast_half_life} ended",
      "- 1 Ni/Al2O3 01-07 14:08 4 73.00 too few",
    ])

    add_to_setup("charge 1: 2027-01-07T14:07:00Z")
    expect comes_to_rank(monitor, [
      "1 1 Ni/Al2O3 01-07 14:07 5 73.00 {slow_half_life}",
      "2 1 Ni/Al2O3 01-07 09:00 5 5.00 {fast_half_life} ended",
    ])
  })
}

test "a charge begins when the log reaches it, and two can't begin at once" with scenarios {
  on_machine(() => {
    lines = "charge 1: 2027-01-07T19:00:00Z Ru/C\ncharge 1: 2027-01-07T14:00:00Z"
    second = "1 1 Ni/Al2O3 01-07 14:00 5 73.00 {slow_half_life}"
    first = "2 1 Ni/Al2O3 01-07 09:00 5 5.00 {fast_half_life} ended"

    monitor = start_example(hourly(1, fast + slow))
    add_to_setup(lines)
    expect comes_to_rank(monitor, [second, first])
    expect comes_to_tile(monitor, 1, "Ni/Al2O3", ["73.00% 29.4 h", "32.0 mL/min 5/5"])

    write_file("run/rig.log", hourly(1, fast + slow) + "2027-01-07T19:00:00Z valve off\n")
    all_three: List<Text> = ["{second} ended", first, "- 1 Ru/C 01-07 19:00 0 - too few"]
    expect comes_to_rank(monitor, all_three)
    expect comes_to_tile(monitor, 1, "Ru/C", ["no good result", "32.0 mL/min 0/0"])

    add_to_setup("{lines}\ncharge 1: 2027-01-07T15:00:00+01:00")
    added = example_setup.count("\n") + 3
    expect comes_to_show(monitor, "line {added}: line {added - 1} already charges reactor 1")
    expect screen(monitor).contains("last good setup") and comes_to_rank(monitor, all_three)
  })
}

test "a break-in leaves out the samples that are drawn before it's over" with scenarios {
  on_machine(() => {
    monitor = start_example(hourly(3, [30.0, 60.0] + slow))
    expect comes_to_rank(monitor, ["1 3 Ni/SiO2 01-07 09:00 7 73.00 over 16.3 h"])

    add_to_setup("break-in: 2.5")
    expect comes_to_rank(monitor, ["1 3 Ni/SiO2 01-07 09:00 5 73.00 {slow_half_life}"])
    monitor.type_text("s")
    expect becomes_true(
      1s,
      () => listed(monitor).last_items(3) == [
        "3-2: 3 80.00 80.00 100.00 ● counted",
        "3-1: 3 60.00 60.00 100.00 ○ break-in",
        "3-0: 3 30.00 30.00 100.00 ○ break-in",
      ],
    )

    add_to_setup("break-in: 2.51")
    expect becomes_true(1500ms, () => listed(monitor).has("3-2: 3 80.00 80.00 100.00 ○ break-in"))
    expect comes_to_rank(monitor, ["- 3 Ni/SiO2 01-07 09:00 4 73.00 too few"])
  })
}
