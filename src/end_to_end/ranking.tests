// Half-lives, on the ranking, the tiles and the pages.
import server/scenarios { becomes_true }
import ../main { on_machine }
import ./logs { fast, fast_half_life, gas, hourly, hourly_results, slow, slow_half_life }
import ./monitor {
  add_to_setup, comes_to_rank, comes_to_show, comes_to_tile, down, listed, screen, start_example,
}

const steady: [F64] = [80.0, 80.2, 80.4, 80.6, 80.8]

const poisoned: [F64] = [80.0, 80.2, 80.4, 80.6, 80.8, 1.5, 0.4, 0.0]

test "the ranking has no decline first, then the longest low end, and too few last" with scenarios {
  on_machine(() => {
    monitor = start_example(
      hourly(1, fast)
        + hourly(2, slow)
        + hourly(3, [60.0, 66.0, 54.0, 66.0, 57.0])
        + hourly(4, [50.0; 5])
        + hourly(5, [70.0, 60.0, 50.0, 40.0])
    )

    expect comes_to_rank(monitor, [
      "1 4 Ni-Fe/MgO 01-07 09:00 5 50.00 no decline",
      "2 2 Ni/CeO2 01-07 09:00 5 73.00 {slow_half_life}",
      "3 3 Ni/SiO2 01-07 09:00 5 57.00 over 9.5 h",
      "4 1 Ni/Al2O3 01-07 09:00 5 5.00 {fast_half_life}",
      "- 5 Ru/TiO2 01-07 09:00 4 40.00 too few",
    ])
    expect comes_to_tile(monitor, 2, "Ni/CeO2", ["73.00% 29.4 h", "32.0 mL/min 5/5"])
  })
}

test "m ranks by yield" with scenarios {
  on_machine(() => {
    monitor = start_example(
      hourly(1, slow, fast)
        + hourly(2, [80.0, 70.0, 60.0, 50.0, 40.0], [40.0, 39.0, 38.5, 37.0, 36.5])
    )

    expect comes_to_rank(monitor, [
      "1 1 Ni/Al2O3 01-07 09:00 5 73.00 {slow_half_life}",
      "2 2 Ni/CeO2 01-07 09:00 5 40.00 4.2 h (3.8 to 4.8)",
    ])

    monitor.type_text("m")
    expect comes_to_rank(monitor, [
      "1 2 Ni/CeO2 01-07 09:00 5 36.50 {slow_half_life}",
      "2 1 Ni/Al2O3 01-07 09:00 5 5.00 {fast_half_life}",
    ])
  })
}

test "values below 2 are counted, but aren't fitted" with scenarios {
  on_machine(() => {
    monitor = start_example(hourly(1, [32.0, 16.0, 8.0, 4.0, 2.0, 1.96, 0.0, -0.6]))
    expect becomes_true(1s, () => listed(monitor).count(row => row.ends_with("● counted")) == 8)
    expect comes_to_rank(monitor, ["1 1 Ni/Al2O3 01-07 09:00 5 -0.60 {fast_half_life}"])

    monitor.type_text("s{down.repeat(7)}x")
    expect comes_to_rank(monitor, ["- 1 Ni/Al2O3 01-07 09:00 4 -0.60 too few"])
  })
}

test "a carbon miss or a rejected sample shapes no half-life, even after a restart" with scenarios {
  on_machine(() => {
    results = slow.map(value => gas(value, value)) + ["CO2=22.5 CH4=2.5 CO=5", gas(20.0, 20.0)]
    first = start_example(hourly_results(1, results))
    expect comes_to_rank(first, ["1 1 Ni/Al2O3 01-07 09:00 6 20.00 over 4.7 h"])

    without = "1 1 Ni/Al2O3 01-07 09:00 5 73.00 {slow_half_life}"
    first.type_text("sx")
    expect comes_to_rank(first, [without])
    first.signal(:kill)
    expect comes_to_rank(start_example(hourly_results(1, results)), [without])
  })
}

test "a poisoned catalyst ranks by the time that it took to halve" with scenarios {
  on_machine(() => {
    monitor = start_example(hourly(1, poisoned) + hourly(2, slow) + hourly(3, fast))
    last: Text = "3 3 Ni/SiO2 01-07 09:00 5 5.00 {fast_half_life}"
    expect comes_to_rank(monitor, [
      "1 2 Ni/CeO2 01-07 09:00 5 73.00 {slow_half_life}",
      "2 1 Ni/Al2O3 01-07 09:00 5 0.00 under 5.0 h",
      last,
    ])
    expect comes_to_tile(monitor, 1, "Ni/Al2O3", ["0.00% under 5.0 h", "32.0 mL/min 8/8"])

    monitor.type_text("1")
    expect comes_to_show(monitor, "half-life under 5.0 h")

    monitor.type_text("x{down}x{down}x")
    expect comes_to_rank(monitor, [
      "1 1 Ni/Al2O3 01-07 09:00 5 80.80 no decline",
      "2 2 Ni/CeO2 01-07 09:00 5 73.00 {slow_half_life}",
      last,
    ])
  })
}

test "a charge reads under only if it has halved, and its fit says far longer" with scenarios {
  on_machine(() => {
    cases: List<(List<F64>, Str)> = [
      (steady + [3.0, 2.5, 2.1], "under 5.0 h"),
      (steady + [10.0, 10.0, 10.0], "over 4.9 h"),
      (slow + [0.0], "under 5.0 h"),
      ([80.0, 80.0, 80.0, 80.0, 80.0, 0.0, 80.0], "no decline"),
      ([80.0, 80.0, 80.0, 80.0, 80.0, 0.0, 80.0, 0.0], "under 7.0 h"),
      ([4.0, 4.0, 4.0, 4.0, 4.0, 1.0], "under 5.0 h"),
      ([3.96, 3.96, 3.96, 3.96, 3.96, 1.0], "no decline"),
      ([80.0, 80.0, 0.0, 0.0, 0.0], "too few"),
    ]

    (conversions, reading) = cases[each(0..cases.size)]
    monitor = start_example(hourly(1, conversions))
    monitor.type_text("1")
    expect comes_to_show(monitor, "half-life {reading}\n")
  })
}

test "whether a charge has halved follows m" with scenarios {
  on_machine(() => {
    monitor = start_example(hourly(1, [90.0; 8], poisoned))
    expect comes_to_rank(monitor, ["1 1 Ni/Al2O3 01-07 09:00 8 90.00 no decline"])
    monitor.type_text("m")
    expect comes_to_rank(monitor, ["1 1 Ni/Al2O3 01-07 09:00 5 0.00 under 5.0 h"])
  })
}

test "the time to halve goes by a charge's own counted samples" with scenarios {
  on_machine(() => {
    log = "2027-01-07T09:00:00Z valve 1\n" + hourly(1, [30.0] + steady + [1.5, 0.4])
    monitor = start_example(log)
    expect comes_to_rank(monitor, ["1 1 Ni/Al2O3 01-07 09:00 6 0.40 over 10.9 h"])

    add_to_setup("break-in: 1")
    expect comes_to_rank(monitor, ["1 1 Ni/Al2O3 01-07 09:00 5 0.40 under 5.0 h"])

    add_to_setup("break-in: 1\ncharge 1: 2027-01-07T14:30:00Z")
    expect comes_to_rank(monitor, [
      "1 1 Ni/Al2O3 01-07 09:00 5 80.80 no decline ended",
      "- 1 Ni/Al2O3 01-07 14:30 0 0.40 too few",
    ])
  })
}
