// What e saves, and what it says.
import tasks
import server/scenarios {
  HostProcess, becomes_true, main_host, read_file, start_command, write_file,
}
import ../fixtures { example_setup }
import ../main { on_machine }
import ./logs { one_sample }
import ./monitor {
  add_to_setup, comes_to_list, comes_to_rank, comes_to_show, comes_to_tile, delete_file, down,
  listed, screen, sheet, start_example,
}

const four_samples = """
  2027-01-07T09:00:00Z flow 1 in=50 out=32
  2027-01-07T09:00:00Z valve 1
  2027-01-07T09:01:00Z sample a
  2027-01-07T09:08:00Z result a CO2=5 CH4=20 CO=0
  2027-01-07T09:30:00Z sample b
  2027-01-07T09:37:00Z result b CO2=5 CH4=19.5 CO=0.5
  2027-01-07T11:10:00+01:00 sample c
  2027-01-07T10:17:00Z result c CO2=10 CH4=12 CO=0.5
  2027-01-07T11:00:00Z sample d

  """

const result_for_d = "2027-01-07T11:07:00Z result d CO2=7.5 CH4=17 CO=0.5\n"

const row_a = "a,2027-01-07T09:01:00Z,,,,,,,,not flushed"
const row_b = "b,2027-01-07T09:30:00Z,1,Ni/Al2O3,1,0.50,80.00,78.00,100.00,counted"
const row_c = "c,2027-01-07T11:10:00+01:00,1,Ni/Al2O3,1,1.17,60.00,48.00,90.00,carbon miss"
const row_d = "d,2027-01-07T11:00:00Z,1,Ni/Al2O3,1,2.00,,,,in analyzer"
const four_rows: [Str] = [row_a, row_b, row_c, row_d]

// Presses e, and expects these rows in the file and their count on the screen.
fn expect_export(monitor: HostProcess, rows: [Str], name: Str = "samples.csv") {
  monitor.type_text("e")
  expect becomes_true(1s, () => read_file("run/{name}") == sheet(rows))
  expect comes_to_show(monitor, "Saved {rows.size} samples to {name}.")
}

fn file_names() -> List<Text> {
  var names = List<Text>()
  main_host().edit_disk(disk => names = disk.files.keys())
  names
}

test "e saves every sample, whatever the page and the measure" with scenarios {
  on_machine(() => {
    monitor = start_example(four_samples)
    monitor.type_text("b")
    expect_export(monitor, four_rows)

    monitor.type_text("2")
    expect comes_to_show(monitor, "no samples here") and not screen(monitor).contains("Saved")
    monitor.type_text("m")
    expect_export(monitor, four_rows)
  })
}

test "the export changes only at e" with scenarios {
  on_machine(() => {
    monitor = start_example(four_samples)
    expect_export(monitor, four_rows)

    monitor.type_text("{down}{down}x")
    write_file("run/rig.log", four_samples + result_for_d)
    expect comes_to_show(monitor, "× rejected") and comes_to_show(monitor, "0 in analyzer")
    expect read_file("run/samples.csv") == sheet(four_rows)

    expect_export(monitor, [
      row_a,
      "b,2027-01-07T09:30:00Z,1,Ni/Al2O3,1,0.50,80.00,78.00,100.00,rejected",
      row_c,
      "d,2027-01-07T11:00:00Z,1,Ni/Al2O3,1,2.00,70.00,68.00,100.00,counted",
    ])
  })
}

test "an export has each sample's own charge, and its break-in" with scenarios {
  on_machine(() => {
    monitor = start_example(four_samples + result_for_d)
    add_to_setup("charge 1: 2027-01-07T10:30:00Z Ni, 5% \"B\"\nbreak-in: 0.75")
    expect comes_to_show(monitor, "○ break-in")
    expect_export(monitor, [
      row_a,
      "b,2027-01-07T09:30:00Z,1,Ni/Al2O3,1,0.50,80.00,78.00,100.00,break-in",
      row_c,
      `d,2027-01-07T11:00:00Z,1,"Ni, 5% ""B""",2,0.50,70.00,68.00,100.00,break-in`,
    ])
  })
}

test "an export has a result with no draw, and a sample with no figures" with scenarios {
  on_machine(() => {
    more = """
      2027-01-07T11:10:00Z result z CO2=5 CH4=20 CO=0
      2027-01-07T11:13:30Z sample e,1
      2027-01-07T11:20:30Z result e,1 CO2=5 CH4=20

      """

    expect_export(
      start_example(four_samples + more),
      four_rows
        + ["z,,,,,,,,,no reactor", `"e,1",2027-01-07T11:13:30Z,1,Ni/Al2O3,1,2.23,,,,no figures`],
    )
  })
}

test "an empty log's export has the heading alone" with scenarios {
  on_machine(() => expect_export(start_example(""), []))
}

test "an export has the decisions that were typed before it, and none after" with scenarios {
  on_machine(() => {
    monitor = start_example(four_samples)
    monitor.type_text("xe{down}xq")
    expect monitor.wait_for_exit(1s) == 0
    expect read_file("run/samples.csv") == sheet(four_rows).replace("in analyzer", "rejected")
  })
}

test "conversion and yield read to the nearest hundredth everywhere" with scenarios {
  on_machine(() => {
    (flow, readings, conversion, yield, carbon) = each(
      ("32.3", "CO2=5.148 CH4=19.652 CO=0", "79.21", "79.34", "100.13"),
      ("30.0", "CO2=5.124 CH4=20.996 CO=0.5", "80.79", "78.74", "99.82"),
    )

    log = one_sample.replace("out=32", "out={flow}").replace("CO2=5 CH4=20 CO=0", readings)
    monitor = start_example(log)
    row: Text = "b: 1 {conversion} {yield} {carbon} ● counted"
    expect comes_to_list(monitor, [row])
    monitor.type_text("1e")
    expect comes_to_show(monitor, "Saved 1 sample") and listed(monitor).has(row)
    expect read_file("run/samples.csv")
      == sheet(["b,2027-01-07T09:30:00Z,1,Ni/Al2O3,1,0.50,{conversion},{yield},{carbon},counted"])

    for shown in [conversion, yield] {
      expect comes_to_tile(monitor, 1, "Ni/Al2O3", ["{shown}% too few", "{flow} mL/min 1/1"])
      expect comes_to_rank(monitor, ["- 1 Ni/Al2O3 01-07 09:00 1 {shown} too few"])
      monitor.type_text("m")
    }
  })
}

test "the last good setup names the export, which replaces any file of that name" with scenarios {
  on_machine(() => {
    write_file("run/week 2.csv", "other text\n".repeat(100))
    monitor = start_example(four_samples)
    add_to_setup("export: week 2.csv")
    _ = tasks.sleep(1500ms)
    expect_export(monitor, four_rows, "week 2.csv")

    add_to_setup("export: out/week 2.csv")
    expect comes_to_show(monitor, "line {example_setup.count("\n") + 1}: expected a file's name")
    expect screen(monitor).contains("last good setup")
    delete_file("run/week 2.csv")
    expect_export(monitor, four_rows, "week 2.csv")
    expect read_file("run/samples.csv") is none
  })
}

test "an export that can't be saved says why, and the monitor carries on" with scenarios {
  on_machine(() => {
    main_host().edit_disk(disk => disk.folders["run/samples.csv"] = true)
    monitor = start_example(four_samples)
    monitor.type_text("e")
    expect comes_to_show(monitor, "Couldn't save the samples: run/samples.csv: it's a folder")
    monitor.type_text("2")
    expect comes_to_show(monitor, "no samples here")

    main_host().edit_disk(disk => _ = disk.folders.swap_remove("run/samples.csv"))
    expect_export(monitor, four_rows)
  })
}

test "monitors that export at the same time leave one whole file" with scenarios {
  on_machine(() => {
    monitors = List.filled_by(3, _ => start_example(four_samples))
    for monitor in monitors { monitor.type_text("eee") }
    for monitor in monitors { expect comes_to_show(monitor, "Saved 4 samples") }
    expect read_file("run/samples.csv") == sheet(four_rows)
  })
}

test "the demo exports nothing, and says so" with scenarios {
  on_machine(() => {
    before = file_names()
    monitor = start_command("--demo", has_terminal: true)
    expect comes_to_show(monitor, "Ni/CeO2")
    monitor.type_text("e")
    expect comes_to_show(monitor, "the demo saves nothing") and file_names() == before
  })
}
