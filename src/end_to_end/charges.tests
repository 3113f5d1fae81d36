// A sample's charge is the same on every page and in an export.
import server/scenarios { HostProcess, becomes_true, read_file, write_file }
import ../fixtures { example_setup }
import ../main { on_machine }
import ./logs { one_sample }
import ./monitor { add_to_setup, comes_to_rank, comes_to_show, says, sheet, start_example }

fn comes_to_export(monitor: HostProcess, row: Str) -> Bool {
  monitor.type_text("e")
  becomes_true(1s, () => read_file("run/samples.csv") == sheet([row]))
}

test "the table, the account and the export agree on a sample's charge" with scenarios {
  on_machine(() => {
    monitor = start_example(one_sample)
    add_to_setup("""
      charge 1: 2027-01-07T12:00:00Z Later
      charge 1: 2027-01-07T09:35:00Z New
      charge 1: 2027-01-07T08:30:00Z
      charge 1: 2027-01-07T08:00:00Z Old
      """)
    expect comes_to_rank(monitor, [
      "- 1 Old 01-07 08:00 0 - too few ended",
      "- 1 Old 01-07 08:30 1 80.00 too few ended",
      "- 1 New 01-07 09:35 0 - too few",
    ])

    monitor.type_text("1")
    expect comes_to_show(monitor, "Charge #3, from 01-07 09:35:00") and says(monitor, " 1 New ")
    expect says(monitor, "b 01-07 09:30:00 #2 80.00") and says(monitor, "Sample b. Reactor 1, Old:")
    expect comes_to_export(
      monitor,
      "b,2027-01-07T09:30:00Z,1,Old,2,1.00,80.00,80.00,100.00,counted",
    )
  })
}

test "a catalyst is unnamed with no reactor line, and has an empty name with a blank one"
    with scenarios {
  on_machine(() => {
    (line, name) = each(("", "unnamed"), ("reactor 1:\n", ""))
    monitor = start_example(one_sample)
    write_file("run/setup.txt", example_setup.replace("reactor 1: Ni/Al2O3\n", line))
    expect comes_to_show(monitor, "Sample b. Reactor 1, {name}: carbon")
    expect comes_to_export(
      monitor,
      "b,2027-01-07T09:30:00Z,1,{name},1,0.50,80.00,80.00,100.00,counted",
    )
  })
}
