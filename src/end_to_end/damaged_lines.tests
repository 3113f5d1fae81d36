// What becomes of samples when a line of the log can't be used.
import server/scenarios { becomes_true, read_file, write_file }
import ../main { on_machine }
import ./logs { b_counted, counted, one_sample, two_samples }
import ./monitor { comes_to_list, comes_to_show, says, screen, sheet, start_example }

const b_unassigned = "b: - - no reactor"
const one_problem = "1 line of the log can't be used."

fn with_notes(notes: Str) -> Text { two_samples.replace("sample 1\n", "sample 1\n{notes}\n") }

fn with_third_line(line: Str) -> Text { one_sample.replace("valve 1\n", "valve 1\n{line}\n") }

test "a note that ends in a space doesn't hide the valve change that runs into it" with scenarios {
  on_machine(() => {
    monitor = start_example(with_notes("# changed cylinder 2027-01-07T09:10:00Z valve 2"))
    expect comes_to_list(monitor, ["2: - - no reactor", "1: {counted}"])
    monitor.type_text("p")
    expect comes_to_show(monitor, "Line 5: a line has run into this comment")
  })
}

test "a line that's commented out, or is quoted within a note, changes nothing" with scenarios {
  on_machine(() => {
    line = "2027-01-07T09:10:00Z valve 2"
    monitor = start_example(with_notes("# {line}\n# the line {line} was a slip"))
    expect comes_to_list(monitor, ["2: {counted}", "1: {counted}"])
    monitor.type_text("p")
    expect comes_to_show(monitor, "Every line of the log can be used.")
  })
}

test "a comment with a whole line after a carriage return is reported" with scenarios {
  on_machine(() => {
    monitor = start_example(with_third_line("# run 5\r2027-01-07T09:10:00Z valve 2\r# end"))
    expect comes_to_list(monitor, [b_unassigned])
    monitor.type_text("p")
    expect comes_to_show(monitor, "Line 3: a line has run into this comment")
  })
}

test "a reported note about the future moves the screen's clock" with scenarios {
  on_machine(() => {
    monitor = start_example(one_sample + "# planned: 2027-01-09T14:00:00Z valve off\n")
    expect comes_to_list(monitor, [b_counted])
    expect says(monitor, "Valve unknown") and says(monitor, "as of 2027-01-09 14:00:00")
    monitor.type_text("p")
    expect comes_to_show(monitor, "Line 5: a line has run into this comment")
  })
}

test "a valve change or a flow isn't hidden between other writes" with scenarios {
  on_machine(() => {
    log = with_third_line(
      each(
        "2027-01-07T09:09:00Z sample a2027-01-07T09:10:00Z val2027-01-07T09:11:00Z sample c",
        "2027-01-07T09:09:00Z sample a2027-01-07T09:10:00Z fl2027-01-07T09:11:00Z sample c",
        "# note2027-01-07T09:10:00Z valve2027-01-07T09:11:00Z flow 2 in=50 out=32",
        "# note2027-01-07T09:10:00Z valve 22027-01-07T09:11:00Z sample c",
      )
    )

    monitor = start_example(log)
    expect comes_to_list(monitor, [b_unassigned]) and screen(monitor).contains(one_problem)

    again = "2027-01-07T09:20:00Z valve 1\n2027-01-07T09:20:00Z flow 1 in=50 out=32\n"
    write_file("run/rig.log", log + again)
    expect comes_to_list(monitor, [b_counted])
  })
}

test "draws that have run together, and a mere comment, hide nothing" with scenarios {
  on_machine(() => {
    line = each(
      "2027-01-07T09:09:00Z sample a2027-01-07T09:10:00Z sample e2027-01-07T09:11:00Z sample c",
      "2027-01-07T09:09:00Z sample b2027-01-07T09:11:00Z sample c",
      "# refilled at 2027-01-07T09:10:00Z by hand",
    )

    monitor = start_example(with_third_line(line))
    expect comes_to_list(monitor, [b_counted])
    expect screen(monitor).contains(one_problem) == not line.starts_with("#")
  })
}

test "a sample has no figures while it has a result that can't be read" with scenarios {
  on_machine(() => {
    no_figures: Text = "b: 1 ? no figures"
    monitor = start_example(one_sample.replace("CO=0", "CO=n.d."))
    expect comes_to_list(monitor, [no_figures])
    expect screen(monitor).contains("line 4") and screen(monitor).contains("0 in analyzer")

    write_file("run/rig.log", one_sample)
    expect comes_to_list(monitor, [b_counted])

    write_file("run/rig.log", one_sample + "2027-01-07T09:45:00Z result b CO2=9 CH4=16 CO=n.d.\n")
    expect comes_to_list(monitor, [no_figures]) and screen(monitor).contains("line 5")
    monitor.type_text("e")
    row = "b,2027-01-07T09:30:00Z,1,Ni/Al2O3,1,0.50,,,,no figures"
    expect becomes_true(1s, () => read_file("run/samples.csv") == sheet([row]))

    monitor.type_text("x")
    expect comes_to_list(monitor, ["b: 1 × rejected"]) and screen(monitor).contains("line 5")
  })
}

test "a sample has no reactor while it has a draw that can't be read" with scenarios {
  on_machine(() => {
    monitor = start_example(
      one_sample.cut_text("2027-01-07T09:37").0 + """
        2027-01-07T09:31:00Z flow 2 in=50 out=32
        2027-01-07T09:31:00Z valve 2
        2027-01-07T09:50:00Z sample b x
        2027-01-07T09:57:00Z result b CO2=5 CH4=20 CO=0

        """
    )
    expect comes_to_list(monitor, [b_unassigned]) and screen(monitor).contains("line 6")

    monitor.type_text("x")
    expect comes_to_list(monitor, ["b: - × rejected"]) and screen(monitor).contains("line 6")
  })
}

test "an account gives the first unreadable line, and a draw's before a result's" with scenarios {
  on_machine(() => {
    log = one_sample + "2027-01-07T09:40:00Z result b CO2=?\n2027-01-07T09:41:00Z result b CO=?\n"
    monitor = start_example(log)
    expect comes_to_list(monitor, ["b: 1 ? no figures"])
    expect says(monitor, "can't be calculated, as its result on line 5 of the log can't be read.")

    draws = "2027-01-07T09:42:00Z sample b x\n2027-01-07T09:43:00Z sample b y\n"
    write_file("run/rig.log", log + draws)
    expect comes_to_list(monitor, [b_unassigned])
    expect says(monitor, "Counts for nobody: its draw on line 7 of the log can't be read.")
    expect says(monitor, "4 lines of the log can't be used.")
  })
}

test "a line with no time casts its doubt from the nearest time above it, and from the latest"
    with scenarios {
  on_machine(() => {
    log = one_sample + """
      2027-01-07T09:40:00Z sample c
      2027-01-07T09:10:00Z flow 2 in=50 out=32
      2027-01-07T09:1O:00Z valve 2
      2027-01-07T09:50:00Z sample d

      """
    later: List<Text> = ["d: - - no reactor", "c: - - no reactor"]

    monitor = start_example(log)
    expect comes_to_list(monitor, later + [b_unassigned]) and screen(monitor).contains(one_problem)

    write_file("run/rig.log", log + "2027-01-07T09:20:00Z valve 1\n")
    expect comes_to_list(monitor, later + [b_counted]) and screen(monitor).contains("Valve unknown")
  })
}
