import ./fixtures { example_setup, setup_text }

fn refusal(text: Str) -> Text {
  _ = parse(text) catch e { return e.reason }
  "accepted"
}

test "a setup gives names, limits and formulas" {
  read =
    parse(each(setup_text, "\u{feff}# From Windows\r\n\r\n" + setup_text.replace("\n", "\r\n")))
  expect [read.catalyst(1), read.catalyst(2), read.catalyst(8)]
    == ["Nickel", "Cobalt #2", "unnamed"]
  expect read.flush == 60 and read.tolerance == 5 and read.readings == ["A", "B"]
  expect read.definitions.map(each => each.name)
    == ["carbon_in", "carbon_out", "yield", "conversion"]
}

test "nothing that decides a result has a default" {
  expect refusal(setup_text.replace("flush", "#")) == "there's no flush volume"
  expect refusal(setup_text.replace("carbon tol", "#")) == "there's no carbon tolerance"
  expect refusal(setup_text.replace("yield", "other")) == "there's no formula for yield"
}

test "a mistake is reported with its line" {
  expect refusal("\nreactor 9: Tin") == "line 2: reactors are 1 to 8"
  expect refusal("flush time: 9") == "line 1: there's no setting called flush time"
  expect refusal("hello") == "line 1: expected SETTING: VALUE or NAME = FORMULA"
  expect refusal("x = x + 1") == "line 1: x isn't a reading, a flow or an earlier formula"
  expect refusal("readings: n-C4").starts_with(`line 1: "n-C4" can't be a name`)
  expect refusal("flush volume: {each("0", "-1", "9 mL")}")
    .starts_with("line 1: expected a number of mL")
  expect refusal("carbon tolerance: {each("-1", "5%", "1.005")}")
    .starts_with("line 1: expected a number from 0")
}

test "nothing can be given twice" {
  key = each("reactor 1", "flush volume", "carbon tolerance")
  expect refusal("{setup_text}\n{key}: 1") == "line 10: {key} is given twice"

  name = each("A", "flow_in", "yield")
  expect refusal("{setup_text}\n{name} = 1") == "line 10: the name {name} is already taken"
}

test "charge lines go by their times, and one with no name keeps the name before it" {
  read = parse(
    setup_text + """

      charge 1: 2027-01-09T15:00:00Z
      charge 3: 2027-01-09T14:00:00Z
      charge 1: 2027-01-09T16:00:00+02:00 \t Ni/ZrO2, batch 2: dried
      charge 1: 2027-01-08T09:00:00Z
      """
  )

  names = read.schedules.map(schedule => schedule.lines.map(line => line.name).join("|"))
  expect names[..3] == ["Nickel|Ni/ZrO2, batch 2: dried|Ni/ZrO2, batch 2: dried", "", "unnamed"]
  expect read.schedules[0].lines[1].start.written == "2027-01-09T16:00:00+02:00"
}

test "a charge line needs a reactor, and a moment at which that reactor has no other" {
  expect refusal("charge 9: 2027-01-09T14:00:00Z") == "line 1: reactors are 1 to 8"
  expect refusal("charge 1: {each("", "Tin", "2027-01-09", "2027-01-09T14:00:00 Tin")}")
    == "line 1: expected a time such as 2027-01-09T14:00:00Z"
  expect refusal("charge 1: 2027-01-09T14:00:00Z\n\ncharge 1: 2027-01-09T15:00:00+01:00 Tin")
    == "line 3: line 1 already charges reactor 1 at that moment"
}

test "a break-in is a number of hours, and is 0 unless it's given" {
  expect parse(setup_text).break_in == 0 and parse("{setup_text}\nbreak-in: 0").break_in == 0
  expect parse("{setup_text}\nbreak-in: 1.25").break_in == 1.25
  expect refusal("break-in: {each("", "-1", "1.005", "2 h")}")
    == "line 1: expected hours from 0 up, with up to 2 decimals"
  expect refusal("break-in: 1\nbreak-in: 1") == "line 2: break-in is given twice"
}

test "the export's name is that of one file, and is samples.csv unless it's given" {
  expect parse(setup_text).export_name == "samples.csv"

  name = each("week 2.csv", "Ni: #2 = 5%", "Übersicht")
  expect parse("{setup_text}\nexport:  {name} ").export_name == name
  expect refusal("export:{each("", "  ", " out/week 2.csv", " ../a.csv", " /")}")
    == "line 1: expected a file's name, with no /"
  expect refusal("export: a.csv\nexport: a.csv") == "line 2: export is given twice"
}

test "the example's charge and break-in lines can be used as they're written" {
  plain = parse(example_setup)
  expect plain.break_in == 0 and plain.schedules.all(schedule => schedule.lines.is_empty())

  read =
    parse(example_setup.replace("# charge 3:", "charge 3:").replace("# break-in:", "break-in:"))
  expect read.break_in == 1.5 and read.schedules[2].lines[0].name == "Ni/ZrO2"
}

test "the example's export line can be used as it's written" {
  expect parse(example_setup).export_name == "samples.csv"
  expect parse(example_setup.replace("# export:", "export:")).export_name == "week 2.csv"
}
