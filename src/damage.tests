import ./log_line { parse }
import ./meaning { meaning_of }

const noon = "1970-01-01T12:00:00Z"
const everyone: List<Reactor> = [1, 2, 3, 4, 5, 6, 7, 8]

// Whether the line hides the valve, and whose flows it hides.
fn hidden_by(line: Str) -> (Bool, List<Reactor>) {
  :damaged(found, _) = meaning_of(line) else panic("it's reported")
  doubts = [found.whole] + found.by_write
  (
    doubts.any(each => each.hides(:valve)),
    everyone.filter(reactor => doubts.any(each => each.hides(:flows(reactor)))),
  )
}

fn hidden(rest: Str) -> (Bool, List<Reactor>) { hidden_by("{noon} {rest}") }

test "an unreadable line puts in doubt only what it may have reported" {
  expect hidden("result 1 A=n.d.") == (false, [])
  expect hidden("valve 9") == (true, [])
  expect hidden("flow 3 in=?") == (false, [3])
  expect hidden("flow ? in=1 out=1") == (false, everyone)
  expect hidden("vlave 1") == (true, everyone)
}

test "no id or reading is taken for a valve change or a flow, whatever it's called" {
  word =
    each("", "over", "GC-", "A=") + each("valve", "flow") + each("", "ed", "-17", "_in=5", "=5")
  if word == "valve" or word == "flow" { return }

  expect hidden("result {word} A=?") == (false, [])
  expect hidden("result 1 {word} A=?") == (false, [])
  expect hidden("sample {word} ?") == (false, [])
  expect hidden("flow 3 in=5 {word}") == (false, [3])
  expect hidden("valve {word}") == (true, [])
}

test "two cuts in a row don't hide the kind of the line between them" {
  expect hidden("sample 1{noon} valve {noon} sample 2") == (true, [])
  expect hidden("sample 1{noon} flow {noon} sample 2") == (false, everyone)

  // A kind that runs straight into a time casts every doubt, wherever it is on its line.
  expect hidden("{each("", "sample 1{noon} ")}{each("valve", "flow")}{noon} sample 2")
    == (true, everyone)
}

test "a write that's cut within its time is found, whatever follows it" {
  expect hidden(
    "result 1 A=1{noon[..each(5..=noon.size)]}{each("", "# note", "\r{noon} sample 2")}"
  ) == (true, everyone)
  expect hidden("sample 11970-12-311971-01-01T00:00:00Z sample 2") == (true, everyone)
}

test "a number, a date or a time in an id or a reading isn't taken for a write" {
  id = each("32", "197", "0107-12", "GC2-1970-01-01-0001", "GC-{noon}", "inj-1970-01-01T1200", noon)
  expect hidden("result {id} A=n.d. B=0.1970") == (false, [])
  expect hidden("result 1 at={id} A=?") == (false, [])
  expect hidden("flow 3 in=5{noon} sample {id}") == (false, [3])
  expect hidden_by("# note{noon} result {id} A=1") == (false, [])
  if not id.contains("T") { expect hidden("sample {id}{noon} sample 2") == (false, []) }
}

test "a reported comment's own words hide nothing" {
  expect hidden_by("# valve and flow 2 checked on 1970-01-01 by hand{noon} flow 3 in=1 out=1")
    == (false, [3])
}

test "a line that has run into the next puts both in doubt" {
  expect hidden("result 1 A=1{noon} valve 2") == (true, [])
  expect hidden("flow 3 in=1{noon} flow 4 in=1 out=1") == (false, everyone)
}

test "a mistyped time doesn't put the rest of its line in doubt" {
  expect hidden_by("1970-01-01T12:OO:00Z flow 3 in=1 out=1") == (false, [3])
}

test "wherever a write is cut short, no valve change or flow that it spoils is trusted" {
  events = ["valve 2", "flow 3 in=60 out=60", "sample a", "result a A=1"]
  for first in events {
    for second in events {
      whole = "{noon} {first}"
      for end in 1..=whole.size {
        line = "{whole[..end]}{noon} {second}"
        expect parse(line) fails _

        (hides_valve, hidden_flows) = hidden_by(line)
        expect hides_valve or not [first, second].has(events[0])
        expect hidden_flows.has(3) or not [first, second].has(events[1])
      }
    }
  }
}

test "any bytes are read or refused, without a panic" (line: List<u8>) {
  _ = Damage(line, line)
  _ = parse(line) catch _ { return }
}
