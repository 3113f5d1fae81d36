// What a log makes of writes that have run into each other or into a comment.
import ./fixtures { log_of, minute }
import ./log { Log }

type Tick = Int where 0 <= it < 6
type Few = Int where 1 <= it <= 2
type Write = turn(Tick, Few) | flow(Tick, Few, rate: u8) | draw(Tick)
type Writes = List<Write> where it.size <= 6

fn Write.text(self, start: Int = 0) -> Text {
  match self {
    :turn(at, reactor) => "{minute(start + at)} valve {reactor}"
    :flow(at, reactor, rate) => "{minute(start + at)} flow {reactor} in=60 out={rate}"
    :draw(at) => "{minute(start + at)} sample s{at}"
  }
}

fn Write.as_draw(self) -> Write {
  match self {
    :turn(at, _) | :flow(at, _, _) | :draw(at) => :draw(at)
  }
}

// A write keeps at least its year, since less would pass for the end of the write before it.
type Cut { write: Write, lost: u8 }
type Cuts = List<Cut> where it.size <= 4

fn Cut.text(self) -> Text {
  whole = @write.text()
  whole[..whole.size - Int(@lost) % (whole.size - "1970".size + 1)]
}

type Stray = note | blank | commented_out(Write)

fn Stray.text(self) -> Text {
  match self {
    :note => "# at {minute(0)} by hand"
    :blank => " "
    :commented_out(write) => "# {write.text()}"
  }
}

fn log_around(above: [Write], middle: Str, below: [Write]) -> Log {
  lines = above.map(write => write.text()) + [Text(middle)] + below.map(write => write.text())
  log_of(lines.map(line => line[..]))
}

// Damage may leave the valve or a flow unknown, but what's still known has to be what happened.
fn Log.expect_nothing_false(self, whole: Log) {
  for at in 0..20 {
    position = @rig.valve.value_at(minute(at))
    expect position is none | some(:unknown) or position == whole.rig.valve.value_at(minute(at))
    for reactor in 1..=2 {
      flows = @rig.flows_at(reactor, minute(at))
      expect flows is none or flows == whole.rig.flows_at(reactor, minute(at))
    }
  }
}

// Whatever the other log has in doubt, this one has too.
fn Log.expect_doubts_of(self, other: Log) {
  for at in 0..6 {
    expect @rig.valve.value_at(minute(at)) == :unknown
      or other.rig.valve.value_at(minute(at)) != :unknown
    for reactor in 1..=2 {
      expect @rig.flows_at(reactor, minute(at)) is none
        or other.rig.flows_at(reactor, minute(at)) is not none
    }
  }
}

// Writes that are cut short.

test "a write that's cut after its time leaves nothing false, however late any line is" (
  above: Writes,
  cut: Write,
  next: Write,
  below: Writes,
) {
  whole = log_around(above, "{cut.text()}\n{next.text()}", below)
  for end in "{minute(0)} ".size..=cut.text().size {
    log_around(above, "{cut.text()[..end]}{next.text()}", below).expect_nothing_false(whole)
  }
}

// The cut line itself is on time. With no time to read, nothing could show that it was late.
test "a write that's cut within its time leaves nothing false, whatever is misdated further up" (
  above: Writes,
  misdated: Writes,
  previous: Write,
  cut: Write,
) {
  future = misdated.map(write => "{write.text(50_000_000)}\n").join("")
  lead = "{future}{previous.text(6)}\n"
  next = Write.draw(0).text(18)
  whole = log_around(above, "{lead}{cut.text(12)}\n{next}", [])
  for end in 1.."{minute(0)} ".size {
    log_around(above, "{lead}{cut.text(12)[..end]}{next}", []).expect_nothing_false(whole)
  }
}

test "writes that have run together leave nothing false, wherever each is cut after its time" (
  above: Writes,
  cuts: Cuts,
  last: Write,
  below: Writes,
  has_comment: Bool,
) {
  timed = cuts.filter(cut => cut.text().contains("Z "))
  whole = timed.map(cut => "{cut.write.text()}\n").join("") + last.text()
  joined = timed.map(cut => cut.text()).join("") + last.text()
  log_around(above, if has_comment { "# note{joined}" } else { joined }, below)
    .expect_nothing_false(log_around(above, whole, below))
}

test "each of any number of writes that have run together casts the doubt that it would alone" (
  cuts: Cuts,
  last: Write,
  has_comment: Bool,
  late: Tick,
) {
  above: Writes = [:flow(0, 1, 5), :flow(0, 2, 5), :turn(0, 1), :draw(late)]
  comment = if has_comment { "# note" } else { "" }
  joined = log_around(above, "{comment}{cuts.map(cut => cut.text()).join("")}{last.text()}", [])
  for i, cut in cuts {
    // The writes before it are whole, and it runs into the next. Draws stand in for them, since a
    // valve change or a flow would add to its doubt or end it.
    times = cuts[..i].filter_map(each => if each.text().contains("Z ") {
      each.write.as_draw()
    } else {
      none
    })

    next = cuts.get(i + 1).map(each => each.text()) else last.text()
    joined.expect_doubts_of(log_around(above + times, "{cut.text()}{next}", []))
  }
}

test "a write's doubt reaches no further back than it would alone" {
  middle = each("{minute(20)} val", "1970-01-01T00:2")
  first: Text = if middle.contains("Z") { "{minute(10)}" } else { "{minute(20)}" }
  read = log_of(["0 valve 1", "5 sample a", "{first} sample b{middle}{minute(30)} sample c"])
  expect read.rig.valve.value_at(minute(19)) == :connected(1)
  expect read.rig.valve.value_at(minute(20)) == :unknown
}

test "a late write that's cut just after its time casts its doubt from then" {
  read = log_of(["0 valve 1", "20 sample a{minute(10)}{minute(30)} sample b"])
  expect read.rig.valve.value_at(minute(10)) == :unknown
}

// Comments.

// After nothing but # marks and spaces, it would look just like a line that's commented out.
test "a line that runs into a comment's text is reported, and leaves nothing false" (
  above: Writes,
  next: Write,
  below: Writes,
) {
  marks = each("#", "## #\t")
  comment = "{marks}2: at {minute(1)} valve 3 # 5\t°C  ".bytes
  whole = log_around(above, next.text(), below)
  for end in marks.size + 1..=comment.size {
    joined = log_around(above, "{comment[..end].utf8_lossy()}{next.text()}", below)
    expect joined.problems.map(each => each.line_number) == [above.size + 1]
    joined.expect_nothing_false(whole)
  }
}

test "a line that's commented out, or a comment that has a time, is only a comment" {
  comment = each(
    "#{minute(5)} valve 2",
    "##{minute(5)} valve 2",
    " # #\t {minute(5)} valve 2",
    "# was {minute(5)} valve 9",
    "# started={minute(5)}",
    "# at={minute(5)} valve 2 was cleaned",
    "# {minute(5)} result GC-{minute(4)} A=1",
  )

  read = log_of(["0 valve 1", comment])
  expect read.problems.is_empty() and read.rig.valve.value_at(minute(9)) == :connected(1)
}

test "a comment is reported wherever a whole line follows a carriage return in it" (
  before: List<Stray>,
  line: Write,
  after: List<Stray>,
) {
  (first, lead) = (each("#", "# run 5"), each("", " ", "# note"))
  parts =
    before.map(stray => stray.text()) + ["{lead}{line.text()}"] + after.map(stray => stray.text())
  above: Writes = [:flow(0, 1, 5), :flow(0, 2, 5), :turn(0, 1)]
  joined = log_around(above, "{first}\r{parts.join("\r")}", [])
  expect joined.problems.map(problem => problem.line_number) == [4]
  joined.expect_nothing_false(log_around(above, line.text(), []))
}

test "a comment with no whole line after a carriage return is still just a comment" {
  rest = each("", "more", "{minute(5)} valve 9", "# {minute(5)} valve 2")
  expect log_of(["# note\r{rest}\r# end\r"]).problems.is_empty()
}
