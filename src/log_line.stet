// The format of one line of the rig's log:
//
//     2027-01-07T09:00:00Z valve 3
//     2027-01-07T09:00:00Z flow 3 in=50 out=38.2
//     2027-01-07T09:03:00Z sample 17
//     2027-01-07T09:09:30Z result 17 CO2=5.1 CH4=14.9 CO=0.8
import time
import ./figures { Reading }
import ./rig { Flow, Flows, Position, Reactor, parse_reactor }

// The screen shows a time as it was written, which is in the lab's own time zone.
pub data Stamp { moment: Moment, written: Text }

pub type Event =
  | valve(Position)
  | flow(Reactor, Flows)
  | sample(id: Text)
  | result(id: Text, List<Reading>)

pub data Entry { stamp: Stamp, event: Event }

// Why a line can't be read.
pub table Flaw     | reason: Str {
  bad_text         | "it isn't UTF-8 text"
  bad_time         | "expected a time such as 2027-01-07T09:00:00Z"
  bad_kind         | "expected valve, flow, sample or result"
  bad_valve        | "expected valve and 1 to 8, or valve off"
  bad_flow         | "expected flow, 1 to 8, in=NUMBER and out=NUMBER"
  bad_sample       | "expected sample and one id"
  bad_result       | "expected result, an id and NAME=NUMBER for each reading"
  repeated_reading | "a reading is given twice"
  ran_into_comment | "a line has run into this comment"
}

// The format, as a test of whether a line is one way to write an entry.
pub spec fn spells(line: [u8], entry: Entry) -> Bool {
  opaque

  words = line.word_list()
  is_utf8(line)
    and words.size > 0
    and words[0] == entry.stamp.written.bytes
    and time.parse(entry.stamp.written) == entry.stamp.moment
    and spell_event(words[1..], entry.event)
}

spec fn spell_event(words: [[u8]], event: Event) -> Bool {
  words.size >= 2 and match event {
    :valve(position) => words[0] == "valve" and words.size == 2 and match position {
      :connected(reactor) => parsed_int(words[1]) == reactor
      :closed => words[1] == "off"
      :unknown => false
    }
    :flow(reactor, flows) => words[0] == "flow"
      and words.size == 4
      and parsed_int(words[1]) == reactor
      and flow_in_word(words[2], "in=") == flows.flow_in
      and flow_in_word(words[3], "out=") == flows.flow_out
    :sample(id) => words[0] == "sample" and words.size == 2 and words[1] == id.bytes
    :result(id, readings) => words[0] == "result"
      and words[1] == id.bytes
      and not id.has('=')
      and spell_readings(words[2..], readings)
  }
}

spec fn number_in(word: [u8]) -> F64? { (try word.utf8()).to_float() }

spec fn flow_in_word(word: [u8], label: [u8]) -> Flow? {
  Flow.from_float(try number_in(try word.strip_prefix(label)), :half_even)
}

spec fn spell_readings(words: [[u8]], readings: [Reading]) -> Bool {
  words.size == readings.size and every i, reading in readings {
    spells_reading(words[i], reading)
      and every earlier in 0..i { readings[earlier].name != reading.name }
  }
}

spec fn spells_reading(word: [u8], reading: Reading) -> Bool {
  word.cut('=') is (name, some(number))
    and name == reading.name.bytes
    and identical(number_in(number), some(reading.value))
}

pub fn parse(line: [u8]) -> Entry fails Flaw {
  claim if succeeds { spells(line, result) }

  // No line that's in the format is refused.
  claim every entry: Entry {
    if spells(line, entry) { succeeds }
  }

  text = line.utf8() else fail Flaw.bad_text
  words = text.words().list()
  stamp = parse_stamp(words) else fail Flaw.bad_time
  Entry { stamp, event: parse_event(words[1..]) }
}

pub fn parse_stamp(words: [Str]) -> Stamp? {
  written = try words.first()
  Stamp { moment: try time.parse(written), written }
}

fn parse_event(words: [Str]) -> Event fails Flaw {
  claim if succeeds { spell_event(words, result) }
  claim every event: Event {
    if spell_event(words, event) { succeeds }
  }

  match words {
    ["valve", "off"] => :valve(:closed)
    ["valve", number] => :valve(:connected(parse_reactor(number) else fail Flaw.bad_valve))
    ["valve", ..] => fail Flaw.bad_valve
    ["flow", number, flow_in, flow_out] => :flow(
      parse_reactor(number) else fail Flaw.bad_flow,
      parse_flows(flow_in, flow_out) else fail Flaw.bad_flow,
    )
    ["flow", ..] => fail Flaw.bad_flow
    ["sample", id] => :sample(id)
    ["sample", ..] => fail Flaw.bad_sample
    ["result", id, ..] if not id.has('=') => :result(id, parse_readings(words[2..]))
    ["result", ..] => fail Flaw.bad_result
    else => fail Flaw.bad_kind
  }
}

fn parse_flows(flow_in: Str, flow_out: Str) -> Flows? {
  Flows {
    flow_in: try parse_flow(try flow_in.strip_prefix("in=")),
    flow_out: try parse_flow(try flow_out.strip_prefix("out=")),
  }
}

fn parse_flow(number: Str) -> Flow? { Flow.from_float(try number.to_float(), :half_even) }

fn parse_readings(words: [Str]) -> List<Reading> fails Flaw {
  claim if succeeds { spell_readings(words, result) }
  claim every wanted: List<Reading> {
    if spell_readings(words, wanted) { succeeds }
  }

  var readings = List<Reading>(), names = Set<Text>()
  for done, word in words {
    invariant spell_readings(words[..done], readings)
    invariant every name in names {
      any reading in readings { reading.name == name }
    }

    invariant every reading in readings { names.has(reading.name) }

    (name, some(number)) = word.cut('=') else fail Flaw.bad_result
    if names.has(name) { fail Flaw.repeated_reading }
    names.add(name)
    readings.push(Reading { name, value: number.to_float() else fail Flaw.bad_result })
  }

  readings
}

pub fn is_whole_line(text: [u8]) -> Bool {
  claim result == any entry: Entry { spells(text, entry) }

  if not has_shape_of_line(text) { return false }
  _ = parse(text) catch _ { return false }
  true
}

// A kind has no =, and each word after the third has one. Unlike `parse`, this stops at the first
// that's wrong, so the rest of a long comment isn't read again for each time in it.
fn has_shape_of_line(text: [u8]) -> Bool {
  spec words = text.word_list()
  claim every entry: Entry {
    if spells(text, entry) { result }
  } by {
    prove spell_event(words[1..], entry.event)
    prove not words[1].has('=')
    prove every i in 3..words.size { words[i].has('=') } by { cases entry.event }
  }

  var count = 0
  for word in text.words() {
    invariant 0 <= count <= words.size and _rest.remaining() == words[count..]

    count += 1
    if count == 2 and word.has('=') or count > 3 and not word.has('=') { return false }
  }

  true
}

// A search tries this at every byte of a line, so most are turned away by one look.
pub fn as_time(text: [u8]) -> Moment? {
  claim result == time.parse(text)

  if text.get("YYYY".size) == '-' { time.parse(text) } else { none }
}
