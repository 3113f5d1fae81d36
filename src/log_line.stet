// The format of one line of the rig's log:
//
//     2027-01-07T09:00:00Z valve 3
//     2027-01-07T09:00:00Z flow 3 in=50 out=38.2
//     2027-01-07T09:03:00Z sample 17
//     2027-01-07T09:09:30Z result 17 CO2=5.1 CH4=14.9 CO=0.8
import time
import ./comments { swallowed_by }
import ./figures { Reading }
import ./rig { Flow, Flows, Position, Reactor, parse_reactor, reactor_count }
import ./writes { Mention }

// The screen shows a time as it was written, which is in the lab's own time zone.
pub data Stamp { moment: Moment, written: Text }

pub type Event =
  | valve(Position)
  | flow(Reactor, Flows)
  | sample(id: Text)
  | result(id: Text, List<Reading>)

pub data Entry { stamp: Stamp, event: Event }

pub table Unreadable | reason: Str {
  bad_text           | "it isn't UTF-8 text"
  bad_time           | "expected a time such as 2027-01-07T09:00:00Z"
  bad_kind           | "expected valve, flow, sample or result"
  bad_valve          | "expected valve and 1 to 8, or valve off"
  bad_flow           | "expected flow, 1 to 8, in=NUMBER and out=NUMBER"
  bad_sample         | "expected sample and one id"
  bad_result         | "expected result, an id and NAME=NUMBER for each reading"
  repeated_reading   | "a reading is given twice"
  ran_into_comment   | "a line has run into this comment"
}

pub type Meaning = ignored | entry(Entry) | damaged(Damage, Unreadable)

// Only a blank line or a mere comment is ignored, and only one that spells no entry is damaged.
pub spec fn means(line: [u8], meaning: Meaning) -> Bool {
  opaque

  if line.size == 0 { return meaning is :ignored }
  if line[0] == '#' {
    lost = swallowed_by(line) else return meaning is :ignored
    return meaning is :damaged(found, _) and is_damage_of(line, lost, found)
  }

  match meaning {
    :ignored => false
    :entry(entry) => spells(line, entry)
    :damaged(found, _) => is_damage_of(line, line, found)
      and every entry: Entry { not spells(line, entry) }
  }
}

// The line has been trimmed.
pub fn meaning_of(line: [u8]) -> Meaning {
  claim means(line, result)

  if line.is_empty() { return :ignored }
  if line.starts_with("#") {
    lost = swallowed_by(line) else return :ignored
    return :damaged(damage(line, lost), :ran_into_comment)
  }

  entry = parse(line) catch unreadable { return :damaged(damage(line, line), unreadable) }
  :entry(entry)
}

// The format, as a test of whether a line is one way to write an entry.
pub spec fn spells(line: [u8], entry: Entry) -> Bool {
  opaque

  words = line.word_list()
  is_utf8(line)
    and words.size > 0
    and words[0] == entry.stamp.written.bytes
    and time.parse(entry.stamp.written) == entry.stamp.moment
    and spell_event(words[1..], entry.event)
}

spec fn spell_event(words: [[u8]], event: Event) -> Bool {
  words.size >= 2 and match event {
    :valve(position) => words[0] == "valve" and words.size == 2 and match position {
      :connected(reactor) => parsed_int(words[1]) == reactor
      :closed => words[1] == "off"
      :unknown => false
    }
    :flow(reactor, flows) => words[0] == "flow"
      and words.size == 4
      and parsed_int(words[1]) == reactor
      and flow_in_word(words[2], "in=") == flows.flow_in
      and flow_in_word(words[3], "out=") == flows.flow_out
    :sample(id) => words[0] == "sample" and words.size == 2 and words[1] == id.bytes
    :result(id, readings) => words[0] == "result"
      and words[1] == id.bytes
      and not id.has('=')
      and spell_readings(words[2..], readings)
  }
}

spec fn number_in(word: [u8]) -> F64? { (try word.utf8()).to_float() }

spec fn flow_in_word(word: [u8], label: [u8]) -> Flow? {
  Flow.from_float(try number_in(try word.strip_prefix(label)), :half_even)
}

spec fn spell_readings(words: [[u8]], readings: [Reading]) -> Bool {
  words.size == readings.size and every i, reading in readings {
    spells_reading(words[i], reading)
      and every earlier in 0..i { readings[earlier].name != reading.name }
  }
}

spec fn spells_reading(word: [u8], reading: Reading) -> Bool {
  word.cut('=') is (name, some(number))
    and name == reading.name.bytes
    and identical(number_in(number), some(reading.value))
}

fn parse(line: [u8]) -> Entry fails Unreadable {
  claim if succeeds { spells(line, result) }

  // No line that's in the format is refused.
  claim every entry: Entry {
    if spells(line, entry) { succeeds }
  }

  text = line.utf8() else fail Unreadable.bad_text
  words = text.words().list()
  stamp = parse_stamp(words) else fail Unreadable.bad_time
  Entry { stamp, event: parse_event(words[1..]) }
}

fn parse_stamp(words: [Str]) -> Stamp? {
  written = try words.first()
  Stamp { moment: try time.parse(written), written }
}

fn parse_event(words: [Str]) -> Event fails Unreadable {
  claim if succeeds { spell_event(words, result) }
  claim every event: Event {
    if spell_event(words, event) { succeeds }
  }

  match words {
    ["valve", "off"] => :valve(:closed)
    ["valve", number] => :valve(:connected(parse_reactor(number) else fail Unreadable.bad_valve))
    ["valve", ..] => fail Unreadable.bad_valve
    ["flow", number, flow_in, flow_out] => :flow(
      parse_reactor(number) else fail Unreadable.bad_flow,
      parse_flows(flow_in, flow_out) else fail Unreadable.bad_flow,
    )
    ["flow", ..] => fail Unreadable.bad_flow
    ["sample", id] => :sample(id)
    ["sample", ..] => fail Unreadable.bad_sample
    ["result", id, ..] if not id.has('=') => :result(id, parse_readings(words[2..]))
    ["result", ..] => fail Unreadable.bad_result
    else => fail Unreadable.bad_kind
  }
}

fn parse_flows(flow_in: Str, flow_out: Str) -> Flows? {
  Flows {
    flow_in: try parse_flow(try flow_in.strip_prefix("in=")),
    flow_out: try parse_flow(try flow_out.strip_prefix("out=")),
  }
}

fn parse_flow(number: Str) -> Flow? { Flow.from_float(try number.to_float(), :half_even) }

fn parse_readings(words: [Str]) -> List<Reading> fails Unreadable {
  claim if succeeds { spell_readings(words, result) }
  claim every wanted: List<Reading> {
    if spell_readings(words, wanted) { succeeds }
  }

  var readings = List<Reading>(), names = Set<Text>()
  for done, word in words {
    invariant spell_readings(words[..done], readings)
    invariant every name in names {
      any reading in readings { reading.name == name }
    }

    invariant every reading in readings { names.has(reading.name) }

    (name, some(number)) = word.cut('=') else fail Unreadable.bad_result
    if names.has(name) { fail Unreadable.repeated_reading }
    names.add(name)
    readings.push(Reading { name, value: number.to_float() else fail Unreadable.bad_result })
  }

  readings
}

pub fn is_whole_line(text: [u8]) -> Bool {
  claim result == any entry: Entry { spells(text, entry) }

  if not has_shape_of_line(text) { return false }
  _ = parse(text) catch _ { return false }
  true
}

// A kind has no =, and each word after the third has one. Unlike `parse`, this stops at the first
// that's wrong, so the rest of a long comment isn't read again for each time in it.
fn has_shape_of_line(text: [u8]) -> Bool {
  spec words = text.word_list()
  claim every entry: Entry {
    if spells(text, entry) { result }
  } by {
    prove spell_event(words[1..], entry.event)
    prove not words[1].has('=')
    prove every i in 3..words.size { words[i].has('=') } by { cases entry.event }
  }

  var count = 0
  for word in text.words() {
    invariant 0 <= count <= words.size and _rest.remaining() == words[count..]

    count += 1
    if count == 2 and word.has('=') or count > 3 and not word.has('=') { return false }
  }

  true
}

// An unreadable line's time, if that can be read, the doubts that it and its writes cast, and the
// samples that they name.
pub data Damage { stamp: Stamp?, doubts: List<Doubt>, mentions: List<Mention> }

// What a line, or a part of one, may have been reporting, and when.
pub data Doubt {
  own_time: Moment?,
  // Its own time, and those of any lines that have run into it.
  times: Set<Moment>,
  // Those of the writes before it on its line.
  earlier: PastTimes,
  hides_valve: Bool,
  hidden_flows: List<Reactor>,
}

pub type Subject = valve | flows(Reactor)

pub fn Doubt.hides(self, subject: Subject) -> Bool {
  match subject {
    :valve => @hides_valve
    :flows(reactor) => @hidden_flows.has(reactor)
  }
}

pub data PastTimes { nearest: Moment? = none, latest: Moment? = none }

// `lost` is the whole line, or else the line that has run into a comment. Each of several writes
// also casts the doubt that it would if it were the only damaged one.
spec fn is_damage_of(line: [u8], lost: [u8], found: Damage) -> Bool {
  opaque

  parts = writes.each_alone(line)
  found.doubts.size == parts.size + 1
    and is_doubt_of(lost, found.doubts[0])
    and found.doubts[0].earlier == PastTimes {}
    and found.stamp?.moment == found.doubts[0].own_time
    and found.mentions == writes.mentions(line)
    and every i, part in parts { is_doubt_of(part, found.doubts[i + 1]) }
}

fn damage(line: [u8], lost: [u8]) -> Damage {
  claim is_damage_of(line, lost, result)

  var earlier = PastTimes {}, doubts: List<Doubt> = [doubt(lost, earlier)]
  for part in writes.each_alone(line) {
    cast = doubt(part, earlier)
    if cast.own_time is some(own) {
      earlier = PastTimes { nearest: own, latest: max(own, earlier.latest else own) }
    }

    doubts.push(cast)
  }

  Damage {
    stamp: parse_stamp(lost.utf8_lossy().words().list()),
    doubts,
    mentions: writes.mentions(line),
  }
}

// A line that runs into another leaves its time at the end of a word.
spec fn has_time(words: [[u8]], moment: Moment) -> Bool {
  any word in words {
    any start in 0..word.size { time.parse(word[start..]) == moment }
  }
}

// There's something in front of a whole time.
spec fn ends_in_time(word: [u8]) -> Bool {
  any start in 1..word.size { time.is_valid_timestamp(word[start..]) }
}

// The word is this kind of line's name, perhaps with the next line's time run into it.
spec fn is_mention(word: [u8], kind: [u8]) -> Bool {
  word == kind or word.starts_with(kind) and ends_in_time(word)
}

// A line is cleared of doubt only by naming another kind, or another reactor, and not mentioning
// this one anywhere.
spec fn is_doubt_of(line: [u8], found: Doubt) -> Bool {
  opaque

  text = line.utf8_lossy()
  if text.size > Size.max_items() { return false }  // No real text is that long.

  words = text.word_list()
  kind: [u8] = words.get(1) else ""
  is_kind_known = (kind == "valve" or kind == "flow" or kind == "sample" or kind == "result")
    and not ends_in_time(words[0])
  named = if kind == "flow" and words.size > 2 { parsed_int(words[2]) else 0 } else { 0 }
  flow_mentions = words.count(word => is_mention(word, "flow"))
  spares_flows = is_kind_known and flow_mentions == 0
  hides_one_flow = is_kind_known and flow_mentions == 1 and 1 <= named <= reactor_count

  found.own_time == (if words.size > 0 { time.parse(words[0]) } else { none })
    and (every moment: Moment { found.times.has(moment) == has_time(words, moment) })
    and found.hides_valve
      == (not is_kind_known or words.count(word => is_mention(word, "valve")) > 0)
    and every reactor: Reactor {
      found.hidden_flows.has(reactor)
        == if hides_one_flow { reactor == named } else { not spares_flows }
    }
}

fn doubt(line: [u8], earlier: PastTimes) -> Doubt {
  claim is_doubt_of(line, result) and result.earlier == earlier

  text = line.utf8_lossy()
  words = text.words().list()

  // A write that was cut short runs into the next line, so the whole line is searched. If it was
  // cut within its time, the second word is the next line's, and says nothing of what was lost.
  has_kind =
    words.get(1) is some("valve" | "flow" | "sample" | "result") and not runs_into_time(words[0])
  hidden_flows: List<Reactor> = match (count_mentions(words, "flow"), words[..]) {
    (0, _) if has_kind => []
    (1, [_, "flow", number, ..]) if has_kind and parse_reactor(number) is some(reactor) => [reactor]
    else => List.filled_by(reactor_count, i => Reactor(i + 1))
  }

  Doubt {
    own_time: words.first().map(first => time.parse(first)) else none,
    times: times_in(words),
    earlier,
    hides_valve: not has_kind or count_mentions(words, "valve") > 0,
    hidden_flows,
  }
}

fn count_mentions(words: [Str], kind: Str) -> Int {
  words.count(word => word == kind or word.starts_with(kind) and runs_into_time(word))
}

fn times_in(words: [Str]) -> Set<Moment> {
  claim every moment: Moment { result.has(moment) == has_time(words, moment) }

  var times = Set<Moment>()
  for done, word in words {
    for start in 0..word.size {
      invariant every moment: Moment {
        times.has(moment)
          == (has_time(words[..done], moment)
            or any earlier in 0..start { time.parse(word.bytes[earlier..]) == moment })
      }

      if as_time(word.bytes[start..]) is some(moment) { times.add(moment) }
    }
  }

  times
}

fn runs_into_time(word: [u8]) -> Bool {
  claim result == ends_in_time(word)

  for start in 1..word.size {
    if as_time(word[start..]) is not none { return true }
  }

  false
}

// A search tries this at every byte of a line, so most are turned away by one look.
pub fn as_time(text: [u8]) -> Moment? {
  claim result == time.parse(text)

  if text.get("YYYY".size) == '-' { time.parse(text) } else { none }
}
