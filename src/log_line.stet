// The format of one line of the rig's log:
//
//     2027-01-07T09:00:00Z valve 3
//     2027-01-07T09:00:00Z flow 3 in=50 out=38.2
//     2027-01-07T09:03:00Z sample 17
//     2027-01-07T09:09:30Z result 17 CO2=5.1 CH4=14.9 CO=0.8
import time
import ./figures { Reading }
import ./rig { Flow, Flows, Position, Reactor, parse_reactor, reactor_count }

// The screen shows a time as it was written, which is in the lab's own time zone.
pub data Stamp { moment: Moment, written: Text }

pub type Event =
  | valve(Position)
  | flow(Reactor, Flows)
  | sample(id: Text)
  | result(id: Text, List<Reading>)

pub data Entry { stamp: Stamp, event: Event }

pub table Unreadable | reason: Str {
  bad_text           | "it isn't UTF-8 text"
  bad_time           | "expected a time such as 2027-01-07T09:00:00Z"
  bad_kind           | "expected valve, flow, sample or result"
  bad_valve          | "expected valve and 1 to 8, or valve off"
  bad_flow           | "expected flow, 1 to 8, in=NUMBER and out=NUMBER"
  bad_sample         | "expected sample and one id"
  bad_result         | "expected result, an id and NAME=NUMBER for each reading"
  repeated_reading   | "a reading is given twice"
}

pub fn parse(line: [u8]) -> Entry fails Unreadable {
  text = line.utf8() else fail Unreadable.bad_text
  words = text.words().list()
  stamp = parse_stamp(words) else fail Unreadable.bad_time
  Entry { stamp, event: parse_event(words[1..]) }
}

fn parse_stamp(words: [Str]) -> Stamp? {
  written = try words.first()
  Stamp { moment: try time.parse(written), written }
}

fn parse_event(words: [Str]) -> Event fails Unreadable {
  match words {
    ["valve", "off"] => :valve(:closed)
    ["valve", number] => :valve(:connected(parse_reactor(number) else fail Unreadable.bad_valve))
    ["valve", ..] => fail Unreadable.bad_valve
    ["flow", number, flow_in, flow_out] => :flow(
      parse_reactor(number) else fail Unreadable.bad_flow,
      parse_flows(flow_in, flow_out) else fail Unreadable.bad_flow,
    )
    ["flow", ..] => fail Unreadable.bad_flow
    ["sample", id] => :sample(id)
    ["sample", ..] => fail Unreadable.bad_sample
    ["result", id, ..] if not id.has('=') => :result(id, parse_readings(words[2..]))
    ["result", ..] => fail Unreadable.bad_result
    else => fail Unreadable.bad_kind
  }
}

fn parse_flows(flow_in: Str, flow_out: Str) -> Flows? {
  Flows {
    flow_in: try parse_flow(try flow_in.strip_prefix("in=")),
    flow_out: try parse_flow(try flow_out.strip_prefix("out=")),
  }
}

fn parse_flow(number: Str) -> Flow? { Flow.from_float(try number.to_float(), :half_even) }

fn parse_readings(words: [Str]) -> List<Reading> fails Unreadable {
  var readings = List<Reading>(), names = Set<Text>()
  for word in words {
    (name, some(number)) = word.cut('=') else fail Unreadable.bad_result
    if names.has(name) { fail Unreadable.repeated_reading }
    names.add(name)
    readings.push(Reading { name, value: number.to_float() else fail Unreadable.bad_result })
  }

  readings
}

// What an unreadable line may have been reporting, and when, if that much can be read.
pub data Damage { stamp: Stamp?, hides_valve: Bool, hidden_flows: List<Reactor> }

pub fn damage(line: [u8]) -> Damage {
  text = line.utf8_lossy()
  words = text.words().list()
  has_kind = words.get(1) is some("valve" | "flow" | "sample" | "result")

  // A write that was cut short runs into the next line, so the whole line is searched.
  hidden_flows: List<Reactor> = match (text.count("flow"), words[..]) {
    (0, _) if has_kind => []
    (1, [_, "flow", number, ..]) if parse_reactor(number) is some(reactor) => [reactor]
    else => List.filled_by(reactor_count, i => Reactor(i + 1))
  }

  Damage {
    stamp: parse_stamp(words),
    hides_valve: not has_kind or text.contains("valve"),
    hidden_flows,
  }
}
