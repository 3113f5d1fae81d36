// What a log's lines say, worked out afresh from the lines themselves. Only claims use this: a Log
// is proved to agree with it.
import ./damage { Damage, Doubt, SampleEvent, Subject }
import ./log { Analysis, Record }
import ./log_line { Entry, Stamp }
import ./meaning { Meaning, means }
import ./past_times { PastTimes }
import ./rig { Flows, Position, Reactor }

pub data Line { text: List<u8>, meaning: Meaning }

pub spec fn split_lines(bytes: [u8]) -> [[u8]] {
  if bytes.size == 0 { [] } else { (bytes.strip_suffix("\n") else bytes).parts('\n') }
}

pub spec fn texts_of(lines: [Line]) -> [[u8]] { lines.map(line => line.text) }

pub spec fn is_understood(line: Line) -> Bool {
  means((line.text.strip_prefix("\u{feff}") else line.text).trim(), line.meaning)
}

spec fn stamp_of(line: Line) -> Stamp? {
  match line.meaning {
    :ignored => none
    :entry(entry) => entry.stamp
    :damaged(damage, _) => damage.whole.stamp
  }
}

// Of two ways to write the latest moment, the first is kept.
spec fn followed_by(past: PastTimes, stamp: Stamp?) -> PastTimes {
  own = stamp else return past
  latest = if past.latest is some(earlier) and own.moment <= earlier.moment { earlier } else { own }
  PastTimes { nearest: own.moment, latest }
}

pub spec fn times_of(lines: [Line]) -> PastTimes {
  last = lines.last() else return PastTimes { nearest: none, latest: none }
  followed_by(times_of(lines[..lines.size - 1]), stamp_of(last))
}

// For a write, those before it on its line count as lines above it.
pub spec fn times_after(above: PastTimes, writes: [Doubt]) -> PastTimes {
  last = writes.last() else return above
  followed_by(times_after(above, writes[..writes.size - 1]), last.stamp)
}

// The earliest of the reactor's flow lines that can be read.
pub spec fn first_flow_time(lines: [Line], reactor: Reactor) -> Moment? {
  last = lines.last() else return none
  above = first_flow_time(lines[..lines.size - 1], reactor)
  match last.meaning {
    :entry(Entry { stamp, event: :flow(named, _) }) if named == reactor =>
      min(stamp.moment, above else stamp.moment)
    else => above
  }
}

// A doubt applies at each time that it has. With no time of its own, it also applies at the nearest
// time before it, and at the latest.
pub spec fn applies_at(doubt: Doubt, subject: Subject, before: PastTimes, moment: Moment) -> Bool {
  stands_in = before.nearest == moment or before.latest?.moment == moment
  (doubt.times.has(moment) or doubt.stamp is none and stands_in) and match subject {
    :valve => doubt.hides_valve
    :flows(reactor) => doubt.hidden_flows.has(reactor)
  }
}

pub spec fn is_doubted_by_writes(
  writes: [Doubt],
  subject: Subject,
  above: PastTimes,
  moment: Moment,
) -> Bool {
  last = writes.last() else return false
  earlier = writes[..writes.size - 1]
  applies_at(last, subject, times_after(above, earlier), moment)
    or is_doubted_by_writes(earlier, subject, above, moment)
}

pub spec fn is_doubted(damage: Damage, subject: Subject, above: PastTimes, moment: Moment) -> Bool {
  applies_at(damage.whole, subject, above, moment)
    or is_doubted_by_writes(damage.by_write, subject, above, moment)
}

// What the lines reported of the valve for exactly this moment, from the top down.
pub spec fn valve_reports(lines: [Line], moment: Moment) -> [Position] {
  last = lines.last() else return []
  above = lines[..lines.size - 1]
  valve_reports(above, moment) + match last.meaning {
    :entry(Entry { stamp, event: :valve(position) }) if stamp.moment == moment => [position]
    :damaged(damage, _) if is_doubted(damage, :valve, times_of(above), moment) => [Position.unknown]
    else => []
  }
}

// The same, for one reactor's flows.
pub spec fn flow_reports(lines: [Line], reactor: Reactor, moment: Moment) -> [Flows?] {
  last = lines.last() else return []
  above = lines[..lines.size - 1]
  flow_reports(above, reactor, moment) + match last.meaning {
    :entry(Entry { stamp, event: :flow(named, flows) })
      if named == reactor and stamp.moment == moment => [some(flows)]
    :damaged(damage, _) if is_doubted(damage, :flows(reactor), times_of(above), moment) => [none]
    else => []
  }
}

// The number of the first damaged line that has this draw or result.
pub spec fn first_unreadable_line(lines: [Line], event: SampleEvent) -> Int? {
  last = lines.last() else return none
  if first_unreadable_line(lines[..lines.size - 1], event) is some(above) { return above }
  if last.meaning is :damaged(damage, _) and damage.sample_events.has(event) {
    lines.size
  } else {
    none
  }
}

pub spec fn draws_of(lines: [Line], id: Text) -> [Stamp] {
  last = lines.last() else return []
  draws_of(lines[..lines.size - 1], id) + match last.meaning {
    :entry(Entry { stamp, event: :sample(named) }) if named == id => [stamp]
    else => []
  }
}

pub proof fn no_draw_is_past_the_latest_time(lines: [Line], id: Text) {
  claim every draw in draws_of(lines, id) {
    times_of(lines).latest is some(latest) and draw.moment <= latest.moment
  }

  if lines.size > 0 { no_draw_is_past_the_latest_time(lines[..lines.size - 1], id) }
}

pub spec fn results_of(lines: [Line], id: Text) -> [Analysis] {
  last = lines.last() else return []
  results_of(lines[..lines.size - 1], id) + match last.meaning {
    :entry(Entry { stamp, event: :result(named, readings) }) if named == id => [
      Analysis { reported: stamp, readings },
    ]
    else => []
  }
}

// A record has its id's first draw and first readings, and is marked exactly if others differ.
pub spec fn is_record_of(record: Record, draws: [Stamp], results: [Analysis]) -> Bool {
  is_reused = (any i in 1..draws.size { draws[i].moment != draws[0].moment })
    or any i in 1..results.size { disagree(results[i], results[0]) }

  record.is_contradicted == is_reused and record.drawn == draws.first() and match record.analysis {
    none => results.size == 0
    some(kept) => results.size > 0
      and identical(kept.readings, results[0].readings)
      and (is_reused or is_earliest(kept.reported, results))
  }
}

// One of them has a reading that the other lacks, or gives another value.
spec fn disagree(one: Analysis, other: Analysis) -> Bool {
  (any reading in one.readings { not other.readings.has(reading) })
    or any reading in other.readings { not one.readings.has(reading) }
}

spec fn is_earliest(stamp: Stamp, results: [Analysis]) -> Bool {
  (any each in results { each.reported == stamp })
    and every each in results { stamp.moment <= each.reported.moment }
}

// There's a record for each id that the lines have, and for no other.
pub spec fn are_records_of(records: Map<Text, Record>, lines: [Line]) -> Bool {
  every id: Text {
    (draws, results) = (draws_of(lines, id), results_of(lines, id))
    records.has(id) == (draws.size + results.size > 0)
      and if records.get(id) is some(record) { is_record_of(record, draws, results) } else { true }
  }
}
