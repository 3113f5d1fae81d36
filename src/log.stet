// All that the rig's log has said so far. Nothing is judged here, since a later line may report
// something that happened earlier.
import ./damage { Damage, SampleEvent }
import ./figures { Reading }
import ./log_line { Entry, Stamp }
import ./meaning { meaning_of }
import ./past_times { PastTimes }
import ./rig { Flows, Position, Reactor, Rig, is_settled, reactor_count }
import ./timeline { reports_for }
import ./transcript {
  Line, are_records_of, draws_of, first_flow_time, first_unreadable_line, flow_reports, is_doubted,
  is_understood, split_lines, texts_of, times_of, valve_reports,
}

pub data Analysis { reported: Stamp, readings: List<Reading> }

// What's known of one sample. Its draw and its analysis can be logged in either order.
pub data Record {
  drawn: Stamp? = none,
  analysis: Analysis? = none,
  // Its id was used for two different draws or results, so they can't be paired up.
  is_contradicted: Bool = false,
}

// The screen gives `line` one row, so it's kept only to more bytes than a row can show.
pub data Problem { line_number: Int, line: Text, reason: Text }

const kept_line_bytes = 4096

pub type Log {
  pub readonly rig: Rig = Rig {},
  pub readonly records: Map<Text, Record> = Map(),
  // The number of the first line with each draw or result that can't be read. These have no
  // records, since such a line adds no sample.
  pub readonly unreadable_events: Map<SampleEvent, Int> = Map(),
  pub readonly problems: List<Problem> = [],
  // The screen is "as of" the latest of these.
  pub readonly times: PastTimes = PastTimes {},
  // The time of each reactor's earliest flow line.
  pub readonly first_flows: [Stamp?; reactor_count] = [none; reactor_count],
  line_count: Int = 0,
  // Every line so far, which the claims hold the other fields to.
  pub readonly lines: ProofOnly<List<Line>> = proof_only([]),
}
  claim every line in @lines { is_understood(line) }
  claim @times == times_of(@lines)
  claim every reactor: Reactor {
    @first_flows[reactor - 1]?.moment == first_flow_time(@lines, reactor)
  }

  // Each valve change and flow is recorded, at its line's time and for its line's reactor.
  claim every moment: Moment {
    reports_for(@rig.valve, moment) == valve_reports(@lines, moment)
  }
  claim every reactor: Reactor {
    every moment: Moment {
      reports_for(@rig.meters[reactor - 1], moment) == flow_reports(@lines, reactor, moment)
    }
  }

  // So is each draw and result, for its line's id.
  claim are_records_of(@records, @lines)
  claim every event: SampleEvent {
    @unreadable_events.get(event) == first_unreadable_line(@lines, event)
  }

  // Each line that can't be read is reported, by its number.
  claim @line_count == @lines.size
  claim every i, line in @lines {
    if line.meaning is :damaged(_, _) {
      any each in @problems { each.line_number == i + 1 }
    }
  }

type Contradiction { reason: Text }

pub fn Log.new() -> Log { Log {} }

pub fn Log.draws(self, id: Text) -> Bool {
  claim result == (draws_of(@lines, id).size > 0)

  @records.get(id)?.drawn is not none
}

// Reads whole lines, which follow those that it has already read.
pub fn Log.add_lines(edit self, lines: [u8]) {
  claim texts_of(@lines) == texts_of(old @lines) + split_lines(lines)
  claim is_settled(@rig) or lines.size == 0 and identical(@rig, old @rig)
  claim every id: Text {
    if (old self).draws(id) { @draws(id) }
  }

  if lines.is_empty() { return }
  for line in (lines.strip_suffix("\n") else lines).split('\n') {
    invariant texts_of(@lines) + _rest.remaining() == texts_of(old @lines) + split_lines(lines)

    @add_line(line)
  }

  @rig.settle()
}

fn Log.add_line(edit self, text: [u8]) {
  claim texts_of(@lines) == texts_of(old @lines) + [text]

  @line_count += 1
  content = (text.strip_prefix("\u{feff}") else text).trim()
  meaning = meaning_of(content)
  @lines = proof_only(@lines + [Line { text, meaning }])

  match take meaning {
    :ignored => {}
    :entry(entry) => {
      @times.note(entry.stamp)
      if entry.event is :flow(reactor, _) {
        keep_earlier(edit @first_flows[reactor - 1], entry.stamp)
      }

      add_entry(edit @rig, edit @records, entry) catch contradiction {
        @problems.push(problem(@line_count, content, contradiction.reason))
      }
    }
    :damaged(damage, flaw) => {
      @problems.push(problem(@line_count, content, flaw.reason))
      note_unreadable(edit @unreadable_events, damage.sample_events, @line_count)
      distrust(edit @rig, damage, @times)
      if damage.whole.stamp is some(stamp) { @times.note(stamp) }
    }
  }
}

fn note_unreadable(
  edit first_lines: Map<SampleEvent, Int>,
  events: [SampleEvent],
  line_number: Int,
) {
  claim every event: SampleEvent {
    first_lines.get(event)
      == if not (old first_lines).has(event) and events.has(event) {
        some(line_number)
      } else {
        (old first_lines).get(event)
      }
  }

  for event in events {
    if not first_lines.has(event) { first_lines[event] = line_number }
  }
}

fn keep_earlier(edit earliest: Stamp?, stamp: Stamp) {
  if earliest is not some(known) or stamp.moment < known.moment { earliest = stamp }
}

fn add_entry(edit rig: Rig, edit records: Map<Text, Record>, take entry: Entry)
    fails Contradiction {
  claim every moment: Moment {
    added: [Position] = match (old entry).event {
      :valve(position) if moment == (old entry).stamp.moment => [position]
      else => []
    }

    reports_for(rig.valve, moment) == reports_for((old rig).valve, moment) + added
  }

  Entry { stamp, event } = take entry
  match take event {
    :valve(position) => rig.valve.add(stamp.moment, position)
    :flow(reactor, flows) => rig.meters[reactor - 1].add(stamp.moment, flows)
    :sample(id) => records.get_or_insert(id, Record {}).add_draw(stamp)
    :result(id, readings) => {
      records.get_or_insert(id, Record {}).add_analysis(Analysis { reported: stamp, readings })
    }
  }
}

fn Record.add_draw(edit self, take stamp: Stamp) fails Contradiction {
  if @drawn is none {
    @drawn = stamp
  } else if @drawn?.moment != stamp.moment {
    @is_contradicted = true
    fail Contradiction { reason: "this sample was already drawn at another time" }
  }
}

fn Record.add_analysis(edit self, take analysis: Analysis) fails Contradiction {
  edit first = @analysis else {
    @analysis = analysis
    return
  }

  if not (first.has_readings_of(analysis) and analysis.has_readings_of(first)) {
    @is_contradicted = true
    fail Contradiction { reason: "this sample already has a different result" }
  }

  if analysis.reported.moment < first.reported.moment { first.reported = analysis.reported }
}

fn Analysis.has_readings_of(self, other: Analysis) -> Bool {
  claim result == every reading in other.readings { @readings.has(reading) }

  // A search for each would stall on a long result. This way, only one that's missing gets one.
  by_name = Map.of(@readings, reading => (reading.name, reading.value))
  other.readings.all(
    reading => by_name.get(reading.name) == reading.value or @readings.has(reading)
  )
}

fn problem(line_number: Int, line: [u8], reason: Str) -> Problem {
  Problem { line_number, line: line.first_items(kept_line_bytes).utf8_lossy(), reason }
}

// Just skipping an unreadable valve change would credit the next samples to the wrong reactor. So
// whatever the line may have changed is unknown from each of its times until it's next
// reported.
fn distrust(edit rig: Rig, damage: Damage, above: PastTimes) {
  claim every moment: Moment {
    reports_for(rig.valve, moment)
      == reports_for((old rig).valve, moment)
        + if is_doubted(damage, :valve, above, moment) { [Position.unknown] } else { [] }
  }

  claim every reactor: Reactor {
    every moment: Moment {
      added: [Flows?] = if is_doubted(damage, :flows(reactor), above, moment) { [none] } else { [] }

      reports_for(rig.meters[reactor - 1], moment)
        == reports_for((old rig).meters[reactor - 1], moment) + added
    }
  }

  rig.valve.add_at_each(damage.doubted_moments(:valve, above), :unknown)
  for reactor in 1..=reactor_count {
    invariant every done: Reactor {
      every moment: Moment {
        added: [Flows?] = if done < reactor and is_doubted(damage, :flows(done), above, moment) {
          [none]
        } else {
          []
        }

        reports_for(rig.meters[done - 1], moment)
          == reports_for((old rig).meters[done - 1], moment) + added
      }
    }

    moments = damage.doubted_moments(:flows(reactor), above)
    rig.meters[reactor - 1].add_at_each(moments, none)
  }
}
