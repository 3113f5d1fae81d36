// All that the rig's log has said so far. Nothing is judged here, since a later line may report
// something that happened earlier.
import ./figures { Reading }
import ./log_line { Entry, Stamp }
import ./rig { Rig }

pub data Analysis { reported: Stamp, readings: List<Reading> }

// What's known of one sample. Its draw and its analysis can be logged in either order.
pub data Record {
  drawn: Stamp? = none,
  analysis: Analysis? = none,
  // Its id was used for two different draws or results, so they can't be paired up.
  is_contradicted: Bool = false,
}

pub data Problem { line_number: Int, line: Text, reason: Text }

pub type Log {
  pub readonly rig: Rig = Rig {},
  pub readonly records: Map<Text, Record> = Map(),
  pub readonly problems: List<Problem> = [],
  pub readonly latest: Stamp? = none,
  line_count: Int = 0,
}

type Contradiction { reason: Text }

pub fn Log.new() -> Log { Log {} }

// Reads whole lines, which follow those that it has already read.
pub fn Log.add_lines(edit self, lines: [u8]) {
  if lines.is_empty() { return }
  for line in (lines.strip_suffix("\n") else lines).split('\n') {
    @line_count += 1
    content = (line.strip_prefix("\u{feff}") else line).trim()
    if not content.is_empty() and not content.starts_with("#") { @add_line(content) }
  }
}

fn Log.add_line(edit self, line: [u8]) {
  entry = log_line.parse(line) catch unreadable {
    @report(line, unreadable.reason)
    return @distrust(log_line.damage(line))
  }

  @note_time(entry.stamp)
  @add_entry(entry) catch contradiction { @report(line, contradiction.reason) }
}

fn Log.note_time(edit self, stamp: Stamp) {
  if @latest is not some(latest) or latest.moment < stamp.moment { @latest = stamp }
}

fn Log.add_entry(edit self, take entry: Entry) fails Contradiction {
  Entry { stamp, event } = take entry
  match take event {
    :valve(position) => @rig.valve.add(stamp.moment, position)
    :flow(reactor, flows) => @rig.meters[reactor - 1].add(stamp.moment, flows)
    :sample(id) => @records.get_or_insert(id, Record {}).add_draw(stamp)
    :result(id, readings) => {
      @records.get_or_insert(id, Record {}).add_analysis(Analysis { reported: stamp, readings })
    }
  }
}

fn Record.add_draw(edit self, take stamp: Stamp) fails Contradiction {
  if @drawn is none {
    @drawn = stamp
  } else if @drawn?.moment != stamp.moment {
    @is_contradicted = true
    fail Contradiction { reason: "this sample was already drawn at another time" }
  }
}

fn Record.add_analysis(edit self, take analysis: Analysis) fails Contradiction {
  edit first = @analysis else {
    @analysis = analysis
    return
  }

  if first.readings != analysis.readings {
    @is_contradicted = true
    fail Contradiction { reason: "this sample already has a different result" }
  }

  if analysis.reported.moment < first.reported.moment { first.reported = analysis.reported }
}

fn Log.report(edit self, line: [u8], reason: Str) {
  @problems.push(Problem { line_number: @line_count, line: line.utf8_lossy(), reason })
}

// Just skipping an unreadable valve change would credit the next samples to the wrong reactor. So
// whatever the line may have changed is unknown until it's next reported.
fn Log.distrust(edit self, damage: log_line.Damage) {
  if damage.stamp is some(stamp) { @note_time(stamp) }
  moment = damage.stamp?.moment else @latest?.moment else return
  if damage.hides_valve { @rig.valve.add(moment, :unknown) }
  for reactor in damage.hidden_flows { @rig.meters[reactor - 1].add(moment, none) }
}
