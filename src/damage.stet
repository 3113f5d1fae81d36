// The doubt that a damaged line of the log casts on the valve, on flows and on samples.
import time
import ./log_line { Stamp, as_time }
import ./past_times { PastTimes }
import ./rig { Reactor, parse_reactor, reactor_count }
import ./transcript { applies_at, is_doubted, is_doubted_by_writes, times_after }
import ./writes

// A line casts doubt both as a whole and by each of its writes. The first alone would miss a write
// in mid-line that was cut before its kind. The second alone would miss a line with just one write,
// and would rely on finding where each write begins, which can go wrong.
pub data Damage {
  // Its stamp is the line's own time.
  whole: Doubt,
  // These are in the line's order. There are none unless it has several writes.
  by_write: List<Doubt>,
  sample_events: List<SampleEvent>,
}

// What a line, or a part of one, may have been reporting, and when.
pub data Doubt {
  // The time that it begins with, if that can be read.
  stamp: Stamp?,
  // That time, and those of any lines that have run into it.
  times: Set<Moment>,
  hides_valve: Bool,
  hidden_flows: List<Reactor>,
}

pub type Subject = valve | flows(Reactor)

fn Doubt.hides(self, subject: Subject) -> Bool {
  match subject {
    :valve => @hides_valve
    :flows(reactor) => @hidden_flows.has(reactor)
  }
}

// A draw or a result that a damaged line may have reported, by its sample's id.
pub type SampleEvent = draw(Text) | result(Text)

// `lost` is the whole line, or else the line that has run into a comment. Each of several writes
// also casts the doubt that it would if it were the only damaged one.
pub spec fn is_damage_of(line: [u8], lost: [u8], found: Damage) -> Bool {
  opaque

  parts = each_alone(line)
  is_doubt_of(lost, found.whole)
    and found.sample_events == sample_events(line)
    and found.by_write.size == parts.size
    and every i, part in parts { is_doubt_of(part, found.by_write[i]) }
}

pub fn Damage.new(line: [u8], lost: [u8]) -> Damage {
  claim is_damage_of(line, lost, result)

  var by_write = List<Doubt>()
  for part in each_alone(line) { by_write.push(doubt(part)) }
  Damage { whole: doubt(lost), by_write, sample_events: sample_events(line) }
}

// Returns the moments from which the valve or a reactor's flows are unknown. `above` has the times
// of the lines above this one.
pub fn Damage.doubted_moments(self, subject: Subject, above: PastTimes) -> Set<Moment> {
  claim every moment: Moment {
    result.has(moment) == is_doubted(self, subject, above, moment)
  }

  var moments = Set<Moment>()
  @whole.add_moments(edit moments, subject, above)
  if @by_write.is_empty() { return moments }

  var before = above
  for done, each in @by_write {
    invariant before == times_after(above, @by_write[..done])
    invariant every moment: Moment {
      moments.has(moment)
        == (applies_at(@whole, subject, above, moment)
          or is_doubted_by_writes(@by_write[..done], subject, above, moment))
    }

    each.add_moments(edit moments, subject, before)
    if each.stamp is some(stamp) { before.note(stamp) }
  }

  moments
}

fn Doubt.add_moments(self, edit moments: Set<Moment>, subject: Subject, before: PastTimes) {
  claim every moment: Moment {
    moments.has(moment) == ((old moments).has(moment) or applies_at(self, subject, before, moment))
  }

  if not @hides(subject) { return }
  moments.add_all(@times)
  if @stamp is not none { return }
  if before.nearest is some(nearest) { moments.add(nearest) }
  if before.latest is some(latest) { moments.add(latest.moment) }
}

// If there are several writes, this returns the line that each would have made as the only damaged
// one, by running into just the next.
fn each_alone(line: [u8]) -> List<[u8]> {
  all = writes.split(line)
  var parts = List<[u8]>()
  if all.size < 2 { return parts }

  for i, write in all {
    parts.push(line[write.start..(all.get(i + 1) else write).end])

    // If it was cut just after its time, the next one's would keep that from being read.
    own = line[write.start..write.end]
    if time.parse(own) is not none { parts.push(own) }
  }

  parts
}

fn sample_events(line: [u8]) -> List<SampleEvent> {
  writes.split(line)
    .filter_map(write => sample_event(line[write.start..write.end], write.end == line.size))
}

// The kind needn't be the second word, since the time may be missing or have a space in it.
fn sample_event(write: [u8], is_last: Bool) -> SampleEvent? {
  words = write.words().list()
  kind = try words.find_where(word => word is "valve" | "flow" | "sample" | "result")
  id = try words.get(kind + 1)
  may_be_cut = not is_last and kind + 2 == words.size and write.ends_with(id)
  match words[kind] {
    "sample" if not may_be_cut => :draw(id.utf8_lossy())
    "result" if not may_be_cut => :result(id.utf8_lossy())
    else => none
  }
}

// A line that runs into another leaves its time at the end of a word.
spec fn has_time(words: [[u8]], moment: Moment) -> Bool {
  any word in words {
    any start in 0..word.size { time.parse(word[start..]) == moment }
  }
}

// There's something in front of a whole time.
spec fn ends_in_time(word: [u8]) -> Bool {
  any start in 1..word.size { time.is_valid_timestamp(word[start..]) }
}

// The word is this kind of line's name, perhaps with the next line's time run into it.
spec fn names_kind(word: [u8], kind: [u8]) -> Bool {
  word == kind or word.starts_with(kind) and ends_in_time(word)
}

// A line is cleared of doubt only by naming another kind, or another reactor, and not naming
// this one anywhere.
spec fn is_doubt_of(line: [u8], found: Doubt) -> Bool {
  opaque

  text = line.utf8_lossy()
  if text.size > Size.max_items() { return false }  // No real text is that long.

  words = text.word_list()
  kind: [u8] = words.get(1) else ""
  is_kind_known = (kind == "valve" or kind == "flow" or kind == "sample" or kind == "result")
    and not ends_in_time(words[0])
  named = if kind == "flow" and words.size > 2 { parsed_int(words[2]) else 0 } else { 0 }
  flow_count = words.count(word => names_kind(word, "flow"))
  spares_flows = is_kind_known and flow_count == 0
  hides_one_flow = is_kind_known and flow_count == 1 and 1 <= named <= reactor_count

  found.stamp?.moment == (if words.size > 0 { time.parse(words[0]) } else { none })
    and (every moment: Moment { found.times.has(moment) == has_time(words, moment) })
    and found.hides_valve
      == (not is_kind_known or words.count(word => names_kind(word, "valve")) > 0)
    and every reactor: Reactor {
      found.hidden_flows.has(reactor)
        == if hides_one_flow { reactor == named } else { not spares_flows }
    }
}

fn doubt(line: [u8]) -> Doubt {
  claim is_doubt_of(line, result)

  text = line.utf8_lossy()
  words = text.words().list()

  // A write that was cut short runs into the next line, so the whole line is searched. If it was
  // cut within its time, the second word is the next line's, and says nothing of what was lost.
  has_kind =
    words.get(1) is some("valve" | "flow" | "sample" | "result") and not runs_into_time(words[0])
  hidden_flows: List<Reactor> = match (count_naming(words, "flow"), words[..]) {
    (0, _) if has_kind => []
    (1, [_, "flow", number, ..]) if has_kind and parse_reactor(number) is some(reactor) => [reactor]
    else => List.filled_by(reactor_count, i => Reactor(i + 1))
  }

  Doubt {
    stamp: log_line.parse_stamp(words),
    times: times_in(words),
    hides_valve: not has_kind or count_naming(words, "valve") > 0,
    hidden_flows,
  }
}

fn count_naming(words: [Str], kind: Str) -> Int {
  words.count(word => word == kind or word.starts_with(kind) and runs_into_time(word))
}

// A doubt needs moments, so this takes only whole and valid times, wherever they are. `writes`
// goes by a time's shape instead, since one that's cut short or mistyped still begins a write.
fn times_in(words: [Str]) -> Set<Moment> {
  claim every moment: Moment { result.has(moment) == has_time(words, moment) }

  var times = Set<Moment>()
  for done, word in words {
    for start in 0..word.size {
      invariant every moment: Moment {
        times.has(moment)
          == (has_time(words[..done], moment)
            or any earlier in 0..start { time.parse(word.bytes[earlier..]) == moment })
      }

      if as_time(word.bytes[start..]) is some(moment) { times.add(moment) }
    }
  }

  times
}

fn runs_into_time(word: [u8]) -> Bool {
  claim result == ends_in_time(word)

  for start in 1..word.size {
    if as_time(word[start..]) is not none { return true }
  }

  false
}
