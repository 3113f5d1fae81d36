// The setup's charge lines, which say when a reactor was given a new or regenerated catalyst.
import ./log_line { Stamp }

pub data ChargeLine { start: Stamp, name: Text }

// One reactor's lines, including those that the log hasn't reached.
pub type Schedule { pub readonly lines: List<ChargeLine> }
  claim every later in 0..@lines.size {
    every earlier in 0..later { @lines[earlier].start.moment <= @lines[later].start.moment }
  }

// The lines may be in any order. One with an empty name keeps the name that the reactor had.
pub fn Schedule.new(first_name: Str, take lines: List<ChargeLine>) -> Schedule {
  lines.sort_by(line => line.start.moment)
  var name = Text(first_name)
  for edit line in lines {
    if line.name.is_empty() { line.name = name } else { name = line.name }
  }

  Schedule { lines }
}

// Returns how many lines had taken effect by this moment, including any at the moment itself.
pub fn Schedule.count_by(self, moment: Moment) -> Size {
  claim result <= @lines.size
  claim every i in 0..@lines.size { (i < result) == (@lines[i].start.moment <= moment) }

  @lines.partition_point(line => line.start.moment <= moment)
}

// Returns the time of the last line that had taken effect by this moment.
pub fn Schedule.last_start(self, moment: Moment) -> Moment? {
  claim if result is some(start) {
    start <= moment and any line in @lines { line.start.moment == start }
  }

  claim every line in @lines {
    if line.start.moment <= moment { result is some(start) and line.start.moment <= start }
  }

  count = @count_by(moment)
  if count == 0 { none } else { @lines[count - 1].start.moment }
}
