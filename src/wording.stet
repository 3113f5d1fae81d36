// How the screen words and colors what the bench knows.
import extra/tui { Style }
import ./figures { Percent }
import ./log_line { Stamp }
import ./rig { Reactor }
import ./setup { Setup }
import ./trend { Line }

pub const muted = Style { dim: true }
pub const strong = Style { bold: true }
pub const good = Style { color: :green }
pub const caution = Style { color: :yellow }
pub const alarm = Style { color: :red, bold: true }

pub fn reactor_title(setup: Setup, reactor: Reactor) -> Text {
  "{reactor} {setup.catalyst(reactor)}"
}

// As in 01-07 09:03:00. These parts have fixed places in RFC 3339.
pub fn short_time(stamp: Stamp) -> Text { "{stamp.written[5..10]} {stamp.written[11..19]}" }

pub fn percent(value: Percent) -> Text { F64(value).round_to(2).to_fixed(2) }

// A slow decline gets more decimals, so that it doesn't read as no decline at all.
fn rate_places(line: Line) -> Int {
  if 0.0 < line.per_hour.abs() < 0.1 { 4 } else { 2 }
}

pub fn rate(line: Line) -> Text {
  rounded = line.per_hour.round_to(rate_places(line))
  "{if rounded > 0.0 { "+" } else { "" }}{rounded.to_fixed(rate_places(line))}"
}
