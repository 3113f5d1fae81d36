// How the screen words and colors what the bench knows.
import extra/tui { Style }
import ./bench { Bench }
import ./charges { Charge }
import ./figures { Figure }
import ./half_life { HalfLife }
import ./log_line { Stamp }
import ./rig { Reactor, reactor_count }
import ./samples { Sample }
import ./setup { Setup }
import ./trend { Line, is_good_for }

pub const muted = Style { dim: true }
pub const strong = Style { bold: true }
pub const good = Style { color: :green }
pub const caution = Style { color: :yellow }
pub const alarm = Style { color: :red, bold: true }

// These stay clear of the yellow and red that mark a sample which is left out.
const reactor_colors: [u8; reactor_count] = [39, 41, 170, 37, 69, 106, 135, 73]

pub fn reactor_style(reactor: Reactor) -> Style {
  Style { color: :numbered(reactor_colors[reactor - 1]) }
}

// `current` is none until the reactor's first charge begins.
pub fn reactor_title(setup: Setup, reactor: Reactor, current: Charge?) -> Text {
  if current is some(charge) {
    "{reactor} {charge.name}"
  } else {
    "{reactor} {setup.catalyst(reactor)}"
  }
}

// As in 2027-01-07 09:03:00. These parts have fixed places in RFC 3339.
pub fn full_time(stamp: Stamp) -> Text { "{stamp.written[..10]} {stamp.written[11..19]}" }

// Without the year.
pub fn short_time(stamp: Stamp) -> Text { full_time(stamp)[5..] }

// Without the year or the seconds.
pub fn time_to_minute(stamp: Stamp) -> Text { full_time(stamp)[5..16] }

pub fn percent(figure: Figure) -> Text { "{figure.shown}" }

// A slow decline gets more decimals, so that it doesn't read as no decline at all.
fn rate_places(line: Line) -> Int {
  if 0.0 < line.per_hour.abs() < 0.1 { 4 } else { 2 }
}

pub fn rate(line: Line) -> Text {
  rounded = line.per_hour.round_to(rate_places(line))
  "{if rounded > 0.0 { "+" } else { "" }}{rounded.to_fixed(rate_places(line))}"
}

pub fn rate_with_error(line: Line) -> Text {
  error = line.error else return rate(line)
  "{rate(line)} ± {if error > 0.0 { two_digits(error) } else { error.to_fixed(rate_places(line)) }}"
}

// Rounds to two significant digits.
fn two_digits(value: F64) -> Text {
  var power = (value.log10().floor().to_int() else panic("it's finite and above 0")) - 1
  if (value / 10.0.powi(power)).round() >= 100.0 { power += 1 }
  unit = 10.0.powi(power)
  ((value / unit).round() * unit).to_fixed(max(-power, 0))
}

test two_digits {
  0.1633   => "0.16"
  0.001234 => "0.0012"
  0.001    => "0.0010"
  0.0996   => "0.10"
  4.76     => "4.8"
  9.96     => "10"
  1234.0   => "1200"
}

pub fn half_life_text(found: HalfLife) -> Text {
  match found {
    :about(estimate, _, _) => "{estimate} h"
    :over(low) => "over {low} h"
    :under(hours) => "under {hours} h"
    :no_decline => "no decline"
    :too_few => "too few"
  }
}

pub fn half_life_with_range(found: HalfLife) -> Text {
  range = if found is :about(_, low, high) { " ({low} to {high})" } else { "" }
  half_life_text(found) + range
}

// Each status has a mark as well as a color, for terminals and eyes that lack colors.
pub table Status | mark: Str | word: Str     | style: Style {
  counted        | "●"       | "counted"     | Style {}
  break_in       | "○"       | "break-in"    | muted
  carbon_miss    | "!"       | "carbon miss" | caution
  rejected       | "×"       | "rejected"    | Style { color: :red }
  incalculable   | "?"       | "no figures"  | caution
  waiting        | "·"       | "in analyzer" | muted
  unflushed      | "~"       | "not flushed" | muted
  unassigned     | "-"       | "no reactor"  | muted
}

pub fn status(sample: Sample) -> Status {
  claim (result is :counted) == (sample.outcome is :balanced(_) and not sample.is_rejected)
  claim (result is :break_in) == (sample.outcome is :breaking_in(_) and not sample.is_rejected)
  claim (result is :carbon_miss) == (sample.outcome is :unbalanced(_) and not sample.is_rejected)
  claim (result is :rejected) == sample.is_rejected

  if sample.is_rejected { return :rejected }
  match sample.outcome {
    :balanced(_) => :counted
    :breaking_in(_) => :break_in
    :unbalanced(_) => :carbon_miss
    :unreadable_result(_) | :incalculable(_) => :incalculable
    :waiting => :waiting
    :nobodys => if sample.origin is :drawn_from(:mixed(_, _)) { :unflushed } else { :unassigned }
  }
}

// The screen calls a sample "counted" exactly when it shapes some catalyst's trend.
pub proof fn counted_means_in_a_trend(bench: Bench, sample: Sample) {
  require any listed in bench.samples { identical(listed, sample) }
  claim (status(sample) is :counted) == any reactor: Reactor { is_good_for(sample, reactor) }
}

pub fn explanation(sample: Sample, bench: Bench) -> Text {
  setup = bench.setup
  origin = origin_text(sample, bench)
  reason = match sample.outcome {
    :nobodys => "Counts for nobody: {origin}."
    :waiting => "{origin}: its result hasn't come yet."
    :unreadable_result(line_number) =>
      "{origin}: can't be calculated, as {unreadable("result", line_number)}."
    :incalculable(why) => "{origin}: can't be calculated, as {why}."
    :unbalanced(found) =>
      "{origin}: carbon is {found.carbon}%, outside 100 ± {F64(setup.tolerance)}."
    :breaking_in(_) => "{origin}: drawn during its break-in of {F64(setup.break_in)} h."
    :balanced(found) => "{origin}: carbon is {found.carbon}%, within 100 ± {F64(setup.tolerance)}."
  }

  if sample.is_rejected { "Rejected. {reason}" } else { reason }
}

fn origin_text(sample: Sample, bench: Bench) -> Text {
  match sample.origin {
    :drawn_from(:pure(reactor)) => "Reactor {reactor}, {bench.charge_of(sample).name}"
    :drawn_from(:mixed(reactor, done)) => "the pipe was only {done}% flushed by reactor {reactor}"
    :drawn_from(:valve_closed) => "the valve was off"
    :drawn_from(:valve_unknown) => "the log doesn't say where the valve was"
    :never_drawn => "the log doesn't say when it was drawn"
    :analyzed_before_drawn => "its result is dated before it was drawn"
    :contradicted => "the log has two draws or two results with this id"
    :unreadable_draw(line_number) => unreadable("draw", line_number)
  }
}

fn unreadable(event: Str, line_number: Int) -> Text {
  "its {event} on line {line_number} of the log can't be read"
}
