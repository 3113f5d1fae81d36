// Draws percentages against time. Dots and lines are in braille, which has 2 by 4 dots to a cell.
import extra/tui { Frame, Style }

pub data Spot { at: Moment, value: F64 }
pub data Mark { spot: Spot, symbol: Text, style: Style }

// The values run from `low` to `low + step * steps`, with a label at each step. The graph goes on
// for `dip` below the lowest label.
pub data Axes { start: Moment, end: Moment, low: F64, step: F64, steps: Int, dip: F64 = 0.0 }

// Returns axes with round labels that hold all of these values, in about `steps` steps.
pub fn Axes.around(start: Moment, end: Moment, values: [F64], steps: Int) -> Axes {
  require not values.is_empty() and steps >= 1

  var lowest = values[0], highest = values[0]
  for value in values {
    (lowest, highest) = (min(lowest, value), max(highest, value))
  }

  // A dead catalyst's noise goes a little below zero, which isn't worth a whole step.
  if lowest < 0.0 < highest {
    from_zero = Axes.spanning(start, end, 0.0, highest, steps)
    if -lowest < from_zero.step / 2.0 { return Axes { ..from_zero, dip: -lowest } }
  }

  Axes.spanning(start, end, lowest, highest, steps)
}

fn Axes.spanning(start: Moment, end: Moment, lowest: F64, highest: F64, steps: Int) -> Axes {
  // Without a least range, a steady catalyst's noise would fill the graph.
  range = max(highest - lowest, max(highest.abs() * 0.04, 0.04))
  step = round_step(range / F64(steps))
  low = (lowest / step).floor() * step
  needed =
    ((max(highest, lowest + range) - low) / step).ceil().to_int() else panic("it's near `steps`")
  Axes { start, end, low, step, steps: needed }
}

// Returns the first of 1, 2 or 5 times a power of ten that's at least `least`.
fn round_step(least: F64) -> F64 {
  power = 10.0.pow(least.log10().floor())
  for factor in [1.0, 2.0, 5.0] {
    if power * factor >= least { return power * factor }
  }

  power * 10.0
}

fn Axes.bottom(self) -> F64 { @low - @dip }

fn Axes.high(self) -> F64 { @low + @step * F64(@steps) }

fn Axes.label(self, step: Int) -> Text {
  places = (-@step.log10().floor()).to_int_clamped(0, 9)
  (@low + @step * F64(step)).round_to(places).to_fixed(places)
}

// The part of a frame that's to the right of the labels.
pub type Plot { axes: Axes, pub readonly left: Int, columns: Int, rows: Int }

// Draws the value axis. Returns none if that leaves no room for a graph.
pub fn begin(edit frame: Frame, axes: Axes) -> Plot? {
  width = max(axes.label(0).size, axes.label(axes.steps).size)
  plot = Plot { axes, left: width + 1, columns: frame.columns - width - 1, rows: frame.rows }
  if plot.columns < 1 or plot.rows < 1 { return none }

  style = Style { dim: true }
  for row in 0..plot.rows { frame.put(width, row, "│", style) }
  for step in 0..=axes.steps {
    row = plot.dot_row(axes.low + axes.step * F64(step)) / 4
    frame.put(0, row, "{axes.label(step).pad_start(width)}┤", style)
  }

  plot
}

// What's off the scale is put at the edge.
fn scaled(share: F64, dots: Int) -> Int {
  (share * F64(dots - 1)).round().to_int_clamped(0, dots - 1)
}

fn Plot.dot_row(self, value: F64) -> Int {
  scaled((@axes.high() - value) / (@axes.high() - @axes.bottom()), @rows * 4)
}

fn Plot.dot_column(self, at: Moment) -> Int {
  span = (@axes.end - @axes.start).float_seconds()
  scaled(if span > 0.0 { (at - @axes.start).float_seconds() / span } else { 0.5 }, @columns * 2)
}

fn Plot.holds(self, value: F64) -> Bool {
  rounding = @axes.step * 1e-9
  @axes.bottom() - rounding <= value <= @axes.high() + rounding
}

// By a dot's column and row within its cell.
const braille_bits: [[u8; 4]; 2] = [[0x01, 0x02, 0x04, 0x40], [0x08, 0x10, 0x20, 0x80]]

pub fn Plot.draw_dots(self, edit frame: Frame, spots: [Spot], style: Style) {
  var cells = List.filled(@columns * @rows, u8(0))
  for spot in spots {
    if not @holds(spot.value) { continue }
    (x, y) = (@dot_column(spot.at), @dot_row(spot.value))
    cells[y / 4 * @columns + x / 2] |= braille_bits[x % 2][y % 4]
  }

  for index, bits in cells {
    if bits == 0 { continue }
    pattern = Char.of(0x2800 + u32(bits)) else panic("braille has 256 patterns")
    frame.put(@left + index % @columns, index / @columns, "{pattern}", style)
  }
}

pub fn Plot.draw_curve(
  self,
  edit frame: Frame,
  from: Moment,
  to: Moment,
  style: Style,
  value_at: fn(Moment) -> F64,
) {
  pieces = max(@columns * 2, @rows * 4)
  spots = List.filled_by(pieces + 1, piece => {
    at = from + (to - from) / pieces * piece
    Spot { at, value: value_at(at) }
  })

  @draw_dots(edit frame, spots, style)
}

// Returns the frame's column for this moment.
pub fn Plot.column(self, at: Moment) -> Int { @left + @dot_column(at) / 2 }

pub fn Plot.draw_divider(self, edit frame: Frame, at: Moment, style: Style) {
  for row in 0..@rows { frame.put(@column(at), row, "┊", style) }
}

// A mark that's off the scale becomes an arrow at the edge, so that it stays visible.
pub fn Plot.draw_mark(self, edit frame: Frame, mark: Mark) {
  value = mark.spot.value
  symbol: Str = if @holds(value) { mark.symbol } else if value < @axes.low { "↓" } else { "↑" }
  frame.put(@column(mark.spot.at), @dot_row(value) / 4, symbol, mark.style)
}
