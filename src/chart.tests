import ./figures { Percent }
import ./fixtures { minute }

fn spot(minutes: Int, value: F64) -> Spot { Spot { at: minute(minutes), value } }

fn labels(values: [F64], steps: Int) -> Text {
  axes = Axes.around(minute(0), minute(1), values, steps)
  List.filled_by(axes.steps + 1, step => axes.label(step)).join(" ")
}

fn drawn(draw: fn(Plot, edit Frame)) -> Text {
  var frame = Frame.new((8, 3))
  plot =
    begin(edit frame, Axes.around(minute(0), minute(90), [40.0, 80.0], 2)) else panic("it fits")
  draw(plot, edit frame)
  frame.text().trim_end()
}

test "the labels are round numbers" {
  expect labels([61.3, 77.9], 4) == "60 65 70 75 80"
  expect labels([0.31, 0.48], 2) == "0.3 0.4 0.5"
  expect labels([-3.0, 8.0], 2) == "-10 0 10"
  expect labels([50.0], 2) == "50 51 52"
}

test "a value a little below zero gets no step of its own, and is still on the scale" {
  expect labels([-0.6, 80.0], 4) == "0 20 40 60 80"
  expect labels([-9.9, 80.0], 4) == "0 20 40 60 80"
  expect labels([-30.0, 80.0], 4) == "-50 0 50 100"

  axes = Axes.around(minute(0), minute(1), [-9.9, 80.0], 4)
  plot = Plot { axes, left: 0, columns: 1, rows: 6 }
  expect plot.holds(-9.9) and plot.dot_row(-9.9) == 23 and plot.dot_row(0.0) == 20
}

test "dots, lines and marks go where their values are" {
  expect drawn((plot, edit frame) => {
    plot.draw_dots(edit frame, [spot(0, 80.0), spot(10, 76.0), spot(90, 40.0)], Style {})
  }) == "80┤⠑\n60┤\n40┤    ⢀"

  expect drawn((plot, edit frame) => {
    plot.draw_curve(edit frame, minute(0), minute(90), Style {}, _ => 80.0)
    for (minutes, value) in [(0, 60.0), (40, 999.0), (90, -5.0)] {
      plot.draw_mark(edit frame, Mark { spot: spot(minutes, value), symbol: "!", style: Style {} })
    }
  }) == "80┤⠉⠉↑⠉⠉\n60┤!\n40┤    ↓"
}

test "the axes hold any figures" (first: Percent, others: List<Percent>, steps: u8) {
  values = (others + [first]).map(value => F64(value))
  axes = Axes.around(minute(0), minute(0), values, Int(steps) + 1)
  plot = Plot { axes, left: 0, columns: 1, rows: 1 }
  expect values.all(value => plot.holds(value)) and 1 <= axes.steps <= Int(steps) + 3
}
