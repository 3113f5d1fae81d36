// One catalyst's rate of decline, its graph and its samples.
import extra/term_ui as ui
import extra/tui { Frame, Run, Style }
import ./app { App }
import ./chart { Axes, Mark, Spot }
import ./log_line { Stamp }
import ./rig { Reactor }
import ./sample_list
import ./samples { Sample }
import ./trend { Line, Measure, Point }
import ./wording { muted, strong }

// A decline usually slows, so the latest few samples get a rate of their own.
const recent_count = 6

pub fn show(edit app: App, reactor: Reactor) {
  // The page's rates and its line come from the current charge's points, and from nothing else.
  spec own = (old app).bench.series(reactor).last()?.points else []
  spec chosen = (old app).measure
  claim before summary(points, line, measure) {
    points == own and measure == chosen and identical(line, trend.fit(own, chosen))
  }

  claim before draw_graph(_, _, graphed, line) {
    graphed == reactor and identical(line, trend.fit(own, chosen))
  }

  claim sample_list.show called

  all = app.bench.series(reactor)
  points = all.last()?.points else []
  line = trend.fit(points, app.measure)
  color = wording.reactor_style(reactor)

  ui.row(gap: 2, () => {
    title = wording.reactor_title(app.bench.setup, reactor, all.last()?.charge)
    ui.label(title, style: Style { ..color, bold: true }, width: :fill)
    ui.styled_text(summary(points, line, app.measure), wraps: false)
  })

  ui.canvas((edit frame) => draw_graph(edit frame, app, reactor, line))
  sample_list.show(edit app, :percent(30))
}

fn summary(points: [Point], line: Line?, measure: Measure) -> List<Run> {
  claim before wording.rate_with_error(shown) { identical(some(shown), line) }
  claim before wording.rate(shown) {
    identical(some(shown), line) or identical(some(shown), trend.fit(points.last_items(6), measure))
  }

  whole =
    line else return [Run { text: "{measure}: too few good samples for a trend", style: muted }]
  var runs: List<Run> = [
    Run { text: "{measure} " },
    Run { text: wording.rate_with_error(whole), style: strong },
    Run { text: " points/h" },
  ]

  if points.size > recent_count
      and trend.fit(points.last_items(recent_count), measure) is some(recent) {
    runs.push(Run { text: ", last {recent_count}: " })
    runs.push(Run { text: wording.rate(recent), style: strong })
  }

  runs
}

// A sample that has figures, and so a place on the graph.
data Graphed { drawn: Stamp, mark: Mark, is_counted: Bool, is_selected: Bool }

fn graphed_sample(sample: Sample, app: App, reactor: Reactor) -> Graphed? {
  // A carbon miss, a break-in or a rejected sample is graphed too.
  claim (result is not none)
    == (sample.origin == :drawn_from(:pure(reactor))
      and sample.record.drawn is not none
      and sample.outcome is :balanced(_) | :breaking_in(_) | :unbalanced(_))

  if sample.owner() != reactor { return none }
  drawn = try sample.record.drawn
  spot = Spot { at: drawn.moment, value: F64(app.measure.of_figures(try sample.figures())) }
  status = wording.status(sample)
  (is_counted, is_selected) = (status is :counted, app.selected == sample.id)
  style = if is_counted { wording.reactor_style(reactor) } else { status.style }
  mark = Mark { spot, symbol: status.mark, style: Style { ..style, reverse: is_selected } }
  Graphed { drawn, mark, is_counted, is_selected }
}

// The last row of the frame is for the time axis.
fn draw_graph(edit frame: Frame, app: App, reactor: Reactor, line: Line?) {
  all = app.bench.samples.filter_map(sample => graphed_sample(sample, app, reactor))
  if all.is_empty() or frame.rows < 2 { return }
  (first, last) = (all[0].drawn, all[all.size - 1].drawn)
  counted = all.filter(each => each.is_counted).map(each => each.mark.spot)

  // A sample that shapes no trend doesn't set the scale either, as it may be far out.
  in_scale =
    all.filter(each => each.is_counted or counted.is_empty()).map(each => each.mark.spot.value)
  var graph = Frame.new((frame.columns, frame.rows - 1))
  steps = max(graph.rows / 2, 1)
  axes = Axes.around(first.moment, last.moment, in_scale, steps)
  plot = chart.begin(edit graph, axes) else return

  if line is some(fitted) {
    (from, to) = (fitted.start, counted[counted.size - 1].at)
    plot.draw_line(edit graph, on_line(fitted, from), on_line(fitted, to), muted)
  }

  // Where samples share a cell, the selected one shows, or else one that was left out.
  for each in all.sorted_by(other => (other.is_selected, not other.is_counted)) {
    plot.draw_mark(edit graph, each.mark)
  }

  frame.put_frame(0, 0, graph)
  draw_time_axis(edit frame, plot.left, first, last)
}

fn on_line(line: Line, at: Moment) -> Spot { Spot { at, value: line.value_at(at) } }

fn draw_time_axis(edit frame: Frame, left: Int, first: Stamp, last: Stamp) {
  row = frame.rows - 1
  hours = trend.hours_between(first.moment, last.moment)
  end_label = " {wording.short_time(last)}"
  frame.put(left - 1, row, "└{"─".repeat(frame.columns)}", muted)
  frame.put(frame.columns / 2 - 2, row, " {hours.to_fixed(1)} h ", muted)
  frame.put(left, row, " {wording.short_time(first)} ", muted)
  frame.put(frame.columns - end_label.size, row, end_label, muted)
}
