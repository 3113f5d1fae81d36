// How quickly a reactor's current charge declines, and the graph and samples of all its charges.
import unicode
import extra/term_ui as ui
import extra/tui { Frame, Run, Style }
import ./app { App }
import ./chart { Axes, Mark, Plot, Spot }
import ./half_life
import ./log_line { Stamp }
import ./rig { Reactor }
import ./sample_list
import ./samples { Sample }
import ./trend { Line, Measure, Point, Series }
import ./wording { muted, strong }

// A decline usually slows, so the latest few samples get a rate of their own.
const recent_count = 6

pub fn show(edit app: App, reactor: Reactor) {
  // The page's rates and half-life come from the current charge's points, and from nothing else.
  spec own = (old app).bench.series(reactor)
  spec chosen = (old app).measure
  claim before summary(points, line, measure) {
    points == (own.last()?.points else [])
      and measure == chosen
      and identical(line, trend.fit(points, chosen))
  }

  claim before charge_summary(current, _, measure) { own.last() == current and measure == chosen }
  claim before draw_graph(_, _, graphed, series) { graphed == reactor and series == own }
  claim sample_list.show called

  all = app.bench.series(reactor)
  points = all.last()?.points else []
  color = wording.reactor_style(reactor)

  ui.row(gap: 2, () => {
    title = wording.reactor_title(app.bench.setup, reactor, all.last()?.charge)
    ui.label(title, style: Style { ..color, bold: true }, width: :fill)
    ui.styled_text(summary(points, trend.fit(points, app.measure), app.measure), wraps: false)
  })

  if all.last() is some(current) { charge_summary(current, all.size, app.measure) }
  ui.canvas((edit frame) => draw_graph(edit frame, app, reactor, all))
  sample_list.show(edit app, :percent(30), shows_charges: all.size > 1)
}

fn charge_summary(current: Series, number: Size, measure: Measure) {
  claim before wording.half_life_with_range(shown) {
    shown == half_life.fit(current.points, measure).half_life
  }

  ui.row(gap: 1, () => {
    start = wording.short_time(current.charge.start)
    ui.label("Charge #{number}, from {start}", style: muted, width: :fill)
    ui.label("half-life")
    found = half_life.fit(current.points, measure).half_life
    ui.label(wording.half_life_with_range(found), style: strong)
  })
}

fn summary(points: [Point], line: Line?, measure: Measure) -> List<Run> {
  claim before wording.rate_with_error(shown) { identical(some(shown), line) }
  claim before wording.rate(shown) {
    identical(some(shown), line) or identical(some(shown), trend.fit(points.last_items(6), measure))
  }

  whole =
    line else return [Run { text: "{measure}: too few good samples for a trend", style: muted }]
  var runs: List<Run> = [
    Run { text: "{measure} " },
    Run { text: wording.rate_with_error(whole), style: strong },
    Run { text: " points/h" },
  ]

  if points.size > recent_count
      and trend.fit(points.last_items(recent_count), measure) is some(recent) {
    runs.push(Run { text: ", last {recent_count}: " })
    runs.push(Run { text: wording.rate(recent), style: strong })
  }

  runs
}

// A sample that has figures, and so a place on the graph.
data Graphed { drawn: Stamp, mark: Mark, is_counted: Bool, is_selected: Bool }

fn graphed_sample(sample: Sample, app: App, reactor: Reactor) -> Graphed? {
  // A carbon miss, a break-in or a rejected sample is graphed too.
  claim (result is not none)
    == (sample.origin == :drawn_from(:pure(reactor))
      and sample.record.drawn is not none
      and sample.outcome is :balanced(_) | :breaking_in(_) | :unbalanced(_))

  if sample.owner() != reactor { return none }
  drawn = try sample.record.drawn
  spot = Spot { at: drawn.moment, value: F64(app.measure.trend_value(try sample.figures())) }
  status = wording.status(sample)
  (is_counted, is_selected) = (status is :counted, app.selected == sample.id)
  style = if is_counted { wording.reactor_style(reactor) } else { status.style }
  mark = Mark { spot, symbol: status.mark, style: Style { ..style, reverse: is_selected } }
  Graphed { drawn, mark, is_counted, is_selected }
}

// The first row of the frame is for the charges' names, and the last for the time axis.
fn draw_graph(edit frame: Frame, app: App, reactor: Reactor, charges: [Series]) {
  // Each curve is fitted to one charge's points.
  claim before half_life.fit(points, measure) {
    measure == app.measure and any series in charges { points == series.points }
  }

  all = app.bench.samples.filter_map(sample => graphed_sample(sample, app, reactor))
  if all.is_empty() or frame.rows < 3 { return }
  (first, newest) = (charges[0].charge.start, charges[charges.size - 1].charge.start)
  last = if newest.moment > all[all.size - 1].drawn.moment {
    newest
  } else {
    all[all.size - 1].drawn
  }

  any_counted = all.any(each => each.is_counted)

  // A sample that shapes no trend doesn't set the scale either, as it may be far out.
  in_scale =
    all.filter(each => each.is_counted or not any_counted).map(each => each.mark.spot.value)
  var graph = Frame.new((frame.columns, frame.rows - 2))
  steps = max(graph.rows / 2, 1)
  axes = Axes.around(first.moment, last.moment, in_scale, steps)
  plot = chart.begin(edit graph, axes) else return

  for series in charges {
    plot.draw_divider(edit graph, series.charge.start.moment, muted)
  }

  for series in charges {
    curve = half_life.fit(series.points, app.measure).curve else continue
    plot.draw_curve(edit graph, curve.logarithm.start, curve.end, muted, at => curve.value_at(at))
  }

  // Where samples share a cell, the selected one shows, or else one that was left out.
  for each in all.sorted_by(other => (other.is_selected, not other.is_counted)) {
    plot.draw_mark(edit graph, each.mark)
  }

  draw_names(edit frame, plot, charges)
  frame.put_frame(0, 1, graph)
  draw_time_axis(edit frame, plot.left, first, last)
}

// Each charge has the room up to the next one. A number is never cut, as it would read as another.
fn draw_names(edit frame: Frame, plot: Plot, charges: [Series]) {
  for i, series in charges {
    column = plot.column(series.charge.start.moment)
    room = (series.charge.end.map(end => plot.column(end)) else frame.columns) - column
    number = "┌#{i + 1}"
    label: Text = if room < tui.display_width(number) {
      "┌"
    } else if room < tui.display_width("{number} …") {
      number
    } else {
      unicode.truncate("{number} {series.charge.name}", room)
    }

    frame.put(column, 0, label, muted)
  }
}

fn draw_time_axis(edit frame: Frame, left: Int, first: Stamp, last: Stamp) {
  row = frame.rows - 1
  hours = trend.hours_between(first.moment, last.moment)
  end_label = " {wording.short_time(last)}"
  frame.put(left - 1, row, "└{"─".repeat(frame.columns)}", muted)
  frame.put(frame.columns / 2 - 2, row, " {hours.to_fixed(1)} h ", muted)
  frame.put(left, row, " {wording.short_time(first)} ", muted)
  frame.put(frame.columns - end_label.size, row, end_label, muted)
}
