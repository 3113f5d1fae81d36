// The first page, which has a tile for each reactor.
import extra/term_ui as ui
import extra/tui { Style }
import ./app { App }
import ./bench { Bench }
import ./chart { Axes, Spot }
import ./rig { Reactor, reactor_count }
import ./trend { Measure, Point }
import ./wording { muted, strong }

const tiles_across = 4
const axis_steps = 4

pub fn show(app: App) {
  claim before tile(_, reactor, points, _) { points == app.bench.points(reactor) }

  points = List.filled_by(reactor_count, i => app.bench.points(i + 1))
  axes = shared_axes(points.flat_map(each => spots(each, app.measure)))
  ui.row(gap: 2, () => {
    ui.label("Latest {app.measure}, and its trend in points an hour", style: muted, width: :fill)
    if axes is some(shared) {
      hours = trend.hours_between(shared.start, shared.end)
      ui.label("graphs span {hours.to_fixed(1)} h", style: muted)
    }
  })

  for first in 1..=reactor_count by tiles_across {
    ui.row(
      height: :fill,
      () => for reactor in first..first + tiles_across {
        tile(app, reactor, points[reactor - 1], axes)
      },
    )
  }

  latest_result(app.bench)
}

fn spots(points: [Point], measure: Measure) -> List<Spot> {
  points.map(point => Spot { at: point.drawn, value: F64(measure.of_figures(point.figures)) })
}

// Every tile has the same axes, so that their slopes can be compared by eye.
fn shared_axes(all: [Spot]) -> Axes? {
  moments = all.map(spot => spot.at)
  Axes.around(try moments.min(), try moments.max(), all.map(spot => spot.value), axis_steps)
}

fn latest_result(bench: Bench) {
  sample = bench.samples.last_where(each => each.record.analysis is not none) else return
  status = wording.status(sample)
  explanation = wording.explanation(sample, bench.setup)
  ui.label("{status.mark} Sample {sample.id}. {explanation}", style: status.style)
}

fn tile(app: App, reactor: Reactor, points: [Point], axes: Axes?) {
  claim before wording.rate(shown) { identical(some(shown), trend.fit(points, app.measure)) }

  bench = app.bench
  is_connected = bench.log.latest is some(now)
    and bench.log.rig.valve.value_at(now.moment) == :connected(reactor)
  title = "{if is_connected { "▶ " } else { "" }}{wording.reactor_title(bench.setup, reactor)}"
  border = if is_connected { Style { color: :cyan, bold: true } } else { Style {} }

  ui.panel(title, width: :fill, height: :fill, border_style: border, () => {
    if points.last() is some(last) {
      line = trend.fit(points, app.measure)
      two_sided(
        "{wording.percent(app.measure.of_figures(last.figures))}%",
        if line is some(fitted) { "{wording.rate(fitted)}/h" } else { "no trend" },
        strong,
      )
    } else {
      ui.label("no good result", style: muted)
    }

    ui.canvas((edit frame) => {
      if points.is_empty() { return }
      plot = chart.begin(edit frame, axes else return) else return
      plot.draw_dots(edit frame, spots(points, app.measure), wording.reactor_style(reactor))
    })

    analyzed =
      bench.samples.count(sample => sample.owner() == reactor and sample.outcome is not :waiting)
    two_sided(current_flow(app, reactor), "{points.size}/{analyzed}", muted)
  })
}

fn current_flow(app: App, reactor: Reactor) -> Text {
  if app.bench.log.latest is some(now)
      and app.bench.log.rig.flows_at(reactor, now.moment) is some(flows) {
    "{F64(flows.flow_out).round_to(1).to_fixed(1)} mL/min"
  } else {
    "flow unknown"
  }
}

fn two_sided(left: Str, right: Str, style: Style) {
  ui.row(gap: 1, () => {
    ui.label(left, style: style, width: :fill)
    ui.label(right, style: style)
  })
}
