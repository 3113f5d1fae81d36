// The first page, which has a tile for each reactor.
import extra/term_ui as ui
import extra/tui { Style }
import ./app { App }
import ./rig { Reactor, reactor_count }
import ./trend
import ./wording { muted, strong }

const tiles_across = 4

pub fn show(app: App) {
  for first in 1..=reactor_count by tiles_across {
    ui.row(height: :fill, () => for reactor in first..first + tiles_across { tile(app, reactor) })
  }
}

fn tile(app: App, reactor: Reactor) {
  bench = app.bench
  points = bench.points(reactor)
  is_connected = bench.log.latest is some(now)
    and bench.log.rig.valve.value_at(now.moment) == :connected(reactor)
  title = "{if is_connected { "▶ " } else { "" }}{wording.reactor_title(bench.setup, reactor)}"
  border = if is_connected { Style { color: :cyan, bold: true } } else { Style {} }

  ui.panel(title, width: :fill, height: :fill, border_style: border, () => {
    if points.last() is some(last) {
      line = trend.fit(points, app.measure)
      two_sided(
        "{wording.percent(app.measure.of_figures(last.figures))}%",
        if line is some(fitted) { "{wording.rate(fitted)}/h" } else { "no trend" },
        strong,
      )
    } else {
      ui.label("no good result", style: muted)
    }

    ui.spacer()
    analyzed =
      bench.samples.count(sample => sample.owner() == reactor and sample.outcome is not :waiting)
    two_sided(current_flow(app, reactor), "{points.size}/{analyzed}", muted)
  })
}

fn current_flow(app: App, reactor: Reactor) -> Text {
  if app.bench.log.latest is some(now)
      and app.bench.log.rig.flows_at(reactor, now.moment) is some(flows) {
    "{F64(flows.flow_out).round_to(1).to_fixed(1)} mL/min"
  } else {
    "flow unknown"
  }
}

fn two_sided(left: Str, right: Str, style: Style) {
  ui.row(gap: 1, () => {
    ui.label(left, style: style, width: :fill)
    ui.label(right, style: style)
  })
}
