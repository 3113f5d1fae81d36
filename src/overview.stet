// The first page, which has a tile for each reactor's current charge.
import extra/term_ui as ui
import extra/tui { Style }
import ./app { App }
import ./bench { Bench }
import ./charges { Charge }
import ./chart { Axes, Spot }
import ./half_life
import ./rig { Reactor, reactor_count }
import ./trend { Measure, Point, Series }
import ./wording { muted, strong }

const tiles_across = 4
const axis_steps = 4
const border_width = 2

// Two figures, which share a row if they fit.
data Caption { left: Text, right: Text, style: Style }

data Tile {
  reactor: Reactor,
  title: Text,
  is_connected: Bool,
  headline: Caption,
  spots: List<Spot>,
  footer: Caption,
}

data Layout { stacks_headline: Bool, stacks_footer: Bool }

pub fn show(app: App) {
  claim before tile(_, reactor, current) { current == app.bench.series(reactor).last() }

  tiles = List.filled_by(reactor_count, i => tile(app, i + 1, app.bench.series(i + 1).last()))
  axes = shared_axes(tiles.flat_map(each => each.spots))
  ui.row(gap: 2, () => {
    ui.label("Latest {app.measure}, and the current charge's half-life", style: muted, width: :fill)
    if axes is some(shared) {
      hours = trend.hours_between(shared.start, shared.end)
      ui.label("graphs span {hours.to_fixed(1)} h", style: muted)
    }
  })

  ui.with_size((columns, _) => {
    // Every tile is laid out alike, so that their graphs have the same height.
    room = columns / tiles_across - border_width
    layout = Layout {
      stacks_headline: tiles.any(each => each.headline.width() > room),
      stacks_footer: tiles.any(each => each.footer.width() > room),
    }

    for row in tiles.chunks(tiles_across) {
      ui.row(height: :fill, () => for each in row { draw_tile(each, axes, layout) })
    }
  })

  latest_result(app.bench)
}

fn spots(points: [Point], measure: Measure) -> List<Spot> {
  points.map(point => Spot { at: point.drawn, value: F64(measure.trend_value(point.figures)) })
}

// Every tile has the same axes, so that their slopes can be compared by eye.
fn shared_axes(all: [Spot]) -> Axes? {
  moments = all.map(spot => spot.at)
  Axes.around(try moments.min(), try moments.max(), all.map(spot => spot.value), axis_steps)
}

fn latest_result(bench: Bench) {
  sample = bench.samples.last_where(each => each.is_analyzed) else return
  status = wording.status(sample)
  explanation = wording.explanation(sample, bench)
  ui.label("{status.mark} Sample {sample.id}. {explanation}", style: status.style)
}

fn tile(app: App, reactor: Reactor, current: Series?) -> Tile {
  claim before wording.half_life_text(shown) {
    current is some(own) and shown == half_life.fit(own.points, app.measure).half_life
  }

  bench = app.bench
  points: [Point] = if current is some(series) { series.points } else { [] }
  headline = if points.last() is some(last) {
    Caption {
      left: "{wording.percent(app.measure.figure(last.figures))}%",
      right: wording.half_life_text(half_life.fit(points, app.measure).half_life),
      style: strong,
    }
  } else {
    Caption { left: "no good result", right: "", style: muted }
  }

  analyzed = if current is some(series) { analyzed_count(bench, series.charge) } else { 0 }
  Tile {
    reactor,
    title: wording.reactor_title(bench.setup, reactor, current?.charge),
    is_connected: bench.log.times.latest is some(now)
      and bench.log.rig.valve.value_at(now.moment) == :connected(reactor),
    headline,
    spots: spots(points, app.measure),
    footer: Caption {
      left: current_flow(app, reactor),
      right: "{points.size}/{analyzed}",
      style: muted,
    },
  }
}

fn analyzed_count(bench: Bench, charge: Charge) -> Int {
  bench.samples.count(
    sample => sample.owner() == charge.reactor
      and sample.is_analyzed
      and charge.holds(sample.stamp().moment)
  )
}

fn draw_tile(shown: Tile, axes: Axes?, layout: Layout) {
  title = "{if shown.is_connected { "▶ " } else { "" }}{shown.title}"
  border = if shown.is_connected { Style { color: :cyan, bold: true } } else { Style {} }

  ui.panel(title, width: :fill, height: :fill, border_style: border, () => {
    shown.headline.draw(layout.stacks_headline)
    ui.canvas((edit frame) => {
      if shown.spots.is_empty() { return }
      plot = chart.begin(edit frame, axes else return) else return
      plot.draw_dots(edit frame, shown.spots, wording.reactor_style(shown.reactor))
    })

    shown.footer.draw(layout.stacks_footer)
  })
}

fn current_flow(app: App, reactor: Reactor) -> Text {
  if app.bench.log.times.latest is some(now)
      and app.bench.log.rig.flows_at(reactor, now.moment) is some(flows) {
    "{F64(flows.flow_out).round_to(1).to_fixed(1)} mL/min"
  } else {
    "flow unknown"
  }
}

fn Caption.width(self) -> Int { tui.display_width("{@left} {@right}") }

fn Caption.draw(self, is_stacked: Bool) {
  if is_stacked {
    ui.label(@left, style: @style)
    ui.label(@right, style: @style, align: :right)
  } else {
    ui.row(gap: 1, () => {
      ui.label(@left, style: @style, width: :fill)
      ui.label(@right, style: @style)
    })
  }
}
