// What's around every page, and the keys that work on all of them.
import extra/term_ui as ui
import extra/tui { Run }
import ./app { App }
import ./bench { Bench }
import ./catalyst_page
import ./overview
import ./rig { reactor_count }
import ./sample_list
import ./wording { alarm, caution, good, muted, strong }

// This runs again after every key or timer, so it changes the state only inside a handler.
pub fn show(edit app: App) {
  header(app.bench)
  match app.page {
    :overview => overview.show(app)
    :catalyst(reactor) => catalyst_page.show(edit app, reactor)
    :all_samples => sample_list.show(edit app, :fill)
  }

  for trouble in [app.file_trouble, app.save_trouble] {
    if trouble is some(message) { ui.text(message, style: alarm) }
  }

  for reactor in 1..=reactor_count {
    if ui.is_pressed(:char(Char('0' + u8(reactor)))) { app.open(:catalyst(reactor)) }
  }

  if ui.is_pressed(:char('s')) { app.open(:all_samples) }
  if ui.is_pressed(:char('b')) or ui.is_pressed(:escape) { app.open(:overview) }
  if ui.is_pressed(:char('m')) { app.switch_measure() }
  if ui.is_pressed(:char('q')) { ui.quit() }
  key_hints(app)
}

fn header(bench: Bench) {
  now = bench.log.latest
    else return ui.label("Catalyst Bench Monitor: nothing is logged yet", style: strong)
  waiting = bench.samples.count(sample => sample.record.analysis is none)
  ui.row(gap: 2, () => {
    ui.styled_text(valve_state(bench, now.moment), wraps: false, width: :fill)
    ui.label("{waiting} awaiting results")
    ui.label("as of {wording.short_time(now)}", style: muted)
  })
}

fn valve_state(bench: Bench, now: Moment) -> List<Run> {
  (position, state) = match bench.log.rig.gas_at(now, bench.setup.flush) {
    :pure(reactor) => ("on {reactor}", Run { text: "flushed", style: good })
    :mixed(reactor, percent) => {
      bar = "█".repeat(percent / 10) + "░".repeat(10 - percent / 10)
      ("on {reactor}", Run { text: "flushing {bar} {percent}%", style: caution })
    }
    :valve_closed => ("off", Run { text: "" })
    :valve_unknown => ("unknown", Run { text: "samples count for nobody", style: alarm })
  }

  [Run { text: "Valve {position}  ", style: strong }, state]
}

fn key_hints(app: App) {
  hints: List<(Str, Str)> = match app.page {
    :overview => [("1-8", "catalyst"), ("s", "samples"), ("m", "conversion/yield")]
    :catalyst(_) => [
      ("↑↓", "select"),
      ("x", "reject"),
      ("u", "restore"),
      ("m", "measure"),
      ("b", "bench"),
    ]
    :all_samples => [("↑↓", "select"), ("x", "reject"), ("u", "restore"), ("b", "bench")]
  }

  var runs = List<Run>()
  for (key, action) in hints + [("q", "quit")] {
    runs.push(Run { text: key, style: strong })
    runs.push(Run { text: " {action}  ", style: muted })
  }

  ui.styled_text(runs, wraps: false)
}
