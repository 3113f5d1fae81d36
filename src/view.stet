// What's around every page, and the keys that work on all of them.
import extra/term_ui as ui
import extra/tui { Run }
import ./app { App, ExportReport }
import ./bench { Bench }
import ./catalyst_page
import ./log { Problem }
import ./overview
import ./ranking_page
import ./rig { reactor_count }
import ./sample_list
import ./wording { alarm, caution, good, muted, strong }

const help_text = """
  b, Esc  the bench: all eight catalysts, graphed on the same axes
  1 to 8  one reactor's half-life and rates, and all of its charges' samples
  r       the ranking: every charge, by its half-life
  s       every sample, including those that count for nobody
  p       lines of the log that can't be used
  m       switch between conversion and yield
  x, u    reject the selected sample, or restore it
  e       export: save every sample to samples.csv, for a spreadsheet

  ● counted      shapes its catalyst's trend, as no other sample does
  ○ break-in     it would count, but was drawn too soon after its charge began
  ! carbon miss  its carbon balance is outside the tolerance
  × rejected     a chemist has left it out
  ? no figures   a formula has no answer for it, or its result can't be read
  · in analyzer  its result hasn't come yet
  ~ not flushed  it was drawn too soon after the valve turned, or a charge
  - no reactor   the log doesn't show whose gas it was
  ↑ ↓            on a graph, a sample that's left out and is off the scale

  A tile has the current charge's latest good result and half-life, the flow
  out, and good samples out of those analyzed. ▶ marks the valve.

  An export has the samples at s, oldest first, with each one's charge and how
  many hours that had run. It's saved in the run's folder, and replaces any
  file of its name without asking, except the log, the setup or the rejections.
  The demo saves nothing. For another name, with no /, add one line like this
  to setup.txt:
      export: week 2.csv

  A charge is one filling of a reactor. The first begins at its first flow line.
  When you refill or regenerate one, add a line like this to setup.txt:
      charge 3: 2027-01-09T14:00:00Z Ni/ZrO2
  With no name, it keeps the last one. It begins once the log reaches its time,
  and ┊ marks that on the reactor's graph. No trend mixes two charges.
  To leave out the first hours of every charge, add a line like this:
      break-in: 1.5

  A half-life is how long a charge takes to lose half its conversion or yield.
  It's fitted to the counted samples whose value is at least 2%.
  29.4 h (24.9 to 36.0)  the estimate, and its range of two standard errors
  over 9.5 h             the range's low end: it may not be declining at all
  under 5.0 h            from at least 4%, it fell below half in that time and
                         stayed there, but the fit gave no decline or a low
                         end of more than twice that. It ranks by this time
  no decline             it's steady or rising, or lasts over 100,000 hours
  too few                it takes five samples, from at least two moments
  The ranking has no decline first, and then goes by the range's low end.
  """

// This runs again after every key or timer, so it changes the state only inside a handler.
pub fn show(edit app: App) {
  claim before catalyst_page.show(_, reactor) { (old app).page == :catalyst(reactor) }

  // No key changes what's known of the run. A decision has to be saved first.
  claim identical(app.bench, (old app).bench)

  // This sees even the keys that a page takes for itself.
  ui.intercept_keys(event => {
    if event is :key(_, _) { app.export_report = none }
    false
  })

  header(app.bench)
  match app.page {
    :overview => overview.show(app)
    :catalyst(reactor) => catalyst_page.show(edit app, reactor)
    :ranking => ranking_page.show(app)
    :all_samples => sample_list.show(edit app, :fill)
    :problems => problem_list(app.bench.log.problems)
    :help => ui.scroll("help", () => ui.text(help_text))
  }

  problem_count = app.bench.log.problems.size
  if problem_count > 0 and app.page is not :problems {
    lines = problem_count.with_noun("line", "lines")
    ui.label("{lines} of the log can't be used. Press p to see why.", style: caution)
  }

  if not app.bench.gone.is_empty() {
    gone = app.bench.gone.size.with_noun("sample has", "samples have")
    ui.label("{gone} gone from the log.", style: alarm)
  }

  for message in app.file_troubles { ui.text(message, style: alarm) }
  if app.save_trouble is some(message) { ui.text(message, style: alarm) }
  if app.export_report is some(report) { export_notice(report) }

  for reactor in 1..=reactor_count {
    if ui.is_pressed(:char(Char('0' + u8(reactor)))) { app.open(:catalyst(reactor)) }
  }

  if ui.is_pressed(:char('r')) { app.open(:ranking) }
  if ui.is_pressed(:char('s')) { app.open(:all_samples) }
  if ui.is_pressed(:char('p')) { app.open(:problems) }
  if ui.is_pressed(:char('?')) { app.open(:help) }
  if ui.is_pressed(:char('b')) or ui.is_pressed(:escape) { app.open(:overview) }
  if ui.is_pressed(:char('m')) { app.switch_measure() }
  if ui.is_pressed(:char('e')) { app.wants_export = true }
  if ui.is_pressed(:char('q')) { ui.quit() }
  key_hints(app)
}

fn header(bench: Bench) {
  now = bench.log.times.latest
    else return ui.label("Catalyst Bench Monitor: nothing is logged yet", style: strong)
  waiting = bench.samples.count(sample => not sample.is_analyzed)
  ui.row(gap: 2, () => {
    ui.styled_text(valve_state(bench, now.moment), wraps: false, width: :fill)
    ui.label("{waiting} in analyzer")
    ui.label("as of {wording.full_time(now)}", style: muted)
  })
}

fn valve_state(bench: Bench, now: Moment) -> List<Run> {
  (position, state) = match bench.log.rig.gas_at(now, bench.setup.flush, bench.setup.schedules) {
    :pure(reactor) => ("on {reactor}", Run { text: "flushed", style: good })
    :mixed(reactor, percent) => {
      bar = "█".repeat(percent / 10) + "░".repeat(10 - percent / 10)
      ("on {reactor}", Run { text: "flushing {bar} {percent}%", style: caution })
    }
    :valve_closed => ("off", Run { text: "" })
    :valve_unknown => ("unknown", Run { text: "no sample counts", style: alarm })
  }

  [Run { text: "Valve {position}  ", style: strong }, state]
}

fn export_notice(report: ExportReport) {
  match report {
    :saved(count, name) => ui.text("Saved {count.with_noun("sample")} to {name}.", style: good)
    :not_saved(reason) => ui.text("Couldn't save the samples: {reason}", style: alarm)
  }
}

fn problem_list(problems: [Problem]) {
  if problems.is_empty() {
    return ui.column(
      height: :fill,
      () => ui.label("Every line of the log can be used.", style: good),
    )
  }

  ui.label("Correct a line in rig.log, and every sample is assessed again.", style: muted)
  ui.scroll_list("problems", problems.size, i => {
    problem = problems[i]
    ui.label("Line {problem.line_number}: {problem.reason}", style: caution)
    ui.label("  {problem.line}")
  })
}

fn key_hints(app: App) {
  hints: List<(Str, Str)> = match app.page {
    :overview => [
      ("1-8", "catalyst"),
      ("r", "ranking"),
      ("s", "samples"),
      ("m", "conversion/yield"),
    ]
    :catalyst(_) => [
      ("↑↓", "select"),
      ("x", "reject"),
      ("u", "restore"),
      ("m", "measure"),
      ("b", "bench"),
    ]
    :ranking => [("↑↓", "scroll"), ("m", "conversion/yield"), ("1-8", "catalyst"), ("b", "bench")]
    :all_samples => [("↑↓", "select"), ("x", "reject"), ("u", "restore"), ("b", "bench")]
    :problems | :help => [("↑↓", "scroll"), ("b", "bench")]
  }

  var runs = List<Run>()
  for (key, action) in hints + [("e", "export"), ("?", "help"), ("q", "quit")] {
    runs.push(Run { text: key, style: strong })
    runs.push(Run { text: " {action}  ", style: muted })
  }

  ui.styled_text(runs, wraps: false)
}
