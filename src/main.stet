// benchmon FOLDER
// benchmon --demo
//
// Follows a run of catalyst tests on the terminal, until the user quits.
import cli
import io
import screen_io { ScreenIo }
import system
import terminal
import extra/term_ui as ui
import ./app { App }
import ./catalyst_page
import ./half_life
import ./overview
import ./ranking
import ./ranking_page
import ./run_folder { RunFolder }
import ./setup
import ./source { Source }
import ./trend
import ./view
import ./wording

// Assigns a shared analyzer's results to eight reactors, and graphs each catalyst's decline.
// FOLDER has the run's setup.txt and rig.log.
data Options {
  folder: cli.File?,
  demo: Bool,  // follow a simulated rig, and save nothing
} where demo == (folder is none), "give either a FOLDER or --demo"

Options is cli.Cli { folder as "FOLDER" }

// Saving a decision or an export is the only way in which the monitor changes a file.
claim never uses files except [files.read, RunFolder.save_decision, RunFolder.save_export]
claim never uses RunFolder.save_export except [Source.save_export]

// A rate or a half-life reaches the screen only through these, which claim what it's fitted to.
claim never uses trend.fit except [catalyst_page.show]
claim never uses wording.rate except [catalyst_page.summary]

claim never uses half_life.fit except [
  overview.tile,
  ranking.standing,
  catalyst_page.charge_summary,
  catalyst_page.draw_graph,
]

claim never uses wording.half_life_text except [
  overview.tile,
  ranking_page.cells,
  catalyst_page.charge_summary,
]

// How long the program has to finish after a signal such as SIGTERM.
const time_to_stop = 5s

// The state isn't copied for each event, since a long run's is large. A panic loses nothing, as
// every decision is saved when it's made.
fn run_on_screen(edit feed: Source, edit app: App) -> ui.Ending {
  (ending, received) = terminal.full_screen(time_to_stop, screen => with ScreenIo = screen.io() {
    ui.run_without_undo((edit provider) => with ui.View = edit provider {
      if ui.every("poll", feed.poll_period()) { feed.poll(edit app) }
      view.show(edit app)
      feed.save_export(edit app)
      feed.save_decision(edit app)
    })
  })

  // If a signal stopped the program, it exits by that signal once main has returned.
  if received is some(signal) { Signals.exit_with_signal(signal) }
  ending
}

fn open_source(options: Options) -> (Source, App) {
  if options.folder is some(folder) {
    source.open_folder(folder.path())
  } else {
    source.open_demo()
  }
}

fn main() -> u8 {
  options = cli.read<Options>("benchmon") catch e { return cli.report(e) }
  var (feed, app) = open_source(options) catch e {
    return match e {
      io.Error(reason) => io.report(1, "benchmon: {reason}")
      setup.BadSetup(bad) => io.report(1, "benchmon: setup.txt: {system.unquoted_line(bad.reason)}")
    }
  }

  ending = run_on_screen(edit feed, edit app) catch e {
    return io.report(1, "benchmon: can't use the terminal: {e}")
  }

  match ending {
    :quit => 0
    :interrupted => 130  // as a shell reports Ctrl-C
  }
}
