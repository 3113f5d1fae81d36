// benchmon FOLDER
//
// Follows a run of catalyst tests on the terminal, until the user quits.
import cli
import io
import screen_io { ScreenIo }
import system
import terminal
import extra/term_ui as ui
import ./app { App }
import ./bench { Bench }
import ./run_folder { RunFolder }
import ./setup
import ./view

// Assigns a shared analyzer's results to eight reactors, and graphs each catalyst's decline.
// FOLDER has the run's setup.txt and rig.log.
data Options { folder: cli.File }

Options is cli.Cli { folder as "FOLDER" }

// How long the program has to finish after a signal such as SIGTERM.
const time_to_stop = 5s
const poll_period = 1s

// A file that can't be read may come back, so the screen keeps what it has, and says so.
fn poll(edit folder: RunFolder, edit app: App) {
  app.file_trouble = none
  folder.follow_log(edit app.bench) catch e {
    app.file_trouble = "Can't follow the log: {e.unquoted()}"
  }

  folder.follow_rejections(edit app.bench) catch e {
    app.file_trouble = "Can't read the rejections: {e.unquoted()}"
  }

  if app.file_trouble is none and folder.has_unfinished_line {
    app.file_trouble = "The log's last line has no newline yet, so it isn't used."
  }
}

// The screen learns of a decision only by reading it back, so it never shows one that isn't saved.
fn save_decision(edit folder: RunFolder, edit app: App) {
  (id, decision) = app.decided.take() else return
  app.save_trouble = none
  folder.save_decision(id, decision) catch e {
    app.save_trouble = "Couldn't {decision} sample {id}: {e.unquoted()}"
  }

  poll(edit folder, edit app)
}

// The state isn't copied for each event, since a long run's is large. A panic loses nothing, as
// every decision is saved when it's made.
fn run_on_screen(edit folder: RunFolder, edit app: App) -> ui.Ending {
  (ending, received) = terminal.full_screen(time_to_stop, screen => with ScreenIo = screen.io() {
    ui.run_without_undo((edit provider) => with ui.View = edit provider {
      if ui.every("poll", poll_period) { poll(edit folder, edit app) }
      view.show(edit app)
      save_decision(edit folder, edit app)
    })
  })

  // If a signal stopped the program, it exits by that signal once main has returned.
  if received is some(signal) { Signals.exit_with_signal(signal) }
  ending
}

// The rig may not have begun its log yet, but without the rejections every trend could be wrong.
fn open_run(edit folder: RunFolder) -> App {
  var app = App { bench: Bench.new(folder.read_setup()) }
  folder.follow_rejections(edit app.bench)
  poll(edit folder, edit app)
  app
}

fn main() -> u8 {
  options = cli.read<Options>("benchmon") catch e { return cli.report(e) }
  var folder = RunFolder.new(options.folder.path())
  var app = open_run(edit folder) catch e {
    return match e {
      io.Error(reason) => io.report(1, "benchmon: {reason}")
      setup.BadSetup(bad) => io.report(1, "benchmon: setup.txt: {system.unquoted_line(bad.reason)}")
    }
  }

  ending = run_on_screen(edit folder, edit app) catch e {
    return io.report(1, "benchmon: can't use the terminal: {e}")
  }

  match ending {
    :quit => 0
    :interrupted => 130  // as a shell reports Ctrl-C
  }
}
