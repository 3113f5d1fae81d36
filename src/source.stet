// Where the bench's news comes from, and where the user's decisions and exports go.
import io
import ./app { App }
import ./bench { Bench }
import ./demo { DemoRig, demo_setup }
import ./run_folder { NameInUse, RunFolder }
import ./setup { BadSetup }

pub type Source = folder(RunFolder) | demo(DemoRig)

// So that there are trends to look at from the start.
const demo_head_start_minutes = 16 * 60

// The rig may not have begun its log yet, but without the rejections every trend could be wrong.
pub fn open_folder(path: Path) -> (Source, App) {
  var folder = RunFolder.new(path)
  var app = App { bench: Bench.new(folder.read_setup()) }
  folder.follow_rejections(edit app.bench)
  poll_folder(edit folder, edit app)
  (:folder(folder), app)
}

pub fn open_demo() -> (Source, App) {
  var simulated = DemoRig.new(), bench = Bench.new(demo_setup())
  bench.add_lines(simulated.run(demo_head_start_minutes))
  (:demo(simulated), App { bench })
}

pub fn Source.poll_period(self) -> Duration {
  match self {
    :folder(_) => 1s
    :demo(_) => 400ms
  }
}

pub fn Source.poll(edit self, edit app: App) {
  match edit self {
    :folder(folder) => poll_folder(edit folder, edit app)
    :demo(simulated) => app.bench.add_lines(simulated.run(1))
  }
}

// A file that can't be read may come back, so the screen keeps what it has, and says so.
fn poll_folder(edit folder: RunFolder, edit app: App) {
  app.file_troubles.clear()
  folder.follow_setup(edit app.bench) catch e {
    // The reason is a message of its own, since a crowded screen may give each just one row.
    app.file_troubles.push("setup.txt can't be used, so the last good setup is in use:")
    app.file_troubles.push(match e {
      io.Error(error) => error.unquoted()
      BadSetup(bad) => bad.reason
    })
  }

  {
    folder.follow_log(edit app.bench)
    if folder.has_unfinished_line {
      app.file_troubles.push("The log's last line has no newline yet, so it isn't used.")
    }
  } catch e {
    app.file_troubles.push("Can't follow the log: {e.unquoted()}")
  }

  {
    has_file = folder.follow_rejections(edit app.bench)
    if not has_file and not app.bench.rejected.is_empty() {
      app.file_troubles.push(
        "rejected.txt is missing. Its rejections are kept, and x or u saves them again."
      )
    }
  } catch e {
    app.file_troubles.push("Can't read the rejections: {e.unquoted()}")
  }
}

// Carries out what the user has just decided, if anything.
pub fn Source.save_decision(edit self, edit app: App) {
  (id, decision) = app.decided.take() else return
  match edit self {
    :folder(folder) => {
      app.save_trouble = none
      folder.save_decision(edit app.bench, id, decision) catch e {
        app.save_trouble = "Couldn't {decision} sample {id}: {e.unquoted()}"
      }

      // A save may have ended a trouble with the files, or failed because of a new one.
      poll_folder(edit folder, edit app)
    }
    :demo(_) => app.bench.set_rejected(decision.applied(app.bench.rejected, id))
  }
}

// Saves the samples if the user has just asked to. The folder isn't read again first, so that the
// file agrees with the screen.
pub fn Source.save_export(self, edit app: App) {
  // Nothing is saved unasked, and what's saved is the bench that's on the screen.
  claim before RunFolder.save_export(_, saved) {
    (old app).wants_export and identical(saved, (old app).bench)
  }

  // It reports a save only if there was one.
  claim if (old app).wants_export and app.export_report is some(:saved(_, _)) {
    RunFolder.save_export returned _
  }

  if not replace(edit app.wants_export, false) { return }
  :folder(folder) = self else {
    app.export_report = :not_saved("the demo saves nothing.")
    return
  }

  app.export_report = {
    folder.save_export(app.bench)
    :saved(app.bench.samples.size, app.bench.setup.export_name)
  } catch e {
    :not_saved(match e {
      io.Error(error) => error.unquoted()
      NameInUse(used) => "that could overwrite {used.own_name}. Give the export another name."
    })
  }
}
