// A monitor runs while its files change, and is compared with a plain account of what it should
// know and say.
import io
import system { FakeDisk }
import tasks
import extra/term_ui as ui
import ./fixtures { log_text, setup_text, short_run }
import ./run_folder { Decision }
import ./setup
import ./spreadsheet
import ./view

with Fs, Disk, FileInfo, FileControl = FakeDisk.new()

type Monitor { feed: Source, app: App, session: ui.Session }

fn Monitor.start() -> Monitor {
  io.make_folders("run")
  io.save("run/setup.txt", setup_text)
  io.save("run/rig.log", log_text(short_run))
  (feed, app) = open_folder("run")
  Monitor { feed, app, session: ui.Session.new((80, 24)) }
}

// Returns the screen's text after these keys.
fn Monitor.press(edit self, keys: Str) -> Text {
  @session.send_keys(keys)
  @session
    .render((edit provider) => with ui.View = edit provider {
      view.show(edit @app)
      @feed.save_export(edit @app)
      @feed.save_decision(edit @app)
    })
    .text()
}

// Returns the screen's text after the next poll.
fn Monitor.wait(edit self) -> Text {
  _ = tasks.sleep(@feed.poll_period())
  @feed.poll(edit @app)
  @press("")
}

// Each changes one part of the setup. Most keep the file's size.
table SetupEdit | from: Str              | to: Str                          | problem: Str? {
  original      | ""                     | ""                               | none
  name          | "Nickel"               | "Copper"                         | none
  flush         | "volume: 60"           | "volume: 900"                    | none
  tolerance     | "tolerance: 5"         | "tolerance: 0"                   | none
  formula       | "flow_out * B"         | "flow_out * A"                   | none
  charge        | "reactor 2: Cobalt #2" | "charge 1: 1970-01-01T01:00:00Z" | none
  break_in      | "reactor 2: Cobalt #2" | "break-in: 1"                    | none
  bad_line      | "volume: 60"           | "volume: 00"                     | "line 3: expected a number of mL above 0"
  lost_formula  | "yield"                | "other"                          | "there's no formula for yield"
}

type Key = overview | catalyst | ranking | samples | problems | help | measure | down

fn Key.text(self) -> Str { ["b", "1", "r", "s", "p", "?", "m", "\x1b[B"][Int(self)] }

type Place = Int where 0 <= it <= short_run.size

type LogEdit =
  | original
  // An editor or a rotation leaves out the lines between these places.
  | cut(Place, Place)
  | comment_out(Place)
  | add_draw(u8)
  | correct_valve

fn LogEdit.applied(self, take lines: List<Text>) -> List<Text> {
  match self {
    :original => return short_run.map(line => Text(line))
    :cut(one, other) => {
      lines.remove_range(min(min(one, other), lines.size), min(max(one, other), lines.size))
    }
    :comment_out(at) => if at < lines.size { lines[at] = "# {log_text([lines[at]]).trim()}" }
    :add_draw(at) => lines.push("{at} sample n{at % 8}")
    :correct_valve => return lines.map(line => line.replace("valve 1", "valve 3"))
  }

  lines
}

// The ids that lines such as "10 sample n1" draw.
fn drawn_by(lines: [Text]) -> Set<Text> {
  Set.of(lines.filter_map(line => if line.words().list() is [_, "sample", id] {
    Text(id)
  } else {
    none
  }))
}

type Step =
  | press(Key)
  | decide(on_next_row: Bool, Decision)
  | edit_setup(SetupEdit)
  | lose_setup
  | garble_setup
  | write_rejections(is_empty: Bool)
  | lose_rejections
  | edit_log(LogEdit)
  | lose_log

type Steps = List<Step> where it.size <= 16

type Model {
  good_setup: Text = setup_text,
  // Why the folder's setup isn't that one.
  setup_problem: Text? = none,
  has_setup: Bool = true,
  lines: List<Text> = short_run.map(line => Text(line)),
  ever_drawn: Set<Text> = Set.of(["n1", "n2", "n3", "n4", "u1", "c1", "c2"]),
  has_log: Bool = true,
  rejected: Set<Text> = Set(),
  has_rejections: Bool = false,
}

fn Model.log(self) -> Text { log_text(@lines.map(line => line[..])) }

// This is all that an unmounted drive leaves behind.
fn Model.is_folder_empty(self) -> Bool { not (@has_setup or @has_log or @has_rejections) }

// Takes the step on the disk or at the keyboard, and in the model.
fn Model.take_step(edit self, edit monitor: Monitor, step: Step) {
  match step {
    :press(key) => _ = monitor.press(key.text())
    :decide(on_next_row, decision) => {
      _ = monitor.press(if on_next_row { "s{Key.down.text()}" } else { "s" })
      if monitor.app.bench.samples.is_empty() { return }
      id = monitor.app.selected else panic("a table with rows has a selection")
      _ = monitor.press(if decision is :reject { "x" } else { "u" })
      if @is_folder_empty() { return }
      if decision is :reject { @rejected.add(id) } else { @rejected.swap_remove(id) }
      @has_rejections = true
    }
    :edit_setup(change) => {
      text = setup_text.replace(change.from, change.to)
      io.save("run/setup.txt", text)
      @setup_problem = change.problem.map(problem => Text(problem))
      @has_setup = true
      if change.problem is none { @good_setup = text }
    }
    :lose_setup => {
      io.remove("run/setup.txt")
      (@setup_problem, @has_setup) = ("no such file", false)
    }
    :garble_setup => {
      io.save("run/setup.txt", [0xff])
      (@setup_problem, @has_setup) = ("UTF-8", true)
    }
    :write_rejections(is_empty) => {
      io.save("run/rejected.txt", if is_empty { "" } else { "n1\nc1\n" })
      @rejected = if is_empty { Set() } else { Set.of(["n1", "c1"]) }
      @has_rejections = true
    }
    :lose_rejections => {
      io.remove("run/rejected.txt")
      @has_rejections = false
    }
    :edit_log(change) => {
      @lines = change.applied(@lines)
      io.save("run/rig.log", @log())
      @ever_drawn.add_all(drawn_by(@lines))
      @has_log = true
    }
    :lose_log => {
      io.remove("run/rig.log")
      @has_log = false
    }
  }
}

fn Model.expect_agrees(self, bench: Bench, shown: Str) {
  var fresh = Bench.new(setup.parse(@good_setup))
  fresh.add_lines(@log())
  fresh.set_rejected(@rejected)
  expect bench.setup == fresh.setup and bench.samples == fresh.samples

  expect shown.contains("last good setup") == (@setup_problem is not none)
  if @setup_problem is some(problem) { expect shown.contains(problem) }
  expect shown.contains("Can't follow the log") == not @has_log
  expect match @ever_drawn.difference(drawn_by(@lines)).size {
    0 => not shown.contains("gone from")
    1 => shown.contains("\n1 sample has gone from the log.")
    count => shown.contains("\n{count} samples have gone from the log.")
  }

  expect io.exists("run/rejected.txt") == @has_rejections
  if @has_rejections {
    expect Set.of(io.read_text("run/rejected.txt").lines().map(id => Text(id))) == @rejected
  }

  expect shown.contains("Can't read the rejections") == @is_folder_empty()
  expect shown.contains("rejected.txt is missing")
    == not (@has_rejections or @rejected.is_empty() or @is_folder_empty())
}

test "whatever happens to the files, the screen goes by them or says that it doesn't" (
  steps: Steps,
) {
  run_as_written()
  var monitor = Monitor.start(), model = Model {}
  for step in steps {
    model.take_step(edit monitor, step)
    before = copy monitor.app
    shown = monitor.wait()
    model.expect_agrees(monitor.app.bench, shown)

    app = monitor.app
    expect app.page == before.page and app.measure == before.measure
    if app.listed().any(row => before.selected == app.bench.samples[row].id) {
      expect app.selected == before.selected
    }
  }
}

test "a bad setup doesn't hide that the log's last line is unfinished" {
  var monitor = Monitor.start()
  io.save("run/setup.txt", "")
  io.save("run/rig.log", log_text(short_run) + "1970")
  shown = monitor.wait()
  expect shown.contains("last good setup") and shown.contains("no newline yet")
}

test "every notice shows on every page, however long the others and the page are" {
  var monitor = Monitor.start()
  _ = monitor.press("sx")

  readings = List.filled_by(each(1, 500), i => "gas{i}=1.5").join(" ")
  id = "z".repeat(each(1, 2000))
  lines = short_run[..4] + ["200 sample {id}", "205 result {id} {readings}", "210 oops"]
  io.save("run/rig.log", log_text(lines) + "1970")
  io.save("run/setup.txt", "x = 1 {"and so on ".repeat(each(1, 500))}")
  io.remove("run/rejected.txt")
  _ = monitor.wait()

  has_log = each(true, false)
  if not has_log { io.remove("run/rig.log") }
  Disk.free_bytes = 0
  _ = monitor.press("x")

  for key in ["b", "1", "8", "r", "s", "p", "?"] {
    shown = monitor.press("{key}e")
    expect shown.contains("last good setup") and shown.contains("line 1: expected + - * or /")
    expect shown.contains(if has_log { "no newline yet" } else { "Can't follow the log" })
    expect shown.contains("rejected.txt is missing")
    expect shown.contains("6 samples have gone from the log.")
    expect shown.contains("1 line of the log can't be used") or key == "p"
    expect shown.contains("Couldn't reject sample z")
    expect shown.contains("Couldn't save the samples")
  }
}

const saved = "Saved 7 samples to samples.csv."

test "e exports on every page, and says so until the next key, whichever that is" {
  var monitor = Monitor.start()
  page = each("b", "1", "8", "r", "s", "p", "?")
  shown = monitor.press("{page}e")
  expect shown.contains(saved) and shown.contains("e export  ? help  q quit")
  expect io.read_text("run/samples.csv") == spreadsheet.text(monitor.app.bench)

  io.remove("run/samples.csv")
  expect monitor.wait().contains(saved) and not io.exists("run/samples.csv")
  expect not monitor.press(each(page, Key.down.text(), "x", "z", "\t")).contains("Saved")
}

test "an export has what the screen knows, and not what the folder has gained since" {
  var monitor = Monitor.start()
  known = spreadsheet.text(monitor.app.bench)
  io.save("run/rig.log", log_text(short_run + ["160 sample c3"]))
  io.save("run/setup.txt", "{setup_text}\nexport: new.csv")
  io.save("run/rejected.txt", "n1\n")
  expect monitor.press("e").contains(saved) and io.read_text("run/samples.csv") == known

  _ = monitor.wait()
  expect monitor.press("e").contains("Saved 8 samples to new.csv.")
}

test "an export that's named after one of the run's own files is refused, and it says why" {
  var monitor = Monitor.start()
  name = each("rig.log", "setup.txt", "rejected.txt")
  io.save("run/setup.txt", "{setup_text}\nexport: {name}")
  _ = monitor.wait()
  expect monitor.press("e").contains("Couldn't save the samples: that could overwrite {name}.")
  expect not monitor.press("b").contains("Couldn't")
}
