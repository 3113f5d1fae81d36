// Starts monitors on the simulated machine, changes their files and reads their screens.
import extra/tui
import server/scenarios { HostProcess, becomes_true, main_host, start_command, write_file }
import ../fixtures { example_setup, log_text, setup_text, short_run }
import ./logs { two_samples }

pub const down = "\x1b[B"

pub fn screen(monitor: HostProcess) -> Text {
  var pane = tui.Pane.new(80, 24, 0)
  _ = pane.push(monitor.terminal_output().bytes)
  pane.frame(0).text()
}

pub fn comes_to_show(monitor: HostProcess, text: Str) -> Bool {
  becomes_true(3s, () => screen(monitor).contains(text))
}

// Whether the screen has these words now, wherever they wrap.
pub fn says(monitor: HostProcess, words: Str) -> Bool {
  screen(monitor).words().list().join(" ").contains(words)
}

pub fn write_short_run() {
  write_file("run/setup.txt", setup_text)
  write_file("run/rig.log", log_text(short_run))
}

pub fn start_monitor() -> HostProcess {
  monitor = start_command("run", has_terminal: true)
  expect comes_to_show(monitor, "Nickel")
  monitor
}

// Starts a monitor with the example's setup, and opens its table of every sample.
pub fn start_example(log: Str = two_samples) -> HostProcess {
  write_file("run/setup.txt", example_setup)
  write_file("run/rig.log", log)
  monitor = start_command("run", has_terminal: true)
  expect comes_to_show(monitor, "Ni/Al2O3")
  monitor.type_text("s")
  monitor
}

pub fn add_to_setup(lines: Str) { write_file("run/setup.txt", "{example_setup}{lines}\n") }

pub fn delete_file(path: Str) {
  main_host().edit_disk(disk => _ = disk.files.swap_remove(path))
}

// Each of the table's rows, as its id and what follows its time.
pub fn listed(monitor: HostProcess) -> List<Text> {
  screen(monitor).lines().filter_map(line => {
    words = line.words().list()
    if words.get(1) != "01-07" or words[0] == "└" { return none }
    "{words[0]}: {words[3..].join(" ")}"
  })
}

pub fn comes_to_list(monitor: HostProcess, rows: List<Text>) -> Bool {
  becomes_true(1500ms, () => listed(monitor) == rows)
}

// Opens the ranking, and waits for it to have just these rows.
pub fn comes_to_rank(monitor: HostProcess, rows: List<Text>) -> Bool {
  monitor.type_text("r")
  becomes_true(1500ms, () => {
    lines = screen(monitor).lines().map(line => line.words().list().join(" "))
    lines.filter(line => line.contains(" 01-07 ")) == rows
  })
}

// Opens the first page, and waits for a tile in its top row to have this name and these captions.
pub fn comes_to_tile(monitor: HostProcess, reactor: Int, name: Str, captions: List<Text>) -> Bool {
  monitor.type_text("b")
  becomes_true(1500ms, () => {
    rows = screen(monitor).lines()
    parts = [rows[3], rows[10]].map(row => {
      (row.split_text("││").get(reactor - 1) else "").replace("│", "").words().list().join(" ")
    })

    rows[2].contains("{reactor} {name} ") and parts[..] == captions
  })
}

pub fn sheet(rows: [Str]) -> Text {
  heading = "sample,drawn,reactor,catalyst,charge,hours,conversion,yield,carbon,status\n"
  heading + rows.map(row => "{row}\n").join("")
}
