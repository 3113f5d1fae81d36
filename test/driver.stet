// Runs the built program, PROGRAM, on a terminal of its own, for the scripts in this folder.
import exec
import io
import settings
import tasks
import extra/tui
import ./month_log { half_lives }

pub const example_setup: Str = embed "../example/setup.txt"

const patience = 60s

// `screen` is a terminal emulator, on which the program's output is played.
pub type Monitor { child: exec.Child, screen: tui.Pane }

// Starts it on the folder called run.
pub fn start() -> Monitor {
  program = settings.program("PROGRAM") else panic("PROGRAM isn't set")
  options = exec.Start {
    input: :terminal,
    output: :terminal,
    rows: 24,
    columns: 80,
    input_permit: exec.any_input(),
  }

  :started(child) = exec.start("{program} run", options) else panic("it didn't start")
  Monitor { child, screen: tui.Pane.new(80, 24, 0) }
}

fn Monitor.next_output(self) -> List<u8>? {
  terminal = Exec.stream(@child, :input) else panic("it has no terminal")
  tasks.limit_waits(patience, () => terminal.next())
}

pub fn Monitor.wait_for(edit self, text: Str) {
  while not @screen.frame(0).text().contains(text) {
    output = @next_output() catch _ { none }
    _ = @screen.push(output else panic("it didn't show {text}, but {@screen.frame(0).text()}"))
  }
}

pub fn Monitor.press(self, keys: Str) {
  terminal = Exec.stream(@child, :input) else panic("it has no terminal")
  terminal.add(keys.bytes)
}

// Starts and ends on the first page.
pub fn Monitor.wait_for_month_trends(edit self) {
  for hours in half_lives { @wait_for(" {hours} h│") }
  for reactor in 1..=8 {
    @press("{reactor}")
    @wait_for("conversion -0.0{reactor}00 ± ")
  }

  @press("b")
}

// Exports the samples, and checks how many there are and the last one's row.
pub fn Monitor.check_export(edit self, count: Int, last_row: Str) {
  @press("e")
  @wait_for("Saved {count.with_commas()} samples to samples.csv.")
  saved = io.read_text("run/samples.csv")
  rows = saved.lines()[1..]
  if rows.size != count or rows.last() != last_row {
    panic("it saved {rows.size} rows, ending in {rows.last() else "the heading"}")
  }
}

pub fn Monitor.quit(self) {
  @press("q")

  // Read to the end, since it can't end while the terminal's buffer is full.
  while @next_output() is not none {}
  if not exec.wait_for_end(@child) is :exited(0) { panic("it didn't end cleanly") }
}
