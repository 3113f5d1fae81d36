// A Session runs the view with no terminal.
import extra/tui { Frame }
import ./fixtures { log_text, short_run, simple_setup }

type Screen { app: App, session: ui.Session }

fn Screen.new(lines: [Str], size: (Int, Int) = (80, 24)) -> Screen {
  var bench = Bench.new(simple_setup())
  bench.add_lines(log_text(lines))
  Screen { app: App { bench }, session: ui.Session.new(size) }
}

fn Screen.frame_after(edit self, keys: Str) -> Frame {
  @session.send_keys(keys)
  @session.render((edit provider) => with ui.View = edit provider { show(edit @app) })
}

// Returns the screen's text after these keys, with each run of spaces as one.
fn Screen.press(edit self, keys: Str) -> Text {
  @frame_after(keys).text().lines().map(line => line.words().list().join(" ")).join("\n")
}

fn screen_after(lines: [Str], keys: Str) -> Text {
  var screen = Screen(lines)
  screen.press(keys)
}

test "each tile has its catalyst's latest result, rate of decline, flow and good samples" {
  shown = screen_after(short_run, "")
  expect shown.contains("1 Nickel")
    and shown.contains("▶ 2 Cobalt #2")
    and shown.contains("8 unnamed")
  expect shown.contains("│76.00% -2.00/h││39.39% no trend││no good result │")
  expect shown.contains("│60.0 mL/min 3/4││60.0 mL/min 1/1││flow unknown 0/0│")
}

test "m switches between conversion and yield" {
  expect screen_after(short_run, "m").contains("39.00% no trend")
  expect screen_after(short_run, "mm").contains("39.39% no trend")
}

test "the header follows the valve and the flush" {
  expect screen_after([], "").contains("nothing is logged yet")
  expect screen_after(short_run, "")
    .starts_with("Valve on 2 flushed 1 awaiting results as of 01-01 02:30:00\n")
  expect screen_after(["0 flow 3 in=9 out=9", "0 valve 3", "3 sample a"], "")
    .starts_with("Valve on 3 flushing ████░░░░░░ 45%")
  expect screen_after(["0 valve off"], "").starts_with("Valve off")
  expect screen_after(["0 valve 1", "1 valve"], "").starts_with("Valve unknown")
}
