// These tests run the real main on a simulated machine. Waiting takes no time there.
import extra/tui
import server/scenarios { HostProcess, becomes_true, run_command, start_command, write_file }
import ./fixtures { log_text, setup_text, short_run }

fn screen(monitor: HostProcess) -> Text {
  var pane = tui.Pane.new(80, 24, 0)
  _ = pane.push(monitor.terminal_output().bytes)
  pane.frame(0).text()
}

fn comes_to_show(monitor: HostProcess, text: Str) -> Bool {
  becomes_true(3s, () => screen(monitor).contains(text))
}

fn write_short_run() {
  write_file("run/setup.txt", setup_text)
  write_file("run/rig.log", log_text(short_run))
}

fn start_monitor() -> HostProcess {
  monitor = start_command("run", has_terminal: true)
  expect comes_to_show(monitor, "Nickel")
  monitor
}

test "it waits for the log, follows it and quits at q" with scenarios {
  scenarios.run(main, autostart: false, () => {
    write_file("run/setup.txt", setup_text)
    monitor = start_monitor()
    expect comes_to_show(monitor, "Can't follow the log")

    write_file("run/rig.log", log_text(short_run) + "1970-01-01T02:35:00Z result c2 A=62 B=3")
    expect comes_to_show(monitor, "no newline yet") and comes_to_show(monitor, "39.39%")

    write_file("run/rig.log", log_text(short_run) + "1970-01-01T02:35:00Z result c2 A=62 B=38\n")
    expect comes_to_show(monitor, "38.00%") and not screen(monitor).contains("newline")

    monitor.type_text("q")
    expect monitor.wait_for_exit(1s) == 0
  })
}

test "Ctrl-C isn't a success" with scenarios {
  scenarios.run(main, autostart: false, () => {
    write_short_run()
    monitor = start_monitor()
    monitor.type_text("\x03")
    expect monitor.wait_for_exit(1s) == 130
  })
}

fn is_refused(arguments: Str, message: Str) -> Bool {
  ended = run_command(arguments)
  ended.exit_code == 1 and ended.stderr.contains(message)
}

test "it says why it can't start" with scenarios {
  scenarios.run(main, autostart: false, () => {
    expect is_refused("run", "setup.txt")

    write_file("run/setup.txt", "\nyield = B")
    expect is_refused("run", "setup.txt: line 2: B isn't a reading, a flow or an earlier formula")

    write_short_run()
    expect is_refused("run", "can't use the terminal")

    write_file("run/rejected.txt", [0xff])
    expect is_refused("run", "rejected.txt")
  })
}

test "the terminal is put back after SIGTERM" with scenarios {
  scenarios.run(main, autostart: false, () => {
    write_short_run()
    monitor = start_monitor()
    monitor.signal(:term)
    expect monitor.wait_for_exit(6s) == 143

    // This leaves the alternate screen.
    expect monitor.terminal_output().contains("\x1b[?1049l")
  })
}
