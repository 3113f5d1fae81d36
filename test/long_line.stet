// However long a line of the log is, the built program soon opens, and answers keys promptly.
import io
import ./driver
import ./month_log { start }

// It takes a small part of this, which leaves room for a busy machine.
const time_limit = 10s

// `problems` is what the page at p has to say.
fn load(log: Str, problems: Str) {
  io.save("run/rig.log", log, durable: false)
  began = Clock.monotonic()
  var monitor = driver.start()
  for _ in 0..10 {
    monitor.wait_for("1 Ni/Al2O3")
    monitor.press("p")
    monitor.wait_for(problems)
    monitor.press("b")
  }

  taken = Clock.monotonic() - began
  if taken > time_limit { panic("it took {taken} for {log.first_bytes(80)}") }
  monitor.quit()
}

// Eight flows every 10 seconds for a day, which is 69,120 lines.
fn day_of_flows(ending: Str) -> Text {
  List
    .filled_by(69_120, i => "{start + 10s * (i / 8)} flow {i % 8 + 1} in=50 out=32{ending}")
    .join("")
}

fn main() {
  io.make_folders("run")
  io.save("run/setup.txt", driver.example_setup)

  load("# run 5\r{day_of_flows("\r")}# end\r\n", "Line 1: ")

  all_usable = "Every line of the log can be used."
  for ending in ["\r", " ", "", "=", "\r# "] {
    load("{day_of_flows(ending)}end\n", "Line 1: ")
    load(
      "# run 5 {day_of_flows(ending)}end\n",
      if ending == "\r" { "Line 1: " } else { all_usable },
    )
  }

  for piece in [
    "{start}",
    "at={start} ",
    "{start} result a A=1 ",
    "{start} sample a ",
    "2027",
    "\0",
  ] {
    repeated = piece.repeat(3_000_000 / piece.size)
    load("{start} result a {repeated} x\n", "Line 1: ")
    load("# note {repeated} x y\n", all_usable)
  }

  // A rotation that copies and truncates can leave a month's worth of zero bytes.
  load("{"\0".repeat(90_000_000)}\n", "Line 1: ")

  readings = List.filled_by(200_000, i => "gas{i}=1")
  load(
    "{start} result a {readings.join(" ")}\n{start} result a {readings.reversed().join(" ")}\n",
    all_usable,
  )
}
