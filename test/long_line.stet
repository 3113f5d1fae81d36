// However long a line of the log is, the built program soon opens, and answers keys promptly.
import io
import ./driver
import ./month_log { start }

// It takes a small part of this, which leaves room for a busy machine.
const time_limit = 10s

// `problems` is what the page at p has to say.
fn load(log: Str, problems: Str) {
  io.save("run/rig.log", log, durable: false)
  began = Clock.monotonic()
  var monitor = driver.start()
  for _ in 0..10 {
    monitor.wait_for("1 Ni/Al2O3")
    monitor.press("p")
    monitor.wait_for(problems)
    monitor.press("b")
  }

  taken = Clock.monotonic() - began
  if taken > time_limit { panic("it took {taken} for {log.first_bytes(80)}") }
  monitor.quit()
}

// Eight flows every 10 seconds for a day, which is 69,120 lines.
fn day_of_flows(ending: Str) -> Text {
  List
    .filled_by(69_120, i => "{start + 10s * (i / 8)} flow {i % 8 + 1} in=50 out=32{ending}")
    .join("")
}

fn main() {
  io.make_folders("run")
  io.save("run/setup.txt", driver.example_setup)

  load("# run 5\r{day_of_flows("\r")}# end\r\n", "Line 1: ")
}
