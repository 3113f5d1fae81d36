// Follows a month's run with the built program: eight flows every 10 s and a sample every five
// minutes, which is 2 million lines. Reactor n loses n points of conversion every 100 hours.
import io
import ./driver

const start = Moment.from_seconds(1_798_761_600)  // 2027-01-01T00:00:00Z
const visit_count = 30 * 24 * 12

fn result(visit: Int) -> Text {
  conversion = 95.0 - F64(visit % 8 + 1) * F64(visit) / 12.0 / 100.0
  "result {visit} CO2={(100.0 - conversion) / 5.0} CH4={conversion / 5.0} CO=0"
}

// Each result comes during the next reactor's visit.
fn visit_lines(visit: Int) -> Text {
  began = start + 5m * visit
  var lines = "{began} valve {visit % 8 + 1}\n"
  for tick in 0..30 {
    now = "{began + 10s * tick}"
    for reactor in 1..=8 { lines.add("{now} flow {reactor} in=50 out=40\n") }
    if tick == 20 and visit > 0 { lines.add("{now} {result(visit - 1)}\n") }
    if tick == 24 { lines.add("{now} sample {visit}\n") }
  }

  lines
}

fn main() {
  io.make_folders("run")
  io.save("run/setup.txt", driver.example_setup)
  io.save_with(
    "run/rig.log",
    durable: false,
    add => for visit in 0..visit_count { add(visit_lines(visit)) },
  )

  var monitor = driver.start()
  for reactor in 1..=8 { monitor.wait_for("-0.0{reactor}00/h") }
  monitor.wait_for("1079/1079")

  // The rig sends its first week again, and then the last result.
  io.append_lines("run/rig.log", List.filled_by(7 * 24 * 12, visit => visit_lines(visit)).join(""))
  io.append_lines("run/rig.log", "{start + 5m * visit_count} {result(visit_count - 1)}\n")
  monitor.wait_for("0 in analyzer")
  monitor.press("8x")
  monitor.wait_for("Sample {visit_count - 1}. Rejected.")
  monitor.press("b")
  monitor.wait_for("1079/1080")
  monitor.quit()
}
