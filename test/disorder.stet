// However a month's lines are ordered, the built program soon shows the same trends.
import io
import random
import ./driver
import ./month_log { visit_count, visit_lines }

fn load(lines: [Str]) {
  io.save_with("run/rig.log", durable: false, add => for line in lines { add("{line}\n") })

  var monitor = driver.start()
  monitor.wait_for_month_trends()
  monitor.wait_for("1079/1079")
  monitor.quit()
}

fn main() {
  io.make_folders("run")
  io.save("run/setup.txt", driver.example_setup)
  month = List.filled_by(visit_count, visit => visit_lines(visit)).join("")
  var lines = month.lines(), rng = random.new(1)

  load(lines + lines)
  lines.reverse()
  load(lines)
  rng.shuffle(edit lines)
  load(lines)
}
