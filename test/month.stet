// Follows a month's run with the built program.
import io
import ./driver
import ./month_log { result, start, visit_count, visit_lines }

fn main() {
  io.make_folders("run")
  io.save("run/setup.txt", driver.example_setup)
  io.save_with(
    "run/rig.log",
    durable: false,
    add => for visit in 0..visit_count { add(visit_lines(visit)) },
  )

  var monitor = driver.start()
  monitor.wait_for_month_trends()
  monitor.wait_for("1079/1079")
  monitor.wait_for("40.0 mL/min")

  // The rig sends its first week again, and then the last result.
  io.append_lines("run/rig.log", List.filled_by(7 * 24 * 12, visit => visit_lines(visit)).join(""))
  io.append_lines("run/rig.log", "{start + 5m * visit_count} {result(visit_count - 1)}\n")
  monitor.wait_for("0 in analyzer")
  monitor.press("8x")
  monitor.wait_for("Sample {visit_count - 1}. Rejected.")
  monitor.press("b")
  monitor.wait_for("1079/1080")

  // No visit is long enough for this flush volume, which is then mistyped and put back.
  io.save("run/setup.txt", driver.example_setup.replace("volume: 90", "volume: 900"))
  monitor.wait_for(" 0/0")
  io.save("run/setup.txt", driver.example_setup.replace("volume: 90", "volume: 0"))
  monitor.wait_for("line 13: expected a number")
  io.save("run/setup.txt", driver.example_setup)
  monitor.wait_for("1079/1080")

  // Every reactor is charged every day. Reactor 1's first day loses the least.
  days =
    List.filled_by(8 * 30, i => "charge {i % 8 + 1}: {start + 24h * (i / 8)} Day {i / 8 + 1}\n")
  io.save("run/setup.txt", "{driver.example_setup}break-in: 1\n{days.join("")}")
  monitor.wait_for("8 Day 30")
  monitor.press("r")
  monitor.wait_for("1    1 Day 1    01-01 00:00     34  94.77  6576.3 h (6575.1 to 6577.5) ended")
  monitor.press("8")
  monitor.wait_for("Charge #30, from 01-30 00:00:00")
  monitor.check_export(
    8640,
    "8639,2027-01-30T23:59:00.000Z,8,Day 30,30,23.98,37.41,37.41,100.00,rejected",
  )
  monitor.press("b")
  io.save("run/setup.txt", driver.example_setup)
  monitor.wait_for("1079/1080")

  // The rejections are deleted, and the log is rotated and then put back.
  io.remove("run/rejected.txt")
  io.rename("run/rig.log", "run/rig.log.1")
  io.save("run/rig.log", visit_lines(visit_count))
  monitor.wait_for("8,640 samples have gone from the log.")
  monitor.wait_for("rejected.txt is missing")
  io.rename("run/rig.log.1", "run/rig.log")
  monitor.wait_for("1079/1080")
  monitor.wait_for("1 sample has gone from the log.")
  monitor.quit()
}
