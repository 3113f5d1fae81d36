// Follows the example run with the built program, rejects a sample and starts again.
import io
import ./driver

const example_log: Str = embed "../example/rig.log"

fn main() {
  io.make_folders("run")
  io.save("run/setup.txt", driver.example_setup)
  io.save("run/rig.log", example_log)

  var first = driver.start()
  first.wait_for("1 in analyzer")
  io.append_lines("run/rig.log", "2027-01-07T12:25:00+01:00 result 9 CO2=4.66 CH4=23.2 CO=0.3\n")
  first.wait_for("0 in analyzer")
  first.press("s")
  first.wait_for("! carbon miss")
  first.wait_for("~ not flushed")
  first.press("x")
  first.wait_for("Sample 9. Rejected.")
  first.quit()

  var second = driver.start()
  second.wait_for("3/4")
  second.press("2")
  second.wait_for("Sample 9. Rejected.")
  second.quit()
}
