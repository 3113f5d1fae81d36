// A month on one reactor, with the valve's position logged every second and a sample every 15 s.
import io
import ./driver
import ./month_log { start }

fn main() {
  io.make_folders("run")
  io.save("run/setup.txt", driver.example_setup)
  io.save_with("run/rig.log", durable: false, add => {
    add("{start} flow 1 in=50 out=40\n")
    for second in 0..30 * 24 * 3600 {
      now = start + 1s * second
      add("{now} valve 1\n")
      if second % 15 == 0 {
        add("{now} sample {second}\n{now} result {second} CO2=4 CH4=16 CO=0\n")
      }
    }
  })

  // The flush takes 135 s, which is nine samples.
  var monitor = driver.start()
  monitor.wait_for("172791/172791")
  monitor.quit()
}
