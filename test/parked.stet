// A month on one reactor, with a line every second and a sample every 15 s. Whatever that line
// repeats, and whether or not the pipe is ever flushed, the built program soon shows it.
import io
import ./driver
import ./month_log { start }

fn load(first_flow: Int, repeated: Str, expected: Str, last_row: Str? = none) {
  io.save_with("run/rig.log", durable: false, add => {
    add("{start} valve 1\n{start} flow 1 in=50 out={first_flow}\n")
    for second in 300..30 * 24 * 3600 {
      now = start + 1s * second
      add("{now} {repeated}\n")
      if second % 15 == 0 {
        add("{now} sample {second}\n{now} result {second} CO2=4 CH4=16 CO=0\n")
      }
    }
  })

  var monitor = driver.start()
  monitor.wait_for(expected)
  if last_row is some(row) { monitor.check_export(172_780, row) }
  monitor.quit()
}

fn main() {
  io.make_folders("run")
  io.save("run/setup.txt", driver.example_setup)

  load(40, "flow 1 in=0 out=0", " 0/172780")
  load(9, "flow 1 in=50 out=0", "░░░░░ 50%")
  load(0, "valve 1", "░░░░░ 0%")
  load(40, "flow 1 in=50 out=40", "172780/172780")
  load(40, "valve 1", "172780/172780")

  // Nor is it slowed by ten thousand charges, whether or not the pipe is flushed after them.
  charges = List.filled_by(10_000, i => "charge 1: {start + 4m * i} Batch {i + 1}\n")
  io.save("run/setup.txt", "{driver.example_setup}{charges.join("")}")
  load(40, "flow 1 in=50 out=0", "░░░░░ 0%")
  load(
    40,
    "flow 1 in=50 out=40",
    "1 Batch 10000",
    "2591985,2027-01-30T23:59:45.000Z,1,Batch 10000,10000,53.40,80.00,80.00,100.00,counted",
  )
}
