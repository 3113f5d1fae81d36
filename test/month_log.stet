// A month's run: eight flows every 10 s and a sample every five minutes, which is 2 million lines.
// Reactor n loses n points of conversion every 100 hours.

pub const start = Moment.from_seconds(1_798_761_600)  // 2027-01-01T00:00:00Z
pub const visit_count = 30 * 24 * 12

// Worked out separately, by README.md's rule for half-lives, for a log that lacks the last result.
pub const half_lives = ["6336.3", "3044.5", "1947.7", "1399.9", "1071.7", "853.5", "698.5", "583.4"]

pub fn result(visit: Int) -> Text {
  conversion = 95.0 - F64(visit % 8 + 1) * F64(visit) / 12.0 / 100.0
  "result {visit} CO2={(100.0 - conversion) / 5.0} CH4={conversion / 5.0} CO=0"
}

// Each result comes during the next reactor's visit.
pub fn visit_lines(visit: Int) -> Text {
  began = start + 5m * visit
  var lines = "{began} valve {visit % 8 + 1}\n"
  for tick in 0..30 {
    now = "{began + 10s * tick}"
    for reactor in 1..=8 { lines.add("{now} flow {reactor} in=50 out=40\n") }
    if tick == 20 and visit > 0 { lines.add("{now} {result(visit - 1)}\n") }
    if tick == 24 { lines.add("{now} sample {visit}\n") }
  }

  lines
}
