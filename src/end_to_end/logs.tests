// Logs for the example's setup, and what the screen makes of them.

// Sample b counts for reactor 1.
pub const one_sample = """
  2027-01-07T09:00:00Z flow 1 in=50 out=32
  2027-01-07T09:00:00Z valve 1
  2027-01-07T09:30:00Z sample b
  2027-01-07T09:37:00Z result b CO2=5 CH4=20 CO=0

  """

pub const b_counted = "b: 1 80.00 80.00 100.00 ● counted"

// With the example's setup, both samples count for reactor 1, and their carbon is 99.68%.
pub const two_samples = """
  2027-01-07T09:00:00Z flow 1 in=50 out=30.8
  2027-01-07T09:00:00Z flow 2 in=50 out=30.8
  2027-01-07T09:00:00Z valve 1
  2027-01-07T09:08:00Z sample 1
  2027-01-07T09:15:00Z result 1 CO2=6.49 CH4=18.70 CO=0.70
  2027-01-07T09:18:00Z sample 2
  2027-01-07T09:25:00Z result 2 CO2=6.49 CH4=18.70 CO=0.70

  """

pub const counted = "1 75.01 72.00 99.68 ● counted"
pub const rejected = "1 75.01 72.00 99.68 × rejected"

// The log of one reactor, which is sampled hourly from 10 minutes times its number after 09:00.
pub fn hourly_results(reactor: Int, results: [Text]) -> Text {
  nine = Moment.from_seconds(1_799_312_400)  // 2027-01-07T09:00:00Z
  var log = "{nine} flow {reactor} in=50 out=32\n"
  for hour, readings in results {
    (drawn, id) = (nine + 10m * reactor + 1h * hour, "{reactor}-{hour}")
    log.add("{drawn - 5m} valve {reactor}\n{drawn} sample {id}\n")
    log.add("{drawn + 7m} result {id} {readings}\n")
  }

  log
}

pub fn gas(conversion: F64, yield: F64) -> Text {
  "CO2={(100.0 - conversion) / 4.0} CH4={yield / 4.0} CO={(conversion - yield) / 4.0}"
}

pub fn hourly(reactor: Int, conversions: [F64], yields: [F64]? = none) -> Text {
  hourly_results(
    reactor,
    List.filled_by(conversions.size, i => gas(conversions[i], (yields else conversions)[i])),
  )
}

pub const fast: [F64] = [80.0, 40.0, 20.0, 10.0, 5.0]
pub const slow: [F64] = [80.0, 78.0, 77.0, 74.0, 73.0]
pub const fast_half_life = "1.0 h (1.0 to 1.0)"
pub const slow_half_life = "29.4 h (24.9 to 36.0)"
