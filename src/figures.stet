// What the lab's formulas make of one analysis, and whether its carbon adds up.
import ./rig { Flows }
import ./setup { CarbonPercent, Setup, Tolerance }

pub type Percent = Decimal(4)

// `carbon` is what came out as a share of what went in, so it should be 100.
pub data Figures { conversion: Percent, yield: Percent, carbon: CarbonPercent }

pub data Reading { name: Text, value: F64 }

pub data NoFigures { reason: Text }

// `flows` are the reactor's when the sample was drawn, if they're known.
pub fn calculate(setup: Setup, readings: [Reading], flows: Flows?) -> Figures fails NoFigures {
  var values = Map<Text, F64>()

  // Only declared readings are taken, so that a stray one can't stand in for a flow.
  for reading in readings {
    if setup.readings.has(reading.name) { values[reading.name] = reading.value }
  }

  if flows is some(known) {
    values["flow_in"] = F64(known.flow_in)
    values["flow_out"] = F64(known.flow_out)
  }

  for definition in setup.definitions {
    value = definition.formula.evaluate(values) catch problem {
      fail NoFigures {
        reason: match problem {
          :missing(name) => "there's no value for {name}"
          :division_by_zero => "{definition.name} divides by zero"
          :too_large => "{definition.name} is too large"
        },
      }
    }

    values[definition.name] = value
  }

  carbon_in = required(values, "carbon_in")
  if carbon_in <= 0.0 { fail NoFigures { reason: "no carbon went in" } }

  Figures {
    conversion: rounded<Percent>("conversion", required(values, "conversion")),
    yield: rounded<Percent>("yield", required(values, "yield")),
    carbon: rounded<CarbonPercent>(
      "carbon_out",
      required(values, "carbon_out") / carbon_in * 100.0,
    ),
  }
}

fn required(values: Map<Text, F64>, name: Str) -> F64 {
  values.get(name) else panic("a Setup has every required formula")
}

fn rounded<D: Decimal>(name: Str, value: F64) -> D fails NoFigures {
  D.from_float(value, :half_even) else fail NoFigures { reason: "{name} is too large" }
}

// A miss of exactly the tolerance passes, whether carbon was lost or gained.
pub fn Figures.is_balanced(self, tolerance: Tolerance) -> Bool {
  claim result == (10_000 - tolerance.units <= @carbon.units <= 10_000 + tolerance.units)

  (i128(@carbon.units) - 10_000).abs() <= tolerance.units
}
