// What the lab's formulas make of one analysis, and whether its carbon adds up.
import ./formula { answer_of }
import ./rig { Flows }
import ./setup { CarbonPercent, Definition, Setup, Tolerance }

pub type Percent = Decimal(4)
pub type ShownPercent = Decimal(2)

// Trends go by `value`. Both are rounded from the formula's answer, since rounding `value` again
// could be a hundredth out.
pub data Figure { value: Percent, shown: ShownPercent }

// A formula's arithmetic can leave an exact half short by this share of the answer, or of the 100
// that it may have been taken from.
const half_slack_share = 1e-13

// Returns none if it's too large to hold.
pub fn Figure.from_answer(answer: F64) -> Figure? {
  claim result?.value == Percent.from_float(answer, :half_even)

  value = try Percent.from_float(answer, :half_even)

  // For a huge answer, that share would reach the digits that are shown.
  slack = answer.abs().clamp(100.0, 1e8) * half_slack_share
  shown =
    ShownPercent.from_float(if answer < 0.0 { answer - slack } else { answer + slack }, :half_up)
  Figure { value, shown: shown else panic("it fits with more decimals") }
}

// `carbon` is what came out as a share of what went in, so it should be 100.
pub data Figures { conversion: Figure, yield: Figure, carbon: CarbonPercent }

pub data Reading { name: Text, value: F64 }

pub data NoFigures { reason: Text }

spec fn declared_values(declared: [Text], readings: [Reading]) -> SpecMap<Text, F64> {
  last = readings.last() else return SpecMap<Text, F64>()
  before = declared_values(declared, readings[..readings.size - 1])
  if declared.has(last.name) { before.with_entry(last.name, last.value) } else { before }
}

spec fn input_values(setup: Setup, readings: [Reading], flows: Flows?) -> SpecMap<Text, F64> {
  values = declared_values(setup.readings, readings)
  known = flows else return values
  values.with_entry("flow_in", F64(known.flow_in)).with_entry("flow_out", F64(known.flow_out))
}

// Each formula is given the inputs, and the answers of those above it.
spec fn with_answers(definitions: [Definition], inputs: SpecMap<Text, F64>) -> SpecMap<Text, F64>? {
  last = definitions.last() else return inputs
  before = try with_answers(definitions[..definitions.size - 1], inputs)
  before.with_entry(last.name, try answer_of(last.formula, before))
}

// There are no figures only if a formula has no answer, no carbon went in, or a figure is too large
// to hold.
pub spec fn figures_for(setup: Setup, readings: [Reading], flows: Flows?) -> Figures? {
  opaque

  values = try with_answers(setup.definitions, input_values(setup, readings, flows))
  (carbon_in, carbon_out) = (try values.get("carbon_in"), try values.get("carbon_out"))
  if carbon_in <= 0.0 { return none }

  Figures {
    conversion: try Figure.from_answer(try values.get("conversion")),
    yield: try Figure.from_answer(try values.get("yield")),
    carbon: try CarbonPercent.from_float(carbon_out / carbon_in * 100.0, :half_even),
  }
}

proof fn no_answer_is_final(definitions: [Definition], count: Int, inputs: SpecMap<Text, F64>) {
  require 0 <= count <= definitions.size
  claim with_answers(definitions[..count], inputs) is not none
    or with_answers(definitions, inputs) is none

  if count < definitions.size {
    no_answer_is_final(definitions[..definitions.size - 1], count, inputs)
  }
}

// `flows` are the reactor's when the sample was drawn, if they're known.
pub fn calculate(setup: Setup, readings: [Reading], flows: Flows?) -> Figures fails NoFigures {
  claim fails == (figures_for(setup, readings, flows) is none)
  claim if succeeds { figures_for(setup, readings, flows) == result }

  var values = Map<Text, F64>()

  // Only declared readings are taken, so that a stray one can't stand in for a flow.
  for done, reading in readings {
    invariant identical(SpecMap.of(values), declared_values(setup.readings, readings[..done]))

    if setup.readings.has(reading.name) { values[reading.name] = reading.value }
  }

  spec declared = declared_values(setup.readings, readings)
  prove identical(SpecMap.of(values), declared)
  if flows is some(known) {
    values["flow_in"] = F64(known.flow_in)
    prove identical(SpecMap.of(values), declared.with_entry("flow_in", F64(known.flow_in)))
    values["flow_out"] = F64(known.flow_out)
  }

  spec inputs = input_values(setup, readings, flows)
  prove identical(SpecMap.of(values), inputs)
  for done, definition in setup.definitions {
    invariant identical(with_answers(setup.definitions[..done], inputs), some(SpecMap.of(values)))

    proof no_answer_is_final(setup.definitions, done + 1, inputs)
    value = definition.formula.evaluate(values) catch problem {
      fail NoFigures {
        reason: match problem {
          :missing(name) => "there's no value for {name}"
          :division_by_zero => "{definition.name} divides by zero"
          :too_large => "{definition.name} is too large"
        },
      }
    }

    spec before = SpecMap.of(values)
    prove identical(answer_of(definition.formula, before), some(value))
    prove identical(
      with_answers(setup.definitions[..done + 1], inputs),
      some(before.with_entry(definition.name, value)),
    )
    values[definition.name] = value
    prove identical(SpecMap.of(values), before.with_entry(definition.name, value))
  }

  carbon_in = required(values, "carbon_in")
  if carbon_in <= 0.0 { fail NoFigures { reason: "no carbon went in" } }

  Figures {
    conversion: Figure.from_answer(required(values, "conversion"))
      else fail too_large("conversion"),
    yield: Figure.from_answer(required(values, "yield")) else fail too_large("yield"),
    carbon: CarbonPercent.from_float(required(values, "carbon_out") / carbon_in * 100.0, :half_even)
      else fail too_large("carbon_out"),
  }
}

fn required(values: Map<Text, F64>, name: Str) -> F64 {
  values.get(name) else panic("a Setup has every required formula")
}

fn too_large(name: Str) -> NoFigures { NoFigures { reason: "{name} is too large" } }

// A miss of exactly the tolerance passes, whether carbon was lost or gained.
pub fn Figures.is_balanced(self, tolerance: Tolerance) -> Bool {
  claim result == (10_000 - tolerance.units <= @carbon.units <= 10_000 + tolerance.units)

  (i128(@carbon.units) - 10_000).abs() <= tolerance.units
}
