// Reads setup.txt, in which the lab names its catalysts and supplies its limits and formulas.
import ./formula { Formula }
import ./rig { FlushVolume, Milliliters, Reactor, reactor_count }

// Carbon is judged to the hundredth of a percent, as it's shown.
pub type CarbonPercent = Decimal(2)
pub type Tolerance = CarbonPercent where it >= 0

pub data Definition { name: Text, formula: Formula }

pub type Setup {
  catalysts: Map<Int, Text>,
  pub readonly flush: FlushVolume,
  // In percent of the carbon that went in.
  pub readonly tolerance: Tolerance,
  pub readonly readings: List<Text>,
  // Each may use those before it. All of `required_formulas` are here.
  pub readonly definitions: List<Definition>,
}

pub data BadSetup { reason: Text }

const required_formulas = ["conversion", "yield", "carbon_in", "carbon_out"]

pub fn Setup.catalyst(self, reactor: Reactor) -> Str { @catalysts.get(reactor) else "unnamed" }

// What the lines so far have given.
type Draft {
  catalysts: Map<Int, Text> = Map(),
  flush: FlushVolume? = none,
  tolerance: Tolerance? = none,
  readings: List<Text> = [],
  definitions: List<Definition> = [],
  names: List<Text> = ["flow_in", "flow_out"],
}

pub fn parse(text: Str) -> Setup fails BadSetup {
  var draft = Draft {}
  for index, line in text.trim_prefix("\u{feff}").lines() {
    if line.is_blank() or line.trim().starts_with("#") { continue }
    draft.read_line(line) catch e { fail bad("line {index + 1}: {e.reason}") }
  }

  for name in required_formulas {
    if not draft.definitions.any(each => each.name == name) {
      fail bad("there's no formula for {name}")
    }
  }

  Setup {
    catalysts: draft.catalysts,
    flush: draft.flush else fail bad("there's no flush volume"),
    tolerance: draft.tolerance else fail bad("there's no carbon tolerance"),
    readings: draft.readings,
    definitions: draft.definitions,
  }
}

fn bad(reason: Str) -> BadSetup { BadSetup { reason } }

fn Draft.read_line(edit self, line: Str) fails BadSetup {
  if line.cut(':') is (key, some(value)) { return @set(key.trim(), value.trim()) }

  (name, some(text)) = line.cut('=') else fail bad("expected SETTING: VALUE or NAME = FORMULA")
  parsed = formula.parse(text, @names) catch e { fail bad(e.reason) }
  @declare(name.trim())
  @definitions.push(Definition { name: name.trim(), formula: parsed })
}

fn Draft.set(edit self, key: Str, value: Str) fails BadSetup {
  match key.words().list() {
    ["reactor", number] => {
      reactor = rig.parse_reactor(number) else fail bad("reactors are 1 to {reactor_count}")
      if @catalysts.has(reactor) { fail bad("{key} is given twice") }
      @catalysts[reactor] = value
    }
    ["flush", "volume"] => {
      if @flush is not none { fail bad("{key} is given twice") }
      @flush =
        parse_flush(value) else fail bad("expected a number of mL above 0, with up to 3 decimals")
    }
    ["carbon", "tolerance"] => {
      if @tolerance is not none { fail bad("{key} is given twice") }
      @tolerance =
        parse_tolerance(value) else fail bad("expected a number from 0 up, with up to 2 decimals")
    }
    ["readings"] => for name in value.words() {
      @declare(name)
      @readings.push(name)
    }
    else => fail bad("there's no setting called {key}")
  }
}

fn Draft.declare(edit self, name: Str) fails BadSetup {
  if not formula.is_name(name) {
    fail bad("\"{name}\" can't be a name: use letters, digits and _, and don't start with a digit")
  }

  if @names.has(name) { fail bad("the name {name} is already taken") }
  @names.push(name)
}

fn parse_flush(text: Str) -> FlushVolume? { FlushVolume.of(try Milliliters.read(text)) }

fn parse_tolerance(text: Str) -> Tolerance? { Tolerance.of(try CarbonPercent.read(text)) }
