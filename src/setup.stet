// Reads setup.txt, in which the lab names its catalysts and supplies its limits and formulas.
import time
import ./formula { Formula }
import ./log_line { Stamp }
import ./rig { FlushVolume, Milliliters, Reactor, Schedules, reactor_count }
import ./schedule { ChargeLine, Schedule }

// Carbon is judged to the hundredth of a percent, as it's shown.
pub type CarbonPercent = Decimal(2)
pub type Tolerance = CarbonPercent where it >= 0

pub type BreakInHours = Decimal(2)
pub type BreakIn = BreakInHours where it >= 0

// The name of a file in the run's folder.
pub type FileName = Text where not it.is_empty() and not it.has('/')

pub data Definition { name: Text, formula: Formula }

pub type Setup {
  catalysts: [Text; reactor_count],
  pub readonly schedules: Schedules,
  pub readonly flush: FlushVolume,
  // In percent of the carbon that went in.
  pub readonly tolerance: Tolerance,
  // How long a new charge runs before its samples count.
  pub readonly break_in: BreakIn,
  pub readonly export_name: FileName,
  pub readonly readings: List<Text>,
  // Each may use those before it. All of `required_formulas` are here.
  pub readonly definitions: List<Definition>,
}

pub data BadSetup { reason: Text }

const unnamed = "unnamed"
const usual_export_name = "samples.csv"
const required_formulas = ["conversion", "yield", "carbon_in", "carbon_out"]

// What the reactor holds before any charge line.
pub fn Setup.catalyst(self, reactor: Reactor) -> Str { @catalysts[reactor - 1] }

// What the lines so far have given.
type Draft {
  catalysts: Map<Int, Text> = Map(),
  charges: [List<ChargeLine>; reactor_count] = [[]; reactor_count],
  // The number of the line that charges a reactor at a moment.
  charged_on: Map<(Int, Moment), Int> = Map(),
  flush: FlushVolume? = none,
  tolerance: Tolerance? = none,
  break_in: BreakIn? = none,
  export_name: FileName? = none,
  readings: List<Text> = [],
  definitions: List<Definition> = [],
  names: List<Text> = ["flow_in", "flow_out"],
}

pub fn parse(text: Str) -> Setup fails BadSetup {
  var draft = Draft {}
  for index, line in text.trim_prefix("\u{feff}").lines() {
    if line.is_blank() or line.trim().starts_with("#") { continue }
    draft.read_line(line, index + 1) catch e { fail bad("line {index + 1}: {e.reason}") }
  }

  for name in required_formulas {
    if not draft.definitions.any(each => each.name == name) {
      fail bad("there's no formula for {name}")
    }
  }

  var catalysts = [Text(unnamed); reactor_count]
  for reactor, name in draft.catalysts { catalysts[reactor - 1] = name }

  var schedules = [Schedule("", []); reactor_count]
  for i, lines in draft.charges { schedules[i] = Schedule(catalysts[i], lines) }

  Setup {
    catalysts,
    schedules,
    flush: draft.flush else fail bad("there's no flush volume"),
    tolerance: draft.tolerance else fail bad("there's no carbon tolerance"),
    break_in: draft.break_in else 0,
    export_name: draft.export_name else usual_export_name,
    readings: draft.readings,
    definitions: draft.definitions,
  }
}

fn bad(reason: Str) -> BadSetup { BadSetup { reason } }

fn Draft.read_line(edit self, line: Str, line_number: Int) fails BadSetup {
  if line.cut(':') is (key, some(value)) { return @set(key.trim(), value.trim(), line_number) }

  (name, some(text)) = line.cut('=') else fail bad("expected SETTING: VALUE or NAME = FORMULA")
  parsed = formula.parse(text, @names) catch e { fail bad(e.reason) }
  @declare(name.trim())
  @definitions.push(Definition { name: name.trim(), formula: parsed })
}

fn Draft.set(edit self, key: Str, value: Str, line_number: Int) fails BadSetup {
  match key.words().list() {
    ["reactor", number] => {
      reactor = read_reactor(number)
      if @catalysts.has(reactor) { fail bad("{key} is given twice") }
      @catalysts[reactor] = value
    }
    ["charge", number] => @add_charge(read_reactor(number), value, line_number)
    ["flush", "volume"] => {
      if @flush is not none { fail bad("{key} is given twice") }
      @flush =
        parse_flush(value) else fail bad("expected a number of mL above 0, with up to 3 decimals")
    }
    ["carbon", "tolerance"] => {
      if @tolerance is not none { fail bad("{key} is given twice") }
      @tolerance =
        parse_tolerance(value) else fail bad("expected a number from 0 up, with up to 2 decimals")
    }
    ["break-in"] => {
      if @break_in is not none { fail bad("{key} is given twice") }
      @break_in =
        parse_break_in(value) else fail bad("expected hours from 0 up, with up to 2 decimals")
    }
    ["export"] => {
      if @export_name is not none { fail bad("{key} is given twice") }
      @export_name = FileName.of(value) else fail bad("expected a file's name, with no /")
    }
    ["readings"] => for name in value.words() {
      @declare(name)
      @readings.push(name)
    }
    else => fail bad("there's no setting called {key}")
  }
}

fn read_reactor(number: Str) -> Reactor fails BadSetup {
  rig.parse_reactor(number) else fail bad("reactors are 1 to {reactor_count}")
}

fn Draft.add_charge(edit self, reactor: Reactor, value: Str, line_number: Int) fails BadSetup {
  written = value.words().first() else ""
  moment = time.parse(written) else fail bad("expected a time such as 2027-01-09T14:00:00Z")
  if @charged_on.get((reactor, moment)) is some(other) {
    fail bad("line {other} already charges reactor {reactor} at that moment")
  }

  @charged_on[(reactor, moment)] = line_number
  name = value[written.size..].trim()
  @charges[reactor - 1].push(ChargeLine { start: Stamp { moment, written }, name })
}

fn Draft.declare(edit self, name: Str) fails BadSetup {
  if not formula.is_name(name) {
    fail bad("\"{name}\" can't be a name: use letters, digits and _, and don't start with a digit")
  }

  if @names.has(name) { fail bad("the name {name} is already taken") }
  @names.push(name)
}

fn parse_flush(text: Str) -> FlushVolume? { FlushVolume.of(try Milliliters.read(text)) }

fn parse_tolerance(text: Str) -> Tolerance? { Tolerance.of(try CarbonPercent.read(text)) }

fn parse_break_in(text: Str) -> BreakIn? { BreakIn.of(try BreakInHours.read(text)) }
