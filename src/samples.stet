// Decides whose gas each sample was, and whether its result can be used.
import ./charges
import ./figures { Figures, calculate, figures_for }
import ./log { Log, Record }
import ./log_line { Stamp }
import ./rig { Flows, Gas, Reactor, flows_in_force, is_flushed_by, is_gas_at }
import ./setup { Setup, Tolerance }

pub type Origin =
  | drawn_from(Gas)
  // The log has a result, but doesn't say when its sample was drawn.
  | never_drawn
  | analyzed_before_drawn
  | contradicted
  | unreadable_draw(line_number: Int)

pub type Outcome =
  | nobodys
  | waiting
  | unreadable_result(line_number: Int)
  | incalculable(reason: Text)
  | unbalanced(Figures)
  // Its carbon adds up, but its charge was too new for it to count.
  | breaking_in(Figures)
  | balanced(Figures)

pub data Sample {
  id: Text,
  record: Record,
  // Its result has come, whether or not that can be read, and whoever's sample it is.
  is_analyzed: Bool,
  origin: Origin,
  // Its reactor's flows when it was drawn.
  flows: Flows?,
  outcome: Outcome,
  is_rejected: Bool,
}

pub fn Sample.owner(self) -> Reactor? {
  if @origin is :drawn_from(:pure(reactor)) { reactor } else { none }
}

pub fn Sample.figures(self) -> Figures? {
  if @outcome is :balanced(found) | :breaking_in(found) | :unbalanced(found) { found } else { none }
}

// When it was drawn or, if the log doesn't say, when its result came.
pub fn Sample.stamp(self) -> read Stamp {
  if @record.drawn is some(drawn) { return drawn }
  if @record.analysis is some(analysis) { return analysis.reported }
  panic("a record begins with a draw or a result")
}

// The sample's one draw came no later than its result, from a pipe flushed with this reactor's gas.
// No unreadable line has another.
pub spec fn belongs_to(id: Text, record: Record, reactor: Reactor, log: Log, setup: Setup) -> Bool {
  drawn = record.drawn else return false
  not record.is_contradicted
    and not log.unreadable_events.has(:draw(id))
    and (record.analysis is not some(analysis) or drawn.moment <= analysis.reported.moment)
    and is_flushed_by(log.rig, reactor, drawn.moment, setup.flush, setup.schedules)
}

pub spec fn carbon_adds_up(found: Figures, tolerance: Tolerance) -> Bool {
  10_000 - tolerance.units <= found.carbon.units <= 10_000 + tolerance.units
}

// A hundredth of an hour is 36 seconds.
pub spec fn is_broken_in(record: Record, reactor: Reactor, log: Log, setup: Setup) -> Bool {
  drawn = record.drawn else return false
  charge = charges.in_place(setup, log, reactor, drawn.moment) else return false
  drawn.moment.micros() - charge.start.micros() >= setup.break_in.units * 36_000_000
}

// What a sample's own result comes to, with its reactor's flows at the draw.
pub spec fn own_figures(
  id: Text,
  record: Record,
  reactor: Reactor,
  log: Log,
  setup: Setup,
) -> Figures? {
  if log.unreadable_events.has(:result(id)) { return none }
  flows = flows_in_force(log.rig, reactor, (try record.drawn).moment)
  figures_for(setup, (try record.analysis).readings, flows)
}

spec fn has_result(sample: Sample, log: Log) -> Bool {
  sample.record.analysis is not none or log.unreadable_events.has(:result(sample.id))
}

spec fn is_judged_for(sample: Sample, reactor: Reactor, log: Log, setup: Setup) -> Bool {
  drawn = sample.record.drawn else return false
  own = own_figures(sample.id, sample.record, reactor, log, setup)
  unreadable_on = log.unreadable_events.get(:result(sample.id))
  is_old_enough = is_broken_in(sample.record, reactor, log, setup)
  sample.flows == flows_in_force(log.rig, reactor, drawn.moment) and match sample.outcome {
    :nobodys => false
    :waiting => not has_result(sample, log)
    :unreadable_result(line_number) => unreadable_on == line_number
    :incalculable(_) => has_result(sample, log) and unreadable_on is none and own is none
    :unbalanced(found) => own == found and not carbon_adds_up(found, setup.tolerance)
    :breaking_in(found) => own == found
      and carbon_adds_up(found, setup.tolerance)
      and setup.break_in > 0
      and not is_old_enough
    :balanced(found) => own == found and carbon_adds_up(found, setup.tolerance) and is_old_enough
  }
}

spec fn follows_rules(sample: Sample, log: Log, setup: Setup) -> Bool {
  has_right_owner = every reactor: Reactor {
    (sample.origin == :drawn_from(:pure(reactor)))
      == belongs_to(sample.id, sample.record, reactor, log, setup)
  }

  has_right_owner
    and sample.is_analyzed == has_result(sample, log)
    and if sample.origin is :drawn_from(:pure(reactor)) {
      is_judged_for(sample, reactor, log, setup)
    } else {
      sample.outcome is :nobodys and sample.flows is none
    }
}

// Each sample in the log is listed just once, with the right owner, figures, verdict and rejection.
pub spec fn is_assessment(all: [Sample], log: Log, setup: Setup, rejected: Set<Text>) -> Bool {
  lists_each_once = every id, _ in log.records { all.count(sample => sample.id == id) == 1 }
  lists_each_once and every sample in all {
    log.records.get(sample.id) is some(record)
      and identical(sample.record, record)
      and sample.is_rejected == rejected.has(sample.id)
      and follows_rules(sample, log, setup)
  }
}

// A result with no draw takes its place by when it came.
spec fn listed_at(record: Record) -> Moment? {
  record.drawn?.moment else record.analysis?.reported.moment
}

pub spec fn is_in_drawing_order(all: [Sample]) -> Bool {
  every later in 0..all.size {
    every earlier in 0..later {
      if listed_at(all[earlier].record) is some(first)
          and listed_at(all[later].record) is some(second) {
        first <= second
      }
    }
  }
}

pub fn assess_all(log: Log, setup: Setup, rejected: Set<Text>) -> List<Sample> {
  claim is_assessment(result, log, setup, rejected)
  claim is_in_drawing_order(result)

  draws = log.records.filter_map((_, record) => record.drawn?.moment)
  gases = log.rig.gases_at(draws, setup.flush, setup.schedules)
  var all = log.records.map((id, record) => assess(id, record, log, gases, setup, rejected.has(id)))

  // Sorting keeps these counts, but the prover needs them stated before it.
  spec entries = log.records.entry_list()
  prove every id, _ in log.records { all.count(sample => sample.id == id) == 1 } by {
    prove all.count(sample => sample.id == id) == entries.count(entry => entry.key == id)
    prove entries.count(entry => entry.key == id) == 1
  }

  all.sort_by(sample => sample.stamp().moment)
  all
}

fn assess(
  id: Str,
  record: Record,
  log: Log,
  gases: Map<Moment, Gas>,
  setup: Setup,
  is_rejected: Bool,
) -> Sample {
  proved require every moment, gas in gases {
    is_gas_at(gas, log.rig, moment, setup.flush, setup.schedules)
  }

  claim result.id == id and identical(result.record, record) and result.is_rejected == is_rejected
  claim follows_rules(result, log, setup)

  unreadable_draw = log.unreadable_events.get(:draw(id))
  unreadable_result = log.unreadable_events.get(:result(id))
  is_analyzed = record.analysis is not none or unreadable_result is not none
  origin = trace_origin(record, unreadable_draw, gases)
  if origin is :drawn_from(:pure(reactor)) and record.drawn is some(drawn) {
    flows = log.rig.flows_at(reactor, drawn.moment)
    charge = charges.in_place(setup, log, reactor, drawn.moment)
      else panic("a reactor's gas flows only once a charge has begun")
    outcome = judge(record, unreadable_result, flows, drawn.moment - charge.start, setup)
    Sample { id, record, is_analyzed, origin, flows, outcome, is_rejected }
  } else {
    Sample { id, record, is_analyzed, origin, flows: none, outcome: :nobodys, is_rejected }
  }
}

fn trace_origin(record: Record, unreadable_draw: Int?, gases: Map<Moment, Gas>) -> Origin {
  if unreadable_draw is some(line_number) { return :unreadable_draw(line_number) }
  if record.is_contradicted { return :contradicted }
  drawn = record.drawn else return :never_drawn
  if record.analysis is some(analysis) and analysis.reported.moment < drawn.moment {
    return :analyzed_before_drawn
  }

  :drawn_from(gases.get(drawn.moment) else panic("every draw's gas was worked out"))
}

// `age` is how long its charge had run at the draw.
fn judge(
  record: Record,
  unreadable_result: Int?,
  flows: Flows?,
  age: Duration,
  setup: Setup,
) -> Outcome {
  if unreadable_result is some(line_number) { return :unreadable_result(line_number) }
  analysis = record.analysis else return :waiting
  found = calculate(setup, analysis.readings, flows) catch e { return :incalculable(e.reason) }
  if not found.is_balanced(setup.tolerance) { return :unbalanced(found) }
  if age / (1h / 100) < setup.break_in.units { :breaking_in(found) } else { :balanced(found) }
}
