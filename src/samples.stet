// Decides whose gas each sample was, and whether its result can be used.
import ./figures { Figures, calculate }
import ./log { Log, Record }
import ./log_line { Stamp }
import ./rig { Flows, FlushVolume, Gas, Reactor, Rig }
import ./setup { Setup }

pub type Origin =
  | drawn_from(Gas)
  // The log has a result, but doesn't say when its sample was drawn.
  | never_drawn
  | analyzed_before_drawn
  | contradicted

pub type Outcome =
  | nobodys
  | waiting
  | incalculable(reason: Text)
  | unbalanced(Figures)
  | balanced(Figures)

pub data Sample {
  id: Text,
  record: Record,
  origin: Origin,
  // Its reactor's flows when it was drawn.
  flows: Flows?,
  outcome: Outcome,
  is_rejected: Bool,
}

pub fn Sample.owner(self) -> Reactor? {
  if @origin is :drawn_from(:pure(reactor)) { reactor } else { none }
}

pub fn Sample.figures(self) -> Figures? {
  if @outcome is :balanced(found) | :unbalanced(found) { found } else { none }
}

// When it was drawn or, if the log doesn't say, when its result came.
pub fn Sample.stamp(self) -> read Stamp {
  if @record.drawn is some(drawn) { return drawn }
  if @record.analysis is some(analysis) { return analysis.reported }
  panic("a record begins with a draw or a result")
}

// Returns every sample in the log, in the order they were drawn.
pub fn assess_all(log: Log, setup: Setup, rejected: Set<Text>) -> List<Sample> {
  var all = log.records.map((id, record) => assess(id, record, log.rig, setup, rejected.has(id)))
  all.sort_by(sample => sample.stamp().moment)
  all
}

fn assess(id: Str, record: Record, rig: Rig, setup: Setup, is_rejected: Bool) -> Sample {
  origin = trace_origin(record, rig, setup.flush)
  if origin is :drawn_from(:pure(reactor)) and record.drawn is some(drawn) {
    flows = rig.flows_at(reactor, drawn.moment)
    Sample { id, record, origin, flows, outcome: judge(record, flows, setup), is_rejected }
  } else {
    Sample { id, record, origin, flows: none, outcome: :nobodys, is_rejected }
  }
}

fn trace_origin(record: Record, rig: Rig, flush: FlushVolume) -> Origin {
  if record.is_contradicted { return :contradicted }
  drawn = record.drawn else return :never_drawn
  if record.analysis is some(analysis) and analysis.reported.moment < drawn.moment {
    return :analyzed_before_drawn
  }

  :drawn_from(rig.gas_at(drawn.moment, flush))
}

fn judge(record: Record, flows: Flows?, setup: Setup) -> Outcome {
  analysis = record.analysis else return :waiting
  found = calculate(setup, analysis.readings, flows) catch e { return :incalculable(e.reason) }
  if found.is_balanced(setup.tolerance) { :balanced(found) } else { :unbalanced(found) }
}
