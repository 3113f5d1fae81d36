// Everything that's known about a run. The samples are assessed again after every change.
import ./charges { ChargeInPlace, began_at }
import ./log { Log, Record }
import ./rig { Reactor, is_settled }
import ./samples {
  Sample, assess_all, belongs_to, carbon_adds_up, is_assessment, is_broken_in, is_in_drawing_order,
  own_figures,
}
import ./setup { Setup }
import ./timeline { last_report_holds }
import ./transcript {
  Line, draws_of, first_unreadable_line, results_of, split_lines, texts_of, valve_reports,
}
import ./trend { Point, Series, is_good_for, is_point_of }

pub type Bench {
  pub readonly setup: Setup,
  pub readonly log: Log = Log.new(),
  pub readonly rejected: Set<Text> = Set(),
  pub readonly samples: List<Sample> = [],
  // The ids that the log once drew, and no longer does.
  pub readonly gone: Set<Text> = Set(),
}
  claim is_settled(@log.rig)
  claim is_assessment(@samples, @log, @setup, @rejected)
  claim is_in_drawing_order(@samples)

  // No change to the log or the setup can undo a rejection.
  claim every method except [set_rejected] { identical(@rejected, old @rejected) }

  // An id that has been drawn is either still drawn or counted as gone, and no other id is counted.
  claim every id in @gone { not @log.draws(id) }
  claim every method {
    every id: Text {
      was_seen = (old @log).draws(id) or (old @gone).has(id)
      @gone.has(id) == (was_seen and not @log.draws(id))
    }
  }

pub fn Bench.new(take setup: Setup) -> Bench {
  claim result.gone.is_empty()

  Bench { setup }
}

pub fn Bench.add_lines(edit self, lines: [u8]) {
  claim texts_of(@log.lines) == texts_of(old @log.lines) + split_lines(lines)

  @log.add_lines(lines)
  @gone.retain(id => not @log.draws(id))
  @samples = assess_all(@log, @setup, @rejected)
}

// Forgets the log, so that it can be read again from the start.
pub fn Bench.clear_log(edit self) {
  claim @log.lines.size == 0

  for id, record in @log.records {
    if record.drawn is not none { @gone.add(id) }
  }

  (@log, @samples) = (Log.new(), [])
}

pub fn Bench.set_rejected(edit self, take ids: Set<Text>) {
  claim identical(@rejected, old ids) and identical(@log, old @log)

  @rejected = ids
  @samples = assess_all(@log, @setup, @rejected)
}

pub fn Bench.set_setup(edit self, take setup: Setup) {
  claim identical(@setup, old setup) and identical(@log, old @log)

  @setup = setup
  @samples = assess_all(@log, @setup, @rejected)
}

// Returns the charge that a reactor's sample was drawn from.
pub fn Bench.charge_of(self, sample: Sample) -> ChargeInPlace {
  // It's the one with that number among those that the pages and the ranking show.
  claim if sample.owner() is some(reactor)
      and any listed in @samples { identical(listed, sample) } {
    charges.begun(@setup, @log, reactor).get(result.number - 1) is some(charge)
      and charge.name == result.name
      and charge.start.moment == result.start
      and charge.holds(sample.stamp().moment)
  } by {
    transcript.no_draw_is_past_the_latest_time(@log.lines, sample.id)
  }

  reactor = sample.owner() else panic("it's a reactor's sample")
  charges.in_place(@setup, @log, reactor, sample.stamp().moment)
    else panic("it had a charge when it was assessed")
}

// This goes by the log alone, and not by what the list of samples says of it.
spec fn earns_point(
  bench: Bench,
  reactor: Reactor,
  id: Text,
  record: Record,
  point: Point,
) -> Bool {
  belongs_to(id, record, reactor, bench.log, bench.setup)
    and record.drawn?.moment == point.drawn
    and own_figures(id, record, reactor, bench.log, bench.setup) == point.figures
    and carbon_adds_up(point.figures, bench.setup.tolerance)
    and is_broken_in(record, reactor, bench.log, bench.setup)
    and not bench.rejected.has(id)
}

// Returns this reactor's points, from all of its charges.
pub fn Bench.points(self, reactor: Reactor) -> List<Point> {
  // Every good sample counts, once.
  spec good = @samples.filter(sample => is_good_for(sample, reactor))
  claim result.size == good.size and every i in 0..good.size { is_point_of(result[i], good[i]) }

  // No trend is shaped by another reactor's gas or flows, another sample's result, an unflushed
  // pipe, a carbon miss, a break-in or a rejected sample.
  claim every point in result {
    any id, record in @log.records { earns_point(self, reactor, id, record, point) }
  }

  // No good sample vanishes from its trend.
  claim every id, record in @log.records {
    every point: Point {
      if earns_point(self, reactor, id, record, point) { result.has(point) }
    }
  } by {
    // Without this, only a long search finds the proof.
    prove any sample in @samples { sample.id == id }
  }

  // The latest result, the "last 6" rate and the time axis all rely on this.
  claim every later in 0..result.size {
    every earlier in 0..later { result[earlier].drawn <= result[later].drawn }
  }

  trend.points(@samples, reactor)
}

// Returns each of this reactor's charges that has begun, oldest first, with its own points.
pub fn Bench.series(self, reactor: Reactor) -> List<Series> {
  spec started = charges.begun(@setup, @log, reactor)
  spec counted = @points(reactor)
  claim result.size == started.size and every i, each in result {
    each.charge == started[i]
      and each.points == counted.filter(point => each.charge.holds(point.drawn))
  }

  // No new charge began between the draws of two points that are fitted together.
  claim every each in result {
    every moment: Moment {
      if began_at(@setup, @log, reactor, moment) {
        (every point in each.points { point.drawn < moment })
          or every point in each.points { moment <= point.drawn }
      }
    }
  }

  // No point is from its own charge's break-in.
  claim every each in result {
    every point in each.points {
      point.drawn.micros() - each.charge.start.moment.micros() >= @setup.break_in.units * 36_000_000
    }
  }

  all = @points(reactor)
  begun = charges.begun(@setup, @log, reactor)
  List.filled_by(begun.size, i => trend.series_of(begun[i], all))
}

// No counted sample falls between two charges, or into both.
pub proof fn each_point_has_one_charge(bench: Bench, reactor: Reactor, point: Point) {
  spec begun = charges.begun(bench.setup, bench.log, reactor)

  require bench.points(reactor).has(point)

  claim any charge in begun { charge.holds(point.drawn) }
  claim every later in 0..begun.size {
    every earlier in 0..later {
      not (begun[earlier].holds(point.drawn) and begun[later].holds(point.drawn))
    }
  }

  prove every id, record in bench.log.records {
    if record.drawn is some(drawn) {
      bench.log.times.latest is some(now) and drawn.moment <= now.moment
    }
  } by {
    transcript.no_draw_is_past_the_latest_time(bench.log.lines, id)
  }

  // The point goes to the last charge that had begun by its draw.
  prove any charge in begun { charge.start.moment <= point.drawn }
  last = begun.find_last_where(charge => charge.start.moment <= point.drawn) else 0
  prove begun[last].holds(point.drawn)
}

// The valve line for `turned` is the last one up to `moment`.
spec fn is_last_turn(lines: [Line], turned: Moment, moment: Moment) -> Bool {
  turned <= moment and valve_reports(lines, turned).size > 0 and every later: Moment {
    if turned < later <= moment { valve_reports(lines, later).size == 0 }
  }
}

// This goes straight from the log's lines to a sample's owner. Whatever else is logged, a sample is
// only a reactor's if its lines agree on when it was drawn, none of its results is dated earlier,
// and the last valve line up to then can be read and names that reactor. No damaged line has its
// draw, and if one has its result, it has no figures.
pub proof fn owner_follows_the_lines(bench: Bench, index: Size, reactor: Reactor, turned: Moment) {
  require index < bench.samples.size and bench.samples[index].owner() == reactor

  spec (lines, id) = (bench.log.lines, bench.samples[index].id)
  spec drawn = bench.samples[index].record.drawn?.moment else Moment.epoch()

  claim draws_of(lines, id).size > 0 and every draw in draws_of(lines, id) { draw.moment == drawn }
  claim every each in results_of(lines, id) { drawn <= each.reported.moment }
  claim first_unreadable_line(lines, :draw(id)) is none
  claim first_unreadable_line(lines, :result(id)) is none
    or bench.samples[index].outcome is :unreadable_result(_)
  claim if is_last_turn(lines, turned, drawn) {
    valve_reports(lines, turned).last() == :connected(reactor)
  } by {
    last_report_holds(bench.log.rig.valve, turned, drawn)
    prove bench.log.rig.valve.value_at(drawn) == :connected(reactor)
  }
}
