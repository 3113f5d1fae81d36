// The history of something that holds its value until it next changes, such as a valve or a flow.

pub data Change<T> { at: Moment, value: T }

pub type Timeline<T> { pub readonly changes: List<Change<T>> = [] }
  claim every later in 0..@changes.size {
    every earlier in 0..later { @changes[earlier].at <= @changes[later].at }
  }

pub fn Timeline.new<T>() -> Timeline<T> { Timeline {} }

// Returns how many changes had happened by this moment, including any at the moment itself.
pub fn Timeline.count_by(self, moment: Moment) -> Size {
  claim result <= @changes.size
  claim every i in 0..@changes.size { (i < result) == (@changes[i].at <= moment) }

  @changes.partition_point(change => change.at <= moment)
}

// The values that were reported for exactly this moment, in the order that they were added.
pub spec fn values_for<T: Plain>(changes: [Change<T>], moment: Moment) -> [T] {
  changes.filter(change => change.at == moment).map(change => change.value)
}

// Changes may be reported in any order. Of two at the same moment, the one added later wins.
pub fn Timeline.add<T: Plain>(edit self, at: Moment, value: T) {
  spec place = (old self).count_by(at)
  claim @changes == (old @changes)[..place] + [Change { at, value }] + (old @changes)[place..]
  claim every moment: Moment {
    identical(
      values_for(@changes, moment),
      values_for(old @changes, moment) + if moment == at { [value] } else { [] },
    )
  } by {
    filter_none((old @changes)[place..], change => change.at == at)
  }

  @changes.insert(@count_by(at), Change { at, value })
}

pub fn Timeline.add_at_each<T: Plain>(edit self, moments: Set<Moment>, value: T) {
  claim every moment: Moment {
    identical(
      values_for(@changes, moment),
      values_for(old @changes, moment) + if moments.has(moment) { [value] } else { [] },
    )
  }

  for at in moments {
    invariant every moment: Moment {
      identical(
        values_for(@changes, moment),
        values_for(old @changes, moment)
          + if moments.has(moment) and not _rest.has(moment) { [value] } else { [] },
      )
    }

    @add(at, value)
  }
}

// Returns none before the first change.
pub fn Timeline.value_at<T: Plain>(self, moment: Moment) -> T? {
  count = @count_by(moment)
  if count == 0 { none } else { @changes[count - 1].value }
}

// The value that holds is the last one that was added for the latest moment that has any.
pub proof fn last_report_holds<T: Plain>(timeline: Timeline<T>, reported: Moment, moment: Moment) {
  spec changes = timeline.changes

  require reported <= moment, values_for(changes, reported).size > 0
  require every later: Moment {
    if reported < later <= moment { values_for(changes, later).size == 0 }
  }

  claim identical(timeline.value_at(moment), values_for(changes, reported).last())

  count = timeline.count_by(moment)
  prove values_for(changes, changes[count - 1].at).size > 0
}

test "a value holds until the next change, whatever order they're reported in" {
  var valve = Timeline.new<Int>()
  for (second, value) in [(20, 2), (10, 1), (20, 3)] {
    valve.add(Moment.from_seconds(second), value)
  }

  expect valve.value_at(Moment.from_seconds(9)) is none
  expect valve.value_at(Moment.from_seconds(10)) == 1
  expect valve.value_at(Moment.from_seconds(19)) == 1
  expect valve.value_at(Moment.from_seconds(20)) == 3
}
