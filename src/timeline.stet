// The history of something that holds its value until it next changes, such as a valve or a flow.

pub data Change<T> { at: Moment, value: T }

pub type Timeline<T> {
  pub readonly changes: List<Change<T>> = [],
  // What's been added since a change came out of order. It takes effect at `settle`, since putting
  // each of many late changes in its place would take minutes.
  pub readonly unsettled: List<Change<T>> = [],
}
  claim every later in 0..@changes.size {
    every earlier in 0..later { @changes[earlier].at <= @changes[later].at }
  }

pub fn Timeline.new<T>() -> Timeline<T> { Timeline {} }

// Returns how many changes had happened by this moment, including any at the moment itself.
pub fn Timeline.count_by(self, moment: Moment) -> Size {
  claim result <= @changes.size
  claim every i in 0..@changes.size { (i < result) == (@changes[i].at <= moment) }

  @changes.partition_point(change => change.at <= moment)
}

// The values that were reported for exactly this moment, in the order that they were added.
pub spec fn values_for<T: Plain>(changes: [Change<T>], moment: Moment) -> [T] {
  changes.filter(change => change.at == moment).map(change => change.value)
}

// The same, whether or not they've taken effect.
pub spec fn reports_for<T: Plain>(timeline: Timeline<T>, moment: Moment) -> [T] {
  values_for(timeline.changes, moment) + values_for(timeline.unsettled, moment)
}

// Changes may be reported in any order. Of two at the same moment, the one added later wins.
pub fn Timeline.add<T: Plain>(edit self, at: Moment, value: T) {
  claim every moment: Moment {
    identical(
      reports_for(self, moment),
      reports_for(old self, moment) + if moment == at { [value] } else { [] },
    )
  }

  if @unsettled.is_empty() and (@changes.last()?.at else at) <= at {
    @changes.push(Change { at, value })
  } else {
    @unsettled.push(Change { at, value })
  }
}

pub fn Timeline.add_at_each<T: Plain>(edit self, moments: Set<Moment>, value: T) {
  claim every moment: Moment {
    identical(
      reports_for(self, moment),
      reports_for(old self, moment) + if moments.has(moment) { [value] } else { [] },
    )
  }

  for at in moments {
    invariant every moment: Moment {
      identical(
        reports_for(self, moment),
        reports_for(old self, moment)
          + if moments.has(moment) and not _rest.has(moment) { [value] } else { [] },
      )
    }

    @add(at, value)
  }
}

// Call this after adding changes, and before asking what held when.
pub fn Timeline.settle<T: Plain>(edit self) {
  claim @unsettled.size == 0
  claim every moment: Moment {
    identical(reports_for(self, moment), reports_for(old self, moment))
  }

  if @unsettled.is_empty() { return }
  @changes.append(replace(edit @unsettled, []))
  sort_by_time(edit @changes)
}

fn sort_by_time<T: Plain>(edit changes: List<Change<T>>) {
  claim every later in 0..changes.size {
    every earlier in 0..later { changes[earlier].at <= changes[later].at }
  }

  claim every moment: Moment {
    identical(values_for(changes, moment), values_for(old changes, moment))
  }

  changes.sort_by_int(change => change.at.micros())
  prove any sources: List<Int> { is_stable_order(changes, old changes, sources) }
  prove every moment: Moment {
    every sources: List<Int> {
      if is_stable_order(changes, old changes, sources) {
        identical(values_for(changes, moment), values_for(old changes, moment))
      }
    }
  } by {
    stable_order_keeps_values(changes, old changes, sources, moment)
  }
}

// `sources` has the index in `original` of each change, and those of one moment haven't swapped.
spec fn is_stable_order<T: Plain>(
  changes: [Change<T>],
  original: [Change<T>],
  sources: [Int],
) -> Bool {
  is_gathered(changes, original, sources) and every j in 0..changes.size {
    every i in 0..j { sources[i] < sources[j] or changes[i].at != changes[j].at }
  }
}

spec fn indexes_at<T: Plain>(changes: [Change<T>], indexes: [Int], moment: Moment) -> [Int] {
  indexes.filter(index => 0 <= index < changes.size and changes[index].at == moment)
}

// A moment's values come from the same indexes before and after, and both lists of them ascend.
proof fn stable_order_keeps_values<T: Plain>(
  changes: [Change<T>],
  original: [Change<T>],
  sources: [Int],
  moment: Moment,
) {
  require is_stable_order(changes, original, sources)
  claim identical(values_for(changes, moment), values_for(original, moment))

  all = range_list(0, original.size)
  values_follow_indexes(changes, original, sources, moment)
  values_follow_indexes(original, original, all, moment)
  (moved, unmoved) = (indexes_at(original, sources, moment), indexes_at(original, all, moment))
  prove every index in 0..original.size { sources.has(index) }

  prove every index in unmoved { moved.has(index) }
  prove every index in moved { unmoved.has(index) }
  same_members_sorted(moved, unmoved, (a, b) => a < b)
}

proof fn values_follow_indexes<T: Plain>(
  changes: [Change<T>],
  original: [Change<T>],
  sources: [Int],
  moment: Moment,
) {
  require sources.size == changes.size
  require every i in 0..changes.size {
    0 <= sources[i] < original.size and identical(changes[i], original[sources[i]])
  }

  spec (values, indexes) = (values_for(changes, moment), indexes_at(original, sources, moment))
  claim values.size == indexes.size
    and every i in 0..values.size { identical(values[i], original[indexes[i]].value) }

  last = changes.size - 1
  if last >= 0 {
    values_follow_indexes(changes[..last], original, sources[..last], moment)
  }
}

// Returns none before the first change.
pub fn Timeline.value_at<T: Plain>(self, moment: Moment) -> T? {
  count = @count_by(moment)
  if count == 0 { none } else { @changes[count - 1].value }
}

// The value that holds is the last one that was added for the latest moment that has any.
pub proof fn last_report_holds<T: Plain>(timeline: Timeline<T>, reported: Moment, moment: Moment) {
  spec changes = timeline.changes

  require reported <= moment, values_for(changes, reported).size > 0
  require every later: Moment {
    if reported < later <= moment { values_for(changes, later).size == 0 }
  }

  claim identical(timeline.value_at(moment), values_for(changes, reported).last())

  count = timeline.count_by(moment)
  prove values_for(changes, changes[count - 1].at).size > 0
}

test "a value holds until the next change, whatever order they're reported in" {
  var valve = Timeline.new<Int>()
  for (second, value) in [(20, 2), (10, 1), (20, 3)] {
    valve.add(Moment.from_seconds(second), value)
  }

  valve.settle()
  expect valve.value_at(Moment.from_seconds(9)) is none
  expect valve.value_at(Moment.from_seconds(10)) == 1
  expect valve.value_at(Moment.from_seconds(19)) == 1
  expect valve.value_at(Moment.from_seconds(20)) == 3
}
