// The state of the interface. There are no ports here.
import ./bench { Bench }
import ./rig { Reactor }
import ./run_folder { Decision }
import ./samples { Sample }
import ./trend { Measure }

pub type Page = overview | catalyst(Reactor) | ranking | all_samples | problems | help

pub type ExportReport = saved(count: Size, name: Text) | not_saved(reason: Text)

pub data App {
  bench: Bench,
  page: Page = :overview,
  // A sample's id and not its row, so that a new sample can't slide under the selection just as
  // the user rejects it.
  selected: Text? = none,
  measure: Measure = :conversion,
  // What the user has just decided about a sample, which is still to be saved.
  decided: (Text, Decision)? = none,
  // Why the last decision couldn't be saved.
  save_trouble: Text? = none,
  // The user has just asked for an export, which is still to be saved.
  wants_export: Bool = false,
  // What came of it, until the next key.
  export_report: ExportReport? = none,
  // What's wrong with the run's files at the moment.
  file_troubles: List<Text> = [],
}

pub fn App.switch_measure(edit self) {
  @measure = match @measure {
    :conversion => :yield
    :yield => :conversion
  }
}

pub fn App.open(edit self, page: Page) {
  if page != @page { (@page, @selected) = (page, none) }
}

// No carbon miss, break-in or rejection takes a sample off a page.
pub spec fn is_on_page(sample: Sample, page: Page) -> Bool {
  page is :all_samples
    or page is :catalyst(reactor) and sample.origin == :drawn_from(:pure(reactor))
}

// Returns the positions in `bench.samples` of those that this page lists, newest first.
pub fn App.listed(self) -> List<Size> {
  claim every position, sample in @bench.samples {
    result.has(position) == is_on_page(sample, @page)
  }

  claim every row, position in result {
    position < @bench.samples.size and (row == 0 or position < result[row - 1])
  }

  var positions = List<Size>()
  for position, sample in reverse @bench.samples {
    is_listed = match @page {
      :overview | :ranking | :problems | :help => false
      :catalyst(reactor) => sample.owner() == reactor
      :all_samples => true
    }

    if is_listed { positions.push(position) }
  }

  positions
}
