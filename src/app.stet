// The state of the interface. There are no ports here.
import ./bench { Bench }
import ./trend { Measure }

pub data App {
  bench: Bench,
  measure: Measure = :conversion,
  // What's wrong with the run's files at the moment, if anything.
  file_trouble: Text? = none,
}

pub fn App.switch_measure(edit self) {
  @measure = match @measure {
    :conversion => :yield
    :yield => :conversion
  }
}
