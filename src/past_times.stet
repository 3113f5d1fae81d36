// What's known of when a write was made, from the times that were logged before it.
import ./log_line { Stamp }

// These stand in for a time that can't be read. Neither will do alone, since the nearest may be
// late, and the latest may be mistyped.
pub data PastTimes { nearest: Moment? = none, latest: Stamp? = none }

// Takes in the time of the next line or write.
pub fn PastTimes.note(edit self, stamp: Stamp) {
  @nearest = stamp.moment
  if @latest is not some(known) or known.moment < stamp.moment { @latest = stamp }
}
