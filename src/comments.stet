// Finds a line of the log that a comment has swallowed, because the comment lacks its newline.
import ./log_line { Entry, as_time, is_whole_line, spells }

const comment_marks = ascii_set_where(c => c == '#' or c.is_space())

// The comment ends in a whole line, before which there's more than # marks and spaces.
spec fn has_run_in(comment: [u8], start: Int) -> Bool {
  0 <= start < comment.size
    and not comment[start].is_space()
    and (any before in 0..start { comment[before] != '#' and not comment[before].is_space() })
    and any entry: Entry { spells(comment[start..], entry) }
}

// What follows a carriage return is a whole line, or has had one run into it.
spec fn holds_line(part: [u8]) -> Bool {
  (any entry: Entry { spells(part, entry) })
    or any start in 0..part.size { has_run_in(part, start) }
}

// Returns the last line that has run into a comment with no newline, if there is one.
pub fn swallowed_by(comment: [u8]) -> [u8]? {
  spec parts = comment.parts('\r')
  claim (result is not none)
    == ((any start in 0..comment.size { has_run_in(comment, start) })
      or any i in 1..parts.size { holds_line(parts[i]) })
  claim if line_at_end(comment) is some(last) { result == last }
  claim if result is some(lost) {
    (any entry: Entry { spells(lost, entry) })
      and (comment.ends_with(lost) or any i in 1..parts.size { parts[i].ends_with(lost) })
  }

  if line_at_end(comment) is some(lost) { return lost }

  all = comment.split('\r').list()
  for i in reverse 1..all.size {
    if is_whole_line(all[i]) { return all[i] }
    if line_at_end(all[i]) is some(lost) { return lost }
  }

  none
}

// A line that's commented out follows the marks directly, and isn't returned.
fn line_at_end(comment: [u8]) -> [u8]? {
  claim match result {
    some(lost) => has_run_in(comment, comment.size - lost.size) and comment.ends_with(lost)
    none => every start in 0..comment.size { not has_run_in(comment, start) }
  }

  text_start = comment.skip(0, comment_marks)
  var word_end = comment.size
  for start in reverse text_start + 1..comment.size {
    invariant word_end == comment.size or comment[word_end].is_space()
    invariant every i in start..word_end { not comment[i].is_space() }
    invariant every later in start..comment.size { not has_run_in(comment, later) }

    if comment[start].is_space() {
      word_end = start
    } else if as_time(comment[start..word_end]) is not none and is_whole_line(comment[start..]) {
      return comment[start..]
    }
  }

  none
}
