// Takes a damaged line apart into the writes that have run together on it. Each began with a time.
// That may be cut short or mistyped, so it's found by its shape, and isn't parsed.

// The start of a time, with 0 for any digit. An id may well have a date in it, but seldom this.
const time_shape = "0000-00-00T00:"
const year_size = 4

// Where one write is on its line.
pub data Write { start: Size, end: Size }

// Returns the writes in order. A comment that the line begins with isn't one.
pub fn split(line: [u8]) -> List<Write> {
  var found = List<Write>(), end = line.size, next = line.size
  for start in reverse 1..line.size {
    if not begins_with_time(line, start, next) { continue }
    if not is_within_write(line, start, next) {
      found.push(Write { start, end })
      end = start
    }

    next = start
  }

  if not line.starts_with("#") { found.push(Write { start: 0, end }) }
  found.reverse()
  found
}

// `next` is where the next time begins. A time that was cut short has only its year to tell it from
// the end of a number or an id, so that has to be the next write's year, or the line's own.
fn begins_with_time(line: [u8], start: Size, next: Size) -> Bool {
  var size = 0
  for byte in line[start..next].first_items(time_shape.size) {
    if byte is '#' | '\r' { break }
    wanted = time_shape[size]
    if not (if wanted == '0' { byte.is_digit() } else { byte.upper_ascii() == wanted }) {
      return false
    }

    size += 1
  }

  if size < year_size { return false }
  year = line[start..start + year_size]
  size == time_shape.size
    or line[next..].starts_with(year)
    or size > year_size and line.starts_with(year)
}

// A time is part of an id or a reading if a reading follows it, or if it's in a last draw's id.
fn is_within_write(line: [u8], start: Size, next: Size) -> Bool {
  if line[start..next].words().get(1) is some(following) { return following.has('=') }
  if next < line.size { return false }

  before_id = line[..line[..start].find_last_where(byte => byte.is_space()) else 0]
  before_id.trim_end().ends_with("sample")
}
