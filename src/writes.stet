// Takes a damaged line apart into the writes that have run together on it. Each began with a time.
import time

// The start of a time, with 0 for any digit. An id may well have a date in it, but seldom this.
const time_shape = "0000-00-00T00:"
const year_size = 4

// Where one write is on its line.
data Write { start: Size, end: Size }

// If there are several writes, this returns the line that each would have made as the only damaged
// one, by running into just the next.
pub fn each_alone(line: [u8]) -> List<[u8]> {
  all = split(line)
  var parts = List<[u8]>()
  if all.size < 2 { return parts }

  for i, write in all {
    parts.push(line[write.start..(all.get(i + 1) else write).end])

    // If it was cut just after its time, the next one's would keep that from being read.
    own = line[write.start..write.end]
    if time.parse(own) is not none { parts.push(own) }
  }

  parts
}

// Returns the writes in order. A comment that the line begins with isn't one.
fn split(line: [u8]) -> List<Write> {
  var found = List<Write>(), end = line.size, next = line.size
  for start in reverse 1..line.size {
    if not begins_with_time(line, start, next) { continue }
    if not is_within_write(line, start, next) {
      found.push(Write { start, end })
      end = start
    }

    next = start
  }

  if not line.starts_with("#") { found.push(Write { start: 0, end }) }
  found.reverse()
  found
}

// `next` is where the next time begins. A time that was cut short has only its year to tell it from
// the end of a number or an id, so that has to be the next write's year, or the line's own.
fn begins_with_time(line: [u8], start: Size, next: Size) -> Bool {
  var size = 0
  for byte in line[start..next].first_items(time_shape.size) {
    if byte is '#' | '\r' { break }
    wanted = time_shape[size]
    if not (if wanted == '0' { byte.is_digit() } else { byte.upper_ascii() == wanted }) {
      return false
    }

    size += 1
  }

  if size < year_size { return false }
  year = line[start..start + year_size]
  size == time_shape.size
    or line[next..].starts_with(year)
    or size > year_size and line.starts_with(year)
}

// A time is part of an id or a reading if a reading follows it, or if it's in a last draw's id.
fn is_within_write(line: [u8], start: Size, next: Size) -> Bool {
  if line[start..next].words().get(1) is some(following) { return following.has('=') }
  if next < line.size { return false }

  before_id = line[..line[..start].find_last_where(byte => byte.is_space()) else 0]
  before_id.trim_end().ends_with("sample")
}

// What a damaged line may have said of a sample, by its id.
pub type Mention = draw(Text) | result(Text)

pub fn mentions(line: [u8]) -> List<Mention> {
  split(line).filter_map(write => mention(line[write.start..write.end], write.end == line.size))
}

// The kind needn't be the second word, since the time may be missing or have a space in it.
fn mention(write: [u8], is_last: Bool) -> Mention? {
  words = write.words().list()
  kind = try words.find_where(word => word is "valve" | "flow" | "sample" | "result")
  id = try words.get(kind + 1)
  may_be_cut = not is_last and kind + 2 == words.size and write.ends_with(id)
  match words[kind] {
    "sample" if not may_be_cut => :draw(id.utf8_lossy())
    "result" if not may_be_cut => :result(id.utf8_lossy())
    else => none
  }
}
