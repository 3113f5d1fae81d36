// Decides whether a line of the log is ignored, is an entry or is damaged.
import ./comments { swallowed_by }
import ./damage { Damage, is_damage_of }
import ./log_line { Entry, Flaw, parse, spells }

pub type Meaning = ignored | entry(Entry) | damaged(Damage, Flaw)

// Only a blank line or a mere comment is ignored, and only one that spells no entry is damaged.
pub spec fn means(line: [u8], meaning: Meaning) -> Bool {
  opaque

  if line.size == 0 { return meaning is :ignored }
  if line[0] == '#' {
    lost = swallowed_by(line) else return meaning is :ignored
    return meaning is :damaged(found, _) and is_damage_of(line, lost, found)
  }

  match meaning {
    :ignored => false
    :entry(entry) => spells(line, entry)
    :damaged(found, _) => is_damage_of(line, line, found)
      and every entry: Entry { not spells(line, entry) }
  }
}

// The line has been trimmed.
pub fn meaning_of(line: [u8]) -> Meaning {
  claim means(line, result)

  if line.is_empty() { return :ignored }
  if line.starts_with("#") {
    lost = swallowed_by(line) else return :ignored
    return :damaged(Damage(line, lost), :ran_into_comment)
  }

  entry = parse(line) catch flaw { return :damaged(Damage(line, line), flaw) }
  :entry(entry)
}
