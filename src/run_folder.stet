// The files of one run: the lab's setup, the log that the rig appends to, the rejections, and the
// export of its samples.
import io
import ./bench { Bench }
import ./setup { Setup }
import ./spreadsheet

pub type RunFolder {
  path: Path,
  // The whole lines that the bench has been given, and the state of the file that they came from.
  followed: List<u8> = [],
  log_stat: io.Stat? = none,
  // The rig may still be writing the last line, so it isn't used until its newline comes.
  pub readonly has_unfinished_line: Bool = false,
}

pub type Decision = reject | restore

pub fn Decision.applied(self, take rejected: Set<Text>, id: Str) -> Set<Text> {
  claim result.has(id) == (self is :reject)
  claim every other: Text {
    other == id or result.has(other) == (old rejected).has(other)
  }

  match self {
    :reject => rejected.add(id)
    :restore => rejected.retain(other => other != id)
  }

  rejected
}

// Saving the export could change this file, which is the log, the setup or the rejections.
pub data NameInUse { own_name: Text }

// How long to wait for another monitor that's saving a rejection.
const turn_wait = 2s

const byte_order_mark = "\u{feff}"

pub fn RunFolder.new(path: Path) -> RunFolder { RunFolder { path } }

pub fn RunFolder.read_setup(self) -> Setup { setup.parse(io.read_text(@setup_path())) }

// Picks up a changed setup. If it's missing or can't be used, the bench keeps the one that it has.
pub fn RunFolder.follow_setup(self, edit bench: Bench) {
  claim if fails { identical(bench, old bench) }

  current = @read_setup()
  if current != bench.setup { bench.set_setup(current) }
}

// Gives the bench whatever the rig has added. If earlier lines have changed, as when someone
// corrects one, the bench is given the whole log afresh.
pub fn RunFolder.follow_log(edit self, edit bench: Bench) {
  file = io.open(@log_path())
  stat = file.stat()
  if stat == @log_stat { return }

  var contents = file.read_exact(0, stat.size) else fail file.error(:changed)
  contents.truncate(if contents.find_last('\n') is some(last) { last + 1 } else { 0 })
  if not contents.starts_with(@followed) {
    bench.clear_log()
    @followed.clear()
  }

  bench.add_lines(contents[@followed.size..])
  @has_unfinished_line = contents.size < stat.size
  (@followed, @log_stat) = (contents, stat)
}

// Picks up rejections from an earlier session, or from another monitor on the same folder. Returns
// false if their file is missing.
pub fn RunFolder.follow_rejections(self, edit bench: Bench) -> ignorable Bool {
  // Losing their file, or failing to read it, restores no sample.
  claim io.read returned _ or identical(bench, old bench)

  saved = io.read(@rejections_path()) catch io.Error { reason: :missing, .. } {
    @fail_if_setup_and_log_are_missing()
    return false
  }

  ids = @parse_ids(saved)
  if ids != bench.rejected { bench.set_rejected(ids) }
  true
}

// Changes just this sample's entry in the file, so that other monitors' decisions are kept. If the
// file is missing, the bench's rejections stand in for it.
pub fn RunFolder.save_decision(self, edit bench: Bench, id: Str, decision: Decision) {
  // The screen never shows a decision that isn't saved.
  claim io.update returned _ or identical(bench, old bench)

  // It changes no file but the one that rejections are read from.
  claim never uses files except [files.read, io.update]
  claim before io.update(path: saved_to) { saved_to == @rejections_path() }

  // That file isn't the log or the setup under another name.
  claim before io.update(path: saved_to) {
    io.is_same_file(saved_to, @log_path()) returned false
      and io.is_same_file(saved_to, @setup_path()) returned false
  }

  path = @rejections_path()
  refuse_if_decision_reaches(path, @log_path())
  refuse_if_decision_reaches(path, @setup_path())

  var ids = Set<Text>()
  io.update(path, wait: turn_wait, saved => {
    if saved is none { @fail_if_setup_and_log_are_missing() }
    earlier = if saved is some(bytes) { @parse_ids(bytes) } else { bench.rejected }
    ids = decision.applied(earlier, id)
    text = ids.map(each => "{each}\n").join("")

    // Reading drops one byte-order mark, which mustn't be part of the first id.
    (if text.starts_with(byte_order_mark) { byte_order_mark + text } else { text }).into_bytes()
  })

  // The file could be lost again before it's next read.
  bench.set_rejected(ids)
}

// Replaces the export's file in one step, so that a failure leaves the earlier one whole.
pub fn RunFolder.save_export(self, bench: Bench) {
  // It changes just the file that the setup names, in one save of the bench's own samples.
  claim never uses files except [files.read, io.save]
  claim io.save.calls.size <= 1
  claim if succeeds { io.save returned _ }
  claim before io.save(saved_to, saved, _) {
    saved_to == @export_path(bench.setup) and saved == spreadsheet.text(bench).bytes
  }

  // That file isn't the log, the setup or the rejections, under any name.
  claim before io.save(path: saved_to) {
    io.is_same_file(@log_path(), saved_to) returned false
      and io.is_same_file(@setup_path(), saved_to) returned false
      and io.is_same_file(@rejections_path(), saved_to) returned false
  }

  path = @export_path(bench.setup)
  if not io.exists(@rejections_path()) { @fail_if_setup_and_log_are_missing() }
  if io.stat_no_follow(path)?.kind == :link { fail io.error(path, :link) }

  refuse_if_export_reaches(path, @log_path())
  refuse_if_export_reaches(path, @setup_path())
  refuse_if_export_reaches(path, @rejections_path())
  io.save(path, spreadsheet.text(bench))
}

// Fails if saving a decision to `path` could change or create `own`. It's saved through any link
// that's at `path`.
fn refuse_if_decision_reaches(path: Path, own: Path) {
  if may_lead_to(path, own) { fail io.error(path, :link) }
}

// Fails if saving an export to `path` could change or create `own`. That's never saved through a
// link, but `own` may be a link to it. While `own` is missing, nothing shows whether the disk tells
// capitals from small letters.
fn refuse_if_export_reaches(path: Path, own: Path) {
  (own_name, name) = (file_name(own), file_name(path))
  is_in_use = name == own_name
    or may_lead_to(own, path)
    or name.equals_no_case_ascii(own_name) and not io.exists(own)
  if is_in_use { fail NameInUse { own_name } }
}

fn file_name(path: Path) -> Text {
  shown = path.display()
  shown.cut_last('/').1 else shown
}

// Saving through a link to nothing makes its target, which could be any file that's missing.
fn may_lead_to(path: Path, other: Path) -> Bool fails io.Error {
  io.is_same_file(path, other)
    or io.exists(path) and io.stat(path) is none and io.stat(other) is none
}

// If the rejections are missing too, the whole folder is away, as when a drive is unmounted, which
// may leave an empty one behind.
fn RunFolder.fail_if_setup_and_log_are_missing(self) fails io.Error {
  if not (io.exists(@setup_path()) or io.exists(@log_path())) { fail io.error(@path, :missing) }
}

fn RunFolder.setup_path(self) -> Path { "{@path}/setup.txt" }

fn RunFolder.log_path(self) -> Path { "{@path}/rig.log" }

fn RunFolder.rejections_path(self) -> Path { "{@path}/rejected.txt" }

fn RunFolder.export_path(self, current: Setup) -> Path { "{@path}/{current.export_name}" }

fn RunFolder.parse_ids(self, saved: [u8]) -> Set<Text> fails io.Error {
  text = saved.utf8() else fail io.error(@rejections_path(), :not_utf8)
  Set.of(text.trim_prefix(byte_order_mark).words().map(id => Text(id)))
}
