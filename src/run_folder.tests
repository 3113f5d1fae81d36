import file_details
import sim
import system { FakeDisk }
import tasks
import ./fixtures { bench_of, log_text, setup_text, setup_with, simple_setup }

with Fs, Disk, FileInfo, FileControl = FakeDisk.new()

const start: [Str] = ["0 flow 1 in=60 out=60", "0 flow 2 in=60 out=60", "0 valve 1", "5 sample 1"]

const input_names: [Str] = ["rig.log", "setup.txt"]
const own_names: [Str] = ["rig.log", "setup.txt", "rejected.txt"]

// Several of these are the same length, so that a correction needn't change the file's size.
const some_lines: [Str] = [
  "3 valve 1",
  "3 valve 2",
  "3 valve ?",
  "8 sample 2",
  "9 sample 2",
  "9 result 1 A=60 B=40",
]

type Choice = Int where 0 <= it < some_lines.size

type Step =
  | append(Choice)
  | correct(place: u8, Choice)
  | delete(place: u8)
  | lose_log
  // A drive that's unmounted may leave an empty folder behind.
  | lose_folder(leaves_empty_one: Bool, Decision)
  | decide(is_first: Bool, Decision)

type Steps = List<Step> where it.size <= 12

fn new_run() -> (RunFolder, Bench) {
  io.make_folders("run")
  io.save("run/setup.txt", setup_text)
  (RunFolder.new("run"), Bench.new(simple_setup()))
}

// A run that has all three of its own files.
fn full_run() -> RunFolder {
  (folder, _) = new_run()
  io.save("run/rig.log", log_text(start))
  io.save("run/rejected.txt", "1\n")
  folder
}

fn bench_exporting_to(name: Str) -> Bench { bench_of(start, setup_with("export: {name}")) }

// As another monitor would, or an earlier session.
fn decide_elsewhere(id: Str, decision: Decision) {
  var other = Bench.new(simple_setup())
  RunFolder.new("run").save_decision(edit other, id, decision)
}

// Each is none if that file can't be read.
fn contents(names: [Str]) -> List<Text?> {
  names.map(name => some(io.read_text("run/{name}")) catch _ { none })
}

fn Bench.owners(self) -> List<Int?> { @samples.map(sample => sample.owner()) }

// Following the files.

test "a log that arrives in any pieces is read as if it were whole" (sizes: List<u8>) {
  run_as_written()
  var (folder, bench) = new_run()
  whole = log_text(start + ["6 oops", "7 valve 2", "8 result 1 A=60 B=40", "9 sample 12"])
  io.save("run/rig.log", "")

  var end = 0
  for size in sizes.map(each => Int(each % 60)) + [whole.size] {
    piece = whole.bytes[end..].first_items(size)
    io.open_to_write("run/rig.log").add(piece)
    end += piece.size
    folder.follow_log(edit bench)
    expect folder.has_unfinished_line == (end > 0 and whole[end - 1] != '\n')
  }

  var at_once = Bench.new(simple_setup())
  at_once.add_lines(whole)
  expect bench.samples == at_once.samples and bench.log.problems == at_once.log.problems
}

test "a log that's corrected or emptied is read again" {
  var (folder, bench) = new_run()
  io.save("run/rig.log", log_text(start))
  folder.follow_log(edit bench)
  expect bench.owners() == [1]

  io.save("run/rig.log", log_text(start + ["6 sample 2"]).replace("valve 1", "valve 2"))
  folder.follow_log(edit bench)
  expect bench.owners() == [2, 2]

  io.save("run/rig.log", "")
  folder.follow_log(edit bench)
  expect bench.samples.is_empty()
}

test "whatever happens to the files, a monitor agrees with a fresh reading of them" (steps: Steps) {
  run_as_written()
  var (folder, bench) = new_run()
  var lines = copy start, rejected = Set<Text>()
  io.save("run/rig.log", log_text(lines))
  folder.follow_log(edit bench)

  for step in steps {
    _ = tasks.sleep(1s)
    match step {
      :append(choice) => lines.push(some_lines[choice])
      :correct(place, choice) => if place < lines.size { lines[place] = some_lines[choice] }
      :delete(place) => if place < lines.size { lines.remove(place) }
      :lose_log => {
        before = copy bench.samples
        io.remove("run/rig.log")
        expect folder.follow_log(edit bench) fails io.Error { reason: :missing, .. }
        expect bench.samples == before
      }
      :lose_folder(leaves_empty_one, decision) => {
        before = copy bench.samples
        io.rename("run", "away")
        if leaves_empty_one { io.make_folders("run") }

        expect folder.follow_log(edit bench) fails io.Error { reason: :missing, .. }
        expect folder.follow_rejections(edit bench) fails io.Error { reason: :missing, .. }
        expect folder.save_decision(edit bench, "1", decision) fails io.Error {
          reason: :missing,
          ..,
        }

        expect bench.samples == before

        io.remove_tree("run")
        io.rename("away", "run")
      }
      :decide(is_first, decision) => {
        id = if is_first { "1" } else { "2" }
        decide_elsewhere(id, decision)
        if decision is :reject { rejected.add(id) } else { _ = rejected.swap_remove(id) }
      }
    }

    // This writes in place, as some editors do.
    file = io.open_to_write("run/rig.log")
    file.resize(0)
    file.add(log_text(lines))
    folder.follow_log(edit bench)
    folder.follow_rejections(edit bench)

    var fresh = bench_of(lines)
    fresh.set_rejected(rejected)
    expect bench.samples == fresh.samples and bench.log.problems == fresh.log.problems
  }
}

// Saving decisions.

test "decisions are saved, and making one twice does no harm" {
  var (folder, bench) = new_run()
  folder.follow_rejections(edit bench)
  expect bench.rejected.is_empty()

  for id in ["1", "12", "#3", "12"] { decide_elsewhere(id, :reject) }
  for id in ["1", "1", "9"] { decide_elsewhere(id, :restore) }
  folder.follow_rejections(edit bench)
  expect bench.rejected == Set.of(["12", "#3"])
  expect io.read_text("run/rejected.txt") == "12\n#3\n"
}

test "a rejection is read back for the very id that was rejected" {
  var (folder, bench) = new_run()
  id = each("GC-17/b", "#", "é\u{a0}1", "a\x0bb", "\u{feff}17")
  bench.add_lines(log_text(["5 sample {id}", "6 sample 17"]))
  decide_elsewhere(id, :reject)
  folder.follow_rejections(edit bench)
  expect bench.samples.map(sample => sample.is_rejected) == [true, false]
}

test "a decision is kept even if its file is lost before it's read back" {
  var (folder, bench) = new_run()
  decide_elsewhere("1", :reject)
  folder.save_decision(edit bench, "2", :reject)
  io.remove("run/rejected.txt")
  expect not folder.follow_rejections(edit bench) and bench.rejected == Set.of(["1", "2"])
}

test "a damaged list of rejections is neither ignored nor overwritten" {
  var (folder, bench) = new_run()
  io.save("run/rejected.txt", [0xff])
  expect folder.follow_rejections(edit bench) fails io.Error { reason: :not_utf8, .. }
  expect folder.save_decision(edit bench, "1", :reject) fails io.Error { reason: :not_utf8, .. }
  expect io.read("run/rejected.txt") == [0xff]
}

test "a decision is refused if rejected.txt is a link to the log or the setup" {
  var (folder, bench) = new_run()
  io.save("run/rig.log", log_text(start))
  file_details.make_symlink(each("rig.log", "setup.txt"), "run/rejected.txt")

  outcome = {
    folder.save_decision(edit bench, "1", :reject)
    "saved"
  } catch _ {
    "refused"
  }

  expect io.read_text("run/rig.log") == log_text(start)
  expect io.read_text("run/setup.txt") == setup_text and outcome == "refused"
}

test "no decision is saved through a link to a log or a setup that's missing" {
  var (folder, bench) = new_run()
  io.save("run/rig.log", log_text(start))
  target: Path = each("rig.log", "setup.txt")
  file_details.make_symlink(target, "run/rejected.txt")
  io.remove("run/{target.display()}")

  folder.save_decision(edit bench, "1", :reject) catch _ {}
  expect not io.exists("run/{target.display()}")
}

test "wherever links lead and whichever file is missing, a decision leaves the inputs alone" {
  var (folder, bench) = new_run()
  for name in ["rig.log", "other.txt", "spare.txt"] { io.save("run/{name}", "") }
  target: Path = each("rig.log", "setup.txt", "other.txt")
  file_details.make_symlink(target, "run/link")
  file_details.make_symlink(if each(true, false) { target } else { "link" }, "run/rejected.txt")
  missing = each("rig.log", "setup.txt", "other.txt", "spare.txt")
  io.remove("run/{missing}")

  before = contents(input_names)
  folder.save_decision(edit bench, "1", :reject) catch _ {}
  expect contents(input_names) == before
  if target.display() == "other.txt" { expect io.read_text("run/other.txt") == "1\n" }
}

test "a crash or a power cut loses no rejection that was saved, and invents none" {
  var (folder, bench) = new_run()
  decide_elsewhere("old", :reject)

  is_saved = simulate(() => sim.with_crashes(() => {
    decide_elsewhere("17", :reject) catch _ { return false }
    true
  }))

  Disk.restart(Sim.below(9))
  folder.follow_rejections(edit bench)
  expect bench.rejected == Set.of(["old", "17"])
    or not is_saved and bench.rejected == Set.of(["old"])
}

// Saving exports.

test "an export replaces the file that has its name, and leaves no other behind" {
  folder = full_run()
  name = each("week 2.csv", "rig.log.csv", "Rig.log")
  if each(true, false) { io.save("run/{name}", "other text\n".repeat(100)) }

  (before, bench) = (contents(own_names), bench_exporting_to(name))
  folder.save_export(bench)
  expect io.read_text("run/{name}") == spreadsheet.text(bench)
  expect contents(own_names) == before and io.list_names("run").size == 4
}

test "an export never replaces or creates the log, the setup or the rejections" {
  folder = full_run()
  own = each(own_names)
  Fs.ignores_case = each(true, false)
  if each(true, false) { io.remove("run/{own}") }

  before = contents(own_names)
  name = if Fs.ignores_case { own.upper_ascii() } else { Text(own) }
  expect folder.save_export(bench_exporting_to(name)) fails NameInUse { .. }
  expect contents(own_names) == before
}

test "no link lets an export reach the log, the setup or the rejections" {
  folder = full_run()
  own: Path = each("rig.log", "setup.txt", "rejected.txt")
  (link, target): (Path, Path) = if each(true, false) { ("a.csv", own) } else { (own, "a.csv") }
  io.rename("run/{own.display()}", "kept")
  if each(true, false) { io.rename("kept", "run/{target.display()}") }
  file_details.make_symlink(target, "run/link")
  file_details.make_symlink(if each(true, false) { target } else { "link" }, "run/{link.display()}")

  before = contents(own_names)
  expect folder.save_export(bench_exporting_to("a.csv")) fails _
  expect contents(own_names) == before
}

test "an export to a name that can't be a file's is refused" {
  folder = full_run()
  expect folder.save_export(
    bench_exporting_to(each(".", "..", "a\x00b", "z".repeat(300)))
  ) fails io.Error { reason: :invalid, .. }
}

test "no export is saved while the folder is away" {
  folder = full_run()
  io.rename("run", "away")
  if each(true, false) { io.make_folders("run") }
  expect folder.save_export(bench_exporting_to("a.csv")) fails io.Error { reason: :missing, .. }
  expect not io.exists("run/a.csv")
}

test "a disk that fills up during an export leaves the earlier file, and no other" {
  folder = full_run()
  io.save("run/a.csv", "earlier")
  Fs.free_bytes = each(0, 50)
  expect folder.save_export(bench_exporting_to("a.csv")) fails io.Error { reason: :full, .. }
  expect io.read_text("run/a.csv") == "earlier" and io.list_names("run").size == 4
}

test "a crash, a failing disk or a power cut leaves the earlier export or the new one, whole" {
  (folder, bench) = (full_run(), bench_exporting_to("a.csv"))
  io.save("run/a.csv", "earlier")

  is_saved = simulate(() => sim.with_crashes(() => {
    folder.save_export(bench) catch _ { return false }
    true
  }))

  Disk.restart(Sim.below(9))
  found = io.read_text("run/a.csv")
  expect found == spreadsheet.text(bench) or not is_saved and found == "earlier"
}
