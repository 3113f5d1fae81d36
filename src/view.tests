// A Session runs the view with no terminal.
import extra/tui { Frame }
import ./fixtures { bench_of, log_text, minute, setup_with, short_run }
import ./run_folder { Decision }

const down = "\x1b[B"

// With these, Nickel has five good samples on its straight line, which is enough for a half-life.
const two_more: [Str] = [
  "25 sample n5",
  "30 result n5 A=20.5 B=79.5",
  "115 sample n6",
  "120 result n6 A=23.5 B=76.5",
]

// Each of these spoils sample z, which is drawn from reactor 1 unless the lines say otherwise. Its
// values are large enough that a half-life would be fitted to them.
const spoilers: [[Str]] = [
  ["50 sample z", "55 result z A=1 B=2"],
  ["50 sample z", "55 result z A=1"],
  ["0 sample z", "55 result z A=90 B=10"],
  ["50 sample z", "45 result z A=90 B=10"],
  ["50 sample z", "51 sample z", "55 result z A=90 B=10"],
  ["50 sample z", "55 result z A=90 B=10", "56 result z A=98 B=2"],
  ["40 valve 3", "41 flow 3 in=60 out=60", "50 sample z", "55 result z A=90 B=10", "60 valve 1"],
  ["40 valve ?", "50 sample z", "55 result z A=90 B=10", "60 valve 1"],
  ["40 flow 1 in=?", "50 sample z", "55 result z A=90 B=10", "60 flow 1 in=60 out=60"],
]

type Screen { app: App, session: ui.Session }

fn Screen.new(lines: [Str], size: (Int, Int) = (80, 24)) -> Screen {
  Screen { app: App { bench: bench_of(lines) }, session: ui.Session.new(size) }
}

// Reactor 1 has a good sample for each yield. The first is drawn at minute `first`, and each result
// comes `delay` minutes after its draw.
fn Screen.of_yields(yields: [Int], minutes_apart: Int, first: Int = 5, delay: Int = 4) -> Screen {
  var lines: List<Text> = ["0 flow 1 in=60 out=60", "0 valve 1"]
  for i, b in yields {
    drawn = first + i * minutes_apart
    lines.extend(["{drawn} sample {i}", "{drawn + delay} result {i} A={100 - b} B={b}"])
  }

  Screen(lines.map(line => line[..]))
}

// Reactor 1's first charge halves every hour, and its second declines slowly.
fn two_charges(more_setup: Str = "") -> Screen {
  yields = [80, 40, 20, 10, 5, 80, 78, 77, 74, 73]
  var screen = Screen.of_yields(yields, minutes_apart: 60, first: 10, delay: 7)
  screen.app.bench.set_setup(setup_with("charge 1: {minute(280)} Tin\n{more_setup}"))
  screen
}

fn Screen.frame_after(edit self, keys: Str) -> Frame {
  @session.send_keys(keys)
  @session.render((edit provider) => with ui.View = edit provider { show(edit @app) })
}

// Returns the screen's text after these keys, with each run of spaces as one.
fn Screen.press(edit self, keys: Str) -> Text {
  @frame_after(keys).text().lines().map(line => line.words().list().join(" ")).join("\n")
}

fn screen_after(lines: [Str], keys: Str) -> Text {
  var screen = Screen(lines)
  screen.press(keys)
}

// The rows of a catalyst's page from its title to its time axis.
fn graph_part(shown: Str) -> Text { shown.cut_text("└").0.lines()[1..].join("\n") }

// The header, and the keys that work on every page.

test "the header follows the valve and the flush" {
  expect screen_after([], "").contains("nothing is logged yet")
  expect screen_after(short_run, "")
    .starts_with("Valve on 2 flushed 1 in analyzer as of 1970-01-01 02:30:00\n")
  expect screen_after(["0 flow 3 in=9 out=9", "0 valve 3", "3 sample a"], "")
    .starts_with("Valve on 3 flushing ████░░░░░░ 45%")
  expect screen_after(["0 valve off"], "").starts_with("Valve off")
  expect screen_after(["0 valve 1", "1 valve"], "").starts_with("Valve unknown")
}

test "the header shows the flush start again at a charge" {
  var screen = Screen(["0 flow 3 in=9 out=9", "0 valve 3", "33 sample a"])
  expect screen.press("").starts_with("Valve on 3 flushed")

  screen.app.bench.set_setup(setup_with("charge 3: {minute(30)}"))
  expect screen.press("").starts_with("Valve on 3 flushing ████░░░░░░ 45%")
}

test "a sample whose result can't be read isn't in the analyzer, whoever's it is" {
  shown = screen_after(short_run + ["132 sample u2", "155 result c2 A=?", "156 result u2 A=?"], "")
  expect shown.contains(" 0 in analyzer ") and shown.contains("│60.0 mL/min 1/2│")
  expect shown.contains("? Sample c2. Reactor 2, Cobalt #2: can't be calculated")
}

test "m switches between conversion and yield" {
  expect screen_after(short_run, "m").contains("39.00% too few")
  expect screen_after(short_run, "mm").contains("39.39% too few")
}

test "a digit lists that reactor's samples, and Esc goes back" {
  shown = screen_after(short_run, "1")
  expect shown.contains("! carbon miss") and not shown.contains("c1") and not shown.contains("u1")
  expect screen_after(short_run, "8").contains("There are no samples here yet.")
  expect screen_after(short_run, each("1\x1b", "sb")) == screen_after(short_run, "")
}

test "any keys can be pressed on a screen of any size" (columns: u8, rows: u8, choices: List<u8>) {
  var screen = Screen(short_run, (Int(columns), Int(rows % 60)))
  _ = screen.frame_after("")
  for choice in choices.first_items(12) {
    events = screen.session.active_events()
    screen.session.send_event(events[choice % events.size])
    _ = screen.frame_after("")
  }
}

test "far-out values and dates can be drawn" {
  odd = short_run + [
    "9999-12-31T23:59:59Z sample future",
    "9999-12-31T23:59:59Z result future A=-1e12 B=1000000000100",
    "0000-01-01T00:00:00+23:59 result past A=1",
    "155 result c2 A=-5 B=-1e11",
  ]

  expect screen_after(odd, each("", "2", "r", "s")).contains("quit")
}

// The first page.

test "each tile has its catalyst's latest result, half-life, flow and good samples" {
  shown = screen_after(short_run, "")
  expect shown.contains("1 Nickel")
    and shown.contains("▶ 2 Cobalt #2")
    and shown.contains("8 unnamed")
  expect shown.contains("│76.00% too few││39.39% too few││no good result │")
  expect screen_after(short_run + two_more, "").contains("│76.00% 27.0 h│")
  expect shown.contains("│60.0 mL/min 3/4││60.0 mL/min 1/1││flow unknown 0/0│")
}

test "a tile's flow and count are whole, however many samples it has" {
  count = each(99, 100, 1000)
  var screen = Screen.of_yields(List.filled(count, 80), minutes_apart: 1, first: 1, delay: 0)
  shown = screen.press("")
  expect shown.contains("│60.0 mL/min ") and shown.contains(" {count}/{count}│")
  expect shown.contains("│60.0 mL/min {count}/{count}│") == (count < 100)
  expect not shown.contains("…")
}

test "a long half-life is whole on its tile, and so is the result beside it" {
  var screen = Screen.of_yields([60, 66, 54, 66, 57], minutes_apart: 6000)
  shown = screen.press("")
  expect shown.contains("│57.00% │") and shown.contains("│ over 953.2 h│")
  expect not shown.contains("…")
}

test "the first page graphs the good samples, and explains the latest result" {
  shown = screen_after(short_run, "")
  expect shown.chars.filter(c => c is '\u{2801}'..='\u{28ff}').size == 4
  expect shown.count("80┤") == 2  // Only the two tiles with samples have an axis.
  expect shown.contains("● Sample c1. Reactor 2, Cobalt #2: carbon is 99.00%, within 100 ± 5.")
}

test "one conversion just below zero doesn't take the tiles' axes far down" {
  shown = screen_after(short_run + ["155 result c2 A=100.6 B=-0.6"], "")
  expect shown.contains("│-0.60% ") and shown.count(" 0┤") == 2 and not shown.contains("-50┤")
  expect shown.chars.filter(c => c is '\u{2801}'..='\u{28ff}').size == 5
}

// The tables of samples.

test "s lists every sample, including those that shape no trend" {
  expect screen_after(short_run, "s").contains("""
    Sample Drawn Reactor Conv. % Yield % Carbon % Status
    c2 01-01 02:30:00 2 · in analyzer
    c1 01-01 02:20:00 2 39.39 39.00 99.00 ● counted
    u1 01-01 02:12:00 - ~ not flushed
    n4 01-01 02:10:00 1 76.00 76.00 100.00 ● counted
    n3 01-01 01:40:00 1 50.00 45.00 90.00 ! carbon miss
    n2 01-01 01:10:00 1 78.00 78.00 100.00 ● counted
    n1 01-01 00:10:00 1 80.00 80.00 100.00 ● counted
    """)
}

test "the selected sample is explained" {
  expect screen_after(short_run, "1{down}").contains("""
    Reactor 1, Nickel: carbon is 90.00%, outside 100 ± 5.
    in=60 out=60 A=45 B=45 reported 01-01 01:45:00
    """)
  expect screen_after(short_run, "s{down}{down}")
    .contains("Counts for nobody: the pipe was only 0% flushed by reactor 2.\nA=30 B=70")
  expect screen_after(["5 result a A=1"], "s").contains("the log doesn't say when it was drawn")
  expect screen_after(short_run + ["155 result c2 A=1"], "2")
    .contains("can't be calculated, as there's no value for B")
}

test "a sample that counts for nobody has no figures, however good its result, and says why" {
  (lines, reason) = each(
    (["10 valve off", "20 sample a"], "the valve was off"),
    (["10 valve ?", "20 sample a"], "the log doesn't say where the valve was"),
    (["0 valve 1", "40 sample a"], "its result is dated before it was drawn"),
    (["10 sample a", "20 sample a"], "the log has two draws or two results with this id"),
  )

  shown = screen_after(["0 flow 1 in=60 out=60", "0 valve 1", "30 result a A=20 B=80"] + lines, "s")
  expect shown.contains(":00 - - no reactor\n") and shown.contains("Counts for nobody: {reason}.")
}

test "a long id and many readings can be read in full" {
  readings = List.filled_by(20, i => "gas{i}=1.5").join(" ")
  shown = screen_after(["5 result GC2-2027-01-07-0001 {readings}"], "s")
  expect shown.contains("GC2-2027-01-07-0001") and shown.contains("gas19=1.5")
}

test "the selection stays on its sample as others arrive" {
  var screen = Screen(short_run)
  _ = screen.press("2")
  screen.app.bench.add_lines(log_text(["160 sample c3"]))
  expect ui.highlighted_text(screen.frame_after("")).starts_with("c2")
}

test "x and u decide about the selected sample, and do nothing where there's none" {
  (keys, expected) = each(
    ("1x", some((Text("n4"), Decision.reject))),
    ("s{down}u", some((Text("c1"), Decision.restore))),
    ("1bx", none),
    ("18x", none),
  )

  var screen = Screen(short_run)
  _ = screen.press(keys)
  expect screen.app.decided == expected
}

// A catalyst's graph and rates.

test "a carbon miss is on the graph, and leaves the rate alone" {
  graph = graph_part(screen_after(short_run, "1"))
  expect graph.starts_with("1 Nickel conversion -2.00 ± 0.00 points/h\n")
  expect graph.count("●") == 3 and graph.count("↓") == 1

  within_scale = log_text(short_run).replace("A=45 B=45", "A=18 B=62")
  expect graph_part(screen_after(within_scale.lines(), "1")).count("!") == 1
}

test "a sample that's left out, for whatever reason, moves no half-life or rate" {
  rejected: [Str] = ["60 sample r", "65 result r A=90 B=10"]
  var screen = Screen(short_run + two_more + rejected + spoilers[each(0..spoilers.size)])
  screen.app.bench.set_rejected(Set.of(["r"]))
  expect screen.press(each("", "m")).contains("│76.00% 27.0 h│")
  expect screen.press("1").contains(" -2.00 ± 0.00 points/h\n")
}

test "a rejected sample stays on the graph, and the selected one is highlighted there" {
  var screen = Screen(short_run)
  screen.app.bench.set_rejected(Set.of(["n2"]))
  expect graph_part(screen.press("1")).count("×") == 1
  expect ui.highlighted_text(screen.frame_after("")).starts_with("●\nn4")
  expect ui.highlighted_text(screen.frame_after("{down}{down}")).starts_with("×\nn2")
}

test "a break-in sample keeps its figures and its place on the graph, and shapes no trend" {
  var screen = Screen(short_run)
  screen.app.bench.set_setup(setup_with("break-in: 0.5"))
  expect screen.press("").contains("│60.0 mL/min 2/4│")

  shown = screen.press("1{down.repeat(3)}")
  expect shown.contains("n1 01-01 00:10:00 1 80.00 80.00 100.00 ○ break-in")
  expect shown.contains("Reactor 1, Nickel: drawn during its break-in of 0.5 h.")
  expect shown.contains(" -2.00 points/h\n") and graph_part(shown).count("○") == 1

  screen.app.bench.set_rejected(Set.of(["n1"]))
  expect screen.press("").contains("80.00 80.00 100.00 × rejected")
}

test "the last six good samples have a rate of their own" {
  var screen = Screen.of_yields([90, 80, 79, 78, 77, 76, 75], minutes_apart: 60)
  expect screen.press("1").contains("-1.96 ± 0.56 points/h, last 6: -1.00")
}

test "a small error doesn't read as none" {
  nearly_straight = log_text(short_run).replace("A=22 B=78", "A=21.998 B=78.002")
  expect screen_after(nearly_straight.lines(), "1").contains(" -2.00 ± 0.0012 points/h")
}

test "a slow decline doesn't read as none" {
  slow = [
    "0 flow 1 in=1 out=1",
    "0 valve 1",
    "60 sample a",
    "6060 sample b",
    "61 result a A=20 B=80",
    "6061 result b A=20.3 B=79.7",
  ]
  expect screen_after(slow, "1").contains("-0.0030 points/h")
}

// Charges.

test "a tile and a page's rate go by the current charge, and each sample by its own" {
  var screen = Screen(short_run)
  screen.app.bench.set_setup(setup_with("charge 1: {minute(12)} Tin\ncharge 2: {minute(150)} Lead"))
  shown = screen.press("")
  expect shown.contains("1 Tin") and shown.contains("2 Lead") and not shown.contains("Nickel")
  expect shown.contains("│76.00% too few││no good result │")
  expect shown.contains("│60.0 mL/min 2/3││60.0 mL/min 0/0│")
  expect shown.contains("Sample c1. Reactor 2, Cobalt #2:")

  expect screen.press("1").contains("1 Tin conversion -2.00 points/h\n")
  expect screen.press("").contains("Sample n4. Reactor 1, Tin:")
  expect screen.press(down.repeat(3)).contains("Sample n1. Reactor 1, Nickel:")
}

test "a page marks where each charge began, and draws a curve for each" {
  var screen = two_charges()
  expect screen.frame_after("1").text().contains("""
    1 Tin                                           conversion -1.80 ± 0.16 points/h
    Charge #2, from 01-01 04:40:00                   half-life 29.4 h (24.9 to 36.0)
       ┌#1 Nickel                             ┌#2 Tin
    80┤┊●⢦                                    ┊   ●⠉⠉⠉⠉⠉⠓⠒●⠒⠒⠒⠒⠒⠒⠒⠒●⠤⠤⠤⠤⠤⠤⠤●⠤⠤⠤⠤⣄⣀⣀●
      │┊  ⠑⢄                                  ┊
    60┤┊    ⠑⢄⡀                               ┊
      │┊      ⠙⠢⣄                             ┊
    40┤┊        ●⠙⠲⢄⣀                         ┊
    20┤┊            ⠈⠙⠲⠤⣄●                    ┊
      │┊                 ⠈⠉⠓⠒⠢⠤⠤⣀●⣀           ┊
     0┤┊                           ⠉⠉⠉⠙⠒⠒⠒●   ┊
      └ 01-01 00:00:00 ─────────────────── 9.2 h ──────────────────── 01-01 09:10:00
    """)

  shown = screen.press("")
  expect shown.contains("5 01-01 05:10:00 #2 80.00") and shown.contains("4 01-01 04:10:00 #1 5.00")
}

test "a charge that has no samples yet is marked, and takes nothing from the one before" {
  var screen = two_charges("charge 1: {minute(557)} Lead")
  shown = screen.press("1")
  expect shown.contains("""
    1 Lead conversion: too few good samples for a trend
    Charge #3, from 01-01 09:17:00 half-life too few
    ┌#1 Nickel ┌#2 Tin ┌

    """)
  expect shown.contains("●┊\n") and graph_part(shown).count("●") == 10
}

test "crowded charges lose their names before their numbers" {
  var screen =
    two_charges("charge 1: {minute(30)} Platinum\ncharge 1: {minute(100)}\ncharge 1: {minute(115)}")
  expect screen.press("1").contains("\n┌#1 ┌#2 Plati…┌ ┌#4 Platinum ┌#5 Tin\n")
}

// The ranking.

test "the ranking scrolls, and its ties go by reactor and then by start" {
  expect screen_after([], "r").contains("No charge has begun yet.")

  var screen = Screen(short_run)
  lines = List.filled_by(30, i => "charge {3 + i % 2}: {minute(30 - i)} Tin {30 - i}")
  screen.app.bench.set_setup(setup_with(lines.join("\n")))
  expect screen.press("r").replace(" ┃", "").contains("""
    Rank Catalyst Start Fitted Latest Half-life
    - 1 Nickel 01-01 00:00 3 76.00 too few
    - 2 Cobalt #2 01-01 00:00 1 39.39 too few
    - 3 Tin 2 01-01 00:02 0 - too few ended
    - 3 Tin 4 01-01 00:04 0 - too few ended
    """)
  expect not screen.press("").contains("Tin 29")
  expect screen.press(down.repeat(12)).contains("- 4 Tin 29 01-01 00:29 0 - too few")
}

test "a long name and a long half-life are both whole in the ranking" {
  var screen = Screen.of_yields([80, 78, 77, 74, 73], minutes_apart: 60_000)
  screen.app.bench.set_setup(
    setup_with("charge 1: {minute(0)} Ni/ZrO2 dried at 500C\ncharge 1: {minute(240_009)}")
  )
  expect screen.press("r").contains("""
    1 1 Ni/ZrO2 01-01 00:00 5 73.00 29438.8 h (24892.5 to 36017.1) ended
    dried at
    500C
    """)
}

// The problems and the help.

test "a line that can't be used is announced, and p shows it" {
  damaged = short_run + ["151 valve 12\x1b[2J"]
  expect screen_after(damaged, each("", "1", "s")).contains("1 line of the log can't be used")
  expect screen_after(damaged, "p").contains(
    "Line 18: expected valve and 1 to 8, or valve off\n1970-01-01T02:31:00.000Z valve 12?[2J"
  )
  expect screen_after(short_run, "p").contains("Every line of the log can be used.")
}

test "the help explains every status" {
  shown = screen_after([], "?")
  for status in wording.Status.all { expect shown.contains("{status.mark} {status.word}") }
}

test "the help goes on to explain charges, the break-in and half-lives" {
  shown = screen_after([], "?{down.repeat(30)}")
  expect shown.contains("charge 3: ") and shown.contains("break-in: 1.5")
  expect shown.contains("A half-life is") and shown.contains("The ranking has")
  expect shown.contains("under 5.0 h from at least 4%, it fell below half in that time")
}

test "the help explains the export" {
  expect screen_after([], "?").contains("e export: save every sample to samples.csv")
  shown = screen_after([], "?{down.repeat(10)}")
  expect shown.contains("without asking") and shown.contains("export: week 2.csv")
}
