# Catalyst Bench Monitor

This is a full-screen terminal program for chemists who test eight catalysts with one gas analyzer. A valve connects the reactors to the analyzer in turn, and each result comes minutes after its sample was drawn, so it's easy to credit the wrong catalyst.

The monitor follows the log that the rig's software writes, and decides whose gas each result describes. From your formulas, it works out conversion, yield and the carbon balance. It graphs each catalyst's decline, ranks the catalysts by half-life, and lets you reject doubtful samples. It never drives the valve.

## Try it
From the project's folder, in a terminal of at least 80 by 24, build the monitor and open the example run:

    stet build -o tmp/benchmon
    tmp/benchmon example

The first page has a tile for each reactor, and begins like this:

    Valve on 2  flushed                     1 in analyzer  as of 2027-01-07 12:18:00
    Latest conversion, and the current charge's half-life          graphs span 3.0 h
    ╭ 1 Ni/Al2O3 ──────╮╭ ▶ 2 Ni/CeO2 ─────╮╭ 3 Ni/SiO2 ───────╮╭ 4 Ni-Fe/MgO ─────╮
    │66.30%     too few││83.95%     too few││no good result    ││no good result    │
    │85┤               ││85┤ ⠁   ⠐    ⠐    ││                  ││                  │
    │80┤               ││80┤               ││                  ││                  │
    │  │⡀              ││  │               ││                  ││                  │
    │75┤     ⡀         ││75┤               ││                  ││                  │
    │70┤               ││70┤               ││                  ││                  │
    │65┤              ⠠││65┤               ││                  ││                  │
    │33.0 mL/min    3/4││28.4 mL/min    3/3││flow unknown   0/0││flow unknown   0/0│
    ╰──────────────────╯╰──────────────────╯╰──────────────────╯╰──────────────────╯

A *charge* is one filling of a reactor with catalyst. Reactor 1's has a latest conversion of 66.30%. Three of its four analyzed samples count, which is too few for a half-life. Press `1` and then Down to read the account of the one that doesn't:

    Sample 6. Reactor 1, Ni/Al2O3: carbon is 90.04%, outside 100 ± 3.

Press `e` to export, and the screen says "Saved 9 samples to samples.csv." Press `q` to quit. Then `cat example/samples.csv` prints:

    sample,drawn,reactor,catalyst,charge,hours,conversion,yield,carbon,status
    1,2027-01-07T09:08:00+01:00,1,Ni/Al2O3,1,0.13,75.01,72.00,99.68,counted
    2,2027-01-07T09:11:00+01:00,,,,,,,,not flushed
    3,2027-01-07T09:18:00+01:00,2,Ni/CeO2,1,0.30,84.98,84.14,100.04,counted
    4,2027-01-07T10:08:00+01:00,1,Ni/Al2O3,1,1.13,71.99,68.93,99.90,counted
    5,2027-01-07T10:18:00+01:00,2,Ni/CeO2,1,1.30,84.56,83.46,99.86,counted
    6,2027-01-07T11:08:00+01:00,1,Ni/Al2O3,1,2.13,72.14,59.35,90.04,carbon miss
    7,2027-01-07T11:18:00+01:00,2,Ni/CeO2,1,2.30,83.95,83.07,100.11,counted
    8,2027-01-07T12:08:00+01:00,1,Ni/Al2O3,1,3.13,66.30,62.99,100.16,counted
    9,2027-01-07T12:18:00+01:00,2,Ni/CeO2,1,3.30,,,,in analyzer

To see half-lives and a full ranking, run `tmp/benchmon --demo`, which follows a simulated rig. To follow your own rig, give the monitor a folder like the one that's described below.

## Keys
| Key | What it shows or does |
|-|-|
| `b`, Esc | The bench: each reactor's current charge and its half-life, on the same axes |
| `1` to `8` | One reactor's current half-life and rates, and the graph and samples of all its charges |
| `r` | The ranking: every charge that has begun, longest lasting first |
| `s` | Every sample, including those that count for nobody |
| Up, Down | Select a sample, and read why it counts or doesn't |
| `x`, `u` | Reject the selected sample, or restore it |
| `m` | Switch between conversion and yield |
| `e` | Export every sample to a CSV file, for a spreadsheet |
| `p` | Lines of the log that can't be used |
| `?`, `q` | Help, quit |

## A run's folder
Give each run a folder of its own. You write its setup.txt, the rig's software writes its rig.log, and the monitor writes its rejected.txt.

**setup.txt** has the catalysts' names, the flush volume, the carbon tolerance and your formulas, which can use `+ - * /` and parentheses. Start from [example/setup.txt](example/setup.txt), which explains each line. The example's yield is a share of the feed, and your formula can make it a share of the feed that reacted. A reactor with no `reactor` line is "unnamed", but a blank one, such as `reactor 1:`, gives an empty name.

The file is checked every second, and a change applies to the whole run, as a restart would. If it goes missing or can't be used, the monitor keeps the last good one and says why. It won't start without a good one.

It can also have these lines:

    charge 3: 2027-01-09T14:00:00Z Ni/ZrO2
    break-in: 1.5
    export: week 2.csv

- `charge` says that from then on a reactor holds a new or regenerated catalyst. Without a name, it keeps the previous one. There can be any number, in any order, but not two for one reactor at one moment. A charge begins once the log reaches its time, and restarts its reactor's flush. A reactor's first charge begins at its earliest flow line, unless a charge line is as early.
- `break-in` is how many hours each charge runs before its samples count, and is 0 unless it's given. Earlier ones keep their figures, and shape no trend.
- `export` names the file that `e` saves, which is samples.csv unless it's given. There can be only one such line, and the name can't be empty or have a `/`.

**rig.log** is appended to by the rig's software, and checked every second. [example/rig.log](example/rig.log) is a short one. It has four kinds of line:

    2027-01-07T09:00:00+01:00 flow 1 in=50 out=30.8
    2027-01-07T09:00:00+01:00 valve 1
    2027-01-07T09:08:00+01:00 sample 1
    2027-01-07T09:15:00+01:00 result 1 CO2=6.49 CH4=18.70 CO=0.70

- `flow` gives a reactor's feed and outlet in mL/min, which are rounded to 0.001 and hold until its next `flow` line.
- `valve` connects a reactor to the shared pipe, and `valve off` connects none. The pipe is flushed once the flush volume has flowed out of that reactor, so a slow flow takes longer.
- `sample` says that the analyzer drew a sample, and gives it an id that's unique in the run.
- `result` gives that sample's readings, however much later.

A line's time decides when it applies, so it can be logged late. If you correct a line, every sample is assessed again, though a correction that keeps the log's size and modification time isn't seen until the log next changes. The screen shows just what rig.log held when it was last read. If samples that it has seen drawn go from the log, as when that's rotated, it says how many, until they're back or the monitor is restarted.

Until the log is corrected, a sample that's named by an unreadable draw has "no reactor", and a reactor's sample that's named by an unreadable result has "no figures". Its account gives the line's number. Such a line adds no sample of its own.

A line that begins with `#` is a comment. To comment out a line, put only `#` marks and spaces before it. Any other comment that ends in a whole line, such as `# was TIME valve 2`, is reported as a note that has lost its newline. A carriage return alone doesn't end a line, so a comment with a whole line after one is reported too.

**rejected.txt** is written by the monitor, with the id of each rejected sample. Several monitors can share a folder. Whenever the file is there, it decides, so emptying it restores every sample. If it goes missing, a running monitor keeps the rejections and says so, and the next `x` or `u` saves them all again.

## Exports
On any page, `e` saves the samples of the table at `s`, oldest first, as the screen knows them. The file goes in the run's folder, and replaces any that has its name, without asking. The screen says how many it saved, or why it couldn't, until the next key. A save that fails leaves the earlier file whole. It never replaces the log, the setup, rejected.txt or a link, and the demo saves nothing.

In the file, which the example above shows, `drawn` is the time as the log wrote it. `catalyst` and `charge` are the name and number of the sample's charge, and `hours` is how long that had run at the draw, with halves rounded up. The figures and the status read as in the table, and whatever a sample lacks is empty. It's UTF-8, and a field with a comma or a double quote goes in double quotes, with its own doubled.

## Half-lives
A charge's half-life is how long it takes to lose half of its conversion or yield. It's fitted to the counted samples whose value is at least 2, by least squares on ln(value), with each weighted by its value squared. Its range is two standard errors of the slope each way, and an end is open unless it's between 0 and 100,000 hours.

| It reads | When |
|-|-|
| 29.4 h (24.9 to 36.0) | Neither end is open. A tile leaves out the range |
| over 9.5 h | Only the high end is open. This is the low end |
| under 5.0 h | The charge halved in this time, and both ends are open or the low end is more than twice as long |
| no decline | Both ends are open, and the charge hasn't halved |
| too few | There aren't five such samples, from at least two moments |

A charge has halved if its first counted value is at least 4, and from some counted sample on, all its counted values are below half of that, including those below 2. The time runs from its first counted sample to the earliest such sample. "Under" takes the place of the first two readings, and leaves the curve as it is.

The ranking has "no decline" first, then goes by the low end as it's shown, or by the time in "under", and has "too few" last, with no rank. Ties go by reactor, and then by start.

## Limits
The ones that you're likeliest to meet come first.

### In an ordinary run
- A flow never goes stale. If a meter stops reporting, its last flow is used with no notice, unless the carbon misses.
- A first charge begins at its earliest flow line, even if that's an idle meter's zero. So its break-in can run out before any gas flows, unless the setup has a charge line for it.
- A sudden fall that the rule for "under" misses can still read too long, or as "no decline". That's so if the first counted value is below 4, or the fall doesn't stay below half of that value, or the low end is at most twice the time that it took.
- A misdated valve line, or a late one with no readable time, can credit the wrong reactor.
- A result can't be read if its id has an `=`, so that sample has no figures. Nor can a line that's dated in a leap second.
- An export has each id and name unchanged, so a spreadsheet may take a field that begins with `=`, `+`, `-` or `@` for a formula.

### When you edit the files
- A second `export` line makes the setup unusable. The screen says so, but `e` goes by the last good setup, and replaces the file that the first line names.
- A note at the end of a setup line becomes part of it, so `export: w.csv # this week` saves to "w.csv # this week". A setup line that runs into a comment is lost with no notice.
- A reported line can move the screen's clock. After `# planned: 2027-01-09T14:00:00Z valve off`, the screen is "as of" the 9th, and any charge up to then has begun.
- Every word in rejected.txt is an id, even in a note that you add by hand.
- A file in the run's folder can't be a link to a place outside it, such as the rig's own folder. The screen says only "access is denied", and `e` fails too.
- If you correct a finished run's log with a tool that keeps its size and modification time, restart the monitor to see the correction.

### When the log is rotated, or rejected.txt is deleted
- After a rotation, `e` replaces the full export with just the new log's samples.
- A first charge begins again at the new log's earliest flow line, and so does its break-in, unless the setup has a charge line for it.
- Samples are known by their ids. If the rig numbers from 1 again, each new sample passes for the old one with its id: it lowers the count of those gone, and inherits any rejection.
- A monitor that's started afterward can't know what was lost.
- A new rejected.txt always decides. If the file is deleted, and a monitor that was started after that saves a decision, the monitors that were keeping the old rejections drop them, with no notice.

### When a file is damaged
- Sending an old valve line again can end the doubt from one whose time can't be read, though it says nothing new.
- A bare `#` with no newline hides the next line. A write that runs into a comment is hidden too, if it's cut short and a newline follows.
- A write that's cut within its year, behind a comment or another cut write, passes for the end of that one. It casts no doubt, since doubting it would take samples away after most ordinary cuts. One that was cut before its minutes can be missed too, if such a write follows it, or if neither the next write nor the start of the line has its year.
- An id that runs straight into the next write may have been cut short, so it names no sample. Nor does a line whose kind or id is missing or mistyped. The sample that was meant then goes by its other lines.
- Zero bytes, which a power cut can leave in place of many lines, cast no doubt on the valve if they're within a draw or a flow line. In a draw they pass for part of the id, with no notice. A rejected.txt that's filled with them restores every sample, also with no notice.
- If the disk fails just after an export has taken the earlier file's place, the screen says that it couldn't save, and the file is the new one or the earlier one, whole.

### Seldom met
- Formulas are worked out to about 16 digits. So a conversion or yield that's within 0.00000000001 of a half, or proportionally more above 100%, is rounded as one. A rate that's exactly on a half can be rounded either way.
- The whole log is kept in memory. A month with flows every second, which is 811 MB, took 2.2 GB.
- A named pipe in place of setup.txt or rejected.txt hangs the monitor, and neither `q` nor Ctrl-C ends it. One in place of rig.log reads as an empty log.

## What's proved
The proofs start from the log's lines, and from the setup and the rejections as they were read. They say what the monitor works out if it doesn't panic, and not that it never does.

- **The log.** Every line in the format above is read as written, apart from a result whose id has an `=` and a line in a leap second. Every other line is reported by its number, unless it's blank or a mere comment. An unreadable line, and each write that's found on it, makes the valve or flows unknown as [NOTES.md](NOTES.md) describes. The count of samples that have gone from the lines is exact.
- **Whose sample it is.** A sample is a reactor's exactly when that reactor's gas had flushed the pipe by the draw, since the valve turned to it and since its last charge line. The exceptions count for nobody: a sample whose draw is missing or was found to be unreadable, and one whose lines contradict each other. Each sample is assessed once, and they're kept in the order of drawing.
- **Figures.** They're the formulas' answers for the sample's own result, and for its own reactor's flows at the draw. A sample has none if its result was found to be unreadable.
- **Trends.** Charges begin as described above. A charge's trend has each of its good samples once, and those are just the ones that are called "counted". It never has another charge's sample, or one that's unflushed, rejected, in its break-in or a carbon miss. A reactor's table still has as many rows as it has samples.
- **Half-lives.** Every half-life, curve and rate is fitted to one charge's counted samples alone. "Too few" follows the rule above. A charge that has halved never reads "no decline", or a low end of more than twice the time that it took, and no other charge reads "under". The ranking has every charge that has begun, in the order given above.
- **Rejections.** A table asks to reject or restore only the selected sample. Neither assessing the samples again nor finding rejected.txt missing restores one.
- **Files.** A missing or unusable setup changes no sample, and nor does a rejection or a restoration that can't be saved. Only those two and an export change a file. Each changes just one, after checking that it isn't another of the run's three files, if that's there, under a different name.
- **Exports.** An export is saved only when it's asked for, in one step, from the samples that the screen has. It's reported as saved only if it was. Each row has the name and number of the charge that was in place at the draw, and that charge's hours.

That a reactor's sample has a charge at all is checked on every call.

## What's only tested
- **The setup.** Reading it is tested, including the order of operations in a formula, the charge, break-in and export lines, and each catalyst's name.
- **Following the files.** The tests change the setup while the monitor runs, and they extend, correct, rotate and remove the log.
- **Damaged lines.** The tests cover finding the writes on a line and the samples that they name, and that cut writes leave no wrong valve position or flow.
- **Arithmetic.** The tests cover rounding to hundredths, the choice between conversion and yield, and the numbers in each rate, half-life and curve. They also check that a charge which has halved keeps its fit's reading when that's near enough.
- **The screen.** What each key does is tested, and so is all that's drawn: the rows and their highlight, the accounts, ranks, graphs, counts and notices, and that no charge is ranked twice.
- **Rejections.** The tests check that `x` and `u` save what they should to rejected.txt, and keep other samples' and other monitors' decisions. These have to survive crashes, power cuts and a missing file or folder.
- **Exports.** The tests check the file's name, rows, quoting and agreement with the table, and that a full or failing disk, a crash or a power cut leaves a whole file. They also check that no save creates another of the run's three files while that's missing.
- **Size.** The built program is run on a month's log of two million lines, in and out of order, with up to ten thousand charges, and on single lines of several megabytes.

To check all of this, run `stet prove --thorough`, and then `stet test --thorough --scripts`.
