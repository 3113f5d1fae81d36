# Catalyst Bench Monitor

This is a full-screen terminal program for chemists who test eight catalysts with one gas analyzer. A valve connects the reactors to the analyzer in turn, and each result comes minutes after its sample was drawn, so it's easy to credit the wrong catalyst.

The monitor follows the log that the rig's software writes, and decides whose gas each result describes. From your formulas, it works out conversion, yield and the carbon balance. It graphs each catalyst's decline, ranks the catalysts by half-life, and lets you reject doubtful samples. It never drives the valve.

## Try it
From the project's folder, in a terminal of at least 80 by 24, build the monitor and open the example run:

    stet build -o tmp/benchmon
    tmp/benchmon example

The first page has a tile for each reactor, and begins like this:

    Valve on 2  flushed                     1 in analyzer  as of 2027-01-07 12:18:00
    Latest conversion, and the current charge's half-life          graphs span 3.0 h
    ╭ 1 Ni/Al2O3 ──────╮╭ ▶ 2 Ni/CeO2 ─────╮╭ 3 Ni/SiO2 ───────╮╭ 4 Ni-Fe/MgO ─────╮
    │66.30%     too few││83.95%     too few││no good result    ││no good result    │
    │85┤               ││85┤ ⠁   ⠐    ⠐    ││                  ││                  │
    │80┤               ││80┤               ││                  ││                  │
    │  │⡀              ││  │               ││                  ││                  │
    │75┤     ⡀         ││75┤               ││                  ││                  │
    │70┤               ││70┤               ││                  ││                  │
    │65┤              ⠠││65┤               ││                  ││                  │
    │33.0 mL/min    3/4││28.4 mL/min    3/3││flow unknown   0/0││flow unknown   0/0│
    ╰──────────────────╯╰──────────────────╯╰──────────────────╯╰──────────────────╯

A *charge* is one filling of a reactor with catalyst. Reactor 1's has a latest conversion of 66.30%. Three of its four analyzed samples count, which is too few for a half-life. Press `1` and then Down to read the account of the one that doesn't:

    Sample 6. Reactor 1, Ni/Al2O3: carbon is 90.04%, outside 100 ± 3.

Press `e` to export, and the screen says "Saved 9 samples to samples.csv." Press `q` to quit. Then `cat example/samples.csv` prints:

    sample,drawn,reactor,catalyst,charge,hours,conversion,yield,carbon,status
    1,2027-01-07T09:08:00+01:00,1,Ni/Al2O3,1,0.13,75.01,72.00,99.68,counted
    2,2027-01-07T09:11:00+01:00,,,,,,,,not flushed
    3,2027-01-07T09:18:00+01:00,2,Ni/CeO2,1,0.30,84.98,84.14,100.04,counted
    4,2027-01-07T10:08:00+01:00,1,Ni/Al2O3,1,1.13,71.99,68.93,99.90,counted
    5,2027-01-07T10:18:00+01:00,2,Ni/CeO2,1,1.30,84.56,83.46,99.86,counted
    6,2027-01-07T11:08:00+01:00,1,Ni/Al2O3,1,2.13,72.14,59.35,90.04,carbon miss
    7,2027-01-07T11:18:00+01:00,2,Ni/CeO2,1,2.30,83.95,83.07,100.11,counted
    8,2027-01-07T12:08:00+01:00,1,Ni/Al2O3,1,3.13,66.30,62.99,100.16,counted
    9,2027-01-07T12:18:00+01:00,2,Ni/CeO2,1,3.30,,,,in analyzer

To see half-lives and a full ranking, run `tmp/benchmon --demo`, which follows a simulated rig. To follow your own rig, give the monitor a folder like the one that's described below.

## Keys
| Key | What it shows or does |
|-|-|
| `b`, Esc | The bench: each reactor's current charge and its half-life, on the same axes |
| `1` to `8` | One reactor's current half-life and rates, and the graph and samples of all its charges |
| `r` | The ranking: every charge that has begun, longest lasting first |
| `s` | Every sample, including those that count for nobody |
| Up, Down | Select a sample, and read why it counts or doesn't |
| `x`, `u` | Reject the selected sample, or restore it |
| `m` | Switch between conversion and yield |
| `e` | Export every sample to a CSV file, for a spreadsheet |
| `p` | Lines of the log that can't be used |
| `?`, `q` | Help, quit |

## A run's folder
Give each run a folder of its own. You write its setup.txt, the rig's software writes its rig.log, and the monitor writes its rejected.txt.

**setup.txt** has the catalysts' names, the flush volume, the carbon tolerance and your formulas, which can use `+ - * /` and parentheses. Start from [example/setup.txt](example/setup.txt), which explains each line. The example's yield is a share of the feed, and your formula can make it a share of the feed that reacted. A reactor with no `reactor` line is "unnamed", but a blank one, such as `reactor 1:`, gives an empty name.

The file is checked every second, and a change applies to the whole run, as a restart would. If it goes missing or can't be used, the monitor keeps the last good one and says why. It won't start without a good one.

It can also have these lines:

    charge 3: 2027-01-09T14:00:00Z Ni/ZrO2
    break-in: 1.5
    export: week 2.csv

- `charge` says that from then on a reactor holds a new or regenerated catalyst. Without a name, it keeps the previous one. There can be any number, in any order, but not two for one reactor at one moment. A charge begins once the log reaches its time, and restarts its reactor's flush. A reactor's first charge begins at its earliest flow line, unless a charge line is as early.
- `break-in` is how many hours each charge runs before its samples count, and is 0 unless it's given. Earlier ones keep their figures, and shape no trend.
- `export` names the file that `e` saves, which is samples.csv unless it's given. There can be only one such line, and the name can't be empty or have a `/`.

**rig.log** is appended to by the rig's software, and checked every second. [example/rig.log](example/rig.log) is a short one. It has four kinds of line:

    2027-01-07T09:00:00+01:00 flow 1 in=50 out=30.8
    2027-01-07T09:00:00+01:00 valve 1
    2027-01-07T09:08:00+01:00 sample 1
    2027-01-07T09:15:00+01:00 result 1 CO2=6.49 CH4=18.70 CO=0.70

- `flow` gives a reactor's feed and outlet in mL/min, which are rounded to 0.001 and hold until its next `flow` line.
- `valve` connects a reactor to the shared pipe, and `valve off` connects none. The pipe is flushed once the flush volume has flowed out of that reactor, so a slow flow takes longer.
- `sample` says that the analyzer drew a sample, and gives it an id that's unique in the run.
- `result` gives that sample's readings, however much later.

A line's time decides when it applies, so it can be logged late. If you correct a line, every sample is assessed again, though a correction that keeps the log's size and modification time isn't seen until the log next changes. The screen shows just what rig.log held when it was last read. If samples that it has seen drawn go from the log, as when that's rotated, it says how many, until they're back or the monitor is restarted.

Until the log is corrected, a sample that's named by an unreadable draw has "no reactor", and a reactor's sample that's named by an unreadable result has "no figures". Its account gives the line's number. Such a line adds no sample of its own.

A line that begins with `#` is a comment. To comment out a line, put only `#` marks and spaces before it. Any other comment that ends in a whole line, such as `# was TIME valve 2`, is reported as a note that has lost its newline. A carriage return alone doesn't end a line, so a comment with a whole line after one is reported too.

**rejected.txt** is written by the monitor, with the id of each rejected sample. Several monitors can share a folder. Whenever the file is there, it decides, so emptying it restores every sample. If it goes missing, a running monitor keeps the rejections and says so, and the next `x` or `u` saves them all again.

## Exports
On any page, `e` saves the samples of the table at `s`, oldest first, as the screen knows them. The file goes in the run's folder, and replaces any that has its name, without asking. The screen says how many it saved, or why it couldn't, until the next key. A save that fails leaves the earlier file whole. It never replaces the log, the setup, rejected.txt or a link, and the demo saves nothing.

In the file, which the example above shows, `drawn` is the time as the log wrote it. `catalyst` and `charge` are the name and number of the sample's charge, and `hours` is how long that had run at the draw, with halves rounded up. The figures and the status read as in the table, and whatever a sample lacks is empty. It's UTF-8, and a field with a comma or a double quote goes in double quotes, with its own doubled.

## Half-lives
A charge's half-life is how long it takes to lose half of its conversion or yield. It's fitted to the counted samples whose value is at least 2, by least squares on ln(value), with each weighted by its value squared. Its range is two standard errors of the slope each way, and an end is open unless it's between 0 and 100,000 hours.

| It reads | When |
|-|-|
| 29.4 h (24.9 to 36.0) | Neither end is open. A tile leaves out the range |
| over 9.5 h | Only the high end is open. This is the low end |
| under 5.0 h | The charge halved in this time, and both ends are open or the low end is more than twice as long |
| no decline | Both ends are open, and the charge hasn't halved |
| too few | There aren't five such samples, from at least two moments |

A charge has halved if its first counted value is at least 4, and from some counted sample on, all its counted values are below half of that, including those below 2. The time runs from its first counted sample to the earliest such sample. "Under" takes the place of the first two readings, and leaves the curve as it is.

The ranking has "no decline" first, then goes by the low end as it's shown, or by the time in "under", and has "too few" last, with no rank. Ties go by reactor, and then by start.

## Limits
The ones that you're likeliest to meet come first.

### In an ordinary run
- A flow never goes stale. If a meter stops reporting, its last flow is used with no notice, unless the carbon misses.
- A first charge begins at its earliest flow line, even if that's an idle meter's zero. So its break-in can run out before any gas flows, unless the setup has a charge line for it.
- A sudden fall that the rule for "under" misses can still read too long, or as "no decline". That's so if the first counted value is below 4, or the fall doesn't stay below half of that value, or the low end is at most twice the time that it took.
- A misdated valve line, or a late one with no readable time, can credit the wrong reactor.
- A result can't be read if its id has an `=`, so that sample has no figures. Nor can a line that's dated in a leap second.
- An export has each id and name unchanged, so a spreadsheet may take a field that begins with `=`, `+`, `-` or `@` for a formula.

### When you edit the files
- A second `export` line makes the setup unusable. The screen says so, but `e` goes by the last good setup, and replaces the file that the first line names.
- A note at the end of a setup line becomes part of it, so `export: w.csv # this week` saves to "w.csv # this week". A setup line that runs into a comment is lost with no notice.
- A reported line can move the screen's clock. After `# planned: 2027-01-09T14:00:00Z valve off`, the screen is "as of" the 9th, and any charge up to then has begun.
- Every word in rejected.txt is an id, even in a note that you add by hand.
- A file in the run's folder can't be a link to a place outside it, such as the rig's own folder. The screen says only "access is denied", and `e` fails too.
- A tool that keeps the log's size and modification time hides its correction from a running monitor, as described above. Restart the monitor if the run has finished.

### When the log is rotated, or rejected.txt is deleted
- After a rotation, `e` replaces the full export with just the new log's samples.
- A first charge begins again at the new log's earliest flow line, and so does its break-in, unless the setup has a charge line for it.
- Samples are known by their ids. If the rig numbers from 1 again, each new sample passes for the old one with its id: it lowers the count of those gone, and inherits any rejection.
- A monitor that's started afterward can't know what was lost.
- A new rejected.txt always decides. If the file is deleted, and a monitor that was started after that saves a decision, the monitors that were keeping the old rejections drop them, with no notice.

### When a file is damaged
- Sending an old valve line again can end the doubt from one whose time can't be read, though it says nothing new.
- A bare `#` with no newline hides the next line. A write that runs into a comment is hidden too, if it's cut short and a newline follows.
- A write that's cut within its year, behind a comment or another cut write, passes for the end of that one. It casts no doubt, since doubting it would take samples away after most ordinary cuts. One that was cut before its minutes can be missed too, if such a write follows it, or if neither the next write nor the start of the line has its year.
- An id that runs straight into the next write may have been cut short, so it names no sample. Nor does a line whose kind or id is missing or mistyped. The sample that was meant then goes by its other lines.
- Zero bytes, which a power cut can leave in place of many lines, cast no doubt on the valve if they're within a draw or a flow line. In a draw they pass for part of the id, with no notice. A rejected.txt that's filled with them restores every sample, also with no notice.
- If the disk fails just after an export has taken the earlier file's place, the screen says that it couldn't save, and the file is the new one or the earlier one, whole.

### Seldom met
- Formulas are worked out to about 16 digits. So a conversion or yield that's within 0.00000000001 of a half, or proportionally more above 100%, is rounded as one. A rate that's exactly on a half can be rounded either way.
- The whole log is kept in memory. A month with flows every second, which is 811 MB, took 2.2 GB.
- A named pipe in place of setup.txt or rejected.txt hangs the monitor, and neither `q` nor Ctrl-C ends it. One in place of rig.log reads as an empty log.

## What's proved
These start from the log's lines, and from the setup and the rejections as they were read. They say what's worked out if the monitor doesn't panic, and not that it never does. How that's then drawn on the screen, or written in an export, is only tested.

**Reading the log**
- Every line in the format above is accepted and read as written, with flows rounded to 0.001 mL/min. The exceptions are a result whose id has an `=`, and a time in a leap second.
- Any line that isn't accepted, except a blank one or a comment, is listed as a problem by its number. The valve position or flows that it may have hidden become unknown from the times in it. If it has no time of its own, the lines above it stand in, which can be too late (see Limits).
- A comment is such a problem exactly when it ends in a whole log line, with more than `#` marks and spaces before that, or when what follows one of its carriage returns, up to the next, is a whole line or ends in that way. The line at its end is put in doubt, or else one of those.
- Each of several writes that are found on a reported line casts the doubt that it would as the only damaged one. Finding them, and which times stand in for one that has none, is only tested.
- Each line's valve position, flow, draw or result is recorded, at its time and for its reactor or id, and nothing else is. An id is marked as reused exactly when it has two different draws or results.
- The samples that are counted as gone are exactly those whose ids the log has drawn, in the lines that the monitor has read, and no longer draws.

**Whose sample it is**
- A sample is a reactor's exactly when the valve had been on that reactor, without a break, for long enough to pass the flush volume by the time of the draw, and as much had passed since each of that reactor's charge lines up to then. The exceptions count for nobody: a result with no draw, one dated before its draw, a reused id, and one that an unreadable draw was found to name.
- Each sample is in the bench's list just once, in the order of drawing. One that counts for nobody has no figures.

**Its figures**
- They're the answers of the setup's formulas, for the sample's own result and its own reactor's flows at the draw. Conversion and yield are kept to four decimals for trends, and carbon to two.
- A reactor's result goes without figures only if an unreadable result was found to name its sample, if a formula lacks a value, divides by zero or overflows, if no carbon went in, or if a figure is too large to hold. In the first case it never has any. Finding which samples a damaged line names, and the line's number in their accounts, is only tested.

**Charges**
- A charge begins at each charge line that the log has reached, at a reactor's earliest readable flow line unless a charge line is as early, and at no other time. It lasts until the next one.
- A sample is a break-in only if the setup has a break-in, its carbon adds up, and its charge hadn't run that long at the draw. That a reactor's sample has a charge at all is checked on every call.

**Trends, half-lives and the ranking**
- A reactor's points never include another reactor's sample, an unflushed, break-in or rejected one, or one whose carbon balance misses the tolerance. Each of its other samples that has figures gives one point, in the order of drawing.
- Each point goes to just one charge, the one in place at its draw. No charge began between the draws of two points that go to the same one.
- Every half-life, curve and rate is fitted to one charge's points alone. A tile's half-life, and the half-life and rates at the top of a page, are the current charge's. A rate takes all of its points, or the last six.
- A half-life is "too few" exactly when the charge lacks five points of at least 2 from two moments.
- A charge that has halved never reads "no decline", or a low end of more than twice the time that it took. Only such a charge reads "under", and with that time to the nearest tenth. That it keeps its fit's reading if the low end is at most twice the time is only tested.
- The ranking has a row for every charge that has begun and for nothing else, each with that charge's half-life, in the order given above.
- A sample's status is "counted" exactly when it gives a catalyst a point.
- A reactor's table has as many rows as it has samples, including carbon misses and rejected ones, and the table at `s` has as many as there are samples in all.

**Rejections and files**
- A table asks to reject or restore only the selected sample. That this is the highlighted row is only tested.
- Assessing the samples again, for a changed log or setup, leaves every rejected id rejected.
- Finding rejected.txt missing restores no sample. That the next `x` or `u` then keeps the other rejections is only tested.
- Finding the setup missing or unusable changes no sample. Nor does a failed attempt to save a rejection or a restoration.
- Only a rejection, a restoration or an export changes a file. A rejection or a restoration changes only the file that rejections are read from, after checking that this isn't the log or the setup under another name. An export changes just one file, after checking that it's none of those three.
- Both checks are proved only for files that are there. Protecting one that's missing is only tested, and so is each file's name, including that an export gets the one in the setup.

**Exports**
- An export is saved only after one has been asked for. That only `e` asks, and that one press saves just once, is only tested.
- It's made from the samples that the screen has then, is saved in one step, and is reported as saved only if it was.
- Given a reactor's list of charges, a sample's row gets the catalyst, number and hours of the one in place at its draw, with halves rounded up. A sample that's no reactor's gets none. That the list is the one that the screen uses is only tested.

## What's only tested
- Reading setup.txt and following its changes, including the order of operations in a formula, the charge, break-in and export lines, and each charge's name.
- Following rig.log as it grows, is corrected, is rotated or goes missing.
- That writes which are cut short, or have run into a comment or each other, leave no wrong valve position or flow.
- That each conversion and yield reads to the nearest hundredth, with a half rounded away from zero.
- The arithmetic of the fitted line and its ±, and of a half-life, its range and its curve, including that values below 2 are left out of it.
- What's drawn: which sample each row shows, the text of each row, rate and half-life, the ranks and the latest values, that no charge is ranked twice, the graphs, the header, the counts on a tile, and that every notice shows on every page.
- Saving and reading rejections: that `x` and `u` save what they should, that their file is rejected.txt, that other samples' and other monitors' decisions are kept, and that they survive crashes, power cuts and a file or a folder that goes missing.
- Exporting: that `e` asks for it on every page, that the file has each sample's row once, in order and correctly quoted, that its other fields agree with the table, that the message lasts until the next key, and that a full or failing disk, a crash or a power cut leaves a whole file.
- Size: a month's log of two million lines is run through the built program, in order, out of order and with the valve left on one reactor. Its setup is changed, it's given up to ten thousand charges, its samples are exported, and its log is rotated. It also has to open promptly on single lines of several megabytes, such as a day's log with bare carriage returns.
