# Reviews

## 2027-01-07, at b7a2d30
Four bugs. The first two credit the wrong reactor but take unusual input, the third is common but only 0.01 out, and the last is slight. Each case uses example/setup.txt and this log, changed as it says:

    2027-01-07T09:00:00Z flow 1 in=50 out=32
    2027-01-07T09:00:00Z valve 1
    2027-01-07T09:30:00Z sample b
    2027-01-07T09:37:00Z result b CO2=5 CH4=20 CO=0

### Bugs, worst first
1. **A valve line that's cut short is ignored if it has also run into a comment.**
   - Input: add this as the third line: `# note2027-01-07T09:10:00Z valve2027-01-07T09:11:00Z flow 2 in=50 out=32`
   - Right answer: b is "no reactor", since the valve moved at 09:10 and the log doesn't say where (rule 6). README.md says that a write which is cut short, or has run into a comment, leaves no wrong valve position. Either fault alone does give "no reactor".
   - What it did: it reported one unusable line, but counted b for reactor 1.
2. **A correction that keeps the log's size and modification time isn't seen.**
   - Input: while the monitor runs, in its folder: `cp -p rig.log old; sed 's/valve 1/valve 2/' old > rig.log; touch -r old rig.log`. This stands for a tool that edits in place and keeps a file's time.
   - Right answer: b is "not flushed". README.md says "If you correct a line, every sample is assessed again. The screen shows just what rig.log holds."
   - What it did: five seconds later, the screen and a new export still counted b for reactor 1, with no notice. It catches up when the log next grows, so this matters for a finished run.
3. **About one conversion or yield in 240 is rounded the wrong way, on the screen and in the export.**
   - Input: make the flow `out=32.3`, and the result `CO2=5.148 CH4=19.283 CO=0.3`.
   - Right answer: 79.21, since 100 - 32.3 × 5.148 / 8 is exactly 79.21495, which isn't a tie.
   - What it did: the table and samples.csv have 79.22. In random runs, 72 of 17,316 figures were 0.01 out like this. A chemist who checks the export in a spreadsheet will meet some every week.
4. **A catalyst whose name is left blank isn't "unnamed".**
   - Input: change the setup's first reactor line to `reactor 1:`.
   - Right answer: NOTES.md says "a catalyst with no name is "unnamed", as on the screen".
   - What it did: the export's `catalyst` and the ranking's name are empty, and the account of a sample reads "Reactor 1, : …".

### For the owner to decide
Each of these was seen. They're documented or look deliberate, but could hurt.
- **`e` after a rotation replaces the full export with just the new log's samples.** A file of four rows became one of one row, while the screen said that samples had gone. Should it refuse then?
- **Adding `export: week 2.csv` without removing `export: week 1.csv` overwrites week 1** at the next `e`, as the last good setup stays in use. The ticket asks for this, and the screen does say that the setup is bad.
- **An id with `=` can be drawn, but can never have a result.** `sample inj=17` is accepted, and `result inj=17 CO2=5 CH4=20 CO=0` is listed as unreadable, so the sample stays "in analyzer". The log's format in README.md doesn't rule such ids out.
- **Sending an old valve line again ends the doubt from an unreadable one.** Put `2027-01-07T09:1O:00Z valve 2` (with a letter O) third, and repeat the 09:00 valve line last. Then b counts for reactor 1, though nothing new was said of the valve.
- **A lost valve change credits the wrong reactor,** as README.md's limits say. With a bare `#` before it or a date that's a day late, there's no notice. Nor is there for `# note2027-01-07T09:10:00Z valve` and a newline. A late line with no time zone is reported, but b still counts.
- **Rejections can be lost with no notice.** With 60 saved, delete rejected.txt, start a second monitor and press `x` there. The first one drops to one rejection.
- **An id that's used again after a rotation inherits the old sample's rejection.**
- **An id such as `=1+1` is exported unchanged,** so a spreadsheet may run it. This is already a question in NOTES.md.
- **One huge line makes the page at `p` take 3 to 10 seconds for each key.** That was a month's worth of zero bytes before the first line, as a rotation by copying and truncating can leave.

### What else was tried, and held
All of it was through the built program, on a terminal.
- Forty random runs against a separate model in exact fractions, with shuffled and repeated lines, ties, three time zones, CR LF, dead flows, charges, break-ins, rejections, and commas and quotes in ids and names. All 16,000 exported rows had the right order, reactor, charge, hours and status, and all 289 half-lives agreed. So did 30 random formulas.
- Exports named `.`, `..`, with a zero byte, of 255 and 300 bytes, and after the run's own files, and exports onto a folder, a pipe, and symbolic and hard links.
- The folder moved away and replaced, and reached by a link that was then pointed elsewhere.
- Two monitors that each rejected and exported 30 times at once, and keys typed in one burst up to `q`.
- Years 0 and 9999, huge figures, control characters in an id, many notices at once on every page, and screens from 1 by 1 to 400 by 120.
- A month's log of two million lines: good, all unreadable, all commented out, and with no newlines. Each opened within a second.

## 2027-01-07, second review, at edf8294
Two more bugs, and both take a damaged or unusual log. The code hasn't changed since the review above, so its four still stand. The cases use the same setup and four-line log, unless they say otherwise.

### Bugs, worst first
1. **When two writes in a row are cut short, the second can hide a valve change.** A disk that's filling up could do this.
   - Input: add this as the third line: `2027-01-07T09:09:00Z sample a2027-01-07T09:10:00Z val2027-01-07T09:11:00Z sample c`
   - Right answer: b is "no reactor". NOTES.md says of a write that "was cut before it said what kind of line it was" that "it may have been the valve or any flow" (and see rule 6). With a newline after `sample a`, b is "no reactor".
   - What it did: it reported one unusable line, but counted b for reactor 1, at 80.00.
   - It's the same with `fl` for `val`, where b keeps the old flows, and when the first write is a flow line, once reactor 1's flow is logged again. No comment is involved, so mending the first review's bug 1 needn't mend this.
2. **One day's log can freeze the monitor for a minute, and then be ignored in silence, if its lines end in a bare carriage return.**
   - Input: `# run 5`, CR, then a day of good lines that each end in CR (eight flows every 10 s, so 70,000 lines and 2.9 MB), then `# end`, CR and LF.
   - Right answer: an answer within a second, and a notice that the log can't be used (rule 6). Without the words `# end`, it takes 0.1 s and reports line 1.
   - What it did: it took 60 s to answer a key, or as long to start. A quarter of a day took 4 s and half a day 16 s, so a week would take about 50 minutes. Then it said "nothing is logged yet" and "Every line of the log can be used."

### For the owner to decide
Each of these was seen. They follow the written rules or look deliberate, but could hurt.
- **A catalyst that dies suddenly can rank first, with "no decline".** Give reactor 1 hourly conversions of 80, 80.2, 80.4, 80.6, 80.8, 1.5, 0.4 and 0, all counted, and reactor 2 those of 80, 78, 77, 74 and 73. Reactor 1 ranks first as "longest lasting", and its tile reads "0.00%   no decline", since values below 2 aren't fitted. This is the one that ordinary data can meet, as when a catalyst is poisoned. Should a charge whose latest value is below 2 be marked, or ranked lower?
- **A break-in can run out before any gas flows.** With `break-in: 1.5`, b is "break-in". Put `2027-01-07T06:00:00Z flow 1 in=0 out=0` first, as a rig that logs idle meters would, and b counts, at 3.50 hours.
- **A flow never goes stale.** Move b and its result to 20 January, and it's counted with the flows of the 7th, with no notice. So a meter that stops reporting isn't noticed, unless the carbon misses.
- **Zero bytes in the middle of a line cast no doubt on the valve,** though after a power cut they may stand for many lost lines. Put `2027-01-07T09:09:00Z sample a`, 4,096 zero bytes and a newline third. They're taken as part of the id, there's no notice, and b counts. Within a flow line they're reported, but b still counts once reactor 1's flow is logged again.
- **A note about the future moves the screen's clock.** Add `# planned: 2027-01-09T14:00:00Z valve off`. It's reported, as it should be, but the screen is then "as of" the 9th. A charge line for that time begins two days early, and the running charge reads "ended".
- **A setup line that runs into a comment is lost with no notice,** unlike a log line. With `# refilledcharge 1: 2027-01-07T13:30:00Z Ni/ZrO2`, two catalysts share one half-life. And a note at the end of a line becomes part of a name: `export: w.csv # this week` saves to "w.csv # this week".
- **Every word in rejected.txt is an id.** Adding `# 1-3 is fine, keep it` by hand rejects sample 1-3. If the file is filled with zero bytes, every sample is restored, with no notice.
- **rig.log can't be a link to the rig's own folder,** as NOTES.md says, but README.md doesn't. The screen says only "access is denied", and `e` then fails too.
- **A named pipe in place of setup.txt or rejected.txt hangs a running monitor,** and neither `q` nor Ctrl-C ends it. One in place of rig.log reads as an empty log.

### What else was tried, and held
All of it was through the built program, on a terminal.
- Twenty random runs against a separate model, by conversion and by yield: 320 pages' rates, errors and "last 6", 320 tiles, and 530 rows of the ranking, in order. All agreed, but for one exact tie (-5.745 read -5.74).
- Those logs were shuffled and fed to a running monitor in pieces that ended in mid-line, with the setup and the rejections changed on the way. All 480 screens matched those of a fresh start.
- A month's log that grew while keys were pressed, with some late lines. With flows every second (811 MB), it opened in 3 s, answered each key within half a second, and peaked at 2.2 GB.
- The selection as samples arrived and as the log was emptied and put back, clicks, the wheel, pasted text, Alt and Ctrl with `x`, and moves and rejections in one burst.
- Long and wide names, 41 charges, and flat, dead and far-out values, at 80 by 24.
- Folders named `.`, `..` and with spaces, braces, `*` or bytes that aren't UTF-8, and a log that's a link within its folder.
- Setups in CR LF, Latin-1 and UTF-16, given twice over, with huge numbers, and with deeply nested formulas.
- An export that hit a limit on file size, which left the earlier file whole. Four signals, and a terminal that was closed.
