# Reviews

## 2027-01-07, at b7a2d30
Four bugs. The first two credit the wrong reactor but take unusual input, the third is common but only 0.01 out, and the last is slight. Each case uses example/setup.txt and this log, changed as it says:

    2027-01-07T09:00:00Z flow 1 in=50 out=32
    2027-01-07T09:00:00Z valve 1
    2027-01-07T09:30:00Z sample b
    2027-01-07T09:37:00Z result b CO2=5 CH4=20 CO=0

### Bugs, worst first
1. **A valve line that's cut short is ignored if it has also run into a comment.**
   - Input: add this as the third line: `# note2027-01-07T09:10:00Z valve2027-01-07T09:11:00Z flow 2 in=50 out=32`
   - Right answer: b is "no reactor", since the valve moved at 09:10 and the log doesn't say where (rule 6). README.md says that a write which is cut short, or has run into a comment, leaves no wrong valve position. Either fault alone does give "no reactor".
   - What it did: it reported one unusable line, but counted b for reactor 1.
2. **A correction that keeps the log's size and modification time isn't seen.**
   - Input: while the monitor runs, in its folder: `cp -p rig.log old; sed 's/valve 1/valve 2/' old > rig.log; touch -r old rig.log`. This stands for a tool that edits in place and keeps a file's time.
   - Right answer: b is "not flushed". README.md says "If you correct a line, every sample is assessed again. The screen shows just what rig.log holds."
   - What it did: five seconds later, the screen and a new export still counted b for reactor 1, with no notice. It catches up when the log next grows, so this matters for a finished run.
3. **About one conversion or yield in 240 is rounded the wrong way, on the screen and in the export.**
   - Input: make the flow `out=32.3`, and the result `CO2=5.148 CH4=19.283 CO=0.3`.
   - Right answer: 79.21, since 100 - 32.3 × 5.148 / 8 is exactly 79.21495, which isn't a tie.
   - What it did: the table and samples.csv have 79.22. In random runs, 72 of 17,316 figures were 0.01 out like this. A chemist who checks the export in a spreadsheet will meet some every week.
4. **A catalyst whose name is left blank isn't "unnamed".**
   - Input: change the setup's first reactor line to `reactor 1:`.
   - Right answer: NOTES.md says "a catalyst with no name is "unnamed", as on the screen".
   - What it did: the export's `catalyst` and the ranking's name are empty, and the account of a sample reads "Reactor 1, : …".

### For the owner to decide
Each of these was seen. They're documented or look deliberate, but could hurt.
- **`e` after a rotation replaces the full export with just the new log's samples.** A file of four rows became one of one row, while the screen said that samples had gone. Should it refuse then?
- **Adding `export: week 2.csv` without removing `export: week 1.csv` overwrites week 1** at the next `e`, as the last good setup stays in use. The ticket asks for this, and the screen does say that the setup is bad.
- **An id with `=` can be drawn, but can never have a result.** `sample inj=17` is accepted, and `result inj=17 CO2=5 CH4=20 CO=0` is listed as unreadable, so the sample stays "in analyzer". The log's format in README.md doesn't rule such ids out.
- **Sending an old valve line again ends the doubt from an unreadable one.** Put `2027-01-07T09:1O:00Z valve 2` (with a letter O) third, and repeat the 09:00 valve line last. Then b counts for reactor 1, though nothing new was said of the valve.
- **A lost valve change credits the wrong reactor,** as README.md's limits say. With a bare `#` before it or a date that's a day late, there's no notice. Nor is there for `# note2027-01-07T09:10:00Z valve` and a newline. A late line with no time zone is reported, but b still counts.
- **Rejections can be lost with no notice.** With 60 saved, delete rejected.txt, start a second monitor and press `x` there. The first one drops to one rejection.
- **An id that's used again after a rotation inherits the old sample's rejection.**
- **An id such as `=1+1` is exported unchanged,** so a spreadsheet may run it. This is already a question in NOTES.md.
- **One huge line makes the page at `p` take 3 to 10 seconds for each key.** That was a month's worth of zero bytes before the first line, as a rotation by copying and truncating can leave.

### What else was tried, and held
All of it was through the built program, on a terminal.
- Forty random runs against a separate model in exact fractions, with shuffled and repeated lines, ties, three time zones, CR LF, dead flows, charges, break-ins, rejections, and commas and quotes in ids and names. All 16,000 exported rows had the right order, reactor, charge, hours and status, and all 289 half-lives agreed. So did 30 random formulas.
- Exports named `.`, `..`, with a zero byte, of 255 and 300 bytes, and after the run's own files, and exports onto a folder, a pipe, and symbolic and hard links.
- The folder moved away and replaced, and reached by a link that was then pointed elsewhere.
- Two monitors that each rejected and exported 30 times at once, and keys typed in one burst up to `q`.
- Years 0 and 9999, huge figures, control characters in an id, many notices at once on every page, and screens from 1 by 1 to 400 by 120.
- A month's log of two million lines: good, all unreadable, all commented out, and with no newlines. Each opened within a second.
