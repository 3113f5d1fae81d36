# Notes
There are no open questions about the spec.

## Rules that must always hold
1. A result goes to the reactor that was connected when its sample was drawn, however late the result comes.
2. A sample drawn before the shared pipe was flushed counts for nobody. A charge line restarts its reactor's flush.
3. A result whose carbon misses the tolerance stays on the screen, but never shapes a trend.
4. A sample that I reject leaves its trend, and stays out after a restart, until somebody restores it. While the monitor runs, losing a file never restores it.
5. Every good sample counts, once, and only for the charge that was in its reactor at the draw, so no trend or half-life mixes two charges. One that's drawn during that charge's break-in keeps its figures, but doesn't count. Only counted samples shape a half-life or a rank.
6. The monitor never guesses. If a line can't be used or a formula has no answer, it says so. No sample counts if that may have changed its reactor or its figures, except within README.md's limits.
7. The monitor never changes the rig's log or my setup.
8. The screen goes by the setup that's in the folder, or says that it doesn't.
9. While the monitor runs, no drawn sample vanishes without a notice.
10. An export agrees with what the screen knows when I press `e`, so the folder isn't read again first. One that fails leaves the earlier file whole.
11. A charge that has halved never reads "no decline".

## Other rules that a user would notice
### Whose sample it is
- A sample drawn at the very moment of a valve change, or of its reactor's charge line, counts for nobody. Of two valve changes at one moment, the later line wins.
- Logging the position that the valve is already in doesn't restart the flush.
- An outlet flow that's unknown or negative flushes nothing.
- A result with no draw, or one that's dated before its draw, counts for nobody.
- A draw or a result that's logged again unchanged is harmless, whatever the order of its readings, and a result goes by its earliest time. An id with two different draws or results counts for nobody until the log is corrected, since a sample that was analyzed again can't be told from a reused id.

### Figures
- A result is calculated with its reactor's flows at the draw. If any formula has no answer, `carbon_in` isn't above zero, or a figure is too large to hold, the sample has no figures. Readings that the setup doesn't name are shown, but not used.
- The carbon balance is `carbon_out` as a percentage of `carbon_in`. It's judged as it's shown, to two decimals, and a miss of exactly the tolerance passes.
- Conversion and yield aren't held to 0 to 100%. They read to the nearest hundredth, with a half rounded away from zero, and trends take them to four decimals.

### Charges and trends
- Only a flow line that can be read begins a first charge. A reactor with no such line and no charge line has no charge, and no row in the ranking.
- A carbon miss or a rejected sample keeps that status during a break-in. A tile counts a break-in sample as analyzed, but not as good.
- A rate is the slope of a least-squares straight line through the current charge's counted samples, including those below 2%, and takes two moments. If there are more than six, the last six have a rate too. Its ± is the standard error of the slope, which takes three samples. Every error has two significant digits, so 4.76 reads "± 4.8". A perfect fit has none, and reads "± 0.00".
- Whether a value is at least 2, for a half-life, is judged to four decimals, so 1.999 reads 2.00 and isn't fitted. So is whether a charge has halved.
- For "under", the low end as it's shown is compared with twice the exact time to halve. That time is shown with halves rounded up.
- A charge's curve runs from its first fitted sample to its last. One with too few has no curve.

### Damaged lines
- After an unreadable line that may have been a valve change or a flow, that valve position or flow is unknown until it's next logged. If the line's time can't be read, this starts at the time of the nearest line above it, and again at the latest time above it.
- A write that's cut short runs into the next line. If it was cut before it said what kind of line it was, it may have been the valve or any flow. What either line may have reported is unknown from both of their times.
- However many writes have run together on a reported line, each casts at least the doubt that it would if it were the only damaged one. For one whose time can't be read, the writes before it count as lines above it.
- On a reported line, any time is taken to begin a write, even within a comment's text, unless a reading follows it or it's in the id of a draw that ends the line. So is the start of a time, from its year on, if another write follows directly.
- The line that has run into a reported comment is treated as unreadable. What follows a carriage return in a comment, up to the next, is judged as a comment's end is, and also as a line of its own. Tabs count as spaces in commenting out a line.
- Every draw or result on a reported line is unreadable, even a whole one. Its id is the word after its kind, whatever became of its time. A sample's account gives the first such line, and a draw's before a result's.
- A sample that's no reactor's keeps its status if an unreadable result names it, but the header doesn't count it as in the analyzer.

### The screen
- The log's times are trusted, and the screen is "as of" the latest of them. The computer's clock isn't used.
- A charge's start is shown in the time zone that it was written in.
- If a reactor has had several charges, its page numbers them, and its table gives each sample's charge in place of its reactor.
- If a tile has no room for two figures side by side, every tile puts them on two rows.
- A value that's less than half a step below zero takes a graph's axis down only as far as itself.
- When the setup changes, the rejections, the page and the measure stay. So does the selection if the page still lists its sample, and otherwise the newest is selected.
- Every notice shows on every page, below it. If there's no room for them all in full, long ones are cut short.
- A rejection shows only once it's saved. A sample can be rejected before its result comes.

### Files
- The log's last line isn't used until it ends in a newline.
- A sample has gone from the log once no usable `sample` line has its id, even if its result is still there.
- If the log or the whole folder goes missing, the screen keeps what it has and says so. The folder is taken to be away when all three of its files are missing, and then no decision or export is saved.
- A missing rejected.txt gives no notice if nothing is rejected. If it's there but can't be read, a running monitor keeps its rejections and says so, and a new one doesn't start.
- No decision is saved while rejected.txt is a link to the log or the setup, or a link to nothing while either is missing.
- A setup that gives the export the name of the log, the setup or rejected.txt is still good. `e` refuses if one of those is the export's file, or could become it. That's so of one that's missing and whose name differs only in case, and, while the export's file is missing, of one that's a link to nothing.
- A field of an export is also quoted if it has a carriage return, or begins with a byte-order mark.
