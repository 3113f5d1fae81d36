# Catalyst Bench Monitor

A full-screen terminal program for a bench on which eight reactors share one gas analyzer. It follows the rig's log, decides whose gas each delayed result describes, works out conversion, yield and the carbon balance from your formulas, and graphs each catalyst's decline.

    stet build -o tmp/benchmon
    tmp/benchmon --demo     # a simulated rig, which saves nothing
    tmp/benchmon example    # a run's folder

| Key | Action |
|-|-|
| `b`, Esc | The bench: all eight catalysts, on the same axes |
| `1` to `8` | One catalyst's graph, rate of decline and samples |
| `s` | Every sample, including those that count for nobody |
| Up, Down | Select a sample, and read why it counts or doesn't |
| `x`, `u` | Reject the selected sample, or restore it |
| `m` | Switch between conversion and yield |
| `p` | Lines of the log that can't be used |
| `?`, `q` | Help, quit |

It's laid out for 80 by 24 or larger.

## A run's folder
Give each run a folder of its own.

**setup.txt** has the catalysts' names, the flush volume, the carbon tolerance and your formulas, which can use `+ - * /` and parentheses. Start from [example/setup.txt](example/setup.txt), which explains each line. It's read when the monitor starts.

**rig.log** is appended to by the rig's software, and checked every second. [example/rig.log](example/rig.log) is a short one. It has four kinds of line:

    2027-01-07T09:00:00+01:00 flow 1 in=50 out=30.8
    2027-01-07T09:00:00+01:00 valve 1
    2027-01-07T09:08:00+01:00 sample 1
    2027-01-07T09:15:00+01:00 result 1 CO2=6.49 CH4=18.70 CO=0.70

- `flow` gives a reactor's feed and outlet in mL/min, which hold until its next `flow` line.
- `valve` connects a reactor to the shared pipe, and `valve off` connects none. The pipe is flushed once the flush volume has flowed out of that reactor.
- `sample` says that the analyzer drew a sample, and gives it an id that's unique in the run.
- `result` gives that sample's readings, however much later.

A line's time decides when it applies, so it can be logged late. If you correct a line, every sample is assessed again.

**rejected.txt** is written by the monitor, with the id of each rejected sample. Several monitors can share a folder.

## What's proved
Given what was read from the log:
- A sample is a reactor's exactly when the valve had been on that reactor, without a break, for long enough to pass the flush volume by the time of the draw. The exceptions count for nobody: a result with no draw, one dated before its draw, and an id that was found to be used twice.
- Each sample is in the bench's list just once, whatever its carbon balance.
- The points that a trend is fitted to never include another reactor's sample, an unflushed or rejected one, or one whose calculated carbon balance misses the tolerance. Each other sample that has figures gives its reactor one point.
- Saving a rejection or a restoration is the only thing that changes a file.

## What's only tested
Reading the setup and the log, including damaged lines and reused ids; finding the flows at a draw; evaluating the formulas; fitting the line; and all that's drawn on the screen. So is saving: that it touches only rejected.txt, keeps other samples' and other monitors' decisions, and survives crashes and power cuts. A month's log of two million lines is run through the built program.
