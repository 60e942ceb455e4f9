# tunnel

Tracks a wind tunnel campaign's valid measurements across shifts. It remembers which requested points are done, reopens those spoiled by drifting zeros or a wrongly fitted part, and prints the next shift's sequence with as little rebuilding of the model as it can find. When the booked time is short, it keeps the points that matter most.

Build it with `stet release -o out/tunnel`, and put out/ on your PATH. Then, from this folder:

    tunnel setup example/setup.json
    tunnel request example/points.csv
    tunnel load monday example/monday.csv
    tunnel misfit --part flap-20 --from 2025-03-03T09:00:00-05:00 --to 2025-03-03T09:50:00-05:00 --reason "bracket upside down"
    tunnel waive L3 --reason "model buffets"
    tunnel status
    tunnel list --only remaining
    tunnel plan --minutes 50

The last one prints:

    The model starts with landing, as it was at 2025-03-03T10:22:00-05:00.
    start  minutes  configuration  step
      0.0      5.0  landing        zero, wind off
      5.0      3.0  landing        set speed 40
      8.0      1.5  landing        measure L1: alpha 0, beta 0
      9.5      1.5  landing        measure L2: alpha 8, beta 0
     11.0      5.0  landing        zero, wind off
     16.0     10.0  takeoff        change: remove gear
     26.0      5.0  takeoff        zero, wind off
     31.0      3.0  takeoff        set speed 40
     34.0      1.5  takeoff        measure T1: alpha 0, beta 0
     35.5      1.5  takeoff        measure T2: alpha 8, beta 0
     37.0      5.0  takeoff        zero, wind off
    This takes 42.0 of 50.0 minutes, with 10.0 in changeovers.
    Points: 4 planned, 3 left for later shifts.

The campaign is kept in campaign.json, or the file that `--campaign` names. Every change says which points it reopened, and `load` also says which measurements didn't count, and why.

| To | Run |
|-|-|
| Change a limit or a time, and judge every reading again | `setup FILE` again |
| Add a channel after readings are loaded | Empty every shift as below, run `setup FILE`, and `load` each shift again |
| Add points, or change their priorities | `request FILE` again |
| Correct a shift, or empty it with a file that has only a header | `load SHIFT FILE --replace` |
| Strike out one bad point or zero, or change the reason | `strike TIME --reason TEXT` |
| Spoil all that was measured in a period | `misfit`. `--part` only records which part was wrong |
| Spoil only the configurations that are meant to have one bad part | `misfit` with `--part` and `--spare-others`. Don't use this for a part that was left on |
| Take back a misfit, a strike or a waiver | `withdraw NUMBER`, `unstrike TIME` or `unwaive ID...` |
| Plan when the model isn't as it was at the last reading | `plan` or `forecast` with `--fitted CONFIGURATION`, or `--parts flap-0,gear` |

`plan` and `forecast` need one of those two options before the first reading, and when there's been no reading since a misfit, unless the last reading was taken during it in a configuration that it spares. Struck readings count for this like any others. Neither command changes anything.

An option that takes a value can be given only once. The exit code is 1 if a command is refused, 2 for a bad command line or a file that can't be used, and 3 if the command worked but its output was lost.

## When one reading is bad
`tunnel strike 2025-03-03T13:11:00Z --reason "tape lifted"` strikes out the reading that was taken at that moment, whatever offset it was logged with. In the campaign above, it prints:

    Struck the point at 2025-03-03T08:11:00-05:00 in monday (tape lifted).
    Reopened C2: measured 2025-03-03T08:11:00-05:00 in monday, but it was struck (tape lifted).
    Points: 2 done, 8 remaining, 1 waived.

A struck reading loses its values. So a struck point satisfies no request, and a struck zero gives way to the next nearest. It still shows what was on the model at its time, so it spoils a point of another configuration whose zeros are on both sides of it, and a plan starts from it if it's the last. Correct a mistyped configuration by `load --replace`.

Reports show a struck point like any spoiled measurement, with that reason ahead of any other, and counts of readings still include it. `status` lists the struck readings after the misfits, in order of time.

A strike belongs to its time. It outlasts `load --replace`, and applies to whichever reading has that time. So if you correct a log's clock, the bad reading counts again until you strike its new time. For each strike that has no reading, in order of time, every `load` prints this line before any reopened points and the counts, and `status` ends with it:

    No reading has the struck time 2025-03-03T13:11:00Z (tape lifted).

The time is in UTC. The line stops when a reading has that time, or you `unstrike` it.

## When the booked time is short
`plan --minutes` ignores priorities. In its place, `--booked` gives the minutes of every shift that's left, in order. If T1 and T2 have priority 2 in the campaign above, and C4 has 3, then `tunnel forecast --booked 50,80` prints:

    The model starts with landing, as it was at 2025-03-03T10:22:00-05:00.
    shift  minutes  used  points  configurations
        1     50.0  16.0       2  landing
        2     80.0  76.0       2  gear-down
    priority  remaining  kept  left out
           1          4     4         0
           2          2     0         2
           3          1     0         1
    Left out of cruise: C4.
    Left out of takeoff: T1, T2.

`tunnel plan --booked 50,80` prints the sheet for the first of those shifts, with only the kept points. So it may change the model once a configuration's kept points are finished. Points that are left out still remain, and nothing is saved.

Some points *fit* if the usual plans, given only those points, measure them all in the booked shifts, each starting with the model as the last one left it. All remaining points of priorities 1 to N are kept, for the largest N at which they fit. Then each later priority has its turn:
1. All its remaining points are kept, if they fit along with those already kept.
2. Failing that, each of its configurations is tried once. Next is always the one with the shortest changeover from the starting model, or from any configuration with kept points. Ties go by the setup's order.
3. All that configuration's points of that priority are kept if they fit too. Otherwise the first ones are, in the order that a plan measures them, up to a place where one more wouldn't fit.

**A changeover is never made ahead of its shift.** A shift makes one only if it also has time for a point after it. So very short shifts can stay idle, though two of them together would be enough. They can also lose a point that an earlier forecast kept, since what's kept is worked out afresh after each shift.

## The files
**The setup** is JSON, as in [example/setup.json](example/setup.json). Use any units, as long as every file uses the same ones.

| Field | Meaning |
|-|-|
| `tolerance` | How far a measurement's `speed`, `alpha` (pitch) and `beta` (yaw) may be from the request |
| `wind_off_speed` | The highest speed at which a zero can be taken |
| `channels` | For each balance channel, how far the zeros around a point may `drift` apart, and optionally how far each may be from 0 (`offset`) |
| `minutes` | The time to stop the wind and take a `zero`, to set a `speed` and to measure a `point`. With `between_zeros`, a plan adds a zero before the wind has been on for longer than that. `zeros_apart` is the most that a point's two zeros may be apart, and a plan keeps to it from the start of one zero to the end of the next. It can't be less than the shortest run, which is two zeros, a speed change and a point. Without it, the limit is 720, or the shortest run if that's longer |
| `parts` | The minutes to `fit` and to `remove` each part. A changeover is the sum for the parts that differ |
| `configurations` | The parts that each has on the model |

**Requested points** are CSV, with the columns `id`, `configuration`, `speed`, `alpha` and `beta`. They may have a `priority`, from 1, the most important, to 9. With a blank or no such column, a new point gets 1 and a known one keeps its own. A heading that differs from `priority` only in case is refused, and a file can't give one point two priorities. `list` shows priorities if any isn't 1.

**A shift's log** is CSV, with `time`, `kind`, `configuration`, `speed`, `alpha`, `beta` and a column for each channel. `kind` is `point` or `zero`. A zero needs no angles, and a point needs no channels. A time has seconds and an offset, as in `2025-03-03T08:15:00-05:00`. A log that has readings has to end with a line break, since otherwise it may have been copied while it was being written. A file that's cut exactly at the end of a line can't be detected.

Both are UTF-8, and may have any other columns. Cells are separated by commas, semicolons, tabs or bars. A file that's separated by semicolons may use decimal commas.

**A lone quotation mark in a note can swallow the rows after it.** A cell that begins with `"`, such as a ditto mark, runs on to the next `"`, even on a later line. The rows in between become part of that note without warning, so a bad zero can be lost. Check the count of readings or points that's printed.

## What's proved
These hold for every input on which the code returns. That it never crashes isn't proved.

They're about what the program works out. Reading the files and the command line, saving the right facts, and what's printed are only tested. That includes printing a plan whenever there is one, and not `No points remain.` or `No point fits`.

**Which points are done.** [src/rules.stet](src/rules.stet) and [src/campaign.stet](src/campaign.stet) have the exact words.
- A point is done if and only if it has a measurement for which all of these hold:
  - It's in the point's configuration and within tolerance, and isn't struck.
  - The nearest wind-off zeros on both sides of it that aren't struck are within their limits, and were logged at most `zeros_apart` minutes apart.
  - From one zero to the other, no reading has another configuration, even a struck one, and there's no misfit. A misfit with `--spare-others` applies only to the configurations that are meant to have its part.
- Every other requested point is waived if it has a waiver, and otherwise remains.
- A change that's accepted records just the points, priorities, readings, misfit, strike or waivers that it was given. That every valid change is accepted is only tested.
- No change drops a requested point, or alters anything but its priority. A configuration that has readings keeps its parts.
- A reading is lost only if its shift is replaced, a misfit only if it's withdrawn, a strike only by `unstrike`, and a waiver only by `unwaive`.

**Strikes.** [src/strike_outcome.stet](src/strike_outcome.stet) has the exact words, with the two files above.
- No point is done on a measurement that has another configuration logged between its zeros, whatever is struck.
- No point is done on the strength of a struck point or zero, even after its shift is loaded again with the same times. If a corrected log gives the reading another time, it counts again until you strike the new time.
- The strikes that have no reading are all found, each once and in order of time. That `load` and `status` print them, and that `status` has every strike once, is only tested.
- A point is done only if it would be with a struck reading deleted from the log. The reverse holds too, unless that reading is of another configuration, and those just before and after it are of the point's.
- Striking a point never reopens a request that another reading satisfies.
- `unstrike` removes just that strike, and every point then stands as it would without it.

**The plan.** [src/plan_rules.stet](src/plan_rules.stet) has the exact words.
- Its changeovers, zeros, speed changes and points add up to no more than the shift's minutes. Each changeover is the time to remove and fit the parts that differ.
- It measures only points that remain, each once and with the wind at its own speed.
- Each configuration in it has at least one point, starts and ends with a zero, and keeps to `between_zeros` and `zeros_apart`. That it has no needless zero is only tested.
- It starts with the fitted configuration if that has points remaining, finishes each configuration before it changes the model, and never comes back to one.
- It leaves a configuration out only if the shift's spare time is too short to build it and measure a point between two zeros. So it isn't empty if any point fits.
- It stops partway through a configuration only if the spare time is less than a zero, a speed change and a point together. That it stops at the very last point that fits is only tested, and zeros placed elsewhere might fit a few more.
- Following it gets its points done ([src/plan_outcome.stet](src/plan_outcome.stet)), as long as, in each configuration:
  - The steps are logged in order, with nothing else among them, and the points are within tolerance.
  - The zeros are wind-off and within their limits, any two agree within `drift`, and each is logged during its planned minutes.
  - There's no misfit meanwhile, none of those readings is struck, and the setup's `minutes` haven't changed.

**The booked shifts.** The claims in [src/triage.stet](src/triage.stet), [src/booking.stet](src/booking.stet) and [src/forecast.stet](src/forecast.stet) have the exact words.
- Only remaining points are kept. The forecast's shifts measure each of them exactly once, and no other. The first shift has the same plan as the sheet of `plan --booked`.
- If the program finds that all the points of priorities 1 to N fit, they're all kept. That it finds so whenever they do fit is only tested, and so is which others are kept by the three steps above.
- Whatever would be kept if all the points past some priority were waived is still kept.
- Each shift has the usual plan for the kept points that no earlier shift measures, from the model as the last one left it. So all that's proved of a plan holds of it.

**The sheet.** [src/timetable_rules.stet](src/timetable_rules.stet) has the exact words.
- Its lines have the plan's steps in order. Each has the minutes for what it says to do, and starts when those above it end. The total is their sum, and fits the shift.
- Removing and fitting just the parts that the lines name leaves the model in each line's configuration.
- The model is taken to start with the parts that `--fitted` or `--parts` names, or else those of the last reading, struck or not. Choosing among the three by the options is only tested.
- That last reading is trusted unless a misfit starts after it, or it was taken during one that spoils its configuration.

**Files.** No readings are taken from a log that doesn't end with a line break. A command writes only by a single update of the campaign's file, and `status`, `list`, `plan` and `forecast` write nothing. That an update is all or nothing is only tested.

## What's only tested
- The sheet's text, its counts of points and its total for changeovers, and the shortest useful shift. A simulated crew reads the printed sheets and works whole campaigns from them, with drawn parts, times, speeds and angles.
- The forecast's rows and what it lists as left out, which the same crew bears out by working the booked shifts. The kept points are compared with a model that follows the three steps, on drawn campaigns.
- That each changeover leaves the least rebuilding of those that the shift has time for, and the order of points in each configuration. Beyond 16 configurations, it's only a good order.
- Reading the files, including a log that's cut at any byte. That a saved campaign reads back exactly, that one from before there were strikes still opens, that points that were saved without a priority have 1, and that a misfit that was saved before there was `--spare-others` keeps its meaning.
- The text of the reports, and which reason they give. After drawn lists of commands, the states, counts, reopened points and lines about strikes are compared with a model's.
- Refusing an option that's given twice, and a heading of `priority` in the wrong case.
- That a refusal, a crash or a failing disk leaves the old campaign or the new one, and that two commands at once lose nothing.
- Size: 51,200 points in up to 256 configurations, whichever speeds and angles they're spread over. Each command takes under a second, unless hundreds of requests are within tolerance of each other, or it has `--booked`.
- Size with `--booked`: 2,000 points in 12 configurations, with three priorities and ten shifts, take under two seconds. With nine priorities, each of these takes under ten: 8,800 points in 17 configurations and 30 shifts, and 2,000 points in 12 to 32 configurations and up to 40 shifts.
- Measured by hand, with nine priorities and up to 40 shifts: 8,800 points take up to about ten seconds in 32 configurations or fewer, and under half a minute in 64. 51,200 points in 256 take under a minute for ten shifts, but about four minutes for 30. If they all fit in 300 shifts, they take a few seconds. The time grows with the points, configurations, priorities and shifts, so more of any can take longer.

## What's checked as it runs
The proofs rely on these, which are checked each time a campaign is read or saved:
- The readings have distinct times, and the points have distinct ids.
- The setup has every configuration, part and channel that's used.
- No two configurations have the same parts, and none lists a part twice.
- `between_zeros` leaves time to set a speed and measure a point, and `zeros_apart` for those and two zeros.
