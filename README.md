# tunnel

`tunnel` keeps track of a wind tunnel campaign, in which a model is measured at many speeds and angles over many shifts. It remembers which points are done, and reopens those whose data turns out to be bad. It also plans the next shift, with as little rebuilding of the model as it can find.

## Terms
- A **configuration** is one way to build the model, with a certain set of parts. A **changeover** is the work of going from one to another.
- A **point** is a speed, a pitch angle (`alpha`) and a yaw angle (`beta`) at which a configuration has to be measured.
- A **zero** is a reading of the balance, which measures the forces on the model, with the wind off. If the zeros before and after a point differ too much, the balance has drifted, and the point is spoiled.
- A **misfit** is a period in which the model was wrongly built, as with a flap that was upside down.
- A **strike** marks one reading, of a point or a zero, as bad.
- A point is **done** once it's measured within tolerance between two good zeros of its configuration. Until then it **remains**, unless you have **waived** it, which means that you've given it up.

## Running a campaign
Build the program with `stet release -o out/tunnel`, and put out/ on your PATH. The examples below run in order, from this folder.

First set up the campaign, and request its points. The campaign is kept in campaign.json, or in the file that `--campaign` names.

    $ tunnel setup example/setup.json
    $ tunnel request example/points.csv

After each shift, load its log under a name of your choice.

    $ tunnel load monday example/monday.csv
    Shift monday has 14 readings.
    time                       configuration  speed  alpha  beta  not counted because
    2025-03-03T08:18:00-05:00  cruise          60.1    4.3     0  no requested point is within tolerance
    2025-03-03T10:15:00-05:00  landing         39.9   0.03     0  the lift zero drifted by 0.9
    2025-03-03T10:17:00-05:00  landing           40   8.01     0  the lift zero drifted by 0.9
    Points: 5 done, 6 remaining, 0 waived.

Then print the sheet for the next shift. Planning changes nothing.

    $ tunnel plan --minutes 100
    The model starts with landing, as it was at 2025-03-03T10:22:00-05:00.
    start  minutes  configuration  step
      0.0      5.0  landing        zero, wind off
      5.0      3.0  landing        set speed 40
      8.0      1.5  landing        measure L1: alpha 0, beta 0
      9.5      1.5  landing        measure L2: alpha 8, beta 0
     11.0      1.5  landing        measure L3: alpha 16, beta 0
     12.5      5.0  landing        zero, wind off
     17.5     60.0  gear-down      change: remove flap-20, fit flap-0
     77.5      5.0  gear-down      zero, wind off
     82.5      3.0  gear-down      set speed 40
     85.5      1.5  gear-down      measure G1: alpha 0, beta 0
     87.0      1.5  gear-down      measure G2: alpha 0, beta 5
     88.5      5.0  gear-down      zero, wind off
    This takes 93.5 of 100.0 minutes, with 60.0 in changeovers.
    Points: 5 planned, 1 left for later shifts.

A plan starts with the model as it was at the last reading. If it has changed since, say what's on it with `--fitted cruise` or `--parts flap-0,gear`. One of those is also needed before the first reading, and when a misfit leaves the model in doubt.

`tunnel status` counts each configuration's points, and `tunnel list` says why each point stands as it does. The exit code is 1 if a command is refused, 2 for a bad command line or a file that can't be used, and 3 if the command worked but its output was lost.

## When the booked time is short
Give the points priorities, and pass `--booked` the minutes of every shift that's left. The program keeps the most important points that fit, and fills any spare time with the others.

    $ tunnel request example/priorities.csv
    $ tunnel forecast --booked 30,80
    The model starts with landing, as it was at 2025-03-03T10:22:00-05:00.
    shift  minutes  used  points  configurations
        1     30.0  17.5       3  landing
        2     80.0  76.0       2  gear-down
    priority  remaining  kept  left out
           1          3     3         0
           2          2     2         0
           3          1     0         1
    Left out of cruise: C4.

`tunnel plan --booked 30,80` prints the sheet for the first of those shifts, with only the kept points. Points that are left out still remain, and `plan --minutes` ignores priorities. [NOTES.md](NOTES.md) says exactly how points are chosen.

## Making corrections
Every change says which points it reopened.

    $ tunnel strike 2025-03-03T08:11:00-05:00 --reason "tape lifted"
    Struck the point at 2025-03-03T08:11:00-05:00 in monday (tape lifted).
    Reopened C2: measured 2025-03-03T08:11:00-05:00 in monday, but it was struck (tape lifted).
    Points: 4 done, 7 remaining, 0 waived.

A struck point satisfies no request, and a struck zero gives way to the next nearest. Either still shows what was on the model, so correct a mistyped configuration by loading its shift again.

A misfit spoils all that was measured in its period. If only the configurations that are meant to have the part were wrong, add `--spare-others`. Don't add it for a part that was left on by mistake.

    $ tunnel misfit --part flap-20 --from 2025-03-03T09:00:00-05:00 --to 2025-03-03T09:50:00-05:00 --reason "upside down"

| To | Run |
|-|-|
| Give up some points | `waive ID... --reason TEXT` |
| Take back a misfit, a strike or a waiver | `withdraw NUMBER`, `unstrike TIME` or `unwaive ID...` |
| Add points, or change their priorities | `request FILE` again |
| Correct a shift, or empty it with a file that has only a header | `load SHIFT FILE --replace` |
| Change a limit or a time, and judge every reading again | `setup FILE` again |
| Add a channel after readings are loaded | Empty every shift, run `setup FILE`, and load each shift again |

## The files
**The setup** is JSON, as in [example/setup.json](example/setup.json). Use any units, as long as every file uses the same ones.

| Field | Meaning |
|-|-|
| `tolerance` | How far a measurement's `speed`, `alpha` and `beta` may be from the request |
| `wind_off_speed` | The highest speed at which a zero can be taken |
| `channels` | For each output of the balance, how far a point's zeros may `drift` apart, and optionally how far each may be from 0 (`offset`) |
| `minutes` | The time to take a `zero`, to set a `speed` and to measure a `point`. Optionally, `between_zeros` is the longest that a plan keeps the wind on, and `zeros_apart` is the most that a point's zeros may be apart, which is normally 720 |
| `parts` | The minutes to `fit` and to `remove` each part |
| `configurations` | The parts that each has on the model |

**Requested points** are CSV, with the columns `id`, `configuration`, `speed`, `alpha` and `beta`. They may have a `priority`, from 1, the most important, to 9. Without one, a new point gets 1 and a known point keeps its own.

**A shift's log** is CSV, with `time`, `kind`, `configuration`, `speed`, `alpha`, `beta` and a column for each channel. `kind` is `point` or `zero`. A zero needs no angles, and a point needs no channels. A time has seconds and an offset, and the last reading needs a line break after it.

Both are UTF-8, and may have other columns. Cells are separated by commas, semicolons, tabs or bars, and a file with semicolons may use decimal commas.

## Known limits
**Mistakes that it doesn't catch**
- A file of points that's cut short in its last number is accepted. A point can't be corrected or removed, so waive the wrong one and request it under a new id. A log that's cut exactly at the end of a line is accepted too.
- A cell that begins with `"`, such as a ditto mark, swallows the rows up to the next `"`, so a bad zero can be lost. Check the count of readings or points that's printed.
- A time in the wrong year is accepted. A reading that's dated in the future stays the last one, so plans go on starting from it.

**Corrections that have side effects**
- A misfit keeps its times when a log's clock is corrected, so it may then spoil other readings than before. Withdraw it, and record it again.
- A strike keeps its time too, so the bad reading counts again until you strike its new time. `load` and `status` report each strike that has no reading.
- A zero that's logged above `wind_off_speed` is ignored, even if it has drifted. So lowering `wind_off_speed` can make a spoiled point done.

**Plans**
- A changeover is never made ahead of its shift, but only if there's time for a point after it. So very short shifts can stay idle, though two together would be enough. They can also lose a point that an earlier forecast kept, since what's kept is worked out afresh each time.
- With more than 16 configurations to build, their order is a good one that may not be the best.
- A plan takes no zero early, even where that would fit more points.

**Timings**

Without `--booked`, each command takes under a second for 51,200 points in up to 256 configurations, unless hundreds of points are within tolerance of each other. With it, the time grows with each of the numbers below. The scripts in test/ run the first three rows, and the rest were measured by hand.

| Points | Configurations | Priorities | Shifts | Time |
|-|-|-|-|-|
| 2,000 | 12 | 3 | 10 | under 2 seconds |
| 2,000 | 12 to 32 | 9 | up to 40 | under 10 seconds |
| 8,800 | 17 | 9 | 30 | under 10 seconds |
| 8,800 | up to 32 | 9 | up to 40 | up to about 10 seconds |
| 8,800 | 64 | 9 | up to 40 | under half a minute |
| 51,200 | 256 | 9 | 10 | under a minute |
| 51,200 | 256 | 9 | 30 | about 4 minutes |
| 51,200 | 256 | 9 | 300, in which all fit | a few seconds |

## What's proved
These hold of what the program works out, for every input on which it returns. That it never crashes isn't proved. The claims in src/ have the exact words.

- **Points.** A point is done if and only if it has an unstruck measurement within tolerance, in its configuration, whose zeros are good. Those are the nearest unstruck wind-off zeros on each side. They have to be within their limits and `zeros_apart`, with no other configuration logged between them, and no misfit from one to the other unless it spares this configuration. Any other point is waived if it has a waiver, and otherwise remains.
- **Changes.** An accepted change records just what it was given. No change drops a point, or alters anything but its priority. A reading is lost only if its shift is replaced, and a misfit, strike or waiver only if it's taken back.
- **Strikes.** Striking a point never reopens a request that another reading satisfies, and `unstrike` leaves every point as it would be without that strike.
- **A plan** fits its shift, with every changeover and zero counted, and measures only remaining points, each once. It finishes each configuration before it changes the model, and builds none twice. It leaves a point out only if the spare time is too short for two zeros, a speed change, a point and any changeover that it needs. The sheet's lines have the plan's steps, with the right times and changes of parts.
- **Following a plan** gets its points done. That's provided that each configuration's steps are logged in order with nothing among them, the points are within tolerance, and the zeros are on time, wind-off, within their limits and all within `drift` of each other. There must also be no misfit or strike, and no change to the setup's `minutes`.
- **The booked shifts** each have such a plan. They measure every kept point once and no other, and the first is the one on the sheet. Whatever would be kept if all the points past some priority were waived is still kept.
- **Files.** No readings are taken from a log that doesn't end with a line break. A command writes only by one update of the campaign's file, and `status`, `list`, `plan` and `forecast` write nothing.

The proofs rely on the setup and the campaign being consistent, which is checked each time a campaign is read or saved.

## What's only tested
- Reading the files and the command line is only tested, as are accepting every valid change, saving the right facts and opening older campaigns.
- So is all that's printed, including the reasons, the counts, and that a plan is shown whenever there is one. A simulated crew works whole campaigns from the printed sheets.
- So is how good a plan is: the order of its configurations and points, that it has no needless zero, and that it stops at the last point that fits.
- Which points are kept for the booked shifts, beyond the rules above, is compared with a slow model.
- Simulations check that a refusal, a crash or a failing disk leaves the old campaign or the new one, and that two commands at once lose nothing.
