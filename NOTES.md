# Notes

## Open questions about the spec
None.

## Rules that must always hold
1. A point is done only if it was measured within tolerance, between two acceptable zeros of its configuration that are no further apart than the limit. None of those three readings may be struck, even after its shift is loaded again. No other configuration may be logged between the zeros, whatever is struck. Nothing measured during a misfit counts, unless I asked to spare its configuration.
2. If a point has such a measurement, and the model was right throughout, I'm not asked to measure it again. So striking a point never reopens a request that another reading satisfies.
3. Every point that I requested is exactly one of done, remaining and waived.
4. Every strike that I haven't taken back appears in `status` exactly once. After `unstrike`, every point stands as if that strike had never been made.
5. Every planned or booked shift fits in its minutes, with every changeover and zero counted. No plan overlooks a logged rebuild, whatever is struck.
6. The plan finishes a configuration before it changes the model, and never builds one twice. With `--booked`, it's finished once its kept points are.
7. If I follow a plan for any shift on time and the readings are good, every point in it becomes done.
8. Less important points never cost me a more important one: whatever would be kept if all past some priority were waived is still kept.
9. The forecast measures every kept point exactly once and no other, and its first shift is the one that `plan --booked` prints.
10. A command that's refused or interrupted never leaves the campaign half changed, and two at once don't lose each other's work.
11. No value that I give to an option is silently dropped for another.

## Other rules
**Files**
- Numbers are exact to nine places, and a longer one in a CSV file is rounded. They're within a billion of 0, and a number of minutes is at most a million, in tenths.
- A priority is written in digits alone, so `2.0` is refused. A point that's in a file twice, once with a blank priority, has the priority of its other row.
- A file of points with a heading such as `Priority` is refused even if it also has one that's written `priority`.
- If a log of several lines has a mistake and no final line break, the refusal gives both, since a cut may be the cause.
- Readings are ordered by their times, to the microsecond, whatever order the rows or shifts come in. Two with the same time are refused.
- A new setup is refused if it drops a configuration that's in use, changes the parts of one that has readings, or adds a channel that a loaded zero lacks.
- A zero keeps only the channels that the setup names. After one is dropped, loading the same file again needs `--replace`, which forgets that channel's values.

**Which points are done**
- A point's zeros may be in different shifts.
- A "zero" logged with the wind on is passed over, even if it's barely above `wind_off_speed` and shows a large drift.
- One good measurement satisfies every request that it's within tolerance of. Yet plans and forecasts measure each request that they include, even a repeated one.
- A waived point that has a good measurement is done. If that's later spoiled, it's waived again.
- A misfit includes both of its ends, and applies to readings that are loaded later too.
- Misfits that differ only in `--spare-others` are separate ones. One that was saved with a part before there was such an option has it. To make that one spoil everything, record it again without the option.
- A struck reading is still loaded, since it may be unstruck. No other can have its time, a new setup has to suit it, and `load` still says if it's a zero with the wind on.
- While no reading has a strike's time, its reason can't be changed.

**Reports**
- `list` shows a done point's earliest good measurement, and a remaining point's latest one within tolerance, struck or not.
- Whether `list` has a `priority` column goes by all the points, including those that `--only` hides.
- That its zeros are too far apart is given as a measurement's reason only if there's no other, including that no requested point is within tolerance.
- A time is shown with any fraction of a second but no trailing zeros, as in `13:11:00.25Z`.

**Plans and forecasts**
- `plan` and `forecast` need to know the starting model even when no points remain.
- `plan` trusts a last reading that an already open misfit spares. If the model was rebuilt after all, the sheet lacks a changeover, and only its first line shows the mistake.
- Of the changes that the shift has time for, a plan makes the one that takes the least changeover time for the whole rest of the campaign. Ties go by the setup's order. It makes such a detour rather than stop early, though the campaign can then need more changeover time.
- A plan takes a configuration's points in rising order of speed, beta and alpha, and sets the speed again after each zero.
- An entry of `--booked` may have spaces around it, and may be 0.
- Fewer points don't always fit where more do, since the route changes with them. Where there are several places at which one more of a configuration's points wouldn't fit, the cut is at one of them, which may not be the last.
- A point that was left out isn't tried again, even if the less important points that are kept after it would bring its configuration within reach. It is kept after all only if all the points up to some later priority fit.
