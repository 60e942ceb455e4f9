# Notes

## Open questions about the spec
None.

## Rules that must always hold
1. A point is done only if it was measured within tolerance, between two acceptable zeros of its configuration that are no further apart than the limit. None of those three readings may be struck, even after its shift is loaded again. No other configuration may be logged between the zeros, whatever is struck. Nothing measured during a misfit counts, unless I asked to spare its configuration.
2. If a point has such a measurement, and the model was right throughout, I'm not asked to measure it again. So striking a point never reopens a request that another reading satisfies.
3. Every point that I requested is exactly one of done, remaining and waived.
4. Every strike that I haven't taken back appears in `status` exactly once. After `unstrike`, every point stands as if that strike had never been made.
5. Every planned or booked shift fits in its minutes, with every changeover and zero counted. No plan overlooks a logged rebuild, whatever is struck.
6. The plan finishes a configuration before it changes the model, and never builds one twice. With `--booked`, it's finished once its kept points are.
7. If I follow a plan for any shift on time and the readings are good, every point in it becomes done.
8. Less important points never cost me a more important one: whatever would be kept if all past some priority were waived is still kept.
9. The forecast measures every kept point exactly once and no other, and its first shift is the one that `plan --booked` prints.
10. A command that's refused or interrupted never leaves the campaign half changed, and two at once don't lose each other's work.
11. No value that I give to an option is silently dropped for another.

## Other rules
**Files and options**
- An option that takes a value is refused if it's given twice, even with the same value.
- Numbers are exact to nine places, and a longer one in a CSV file is rounded. They're within a billion of 0, and a number of minutes is at most a million, in tenths.
- A priority is written in digits alone, so `2.0` is refused. A file can't give one point two priorities, though one of its rows may leave the priority blank.
- A file of points is refused if a heading differs from `priority` only in case, even beside one that's written rightly.
- If a log of several lines has a mistake and no final line break, the refusal gives both, since a cut may be the cause.
- Readings are ordered by their times, to the microsecond, whatever order the rows or shifts come in. Two with the same time are refused.
- A new setup is refused if it drops a configuration that's in use, changes the parts of one that has readings, or adds a channel that a loaded zero lacks.
- `zeros_apart` can't be less than the shortest run, which is two zeros, a speed change and a point. If the setup has none, it's 720 or the shortest run, whichever is longer. `between_zeros` has to allow a speed change and a point.
- No two configurations may have the same parts, and none may list a part twice.
- A zero keeps only the channels that the setup names. After one is dropped, loading the same file again needs `--replace`, which forgets that channel's values.

**Which points are done**
- A point's zeros may be in different shifts.
- One good measurement satisfies every request that it's within tolerance of. Yet plans and forecasts measure each request that they include, even a repeated one.
- A waived point that has a good measurement is done. If that's later spoiled, it's waived again.
- A misfit includes both of its ends, and applies to readings that are loaded later too. Without `--spare-others`, its `--part` only records which part was wrong.
- Misfits that differ only in `--spare-others` are separate ones. One that was saved with a part before there was such an option has it. To make that one spoil everything, record it again without the option.
- A struck reading is still loaded, since it may be unstruck. No other can have its time, a new setup has to suit it, and `load` still says if it's a zero with the wind on.
- A strike applies to whichever reading was taken at its moment, whatever the offset. Striking it again changes the reason, which can't be done while no reading has that time.

**Reports**
- `list` shows a done point's earliest good measurement, and a remaining point's latest one within tolerance, struck or not.
- `list` has a `priority` column if any point's priority isn't 1, even one that `--only` hides.
- A strike is given as a measurement's reason ahead of any other, and counts of readings include struck ones.
- `status` lists the misfits, then the struck readings, and then the strikes that have no reading. Every `load` reports those last too, before any reopened points. Strikes are in order of time, and one with no reading is shown in UTC.
- That its zeros are too far apart is given as a measurement's reason only if there's no other, including that no requested point is within tolerance.
- A time is shown with any fraction of a second but no trailing zeros, as in `13:11:00.25Z`.

**Plans and forecasts**
- `plan` and `forecast` need to know the starting model even when no points remain.
- The last reading, struck or not, shows the starting model unless a misfit starts after it, or it was taken during one that spoils its configuration. So a plan trusts a reading that an open misfit spares. If the model was rebuilt after all, the sheet lacks a changeover, and only its first line shows the mistake.
- A changeover takes the time to remove and fit the parts that differ. A plan keeps to `zeros_apart` from the start of one zero to the end of the next.
- Of the changes that the shift has time for, a plan makes the one that takes the least changeover time for the whole rest of the campaign. Ties go by the setup's order. It makes such a detour rather than stop early, though the campaign can then need more changeover time.
- A plan takes a configuration's points in rising order of speed, beta and alpha, and sets the speed again after each zero.
- An entry of `--booked` may have spaces around it, and may be 0.
- Some points *fit* if the usual plans, given only those points, measure them all in the booked shifts, each starting with the model as the last one left it. All remaining points of priorities 1 to N are kept, for the largest N at which they fit. Then each later priority has its turn:
  1. All its remaining points are kept, if they fit along with those already kept.
  2. Failing that, each of its configurations is tried once. Next is always the one with the shortest changeover from the starting model, or from any configuration with kept points. Ties go by the setup's order.
  3. All that configuration's points of that priority are kept if they fit too. Otherwise the first ones are, in the order that a plan measures them, up to a place where one more wouldn't fit.
- Fewer points don't always fit where more do, since the route changes with them. Where there are several places at which one more of a configuration's points wouldn't fit, the cut is at one of them, which may not be the last.
- A point that was left out isn't tried again, even if the less important points that are kept after it would bring its configuration within reach. It is kept after all only if all the points up to some later priority fit.
