# Notes

## Open questions about the spec
None.

## Rules that must always hold
1. A point is done only if it was measured within tolerance, between two acceptable zeros of the same configuration that are no further apart than the limit. If it was, none of the three is struck and the model was right throughout, I'm not asked to measure it again.
2. Nothing measured during a misfit counts, unless I asked to spare its configuration.
3. Every point that I requested is exactly one of done, remaining and waived.
4. Every planned or booked shift fits in its minutes, with every changeover and zero counted.
5. The plan finishes a configuration before it changes the model, and never builds one twice. With `--booked`, it's finished once its kept points are.
6. If I follow a plan for any shift on time and the readings are good, every point in it becomes done.
7. A command that's refused or interrupted never leaves the campaign half changed, and two at once don't lose each other's work.
8. Less important points never cost me a more important one: whatever would be kept if all past some priority were waived is still kept.
9. The forecast measures every kept point exactly once and no other, and its first shift is the one that `plan --booked` prints.
10. No point is done on the strength of a struck point or zero, even after its shift is loaded again.
11. Striking a point never reopens a request that another reading satisfies.
12. After `unstrike`, every point stands as if that strike had never been made.
13. No point is done if another configuration was logged between its zeros, and no plan overlooks a logged rebuild, whatever is struck.
14. Every strike that I haven't taken back appears in `status` exactly once.
15. No value that I give to an option is silently dropped for another.

## Other rules
- A requested point can't be removed, and only its priority can be changed. Otherwise waive it, and request another.
- A priority is written in digits alone, so `2.0` is refused. A blank gives no priority, so a point that's in a file twice, once with a blank, has the priority of its other row.
- A heading such as `Priority` is refused even beside one that's written `priority`. A shift's log may have one.
- Whether `list` has a `priority` column goes by all the points, including those that `--only` hides.
- Numbers are exact to nine places, and a longer one in a CSV file is rounded. They're within a billion of 0, and a time is at most a million minutes, in tenths.
- If a log of several lines has a mistake and no final line break, the refusal gives both, since a cut may be the cause.
- Readings are ordered by their times, whatever order the rows or shifts come in. Two with the same time are refused.
- A new setup is refused if it drops a configuration that's in use, changes the parts of one that has readings, or adds a channel that a loaded zero lacks.
- A zero keeps only the channels that the setup names. After one is dropped, loading the same file again needs `--replace`, which forgets that channel's values.
- Only the nearest zero on each side of a point counts, so a bad one isn't passed over for a good one further away unless it's struck. A "zero" logged with the wind on is passed over, even if it's barely above `wind_off_speed` and shows a large drift.
- A point's zeros may be in different shifts. The limit on how far apart they are applies to campaigns that are already saved too. Times are compared to the microsecond.
- That its zeros are too far apart is given as a measurement's reason only if there's no other, including that no requested point is within tolerance.
- A misfit includes both of its ends, and spoils a point if it touches any time from the zero before the point to the zero after it. It also applies to readings that are loaded later.
- A misfit that was saved with a part before there was `--spare-others` has that option. To make it spoil everything, record it again without the option. Misfits that differ only in that option are separate ones.
- `plan` trusts a last reading that an already open misfit spares. If the model was rebuilt after all, the sheet lacks a changeover, and only its first line shows the mistake.
- A struck reading that's later than a misfit shows that the model was put right, as any other would.
- A struck reading is still loaded, since it may be unstruck. No other can have its time, a new setup has to suit it, and `load` still says if it's a zero with the wind on.
- While no reading has a strike's time, its reason can't be changed. The time is shown with any fraction of a second but no trailing zeros, as in `13:11:00.25Z`.
- One good measurement satisfies every request that it's within tolerance of. Yet a plan measures each request that remains, even a repeated one.
- `list` shows a done point's earliest good measurement, and a remaining point's latest one within tolerance, struck or not.
- A waived point that has a good measurement is done. If that's later spoiled, it's waived again.
- Of the changes that the shift has time for, each is the one that takes the least changeover time for the whole rest of the campaign, if at most 16 others have points remaining. With more, it's a good order that may not be the best. Ties go by the setup's order.
- A detour beats idle time. If the shift has no time for the next configuration on the shortest route, but has for a later one, the plan goes there, though the campaign can then need more changeover time than if the crew had stopped early.
- A plan takes no zero early, even where that would fit more points.
- A plan makes no changeover unless there's time for a point after it. It takes a configuration's points in rising order of speed, beta and alpha, and sets the speed again after each zero.
- An option that takes no value, such as `--replace`, may be given twice.
- An entry of `--booked` may have spaces around it, and may be 0.
- Fewer points don't always fit where more do, since the route changes with them. Where there are several places at which one more of a configuration's points wouldn't fit, the cut is at one of them, which may not be the last.
- A forecast measures each kept request, even one that an earlier shift's measurement would satisfy too.
- What's kept is worked out afresh by each command, so it can change after a shift is loaded.
- `plan` and `forecast` need to know the starting model even when no points remain.
- A point that was left out isn't tried again, even if the less important points that are kept after it would bring its configuration within reach. It is kept after all only if all the points up to some later priority fit.
