# Reviews

## 2027-01-09, at 4f1a9f7
**No bug found.**

### What I tried
- 600 drawn campaigns through the built program, against a separate model. Each had 25 loads, strikes, misfits, waivers and their undoing, with mixed offsets and readings exactly on the limits. The states, the `Reopened` lines, the plans' points and what `--booked` leaves out all agreed.
- Strikes at fractions of a second and in the years 1 to 9999, a leap second, odd numbers and ids, and other line endings.
- A campaign's file that's empty, cut short, linked or another file altogether, a piped log, a full disk for the output, 28 commands at once, and 30 kills during a change.
- `--booked` with 12 to 64 configurations, up to nine priorities and up to 40 shifts. The slowest took 27 seconds. With 51,200 points that all fit in 300 shifts, `forecast` took 4 seconds, or 11 with nine priorities, where README.md said under one.

### For the owner to decide
Each of these follows a ticket, the notes or the CSV format, but could hurt. The worst come first. All use example/setup.json.

1. **Correcting a log's clock silently undoes its strikes.** Load the example's monday, and strike `2025-03-03T08:11:00-05:00`, which reopens C2. Change every `-05:00` in the log to `-04:00`, and `load --replace`. C2 is done again on the bad reading, and neither `load` nor `status` mentions the strike. Should `load` say when a strike loses its reading?
2. **A priority 1 point can be left out while a shift that it fits in is idle.** Request L1 (landing) at priority 1, and G1 (gear-down) and T1 (takeoff) at 2. `forecast --booked 80,80 --fitted cruise` keeps only G1, and the second shift is empty, though L1 would take 74.5 minutes there. Waive T1, and L1 is kept. Should points that were left out be tried again?
3. **A changeover is never made ahead of the shift that needs it.** With only L1 remaining, `forecast --booked 80,80,80,80 --fitted cruise` leaves it out, and all four shifts are empty. The change takes 75 minutes and the point 14.5, so two would do. Should a shift be able to end with a changeover?
4. **Striking a reading also hides that the model was rebuilt.**
   - Log a takeoff zero, T1, a landing zero and a takeoff zero, within an hour. Striking the landing zero makes T1 done, though the gear went on and off between its zeros.
   - After the example's monday, load one gear-down zero and strike it. `plan` starts from landing, so its sheet lacks a 60-minute changeover. Only its first line shows that.

   Should these be refused, or warned of?
5. **`plan` trusts a last reading that an open misfit spares.** After the example's monday, record a misfit of flap-0 with `--spare-others` from 10:00 to 15:00. `plan` starts from landing as at 10:22, though flap-0 may have been on since. Should it ask?
6. **A zero that's barely wind-on hides a drift.** Log cruise zeros with lift 0 before and after C1. Just after C1, add one with speed 0.31 and lift 4, against limits of 0.3 and 0.5. C1 is done. `load` says that the zero is ignored, but not that it drifted, and `list` says nothing.
7. **Ditto marks in a hand-edited log swallow readings.** Add a `note` column, with a lone `"` on a point's row and on the next, which is a zero that has drifted. CSV takes that as one cell of two lines, so the zero is lost, and the point is done on a later one. Only the count of readings shows it. Should `load` warn of a cell that has what looks like a row in it?
8. **A column headed `Priority` is ignored.** It's taken as another column, so every point has priority 1, with no warning. Should a heading that differs only in case be refused?
9. **A file of points that's cut short is accepted for good.** If `X,cruise,40,0,15` is cut to `X,cruise,40,0,1`, X has beta 1, and the whole file is then refused until X is renamed in it. Should a point with no readings be correctable?
