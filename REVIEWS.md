# Reviews

## 2027-01-09, at 4f1a9f7
**No bug found.**

### What I tried
- 600 drawn campaigns through the built program, against a separate model. Each had 25 loads, strikes, misfits, waivers and their undoing, with mixed offsets and readings exactly on the limits. The states, the `Reopened` lines, the plans' points and what `--booked` leaves out all agreed.
- Strikes at fractions of a second and in the years 1 to 9999, a leap second, odd numbers and ids, and other line endings.
- A campaign's file that's empty, cut short, linked or another file altogether, a piped log, a full disk for the output, 28 commands at once, and 30 kills during a change.
- `--booked` with 12 to 64 configurations, up to nine priorities and up to 40 shifts. The slowest took 27 seconds. With 51,200 points that all fit in 300 shifts, `forecast` took 4 seconds, or 11 with nine priorities, where README.md said under one.

### For the owner to decide
Each of these follows a ticket, the notes or the CSV format, but could hurt. The worst come first. All use example/setup.json.

1. **Correcting a log's clock silently undoes its strikes.** Load the example's monday, and strike `2025-03-03T08:11:00-05:00`, which reopens C2. Change every `-05:00` in the log to `-04:00`, and `load --replace`. C2 is done again on the bad reading, and neither `load` nor `status` mentions the strike. Should `load` say when a strike loses its reading?
2. **A priority 1 point can be left out while a shift that it fits in is idle.** Request L1 (landing) at priority 1, and G1 (gear-down) and T1 (takeoff) at 2. `forecast --booked 80,80 --fitted cruise` keeps only G1, and the second shift is empty, though L1 would take 74.5 minutes there. Waive T1, and L1 is kept. Should points that were left out be tried again?
3. **A changeover is never made ahead of the shift that needs it.** With only L1 remaining, `forecast --booked 80,80,80,80 --fitted cruise` leaves it out, and all four shifts are empty. The change takes 75 minutes and the point 14.5, so two would do. Should a shift be able to end with a changeover?
4. **Striking a reading also hides that the model was rebuilt.**
   - Log a takeoff zero, T1, a landing zero and a takeoff zero, within an hour. Striking the landing zero makes T1 done, though the gear went on and off between its zeros.
   - After the example's monday, load one gear-down zero and strike it. `plan` starts from landing, so its sheet lacks a 60-minute changeover. Only its first line shows that.

   Should these be refused, or warned of?
5. **`plan` trusts a last reading that an open misfit spares.** After the example's monday, record a misfit of flap-0 with `--spare-others` from 10:00 to 15:00. `plan` starts from landing as at 10:22, though flap-0 may have been on since. Should it ask?
6. **A zero that's barely wind-on hides a drift.** Log cruise zeros with lift 0 before and after C1. Just after C1, add one with speed 0.31 and lift 4, against limits of 0.3 and 0.5. C1 is done. `load` says that the zero is ignored, but not that it drifted, and `list` says nothing.
7. **Ditto marks in a hand-edited log swallow readings.** Add a `note` column, with a lone `"` on a point's row and on the next, which is a zero that has drifted. CSV takes that as one cell of two lines, so the zero is lost, and the point is done on a later one. Only the count of readings shows it. Should `load` warn of a cell that has what looks like a row in it?
8. **A column headed `Priority` is ignored.** It's taken as another column, so every point has priority 1, with no warning. Should a heading that differs only in case be refused?
9. **A file of points that's cut short is accepted for good.** If `X,cruise,40,0,15` is cut to `X,cruise,40,0,1`, X has beta 1, and the whole file is then refused until X is renamed in it. Should a point with no readings be correctable?

## 2027-01-09, second review, at 37a4b7e
**One bug found.**

### Bug: `--booked` takes two minutes with 17 configurations
**Input.** A baseline with 4,000 points, and 16 variants with 300 each, in nine priorities and 30 shifts of 450 minutes. Save this as make.py, outside the project, with a copy of example/setup.json beside it:

```python
import json, sys
base, other = map(int, sys.argv[1:])
setup = json.load(open("setup.json"))
parts = setup["parts"] = {f"p{b}": {"fit": 10 + 7 * b, "remove": 5 + 3 * b} for b in range(5)}
setup["configurations"] = {f"c{c}": [p for b, p in enumerate(parts) if c >> b & 1] for c in range(17)}
json.dump(setup, open("s.json", "w"))
with open("p.csv", "w") as file:
    print("id,configuration,speed,alpha,beta,priority", file=file)
    for c in range(17):
        for i in range(other if c else base):
            priority = 1 if c == 0 or i < 3 else 2 + i % 8
            print(f"P{c}-{i},c{c},{20 + i // 100 * 5},{i % 25},{i // 25 % 4},{priority}", file=file)
```

    python3 make.py 4000 300
    tunnel setup s.json
    tunnel request p.csv
    tunnel forecast --fitted c0 --booked "$(yes 450 | head -30 | paste -sd,)"

**The right answer** is the same forecast in seconds. README.md says that 17 to 64 configurations "take up to half a minute with more priorities or shifts", and allows a minute only for 51,200 points in 256. A Python script that follows README.md's three steps, with exact routes, leaves out the same 1,693 points in 1.6 seconds.

**What it did.** The release build took 106 seconds, and `plan --booked`, which is needed before every shift, took as long. What it leaves out is right.
- README.md's own size of 2,000 points does it too. With `make.py 1200 50` in a new campaign and 40 shifts of 90 minutes, it took 127 seconds, and the script 1.3.
- With three priorities, the first campaign took 38 seconds. With 20 configurations and nine priorities, it took 8.

### What else I tried
- Whole bookings, worked through the built program: print `plan --booked`, load a good log of it, and plan again. In 40,000 drawn campaigns, every planned point became done.
- Campaigns saved by builds of four earlier commits. `list` and `plan` were the same in today's build, and each earlier build refused a file that today's had changed.
- 400 drawn setups of 18 to 24 configurations, comparing the route's last 16 stops with the best order for them.
- Replacing the setup in mid-campaign: repeated names, exponents, times of 0 and a million, renamed parts, and a channel dropped and put back.
- Repeated and malformed options, ids with commas, dashes and accents, decimal commas, the wrong file for each command, and `list` piped into `request`.

### For the owner to decide
These are in addition to the first review's. Each follows a ticket, the notes or the usual way of reading options, but could hurt. The worst come first. All but the fifth use example/setup.json.

1. **Following the forecast exactly can lose a priority 1 point that it promised.** Request G1 (gear-down) at priority 1. At priority 2, request C1 (cruise), T1 (takeoff), and T2 and T3 (takeoff, at speed 60, with alphas 0 and 4). The others are at speed 40. `forecast --booked 30,80,30 --fitted landing` keeps all but T3. Work the first sheet, which has T1 and T2, and load it. `forecast --booked 80,30` now keeps only T3, and leaves out G1 and C1, though the first forecast's last two shifts would still measure them. With short shifts, some promised point was lost in 61 of 6,000 small campaigns. Should what was kept stay kept while it still fits?
2. **An option that's given twice loses its first value, without warning.** After the example's monday, record a misfit from 08:00 to 09:50 with `--part flap-20 --part flap-0 --spare-others`. Only flap-0 is recorded, so T1 and T2 stay done. Likewise `plan --parts flap-0 --parts gear` plans to fit flap-20 without removing flap-0. Only the first line of each shows it. Should a repeated option be refused?
3. **A wrong year is accepted, and affects every later plan.** Both of these follow the example's monday.
   - Load a cruise zero dated 2052, and then a takeoff zero of the next day in 2025. `plan` starts from cruise, and doesn't ask even after a new misfit. Only its first line shows the year.
   - Record a misfit from 11:00 that day to 2052. `plan --fitted landing` prints an ordinary sheet, but nothing on it can count, which shows only when the shift is loaded.

   Should times in the future be warned of?
4. **A stricter `wind_off_speed` can make spoiled points done.** After the example's monday, load a cruise zero at 08:20 with speed 0.2 and lift 4, which reopens C1 to C3. Lower the limit from 0.3 to 0.1, and run `setup`. They're done again, and only the counts show it. Should `setup` name the zeros that it now ignores, or the points that became done?
5. **One configuration past the exact search can cost an hour.** Use make.py's configurations, but 18 of them, with one point each. Let p0 to p4 take 20, 30, 40, 10 and 60 minutes, to fit or to remove. `plan --minutes 9000 --fitted c3` has 410 minutes of changeovers. After its first change only 16 others remain, and another order of those would make it 350. In the drawn setups, 364 of 400 routes could be shortened in this way, one from 585 minutes to 440. Is that still "a good order"?
