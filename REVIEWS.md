# Reviews

## 9 January 2027, of 036a87b

Seven bugs, each of which gives a wrong figure or date with a tick on the card. The first two matter
most, since they come from pasting one export under another, as the checkbox invites.

### What I tried

Everything ran through the page, in Chromium.

- 80 made-up cooperatives around a clock change, in five zones, with every unit, clock and stamp,
  intervals of 5 to 60 minutes, gaps, and revised exports that overlap, oldest or newest first. With the
  conventions set right, every download matched a separate model: the measured values, which quarter hours
  are estimated or empty, and the days' totals. No proved rule failed.
- 113 overlapping weekly exports, over 795 days. Opening, adding, correcting and downloading took 7 s at
  15 minutes, 14 s at 5, and 65 s at one minute, which is 1.6 million lines.
- Blank lines, CR and CRLF, a byte-order mark, a name that's a formula, negative readings, two tabs, a
  reload, full storage, 300 random steps, and the wrong figures that README.md lists. Nothing panicked.

Below, the zone is Europe/Berlin, the limit is 2 hours, and no size or convention is chosen. Unless a case
says otherwise, the headings are `Start (local),Energy (Wh)`, and "12:00=100" is the line
`2026-07-01 12:00,100`.

### Bugs

**1. With corrections on, overlapping exports at different intervals count twice.**

- Input: 12:00=100, 12:10=100, 12:20=100, 12:30=100, 12:40=100, 12:50=100, and then the same hour by
  quarters: 12:00=150, 12:15=150, 12:30=150, 12:45=150. Turn the checkbox on, as the card's message suggests.
- Right: held back, since "exports that overlap with different stamps still hold the roof back" (TICKET.md
  and README.md). Both exports say 600 Wh.
- Seen: 1,000 Wh, with a tick, and "Corrected: 2 lines".
- The same happens with two whole weeks that overlap by three days, each day of 39 kWh. The shared days
  get 65 kWh for 15 minutes under 10 or under 5, 58.5 for 30 under 15, and 68.25 for hourly under 15.
  Those totals look plausible. With the checkbox off, each is held back.

**2. A meter's reading that's revised downward makes its totals count as each interval's energy.**

- Input: `Time (local),Energy (kWh)`, and ten hourly lines, 08:00=12000, 09:00=12001, up to 17:00=12009.
  The card suggests "Running total in kWh", and has 9,000 Wh. Add 17:00=12008.9, with the checkbox on.
- Right: 8,900 Wh. Corrections go "for every unit, running totals too", and README.md says that a running
  total is suggested for a column that keeps rising.
- Seen: the unit is now "Energy in kWh", marked "Suggested" and not as a guess, with 120,044,900 Wh and a tick.
- It isn't only short exports. Add a week of quarter-hourly readings from 1 July, and turn the checkbox on.
  Then add 5 to 11 July below, 0.1 kWh lower from noon on the 5th. The unit changes without a word, and
  428.9 kWh becomes 12,896,075.8, ready to download. Choosing the unit by hand mends it.

**3. A meter that's written with a thousands separator comes out a thousand times too small.**

- Input: `Time (local),Total (Wh)`, and ten hourly lines from `2026-07-01 08:00,"200,000"`, each 1,500
  higher, up to `"213,500"`.
- Right: 13,500 Wh, or else a refusal or a question. README.md says that numbers in doubt are refused, and
  that the page would rather stop you than give a wrong total.
- Seen: 13.5 Wh, with a tick. Three days in whole kWh, from `"12,000"` or from `12.000` between semicolons,
  give 117 Wh for 117 kWh. A size can't catch a figure that's too small.

**4. A corrected line can multiply the other lines by a thousand.**

- Input: the ticket's fourth case in kW, without a size. That's `Start (local),Power (kW)`, and 12:00=2.000,
  12:15=65535, 12:30=2.000, 12:45=2.000, 12:15=2.400, with the checkbox on.
- Right: 2,100 Wh, as with line 3 deleted. "A corrected line adds nothing to any quarter hour or total."
- Seen: 2,100,000 Wh, with a tick, and line 3 is called corrected.

**5. Lines that are under a minute apart are dropped, as "exact copies" or as corrected.**

- Input: 60 lines of 10 Wh, 30 seconds apart, from 12:00:00 to 12:29:30. The checkbox is off.
- Right: 600 Wh, or a refusal, since README.md allows readings from a minute apart. No two have one time.
- Seen: 310 Wh, with a tick, "every 1 min", and "Left out: 29 lines with an exact copy".
- A logger of one reading a minute can meet this too. With the checkbox on, 12:00:29=10, 12:01:31=11,
  12:02:29=12, 12:03:29=13, 12:04:29=14, 12:05:29=15 give 64 Wh for 75, and line 3 is called corrected.

**6. A second export in another unit is accepted if there's an empty row under its headings.**

- Input: 12:00=100, 12:15=100, 12:30=100, then the line `Start (local),Energy (kWh)`, then a line with just
  `,` or `-----`, then 12:45=0.1, 13:00=0.1.
- Right: refused, as README.md says of an export that "goes on under other headings". It's 500 Wh.
- Seen: 300.2 Wh, with a tick. The only note is "Lines 5, 6 have no reading", as for any repeated headings.

**7. Two days that are a month apart get the wrong dates, and that can't be overruled.**

- Input: 24 hourly lines from `01.07.2026 00:00`, and 24 from `01.08.2026 00:00`.
- Right: 1 July and 1 August, or the form's question "These dates can be read two ways".
- Seen: 7 and 8 January. The form shows those dates, but doesn't ask.

### For the owner to decide

Each of these was seen, and could hurt. README.md gives the rule or names the gap, except for the last two.

| Input | What the page does |
|-|-|
| Two December days by quarter hours, then one with eight hourly lines of 400 Wh, beside a complete neighbor | It takes each hour for a quarter, and estimates the rest. The day has 11.6 kWh for 3.2, of which 8.4 is marked as estimated. |
| `Start (local),Power (W)`, and 2000, 65535, 2000 by quarter hours | 17,383.75 Wh |
| A meter at 12,000 kWh whose first line is a stray 0 | 12,273 kWh for 273 |
| A meter for one winter day, from 0 to 1,500 Wh in 16 lines | 12,000 Wh, as "Energy in Wh", which isn't called a guess |
| Two exports of one 400 Wh hour, five minutes apart, and sorted together | 800 Wh |
| Ten alternate blanks among 40 lines of 100 Wh | 3,000 Wh, with no time called missing |
| The date 26-07-01 | 26 July 2001 |
| 0,75 and 1,25 between commas, under headings that end `Energy (kWh),Note` | 1 kWh for 2 |
| A gap from 07:15 to 09:00, between 10 Wh and 800, while the only neighbor says zero | "Filled from B", with 0 Wh |
| 12:00=100, 12:15=-9999, 12:30=100, 12:15=100 | The form refuses it, and says to turn the signs over. So that error code can't be corrected by a later line. |
| Hourly lines with 03:00 straight after 03:00, in July, with corrections on | It's held back as a repeated hour. |
| On 25 October, one pass through the repeated hour, and a correction of its 02:30 | Both lines count. So do two exports that meet in that hour. Two corrections in a row of one stamp go to the two passes. |
| That night under winter time, sorted together with an overlap just after it, with corrections on | The first pass is dropped as corrected, which leaves 26 Wh of 36. |
| That night with the newest first, below a longer export with the oldest first | The two passes change places. The day's total is right. |
| A roof's form is open in two tabs. One adds a line and saves, and the other then saves a size. | The added line is lost, with no warning. |
