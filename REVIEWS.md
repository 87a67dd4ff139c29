# Reviews

Since these were written, bugs 1, 8, 9 and 10 have been mended, and so has bug 2 for a meter with a day or
more of readings. A chosen column now stays chosen when a file is opened. The other bugs are open, and the
owner has left the other questions as limits.

## 9 January 2027, of 036a87b

Seven bugs, each of which gives a wrong figure or date with a tick on the card. The first two matter
most, since they come from pasting one export under another, as the checkbox invites.

### What I tried

Everything ran through the page, in Chromium.

- 80 made-up cooperatives around a clock change, in five zones, with every unit, clock and stamp,
  intervals of 5 to 60 minutes, gaps, and revised exports that overlap, oldest or newest first. With the
  conventions set right, every download matched a separate model: the measured values, which quarter hours
  are estimated or empty, and the days' totals. No proved rule failed.
- 113 overlapping weekly exports, over 795 days. Opening, adding, correcting and downloading took 7 s at
  15 minutes, 14 s at 5, and 65 s at one minute, which is 1.6 million lines.
- Blank lines, CR and CRLF, a byte-order mark, a name that's a formula, negative readings, two tabs, a
  reload, full storage, 300 random steps, and the wrong figures that README.md lists. Nothing panicked.

Below, the zone is Europe/Berlin, the limit is 2 hours, and no size or convention is chosen. Unless a case
says otherwise, the headings are `Start (local),Energy (Wh)`, and "12:00=100" is the line
`2026-07-01 12:00,100`.

### Bugs

**1. With corrections on, overlapping exports at different intervals count twice.**

- Input: 12:00=100, 12:10=100, 12:20=100, 12:30=100, 12:40=100, 12:50=100, and then the same hour by
  quarters: 12:00=150, 12:15=150, 12:30=150, 12:45=150. Turn the checkbox on, as the card's message suggests.
- Right: held back, since "exports that overlap with different stamps still hold the roof back" (TICKET.md
  and README.md). Both exports say 600 Wh.
- Seen: 1,000 Wh, with a tick, and "Corrected: 2 lines".
- The same happens with two whole weeks that overlap by three days, each day of 39 kWh. The shared days
  get 65 kWh for 15 minutes under 10 or under 5, 58.5 for 30 under 15, and 68.25 for hourly under 15.
  Those totals look plausible. With the checkbox off, each is held back.

**2. A meter's reading that's revised downward makes its totals count as each interval's energy.**

- Input: `Time (local),Energy (kWh)`, and ten hourly lines, 08:00=12000, 09:00=12001, up to 17:00=12009.
  The card suggests "Running total in kWh", and has 9,000 Wh. Add 17:00=12008.9, with the checkbox on.
- Right: 8,900 Wh. Corrections go "for every unit, running totals too", and README.md says that a running
  total is suggested for a column that keeps rising.
- Seen: the unit is now "Energy in kWh", marked "Suggested" and not as a guess, with 120,044,900 Wh and a tick.
- It isn't only short exports. Add a week of quarter-hourly readings from 1 July, and turn the checkbox on.
  Then add 5 to 11 July below, 0.1 kWh lower from noon on the 5th. The unit changes without a word, and
  428.9 kWh becomes 12,896,075.8, ready to download. Choosing the unit by hand mends it.

**3. A meter that's written with a thousands separator comes out a thousand times too small.**

- Input: `Time (local),Total (Wh)`, and ten hourly lines from `2026-07-01 08:00,"200,000"`, each 1,500
  higher, up to `"213,500"`.
- Right: 13,500 Wh, or else a refusal or a question. README.md says that numbers in doubt are refused, and
  that the page would rather stop you than give a wrong total.
- Seen: 13.5 Wh, with a tick. Three days in whole kWh, from `"12,000"` or from `12.000` between semicolons,
  give 117 Wh for 117 kWh. A size can't catch a figure that's too small.

**4. A corrected line can multiply the other lines by a thousand.**

- Input: the ticket's fourth case in kW, without a size. That's `Start (local),Power (kW)`, and 12:00=2.000,
  12:15=65535, 12:30=2.000, 12:45=2.000, 12:15=2.400, with the checkbox on.
- Right: 2,100 Wh, as with line 3 deleted. "A corrected line adds nothing to any quarter hour or total."
- Seen: 2,100,000 Wh, with a tick, and line 3 is called corrected.

**5. Lines that are under a minute apart are dropped, as "exact copies" or as corrected.**

- Input: 60 lines of 10 Wh, 30 seconds apart, from 12:00:00 to 12:29:30. The checkbox is off.
- Right: 600 Wh, or a refusal, since README.md allows readings from a minute apart. No two have one time.
- Seen: 310 Wh, with a tick, "every 1 min", and "Left out: 29 lines with an exact copy".
- A logger of one reading a minute can meet this too. With the checkbox on, 12:00:29=10, 12:01:31=11,
  12:02:29=12, 12:03:29=13, 12:04:29=14, 12:05:29=15 give 64 Wh for 75, and line 3 is called corrected.

**6. A second export in another unit is accepted if there's an empty row under its headings.**

- Input: 12:00=100, 12:15=100, 12:30=100, then the line `Start (local),Energy (kWh)`, then a line with just
  `,` or `-----`, then 12:45=0.1, 13:00=0.1.
- Right: refused, as README.md says of an export that "goes on under other headings". It's 500 Wh.
- Seen: 300.2 Wh, with a tick. The only note is "Lines 5, 6 have no reading", as for any repeated headings.

**7. Two days that are a month apart get the wrong dates, and that can't be overruled.**

- Input: 24 hourly lines from `01.07.2026 00:00`, and 24 from `01.08.2026 00:00`.
- Right: 1 July and 1 August, or the form's question "These dates can be read two ways".
- Seen: 7 and 8 January. The form shows those dates, but doesn't ask.

### For the owner to decide

Each of these was seen, and could hurt. README.md gives the rule or names the gap, except for the last two.

| Input | What the page does |
|-|-|
| Two December days by quarter hours, then one with eight hourly lines of 400 Wh, beside a complete neighbor | It takes each hour for a quarter, and estimates the rest. The day has 11.6 kWh for 3.2, of which 8.4 is marked as estimated. |
| `Start (local),Power (W)`, and 2000, 65535, 2000 by quarter hours | 17,383.75 Wh |
| A meter at 12,000 kWh whose first line is a stray 0 | 12,273 kWh for 273 |
| A meter for one winter day, from 0 to 1,500 Wh in 16 lines | 12,000 Wh, as "Energy in Wh", which isn't called a guess |
| Two exports of one 400 Wh hour, five minutes apart, and sorted together | 800 Wh |
| Ten alternate blanks among 40 lines of 100 Wh | 3,000 Wh, with no time called missing |
| The date 26-07-01 | 26 July 2001 |
| 0,75 and 1,25 between commas, under headings that end `Energy (kWh),Note` | 1 kWh for 2 |
| A gap from 07:15 to 09:00, between 10 Wh and 800, while the only neighbor says zero | "Filled from B", with 0 Wh |
| 12:00=100, 12:15=-9999, 12:30=100, 12:15=100 | The form refuses it, and says to turn the signs over. So that error code can't be corrected by a later line. |
| Hourly lines with 03:00 straight after 03:00, in July, with corrections on | It's held back as a repeated hour. |
| On 25 October, one pass through the repeated hour, and a correction of its 02:30 | Both lines count. So do two exports that meet in that hour. Two corrections in a row of one stamp go to the two passes. |
| That night under winter time, sorted together with an overlap just after it, with corrections on | The first pass is dropped as corrected, which leaves 26 Wh of 36. |
| That night with the newest first, below a longer export with the oldest first | The two passes change places. The day's total is right. |
| A roof's form is open in two tabs. One adds a line and saves, and the other then saves a size. | The added line is lost, with no warning. |

## 9 January 2027, a second look, of 0af78e8

Nine more bugs. The review above set each convention by hand and timed one roof, so this one looked at the
suggestions, at exports in different forms pasted together, and at large cooperatives. The first bug loses
readings without a word. In all but the last, the card has a tick and the roof isn't held back.

### What I tried

Everything ran through the released page, in Chromium.

- 150 made-up cooperatives, with 429 roofs that face from east to west, left on their suggestions for two
  or four weeks. Under clouds, 3 of 299 clocks were wrong and not called a guess. Under a clear sky, 11 of
  130 were, and 5 stamps.
- 48 exports over a clock change in eight odd zones, such as Lord Howe, Troll, Santiago and Casablanca. 45
  downloads matched the browser's own clock in every quarter hour. The other three were held back, since
  the page's time zone data (2026f) has no change in Havana on 1 November 2026, and the browser's has one.
- Files in UTF-16 and Windows-1252, an empty one, a picture, the page's own download as a roof, negative
  readings with a decimal comma, 999999999 as a reading, paging the gaps while they change, renaming and
  removing a chosen neighbor, and reloading during a save. Nothing panicked, and no proved rule failed.
- A year from each of 30 roofs. Adding the last took 5 s, and the download 3 s.

The cases are written as in the review above.

### Bugs

**8. A short export vanishes if the one below it has another separator.**

- Input: the headings and 24 hourly lines of 100 Wh for 1 July, with commas. Below them, the same headings
  and 24 lines for 2 July, with semicolons, or with tabs as from a spreadsheet.
- Right: 4,800 Wh, or a refusal, or at least a note of the lines that weren't read. "The card counts every
  line that's left out" (TICKET.md and README.md).
- Seen: 2,400 Wh. 1 July is gone, and neither the form nor the card mentions any line.
- It happens with 47 lines in the first export too, and if 16 lines stand above 48 that have the date and
  the time in two columns. With 96 lines in the first, it's the second that's lost, but its lines are listed.

**9. A meter that slips back at night has its totals counted as each interval's energy.**

- Input: `Time (local),Meter reading (kWh)`, and a week of quarter hours from 1 July, starting at 12000.000.
  It gains 0.500 in each from 06:00 to 20:00, and loses 0.001 in each of the others, to the inverter's standby.
- Right: held back for a fall, as README.md says of a running total, or at least called a guess. The meter
  rises by 195.72 kWh.
- Seen: "Energy in kWh", marked "Suggested", with 8,141,074 kWh. Unlike bug 2, this needs no correction.
- A meter in whole kWh that never falls, and gains one a day for a December week, gives 8,066,352 kWh for 7.

**10. In clear weather, a roof that faces east or west can put a clock two hours out, with no doubt shown.**

- Input: two roofs, by quarter hours from 1 to 7 July, both under the usual headings and in local time. For
  a stamp at hour h, let arc(a, b) be sin(π(h − a)/(b − a)) between a and b, and otherwise 0. East has
  150 arc(5, 21.5) + 1000 arc(5, 17), and South has 150 arc(5, 21.5) + 1000 arc(7, 19.5), in whole Wh.
- Right: local time for both, or else a guess. They share dawn and dusk, and both headings say "local".
  README.md says that a weak suggestion is called a guess.
- Seen: East is "Universal time (UTC)", marked "Suggested", and all its quarter hours are two hours late.
- A model of the real sun gives the same over two clear weeks. Beside a roof that faces west, it's the one
  facing south that's moved. One day of broken cloud was enough to mend the east roof's clock.

**11. A second export in another unit is accepted if its heading begins with a digit.**

- Input: `Start (local),15-min energy (Wh)`, and four quarter hours of 100 from 12:00. Then
  `Start (local),15-min energy (kWh)`, and four of 0.1 from 13:00.
- Right: refused, since it "goes on under other headings". It's 800 Wh.
- Seen: 400.4 Wh, and "Line 6 has no reading". Unlike bug 6, there's no empty row.

**12. A unit that's a toss-up, or comes from a roof's name, isn't called a guess.**

- Input: `Start (local),Power`, and 120, 180, 150 and 110 by quarter hours, in W on a dark December day.
- Right: 140 Wh, or a guess. With 190 for the 180, the page says W, and README.md says that a suggestion
  "is called a guess if another fits nearly as well".
- Seen: "Power in kW", marked "Suggested", and 140,000 Wh. The other way round, 180, 200, 190 and 170 kW
  from a roof whose size is 250 kW give 185 Wh for 185 kWh, also "Suggested".
- Four quarter hours of 1.5 kWh under `Start (local),PV Würzburg` give 1.5 Wh for 6,000. That's "Power in W",
  marked "Suggested", since "Its heading says “PV Würzburg”". Under `PV Wuerzburg` it's right, and a guess.
  Four of 1500 W under `Barn 10 kW` give 1,500 kWh for 1.5, also "Suggested".

**13. Two exports that write their dates differently are read in one order.**

- Input: hourly lines for `07/01/2026`, `07/02/2026` and `07/03/2026`. Then the headings again, and hourly
  lines for `04.07.2026`.
- Right: 1 to 4 July, or a refusal or a question.
- Seen: the fourth day is 7 April. The form shows that date, but doesn't ask. With `07/01/2026` to
  `07/05/2026` above `06.07.2026` to `13.07.2026`, it's the first export that moves, and begins on 7 January.

**14. An export that begins at a quarter past is moved by 15 minutes, for a reason that's false.**

- Input: `Time,Energy (Wh)`, and seven days of a daylight curve with start stamps, from 1 July at 14:15 to
  8 July at 14:00, as "the last 7 days" would give.
- Right: a guess, since nothing in it tells the start from the end.
- Seen: "End of interval", marked "Suggested", since "Read this way, it covers whole days". Read that way,
  it runs from 14:00 to 14:00.

**15. A logger that's a little slower than one a minute gets gaps that it doesn't have.**

- Input: `Start (local),Power (W)`, and 180 lines of 1800, 80 seconds apart from 10:00:00.
- Right: 7,200 Wh, all measured. README.md allows readings "from a minute to an hour apart".
- Seen: 5,400 Wh "in the export". All 16 quarter hours are partial, and no gap is listed.
- Energy gains instead. 116 lines of 10 Wh, 62 seconds apart, beside a complete neighbor, get three gaps
  filled, and come to 1.19 kWh for 1.16. Unlike bug 5, no two lines share a minute.

**16. Confirming the conventions of a large cooperative makes every click slow.**

- Input: 60 roofs, each with a week of quarter hours, and each with its clock and stamp chosen. I wrote
  those choices into the saved setup, as the page does.
- Right: about a second. With nothing chosen, the same roofs take 0.6 s for a click on a checkbox.
- Seen: a checkbox, a choice of neighbor and a reload each take 33 to 36 s. With 40 roofs they take 6 s,
  and with 20 under one. Adding 40 roofs of a month each, and choosing by clicks, took four minutes in all.

### For the owner to decide

Each of these was seen, and could hurt.

| Input | What the page does |
|-|-|
| `Total power (W),PV1 power (W),PV2 power (W)`, with 2000, 1000 and 1000 | It offers PV1, which is half the roof. Of `Status,Total yield (kWh)`, it offers Status. |
| She chooses "Total power (W)" there, and later opens a longer file with the same headings in that roof's form | The column goes back to PV1, with no note, and the roof's energy is halved. |
| A roof has June saved. She opens July's file in its form, and saves. | July replaces June, with no question and no undo. |
| `Date and time;Power (W);Energy (Wh)` over eight lines like `2026-07-01;12:00;2000;500` | The headings are one column out, so it takes the power for energy: 16,000 Wh for 4,000. |
| A day of hourly lines with AM or PM in a column of its own | That column is ignored. From 7 AM to 5 PM, the afternoon lands twelve hours early. A whole day is held back, and the checkbox that the message suggests then drops the morning. |
| Two inverters in one export, as `12:00,East,100` and `12:00,West,150`, for an hour | It's held back, and the message suggests the checkbox, but not two roofs. That leaves 600 Wh of 1,000. |
| A week with one 65535 at noon and no size, and a gap from 13:00 to 17:00 two days earlier | The gap is "left empty at night", and its day is no longer marked "4 h missing". |
| A gap of two hours between readings of 800 Wh. The neighbor has 400 in its first quarter hour, and then trips to zero. | "Filled from B", with 800 Wh for about 6,400. |
