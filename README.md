# Solar Readings Clock Repair

This web page puts an energy cooperative's rooftop solar exports onto one quarter-hour timeline. It
suggests whether each export has power, energy or a meter's running total, which clock it keeps, and
which end of an interval it stamps. It fills short gaps from a neighboring roof, and gives you one table
to download. It has no server, and the readings stay in your browser.

Once an export has been read into rows, it's proved that the table keeps each roof's watt-hours, keeps
the repeated hour, leaves long gaps empty and marks every estimate. Reading the text, the suggestions,
finding overlaps, drawing the page and writing the download are only tested. So check each roof's card,
and look through the [limits](#limits).

## Using it

It's written in Stet, whose pages are experimental, and has been tried only in Chromium. Run
`stet run --watch`, and open http://127.0.0.1:8080. The page shows an example until you add a roof.

1. **Add a roof,** by pasting its export or opening the file. Give its size if you know it, so that an
   error code is caught. Check the time zone at the top.
2. **Check its card.** Each suggestion gives its reasons. You can overrule any, and the others then take
   your choice as true. The chart shows a day at each stage. If a roof is *held back* from the table, its
   card says why, and there's no download until that's mended.
3. **Choose the longest gap to fill,** from none to 8 hours, and if you like each roof's neighbor.
4. **Download the table.** It has a total after each day, so filter by its first column before you add
   up another.

### An example

Add a roof called School with these readings, which lack 12:30, and set the time zone to Europe/Berlin.

```
Start (local),Energy (Wh)
2026-07-01 12:00,400
2026-07-01 12:15,500
2026-07-01 12:45,600
```

Add one called Barn, which reports the same hour as power, by its ends in universal time.

```
End (UTC),Power (W)
2026-07-01 10:15,800
2026-07-01 10:30,1000
2026-07-01 10:45,1100
2026-07-01 11:00,1200
```

The download has these rows, among its headings and 92 empty quarter hours. After the times come the
watt-hours, how many of them are estimated, and a status, for School, for Barn and for all roofs.

```
quarter hour,2026-07-01,12:00,UTC+02:00,2026-07-01T10:00Z,1,400.000,,measured,200.000,,measured,600.000,,measured
quarter hour,2026-07-01,12:15,UTC+02:00,2026-07-01T10:15Z,1,500.000,,measured,250.000,,measured,750.000,,measured
quarter hour,2026-07-01,12:30,UTC+02:00,2026-07-01T10:30Z,1,550.000,550.000,estimated from Barn,275.000,,measured,825.000,550.000,1 estimated
quarter hour,2026-07-01,12:45,UTC+02:00,2026-07-01T10:45Z,1,600.000,,measured,300.000,,measured,900.000,,measured
"day total","2026-07-01","","","","96","2050.000","550.000","1 estimated + 92 empty","1025.000","","92 empty","3075.000","550.000","1 estimated + 184 empty"
```

## The rules that must always hold

The proofs begin at an export's rows, and end at the table that the page holds. They take the rows as
they were read, and the card's unit, clock and stamp as right. So does a card's tick, which compares the
table with the export's own rows as the page runs. With corrections on, the rows are those that count.

| Rule | What's proved | What's only tested |
|-|-|-|
| Resampling keeps each roof's measured watt-hours exactly. | Each reading is at a time that its stamp could mean, and lasts until the next if that's near. It has its row's energy or its rise to within a milliwatt-hour, as has the whole export. Each quarter hour and each day has its minutes' share of every reading, and the shares add up exactly. | Finding the interval, which decides where the gaps are and what a power comes to. |
| Clock change days have 92 or 100 quarter hours. | That's so for a change of an hour, and other days have 96, given at most one change in three days. Each day begins as the clock reaches its date, with nothing between. | Finding the zone's changes. |
| The repeated hour is never discarded. | A row is left out only if every time that its stamp could mean has a reading. The first two rows with one of its stamps both reach the table, unless the roof is held back. With corrections on, two rows with that stamp still count. The exception is an end stamp at the very moment of the change. | Holding back a clock that has no room for it. Which line gets which pass, if the lines aren't oldest first, are corrected, or have a stamp only once. |
| Gaps longer than the limit stay empty. | Every gap is found, and just those over the limit are called too long. No quarter hour that touches such a time is estimated, and those within it are empty. | That short gaps do get filled, and the page's list of them. |
| Every estimate is marked. | Just the quarter hours of a filled gap are marked as estimated, and no other has an estimate. A daily total keeps its estimates apart, and counts them. | Showing the marks, and the column for all roofs. |
| No gap with sun on both sides is filled from a neighbor that made nothing in it. | The neighbor's readings in such a gap add up to more than zero. For power or energy, a gap's estimates also come from the same quarter hours of one neighbor, at one scale, and lie between zero and the roof's best. A neighbor that you chose gives way only if its zeros are passed over. | The best match, the scale, which the proofs allow to be zero, and that another neighbor steps in. |
| A roof with a size has no reading of more than twice that power in the table. | No reading or rise that reaches the table averages more, whatever its sign, and the size check passes if none does. | Saving the size, and the line and kW that the card names. |
| A running total adds up to its last reading less its first. | Its quarter hours and unplaced energy come to exactly that, with any limit and neighbors, and so do its daily totals. Each rise lies between its own two readings. Every gap within the limit gets exactly its rise, and a neighbor's shape puts no quarter hour above the roof's best. | How a gap's rise is divided, and which day has what's unplaced. |
| None of a running total's quarter hours is negative. | Its readings in the table never fall, and nothing that's measured, estimated or unplaced is below zero. | The line that the card names for a fall. |
| No reading is lost unless the form or the card says so, and the card counts every line that's left out. | Each line that was found becomes a row or is listed as having no reading. Each row is just one of these: a reading, a copy, a line with no energy in the skipped hour, or a corrected line. | Finding the lines, and showing the counts. |
| A corrected line adds nothing to any quarter hour or total. | A line is set aside only for one further down that has its stamp and counts. Outside the repeated hour, no line counts if one below has its stamp. It can still change how the others are read. | That a correction covers as long a time as the line that it replaces. |
| With corrections off, no line is corrected, and a second, different reading holds the roof back. | Every row is placed, and one that has no time left holds the roof back unless it adds nothing. | The checkbox, and saving it. |
| Two exports of the same time never both count, within the limits below. | Nothing, if their stamps or intervals differ. | Finding the overlap. |
| A column that you chose stays chosen while the export has it. | Nothing. | All of it. |

It's also proved that an export that a logger wrote in order, by the chosen clock, loses no row, and is
held back only for its amounts, or for being a running total of one reading. That no other roof is held
back without cause is only tested. So are the 100 MWh limit, which offsets each clock stands for, that
the page passes on your choices, and that roofs within 800 days of each other get a table at all. The
proofs say nothing of a call that panics, as one would if a sum overflowed.

The tests compare the download with a minute-by-minute model in seven zones, a running total's with
another in Berlin, and corrections with a third in six zones. The suggestions have been tried on
simulated roofs in fourteen zones, and not on real ones.

## The other rules

### Reading an export

- An export has a date, a time and a number on each line, with commas, semicolons, tabs or bars between.
  Its readings are from a minute to an hour apart, in the years 2000 to 2099, over at most 800 days.
- Times are rounded to the minute, and numbers to six decimals. A space or an apostrophe between groups
  of three digits separates thousands, and in such a column 1,234 has decimals. Any other space, as in
  12 00, makes a number unreadable.
- A blank or unreadable value is a gap, and its line is listed. So is a number over a thousand million,
  so give a meter past 1 GWh in kWh. A line above the headings is listed if it has a number beside a date
  or a time, even one that can't be read.
- The column that's offered is the likeliest by its heading, and a temperature with no W, kW, Wh or kWh
  comes last. One that you chose is found by its heading in any text that the roof's form is given, and
  of two such it's the one nearer its old place. If it has no numbers, the form asks for another. Without
  that heading, a typed or pasted text keeps the same place, while a file gets the likeliest and saving
  it forgets your choice.
- The form refuses a unit such as MWh, and times such as 12:00-12:15. It refuses numbers that mix their
  decimal marks, or that a comma between cells may have cut in two. With no headings, that's any two
  cells that could be one number, such as 0,75 or 500,230, even if they're quoted.
- It refuses numbers that add up to less than zero, counting every line, unless they keep rising.
  Otherwise negative readings are kept.
- It refuses readings that go on with another separator, with the date and time in other columns, or
  directly under other headings that don't begin with a digit, and it names the line. A title or a footer
  may have a date, and a number too if it has a label of its own or is at the top with no headings over
  it. If a saved text is now refused, the page asks you to edit it.

### Suggestions

- A clock is local time, universal time, or winter time all year, since some loggers never change.
- A clock or a stamp is called a guess if another fits nearly as well, or if it rests on under a week of
  curves. The time of midday never settles between two clocks that are an hour apart.
- A heading that names the clock holds, against the other roofs' curves and the time of midday. Written
  offsets, what the export does at a clock change, and your choice overrule it. If the daylight is for
  another clock, by more than a midday that's an hour out, it's called a guess. So then is any roof's
  clock or stamp that has no clue of its own, and the curves move no stamp against its clues.
- The words that name a clock are "local" or "Ortszeit", and "UTC" or "GMT", in the stamps' heading or
  else the numbers'. "CET" names none, and nor do both kinds together with no offset. An offset other
  than zero, as in UTC+1, only rules out universal time.
- A column that keeps rising is suggested as a running total, and as a guess if its heading gives neither
  Wh nor kWh. It keeps rising if it has eight rises and over four for each fall, or in under a day, a long
  climb with no fall. A day or more also does if, over twelve hours' worth of readings from the first
  above zero, it never falls by more than a tenth, or by as much as it gains.
- Neither a roof's size nor the checkbox for corrections changes a suggestion. Editing an export or
  adding a roof can, so look at the cards again then.

### What holds a roof back

Only an exact copy, a corrected line, or a line with no energy in the skipped hour is left out. A roof is
held back for any of these, and the card names a line.

- It has energy in the skipped hour, or two values for one time with corrections off.
- Its clock has no room for its repeated hour. Copies or corrections can pass for one if they lie in the
  zone's own repeated hour, fill the very hour that another zone repeated, or fill an hour between 01:00
  and 05:00, which corrections do only straight after that hour. Delete the old lines then.
- Two exports overlap, going by all the lines, with corrections on or off. That's so if two lines in a
  row each fall strictly between readings above that have no gap between them, by the interval of their
  own run of lines. For power or energy, it's also so if three or more evenly spaced lines, with no blank
  or clock change between them, share time with a reading above of another interval. Exact copies, lines
  that fill a gap, and the repeated hour's second pass are no overlap. Nor are exports that meet at one
  stamp, if the finer ends there, or with end stamps begins there. Put evenly spaced corrections in place
  of their old lines, and add two inverters as two roofs.
- A reading is over 100 MWh, or averages more than twice the roof's size, whatever its sign. The size is
  an optional number of kW above zero, with a point or a comma before any decimals. The card gives the
  first such line's kW, with the decimals that show it to be over.
- A running total is lower than the reading before it in time. Blank an error, and add a new meter as a
  second roof. A total that restarts each day can't be used.
- Power or energy adds up to less than zero, once it's corrected or because it's really a meter's.

### Gaps and estimates

- A reading lasts until the next, if that's less than one and a half usual intervals away. Eight equal
  intervals in a row are taken for a changed setting, which holds up to the next such run of that length.
  A share of a longer reading is marked "spread", and counts as measured.
- A gap has a fully measured quarter hour on each side, so time at either end is never filled. It's
  counted in the quarter hours that it touches, though only its missing minutes are estimated.
- An estimate is the neighbor's output, scaled by how the two roofs compare in the hour on either side,
  or over a day or a week if that was too dark. It's never made from another estimate.
- A gap has sun on both sides if the quarter hours there have over 5% of the roof's best. A neighbor that
  made nothing in it is then passed over for the next best match, even if you chose it. One that says
  zero is also passed over if it's been off while this roof had sun, or if another saw sun in the gap,
  but then no other stands in for one that you chose. A gap that none can fill stays empty.
- A gap that stays empty at night is empty in the download, but isn't listed or called missing. Night is
  the longest stretch of the day in which that week's output stays under 5% of its peak.

### Running totals

- The rise from each reading to the next, in order of real time, is the energy between them, so there's
  no Stamp to choose. The suggestions, the chart, the neighbors, the size and the 100 MWh limit all go by
  the rises. A rise's power is averaged over all its time, and the card names its later line.
- Readings that are one and a half intervals or more apart leave all the time between them missing. A
  gap within the limit shares its rise in a neighbor's shape, with negative quarter hours as zero.
- It's "estimated evenly" if there's no such neighbor, if that made nothing, or if its shape would put a
  quarter hour above this roof's best. An even share may exceed that best.
- The rise over a longer gap, or over missing time at either end, is "unplaced". It counts in the day of
  its last missing minute, in no quarter hour, and isn't an estimate. The download gives it a row just
  before the day's total, which includes it. The list of gaps shows each one's. The card's tick means
  that it and the quarter hours add up to the last reading less the first.
- A lone reading inside a gap leaves it one gap, but each rise stays between its own two readings. If the
  neighbor made nothing during one of them, each is shared evenly.
- In the skipped hour, only a line that repeats the reading before has no energy.

### Corrections

If you paste a revised export under the last, turn on "Later lines correct earlier ones" on that roof's
card. It starts off, is saved, and leaves your text alone.

- Of the lines with one date and time, the one furthest down counts as measured, whichever way the lines
  run in time. A blank corrects nothing. Each of the others is a copy if it has the value that counts, and
  otherwise it's corrected. The card counts the two apart, and names the first corrected line.
- The lines that count decide the interval, the card's sums, the table, and every check apart from those
  for overlaps and a repeated hour with no room.
- In the repeated hour, a line corrects only its own pass, which is told by the unbroken run of lines that
  it's in. Failing that, two lines that stand together take the passes in turn. If it's still unclear,
  the roof is held back, unless all the lines with that stamp agree.
- The two ways to write an end stamp at the very moment of a change don't correct each other, so the roof
  is held back if they differ. It may be too if exports with end stamps run opposite ways through that hour.

### The page

- An amount that's unplaced or estimated gets the decimals that it needs not to read as zero.
- On a narrow screen, the chart leaves out a time label that a clock change crowds.
- The example isn't saved, and neither is the day or the stage that's showing.

## Limits

Most of these can give a wrong figure with no warning, and with a tick on the card.

**Numbers and columns**

- Whole numbers that all have one thousands separator, as in "200,000" or 12.000, are read as decimals.
  Take the separators out.
- A corrected 65535 among numbers such as 2.000 turns their points into thousands separators. Delete the
  old line.
- Between commas, an unquoted 0,75 is cut in two if the headings have a cell to spare. Use semicolons.
- A second export in another unit is accepted if a row such as `,` or `-----` is under its headings, or if
  its heading begins with a digit, as in "15-min energy (kWh)". Convert it, or add it as a second roof.
- The column that's offered may be a part of the total, or a status. Choose the right one.
- Headings that are one column out are believed, and an AM or PM in its own column is ignored. Mend the
  headings, or join the cells.

**Dates and times**

- 26-07-01 is read as 26 July 2001. Dates such as 01.07.2026 and 01.08.2026 can be read as 7 and 8 January
  with no question, and two exports that write their dates differently are read in one order. Check the
  dates that the form shows, and write them as 2026-07-01 if they're wrong.
- Lines that round to one minute are dropped as copies or corrected, and a logger that's a little slower
  than one a minute gets gaps that it doesn't have. Export at five minutes or more.
- Eight alternate blanks in a row pass for a longer interval, so energy lacks half. A few coarse lines
  straight after a finer export are read as having gaps. Export again, at one interval.

**Suggestions**

- A unit isn't called a guess when "Power" could be W or kW, or when it comes from a roof's name, as in
  "Barn 10 kW" or "PV Würzburg". Check the chart's peak, and choose the unit.
- Start stamps that run for whole days from a quarter past, as "the last 7 days" may, are suggested as
  end stamps, which moves them by 15 minutes. Choose the stamp.
- A running total can pass for each interval's energy. That's so for under a day of it, above all once a
  later line revises it downward, and for a longer one that gains no more than it slips, or that loses
  over a tenth and has few rises or many falls. The other way round, output that's level for twelve hours
  and then only climbs passes for a meter. Choose the unit, which then stands whatever the column does.

**Error codes and estimates**

- Without a size, an error code of 65535 counts as 65 kW, and can make a gap in daylight pass for night.
  A meter's stray first or last reading counts too. Give the size, and blank any code under twice that.
- A negative code that takes the sum below zero is refused, even if a later line corrects it. Delete it.
- A neighbor's zeros still fill a gap with 5% or less on one side, as at dawn, and its dip to zero partway
  through a gap is copied. Look at the chart, and choose another neighbor or a shorter limit.

**Overlaps and corrections**

- Overlapping exports with different stamps count twice if their lines were sorted together, or if no two
  lines in a row fall in the overlap. At different intervals they can if either lacks three evenly spaced
  lines, if the coarser falls only in the other's gaps, or if one begins during the other's last reading.
  Delete one's part of the overlap.
- Two inverters on alternate lines look like corrections, and the checkbox drops one. Add two roofs.
- The repeated hour can go wrong where exports are put together. Under a wrong clock, it can pass for
  copies or corrections beside an overlap that was sorted. A correction in it can be taken for its other
  pass, and two exports that meet in it can pass for one. Its passes change places in a night that's
  newest first below a longer export that isn't. Paste that night once, with the oldest line first.

**Saving and speed**

- Opening a file in a saved roof's form replaces its readings, and so does saving that form in a second
  tab. Keep your files, paste a new month under the old, and edit in one tab.
- With a year from each of six roofs, adding one takes about four seconds, and a choice about one. But
  with a clock and a stamp chosen for each of 40 roofs, every click takes 6 seconds, and for 60 over 30.
  Choose only where the suggestion is wrong.

## The code

    stet test       # runs the tests, some of which need Chromium
    stet prove      # proves the claims
    stet release    # writes the site to site/dist

In site/src, reading/ turns text into rows, detect/ makes the suggestions, and rules/ has the stages and
their claims. chain.stet joins them, cooperative.stet holds the state, and views/ draws it. Start at
rules/first_stage.stet to see what holds a roof back, and which reason wins. What's proved is in rules/,
in end_to_end.stet, roof_size.stet and the four files of promises. The spec functions, the tests' models
and rules/ledger.stet look like the code that they check, and must stay separate from it.

The page uses Stet's look, icons, data tables, tabs, dialogs, combobox and file drop zone. It leaves
out `uploads`' queue, since nothing is sent, and tooltips, since the chart's readout follows the
pointer across every lane at once. It asks before removing a roof, in place of a toast with Undo,
because another roof could take the name meanwhile. Stet has no part for charts, so that's plain SVG.
