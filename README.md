# Solar Readings Clock Repair

A web page that puts a cooperative's rooftop solar exports onto one quarter-hour timeline. It works
out whether each has power, energy or a running total, which clock it keeps, and which end of an
interval it stamps. It has no server, and the readings stay in your browser.

It's written in Stet, whose pages are experimental, and has been tried only in Chromium.

    stet run --watch    # serves it at http://127.0.0.1:8080
    stet test           # runs the tests, some of which need Chromium
    stet prove          # proves the claims
    stet release        # writes the site to site/dist

## Using it

The page opens on an example, which your first roof replaces.

1. **Add a roof,** by pasting its export or opening the file. Give its size if you know it, so that
   an error code is caught. Check the time zone at the top.
2. **Check its card.** Each suggestion gives its reasons, and one that's weak is called a guess. You
   can overrule any of them, and the other suggestions then take your choice as true. The chart's tabs
   show a day at each stage, beside the other roofs' curve.
3. **Choose the longest gap to fill,** from none to 8 hours, and if you like each roof's neighbor.
4. **Download the table.** It has a row for each quarter hour, and a total after each day, so filter
   by its first column before adding one up. A running total can add an "unplaced" row.

## A meter's running total

Any roof's unit can be a running total in Wh or kWh. That's suggested for a column that keeps rising,
as a guess if its heading gives neither Wh nor kWh. A stamp is when the meter was read, so there's no
Stamp to choose. The clock's suggestion, the chart and the match between neighbors go by the rises.

Two rules must always hold:

- Its quarter hours and its unplaced energy add up to its last reading less its first, to the
  milliwatt-hour, whatever the limit and the neighbors. So do its daily totals.
- None of its quarter hours is negative.

The others:

- **A column that spans a day or more keeps rising if it holds what it gains.** That is, no reading is
  more than a tenth below the highest before it, or as far below that as the whole column gains. It goes
  by the readings from the first above zero, of which there have to be twelve hours' worth. Any other
  column needs eight rises, and over four for each fall, and if it's under a day, a long climb with none.
- **The rise from each reading to the next,** in order of real time, is the energy between them.
  Readings that are one and a half intervals or more apart leave all the time between them missing.
- **A gap within the limit gets exactly its rise,** shared among its missing minutes in the shape of a
  neighbor, which is picked as for any roof. The neighbor's negative quarter hours count as zero.
- **It's "estimated evenly"** if there's no such neighbor, if that made nothing in the gap, or if its
  shape would put a quarter hour above this roof's best. An even share may exceed that best. Both
  kinds are estimates, and never fill another roof's gap.
- **The rise over a longer gap is "unplaced",** and so is the rise over missing time that has no fully
  measured quarter hour before it, or none after. It counts in the day that holds its last missing
  minute, in no quarter hour, and isn't an estimate. The download gives such a day an "unplaced" row
  just before its total, which includes it.
- **A lone reading inside a gap still counts.** The gap is one gap, for the limit and the neighbor, but
  each rise stays between its own two readings, and if it's unplaced, counts in the day where it ends.
  If the neighbor made nothing during one of them, each is shared evenly.
- **The card's "In the export"** is the last reading less the first. Its tick means that the quarter
  hours, shares included, and the unplaced energy add up to that.
- **A reading that's lower than the one before it in time** holds the roof back, and the card names
  the first such line. Blank it if it's an error. A new meter is a second roof, and a total that
  restarts each day can't be used.
- **The size and the 100 MWh limit apply to each rise,** and never to the total. A rise's power is
  averaged over all its time, missing or not, and the card names its later line.
- **Copies, overlaps and the repeated hour** are as for any roof, except that another interval doesn't
  by itself make an overlap. In the skipped hour, a line that repeats the reading before is left out,
  and any other holds the roof back, even at 02:00 sharp.
- **A meter may stand below zero,** if its column is seen to keep rising. It's then held back if you
  choose power or energy for it.
- **The list of gaps** shows what's unplaced in each. As for any roof, it leaves out a gap that stays
  empty at night, and missing time at either end. The daily totals still show their energy.

## Later lines that correct earlier ones

If you paste a revised export under the last, turn on "Later lines correct earlier ones" on that roof's
card. It starts off, is saved, changes no suggestion, and leaves your text and its line numbers alone.

Three rules must always hold:

- A corrected line adds nothing to any quarter hour or total.
- The card counts every line that's left out.
- With the checkbox off, no line is corrected, and a second, different reading holds the roof back.

When it's on:

- **Of the lines with one date and time, the one furthest down counts,** in any unit, and whichever way
  the lines run in time. A line with a blank or unreadable value corrects nothing.
- **Each of the others is a copy** if it has the value that counts, and otherwise it's corrected. The
  card counts the two apart, and names the first corrected line. "In the export" leaves both out.
- **The lines that count decide the rest:** the interval, the size, the 100 MWh limit, a running total's
  fall, the skipped hour, gaps, estimates and the download. A correction is measured. Power or energy
  whose corrections leave it adding up to less than zero is held back.
- **Exports that overlap with different stamps or intervals** still hold the roof back. That goes by all
  the lines. Three evenly spaced corrections in a row look like such an export, unless they keep the
  roof's own interval, so put those in place of the old lines. Unevenly spaced ones count.
- **The repeated hour is the exception,** since it's never discarded. Each of its stamps has two
  readings, and a line corrects only its own pass. That's told by the unbroken run of lines that it's in.
  Failing that, two lines that stand together take the passes in turn. If it's still unclear, as for one
  line by itself, the roof is held back, unless all the lines with that stamp agree.
- **A clock that has no room for a repeated hour** still holds the roof back. So may corrections that
  look just like one: an hour or less that's at some zone's clock change, or a whole hour between 01:00
  and 05:00 that comes straight after itself. Delete the old lines then.
- **An end stamp at the very moment of a change** can be written in two ways, which don't correct each
  other. If their values differ, the roof is held back. So may it be if exports with end stamps run
  opposite ways through the repeated hour.

## Where it stops you

The page would rather stop you than give a wrong total. Three rules must always hold, and are tested but
not proved:

- No reading is lost unless the form or the card says so.
- Two exports of the same time never both count, within the limits below.
- A column that you chose stays chosen while the export has it.

These stop you, or tell you:

- **A reading of more than twice the roof's size** holds the roof back, whatever its sign. That goes
  by its average power, and the card names the first such line and its kW, with the decimals that show
  it to be over. The size is optional, and is a number of kW above zero, with a point or a comma before
  any decimals. It changes no suggestion.
- **Two exports that overlap with different stamps** hold the roof back, once two lines in a row each
  fall strictly between two readings above that have no gap between them. The card names the first.
  Each run of three lines or more that goes one way in time is judged by its own interval. Exact
  copies, lines that fill a gap, and the repeated hour's second pass aren't an overlap. Add two
  inverters as two roofs.
- **Two exports of power or energy that overlap at different intervals** hold the roof back too, even
  where they share stamps, whichever is finer, and with corrections on or off. Three or more evenly
  spaced lines in a row, with no blank or clock change between them, are taken for readings of that
  length. The card names the first that shares time with a reading above of another interval. Exports
  that only meet at one stamp pass if the finer one ends there, or with end stamps, begins there.
- **A neighbor that made nothing doesn't fill a gap with sun on both sides,** which means over 5% of
  this roof's best quarter hour, both just before and just after. If it's the neighbor that you chose,
  the others are tried, the best match first. If none can fill the gap, it stays empty and is listed.
- **An export whose numbers add up to less than zero** is refused, unless it keeps rising. Otherwise
  negative readings are kept. That goes by all of its lines, even those that a later one would correct.
- **A text whose readings go on with another separator,** or with the date and time in other columns, is
  refused, whichever part is longer. The form names the second part's first line of readings. If such a
  text was saved earlier, the page asks you to edit it. A title or a footer may have a date. One line
  with a label and a number, or one at the top with no headings, passes for such a title.
- **A line above the headings is listed as having no reading** if it has a number beside a date or a
  time. So is an export up there whose dates can't be read, or that has only spaces between its cells.
- **An export with commas between its cells and no headings** is refused if two cells side by side
  could be one number, as in 0,75 or 500,230, even if they're quoted. Give it a line of headings.

### What can still give a wrong figure without a warning

- Without a size, an error code of 65535 counts as 65 kW, and only a reading over 100 MWh is stopped.
  With one, a code that comes to twice the size or less still counts.
- Overlapping exports with different stamps count twice if their lines were sorted together, or if no
  two lines in a row fall in the overlap.
- At different intervals, they can count twice if either lacks three evenly spaced lines in a row, or if
  the coarser falls only in the other's gaps. So can a few coarse lines that carry straight on from a
  finer export, which are read as having gaps. One export that begins during the other's last reading
  passes for a logger whose setting was changed.
- Eight alternate blanks in a row are taken for a longer interval. An export of energy then lacks half
  of it, marked only as "spread".
- 26-07-01 is read as 26 July 2001.
- A short running total, such as one winter day's since midnight, can pass for each interval's energy,
  until you choose its unit. And a unit that you chose stands, even for a column that keeps rising.
- So can a longer one that gains no more than it slips back, or that has few rises or many falls and also
  loses over a tenth, as with a stray zero or while it stands near zero. The other way round, power or
  energy that holds level for twelve hours and then only climbs is suggested as a running total.
- Without a size, a running total whose first reading is a stray zero, or whose last is a stray high
  one, never falls. So that rise counts, up to 100 MWh.
- Under a wrong clock or zone, a repeated hour can pass for copies, or for corrections, if it's beside
  an overlap of two exports whose lines were then sorted together.
- With corrections on, a stamp from the repeated hour that comes just twice can be taken for both
  passes, though one line was meant to replace the other. So are two corrections in a row with one such
  stamp, and they go the way that most lines do. Two exports that meet in that hour with no line between
  them can pass for one.
- Between commas, an unquoted 0,75 is still cut in two if the headings have a cell to spare for the 75.
- A neighbor's zeros still fill a gap that has 5% or less on one side, as at dawn.
- A dip to zero in a neighbor, partway through a gap, is copied into the estimate. One error code can
  make a gap in daylight pass for night.
- Of a total beside its parts, a part may be the column that's offered. Headings that are one column out
  are believed, and an AM or PM in a column of its own is ignored.
- Two inverters on alternate lines look like corrections, and the checkbox then drops one of them.
- Opening a file in a saved roof's form replaces its readings. So does saving that form in a second tab.
- REVIEWS.md lists more, which aren't mended yet. With corrections on, take most care over a running
  total of less than a day whose unit you haven't chosen.

## Its rules

The proofs begin once an export's text has been read into rows, each with a stamp and a number. They end
at the table that the page holds. Three limits go for all of them, and for a card's tick too:

- **They take the rows as they were read.** A number or a date that was misread is kept just as exactly.
  Stamps have been rounded to the minute by then, so two lines that are seconds apart can have one stamp.
- **They take the card's unit, clock and stamp as right,** even if those are only suggested. A suggestion
  can change when you edit an export or add a roof, so look at the cards again then.
- **They don't rule out counting an overlap twice,** if two exports have different stamps or intervals.

REVIEWS.md has cases in which each of these gives a wrong figure.

Below, a gap has a fully measured quarter hour on each side. An export is "in order" if a logger on the
chosen clock could have written its rows one after another. The first table is for power or energy.

| Rule | What's proved | What's only tested |
|-|-|-|
| Resampling keeps each roof's measured watt-hours exactly. | Each row becomes one reading, at a time that its stamp could mean, or is left out as a copy or as a zero in the skipped hour. A reading has its row's energy to within a milliwatt-hour, and so has the whole export. It lasts until the next if that's near, and otherwise for one interval. Each quarter hour and each day has its minutes' share of every reading, and the shares add up exactly. | Finding the interval, and noticing that it has changed. That decides where the gaps are, and how much energy a reading of power comes to. |
| Clock change days have 92 or 100 quarter hours. | A day has 92 if the clocks go forward an hour in it, 100 if they go back an hour, and 96 with no change. That assumes at most one change in the three days around it. The days follow each other with nothing between. Each begins at 00:00 local time, or if the clocks change just then, as soon as they reach its date. | Finding the changes in the time zone database. |
| The repeated hour is never discarded as a duplicate. | A row is left out only if every time that its stamp could mean already has a reading. An export that's in order loses no row. In any export, the first two rows with a stamp from the repeated hour both reach the table, one for each pass, unless the roof is held back. The exception is an end stamp at the very moment of the change, if an earlier row could mean it too. | Holding a roof back when the chosen clock or zone has no room for its repeated hour. Which line gets which pass, if the lines aren't oldest first or a stamp comes only once. |
| Gaps longer than the limit stay empty. | If a roof has no reading for longer than the limit, no quarter hour that touches that time is estimated, and those within it are empty. Every gap is found, and just those over the limit are called too long. A gap's estimates come from the same quarter hours of one neighbor, at one scale. That's the neighbor that you chose, if any, unless its zeros were passed over. An estimate is never negative, or more than the roof's best quarter hour. | That short gaps do get filled, which neighbor is the best match, and the scale. The proofs allow any scale, even zero. The page's list of gaps, which leaves out those that stay empty at night. |
| Every estimate is marked. | Every quarter hour of a filled gap is marked as estimated, no other is, and no other has an estimate. Its status begins with "estimated". A roof's daily total keeps its estimates apart from what was measured, and counts them. | Showing the marks, the mark "spread", the column for all roofs, and writing the download. |
| A roof with a size has no reading of more than twice that power in the table. | No reading that reaches the table averages more than twice the size, in any unit and of either sign. The size check passes if no reading does. | Reading and saving the size, and which line and kW the card names. A reading's power depends on its interval, as above. |
| No gap with sun on both sides is filled from a neighbor that made nothing in it. | If the quarter hours just before and after a filled gap both have over 5% of the roof's best, its neighbor's readings in the gap add up to more than zero. | That another neighbor then does fill it. |

For a running total, what's proved above holds too for the days' lengths, for resampling, for which rows
are left out, for gaps over the limit, for the marks, and for a neighbor that's chosen or made nothing.

| Rule for a running total | What's proved | What's only tested |
|-|-|-|
| It adds up to its last reading less its first. | Its quarter hours and unplaced energy come to exactly that, in whole milliwatt-hours, with any limit and any neighbors. So do its daily totals. | Which day has the unplaced energy. The card's sums, "All days", the column for all roofs, and the download. |
| None of its quarter hours is negative. | Nothing that's measured, estimated or unplaced is below zero. | |
| A rise is the energy between two readings. | The readings are in order of real time, with both passes through the repeated hour. Each rise lies between its own two readings, and is right to within a milliwatt-hour. Its time counts as missing just when they're one and a half intervals or more apart. | Finding the interval, as above. |
| A gap within the limit gets exactly its rise. | Every such gap is filled, and its shares add up to the rises that lie inside it. A neighbor's shape puts no quarter hour above the roof's best. | How the rise is divided within the gap, and that a neighbor's shape is used whenever it can be. |
| A fall, or a rise over twice the size, holds it back. | The readings that reach the table never fall, and no rise averages more than twice the size. The check of the rises passes if none falls, is over twice the size, or is over 100 MWh. | That a rise over 100 MWh is stopped, and which line the card names. |

With corrections on, the two tables above are about the rows that count. This one says which those are.

| Rule for corrections | What's proved | What's only tested |
|-|-|-|
| A corrected line adds nothing, and the card counts every line that's left out. | Each row is just one of these: a reading that the table is made from, a copy, a line with no energy in the skipped hour, or a corrected line. A corrected line can still affect how the others are read, and which unit is suggested. | That the card shows those counts, the line that it names, and its sums. Finding the interval from the lines that count. |
| The line furthest down counts. | A line is set aside only for one further down that has its stamp, and that counts. It's a copy if it has that line's value, and corrected if not. Outside the repeated hour, no line counts if one below it has its stamp. An export that's in order loses no line. | Holding a roof back if its corrections leave a sum below zero. Nothing checks that a correction covers as long a time as the line that it replaces. |
| The repeated hour is never discarded. | A stamp that has both passes with the checkbox off still has two lines that count with it on, unless the roof is held back. As above, an end stamp at the very moment of the change is an exception. | Which two, and which pass each gets. Holding back a clock that has no room for them. |
| With the checkbox off, every table is as before. | No line is corrected, and every row is passed on to be placed. | The checkbox itself, saving it, and that it changes no suggestion. |

**Where the proofs stop.** These are only tested:

- Reading the text: cutting it into lines, finding where the readings begin, noticing a second export in
  another form, choosing the column, and reading each stamp and number. It's proved only that each line
  that was found becomes a row or is listed as having none, and that the rows of an export that's read
  as power or energy add up to zero or more.
- Finding an overlap with different stamps or intervals.
- That a roof is never held back without cause. It's proved only that an export that's in order passes
  the checks for overlaps, clock changes and second readings, with corrections on or off.
- That a reading over 100 MWh is stopped.
- Which offsets "local", "universal" and "winter time" stand for, that a choice overrules a suggestion,
  and that the page passes on the chosen zone, limit and neighbor.
- That roofs within 800 days of each other get a table at all.
- The suggestions, the chart and all else that's drawn. The suggestions have been tried on simulated
  roofs in fourteen zones, and not on real ones.

The download is compared, cell by cell, with a minute-by-minute model in seven zones, and a running
total's with another, in Berlin. Corrections of energy are compared with a third, in six zones.

The proofs say nothing about a call that panics. A few conditions are checked at run time, and would
panic: that a zone's changes and a meter's missing times are in order, that the timeline has room for
every reading, and that no sum overflows. A card's tick is a check at run time too. It compares the
table with "In the export", which is added up from the export's own rows, less those that the card says
were left out.

## Where the brief was silent

- **A roof is held back rather than lose a reading.** That happens if its clock has no room for its
  repeated hour, if it has energy in the skipped hour, or if it gives two values for one time and
  corrections are off. There's no download until that's mended. Only an exact copy, a corrected line, or
  a zero in the skipped hour is left out, and the card counts those.
  Copies are taken for a repeated hour if they fill an hour between 01:00 and
  05:00, lie in the zone's own repeated hour, or fill the very hour that any other zone repeated. If
  they're only copies, delete them.
- **A suggestion is called a guess** if another fits nearly as well, or if it rests on comparing less
  than a week of curves. The site's longitude isn't asked for, so the time of midday never settles
  between two clocks that are an hour apart, however many roofs agree.
- **A heading that names the clock holds,** against the other roofs' curves and the time of midday. If
  they're for another clock, the suggestion is a guess, and so is any roof's clock or stamp that has no
  clue of its own. The curves then move no stamp against its heading or its whole days either. Midday
  that's only an hour out doesn't count as disagreeing. Written offsets, what the export does at a clock
  change, and your choice can still overrule the heading.
- **The words that name a clock** are "local" or "Ortszeit", and "UTC" or "GMT", in the stamps' heading
  or else the numbers'. A heading with both kinds and no offset names none, and nor does "CET". An offset
  other than zero, as in UTC+1 or (+01:00), rules out universal time and leaves the other two open.
- **There's a third clock,** winter time all year, since some loggers never follow daylight saving.
- **A gap is counted in the quarter hours that it touches,** so ten minutes across a boundary count as
  thirty. Only its missing minutes are estimated. Time before a roof's first reading, or after its
  last, is never filled. A blank or unreadable value is a gap, and not a zero.
- **An estimate** is the neighbor's output, scaled by how the two roofs compare in the hour on either
  side, or over a day or a week if that hour was too dark. It's never made from another estimate.
  A neighbor that says zero is also passed over if it's been off while this roof had sun, or if
  another neighbor saw sun in the gap. In those cases no other stands in for one that you chose.
- **A share of a longer reading is marked "spread".** It counts as measured, since its total was.
- **Gaps at night** are empty in the download like any other, but the page doesn't call them missing.
  Night is the longest stretch of the day in which that week's output stays under 5% of its peak.
- **A reading lasts until the next,** if that's less than one and a half usual intervals away. Eight
  equal intervals in a row are taken for a logger whose setting was changed. Between two such runs of
  one length, that length counts as the usual one.
- **An export** has a date, a time and a number on each line, with commas, semicolons, tabs or bars
  between. Its readings are from a minute to an hour apart, in the years 2000 to 2099, over at most 800
  days. Times are rounded to the minute, and numbers to six decimals. A number over a thousand million
  is no reading, and its line is listed, so a meter past 1 GWh has to be given in kWh. A space (plain,
  no-break or narrow no-break) or an apostrophe (' or ’) between groups of three digits separates
  thousands, and in such a column 1,234 has decimals. Any other space, as in 12 00, leaves the line with
  no reading.
- **The column that's offered** is the likeliest by its heading. One that's headed Temp, °C, °F, (C) or
  (F), with none of W, kW, Wh and kWh, comes last.
- **A column that you chose stays chosen** in any text that you open or paste in that roof's form, if one
  has the very same heading, wherever it stands. Of two such, it's the one nearer its old place. If it
  has no numbers, the form asks for another. Without that heading, a file gets the likeliest, and saving
  it forgets your choice, while a text that's typed or pasted keeps the same place.
- **An export is refused, with the reason,** if it's in a unit such as MWh, has times such as
  12:00-12:15, or goes on under other headings. So is one whose numbers are in doubt, because they have
  both decimal marks, or have a comma that also separates the cells.
- **An amount that's unplaced or estimated never reads as zero** in a day's note or the list of gaps,
  unless it is. It gets more decimals, as in "0.003 unplaced". The totals themselves keep two.
- **On a narrow screen, the chart leaves out a time label** that a clock change brings close to the last.
- **The example isn't saved,** and neither is the day or the stage that's showing.

With a year from each of six roofs, about 300,000 readings in all, adding a roof took about four seconds
here, and changing a convention about one. Turning on corrections for 210,000 lines took about one too.

## The code

In site/src, reading/ turns text into rows, detect/ makes the suggestions, and rules/ has the stages and
their claims. cooperative.stet holds the state, and views/ draws it. To see just what's proved, read
correction_promises.stet, row_promises.stet, rise_promises.stet, promises.stet, roof_size.stet and
end_to_end.stet in rules/.

The page uses Stet's look, icons, data tables, tabs, dialogs, combobox and file drop zone. It leaves
out `uploads`' queue, since nothing is sent, and tooltips, since the chart's readout follows the
pointer across every lane at once. It asks before removing a roof, in place of a toast with Undo,
because another roof could take the name meanwhile. Stet has no part for charts, so that's plain SVG.
