# Solar Readings Clock Repair

A web page that puts a cooperative's rooftop solar exports onto one quarter-hour timeline. It works
out whether each has power or energy, which clock it keeps, and which end of an interval it stamps.
It has no server, and the readings stay in your browser.

It's written in Stet, whose pages are experimental, and has been tried only in Chromium.

    stet run --watch    # serves it at http://127.0.0.1:8080
    stet test           # runs the tests, some of which need Chromium
    stet prove          # proves the claims
    stet release        # writes the site to site/dist

## Using it

The page opens on an example, which your first roof replaces.

1. **Add a roof,** by pasting its export or opening the file. Check the time zone at the top.
2. **Check its card.** Each suggestion gives its reasons, and one that's weak is called a guess. You
   can overrule any of them. The chart's tabs show a day at each stage, beside the other roofs' curve.
3. **Choose the longest gap to fill,** from none to 8 hours, and if you like each roof's neighbor.
4. **Download the table.** It has a row for each quarter hour, and a total after each day, so filter
   by its first column before adding one up.

## Its rules

The proofs run from an export's rows, once its text has been read, to the table that the page holds.

| Rule | What's proved | What's only tested |
|-|-|-|
| Resampling keeps each roof's measured watt-hours exactly. | Each row becomes one reading, at a time that its stamp could mean, or is left out as a copy or as a zero in the skipped hour. A reading has its own row's energy, in any unit, to within a milliwatt-hour, and a whole export loses less than one. Readings never overlap. One lasts until the next if that's near, and otherwise for the usual interval, unless it's in a run of eight equal ones. Each quarter hour and each day has its minutes' share of every reading, and the shares add up exactly. | Finding the usual interval, and that a run of eight is taken for a changed one. |
| Clock change days have 92 or 100 quarter hours. | A day within which the clocks go forward an hour has 92, back an hour 100, and with no change 96, if there's at most one change from the day before to the day after. The timeline's days have those lengths, on consecutive dates, with nothing between them. Each begins at 00:00 local time, or if the clocks change just then, as soon as they reach its date. | Finding the changes in the time zone database. |
| The repeated hour is never discarded as a duplicate. | A row is left out only if every instant at which the chosen clock showed its stamp already has a reading. If a logger wrote an export in order by the chosen convention, no row is left out, and the roof can be held back only because a reading is called too large. In any order, the first two lines with a stamp from the repeated hour reach the table as its first pass and its second, unless the roof is held back. For end stamps, that leaves out the minute of the change itself, if a line above could mean it too. | Holding a roof back when the chosen clock or zone has no room for its repeated hour (see below). Which pass a stamp gets if it comes only once. That too large means over 100 MWh. |
| Gaps longer than the limit stay empty. | If a roof has no reading for longer than the limit, no quarter hour that touches that time is estimated, and those within it are empty. Every gap is listed, and just those over the limit are called too long. A gap's estimates come from the same quarter hours of one neighbor, at one scale, and that's the chosen neighbor if there is one. An estimate is never negative, or more than the roof's best quarter hour. | That short gaps do get filled, which neighbor is the best match, and the scale. |
| Every estimate is marked. | Every quarter hour of a filled gap is marked as estimated, no other is, and no other has an estimate. Its status begins with "estimated". A roof's daily total keeps its estimates apart from what was measured, and counts them. | Showing the marks, the column for all roofs, and writing the download. |

**Where the proofs stop.** These are only tested:

- Reading the text. It's proved that each line, from the first with a stamp, becomes a row or is
  listed as having none, but not that its stamp and number are read rightly.
- Which offsets "local", "universal" and "winter time" stand for, that a choice overrules a suggestion,
  and that the page passes on the chosen zone, limit and neighbor.
- That roofs within 800 days of each other get a table at all.
- The suggestions, the chart and all else that's drawn. The suggestions have been tried on simulated
  roofs in fourteen zones, and not on real ones.

The download is compared, cell by cell, with a minute-by-minute model in seven zones.

The proofs say nothing about a call that panics. A few conditions are checked at run time, and would
panic: that a zone's changes are in order, that the timeline has room for every reading, and that no sum
overflows. A card's tick is a check at run time too. It compares the table with "In the export", which
is added up from the export's own rows, less those that the card says were left out.

## Where the brief was silent

- **A roof is held back rather than lose a reading.** That happens if its clock has no room for its
  repeated hour, if it has energy in the skipped hour, or if it gives two values for one time. There's
  no download until that's mended. Only an exact copy, or a zero in the skipped hour, is left out, and
  the card counts those. An hour of copies between 01:00 and 05:00, or in the zone's own repeated hour,
  is taken for a repeated hour, even if the export was pasted twice. So with the wrong clock or zone, one
  can still pass for copies if it's at another time, or right beside an overlap of two exports.
- **A suggestion is called a guess** if another fits nearly as well. The site's longitude isn't asked
  for, so the time of midday alone never settles between two clocks that are an hour apart.
- **There's a third clock,** winter time all year, since some loggers never follow daylight saving.
- **A gap is counted in the quarter hours that it touches,** so ten minutes across a boundary count as
  thirty. Only its missing minutes are estimated. Time before a roof's first reading, or after its
  last, is never filled. A blank or unreadable value is a gap, and not a zero.
- **An estimate** is the neighbor's output, scaled by how the two roofs compare in the hour on either
  side, or over a day or a week if that hour was too dark. It's never made from another estimate.
- **A share of a longer reading is marked "spread".** It counts as measured, since its total was.
- **Gaps at night** are empty in the download like any other, but the page doesn't call them missing.
  Night is the longest stretch of the day in which that week's output stays under 5% of its peak.
- **A reading lasts until the next,** if that's less than one and a half usual intervals away. Eight
  equal intervals in a row are taken for a logger whose setting was changed.
- **An export** has a date, a time and a number on each line, with commas, semicolons, tabs or bars
  between. Its readings are from a minute to an hour apart, in the years 2000 to 2099, over at most
  800 days. Times are rounded to the minute, and numbers to six decimals. Negative readings are kept.
  A meter's running total is refused, if there's a day of it to recognize.
- **The example isn't saved,** and neither is the day or the stage that's showing.

With a year from each of six roofs, about 300,000 readings in all, adding a roof took about four seconds
here, and changing a convention about one.

## The code

In site/src, reading/ turns text into rows, detect/ makes the suggestions, and rules/ has the stages
and their claims. cooperative.stet holds the state, and views/ draws it. To see just what's proved, read
row_promises.stet, promises.stet and end_to_end.stet in rules/.

The page uses Stet's look, icons, data tables, tabs, dialogs, combobox and file drop zone. It leaves
out `uploads`' queue, since nothing is sent, and tooltips, since the chart's readout follows the
pointer across every lane at once. It asks before removing a roof, in place of a toast with Undo,
because another roof could take the name meanwhile. Stet has no part for charts, so that's plain SVG.
