# Solar Readings Clock Repair

A web page that puts a cooperative's rooftop solar exports onto one quarter-hour timeline. It works
out whether each has power or energy, which clock it keeps, and which end of an interval it stamps.
It has no server, and the readings stay in your browser.

It's written in Stet, whose pages are experimental, and has been tried only in Chromium.

    stet run --watch    # serves it at http://127.0.0.1:8080
    stet test           # runs the tests, some of which need Chromium
    stet prove          # proves the claims
    stet release        # writes the site to site/dist

## Using it

The page opens on an example, which your first roof replaces.

1. **Add a roof,** by pasting its export or opening the file. Check the time zone at the top.
2. **Check its card.** Each suggestion gives its reasons, and one that's weak is called a guess. You
   can overrule any of them. The chart's tabs show a day at each stage, beside the other roofs' curve.
3. **Choose the longest gap to fill,** from none to 8 hours, and if you like each roof's neighbor.
4. **Download the table.** It has a row for each quarter hour, and a total after each day, so filter
   by its first column before adding one up.

## Its rules

| Rule | What's proved | What's only tested |
|-|-|-|
| Resampling keeps each roof's measured watt-hours exactly. | A roof's quarter hours add up to its readings, to the milliwatt-hour, and so do its daily totals, apart from estimates. No energy goes to a quarter hour that no reading touches. Converting a whole export to milliwatt-hours loses less than one. | Reading the numbers, the units' factors, how long each reading lasts, and that a reading is split evenly. |
| Clock change days have 92 or 100 quarter hours. | A day within which the clocks go forward an hour has 92, back an hour 100, and with no change 96. The timeline's days have those lengths, with nothing between them. | Finding the changes in the time zone database. |
| The repeated hour is never discarded as a duplicate. | A reading is left without a time only if every instant at which the chosen clock showed its stamp already has one. No two readings get the same instant. | Which pass each reading is given, and what becomes of one that's left over (see below). |
| Gaps longer than the limit stay empty. | The fill stage estimates only inside a gap that's within the limit, and only where a neighbor measured. An estimate is never negative, or more than the roof's best quarter hour. | That short gaps do get filled, the choice of neighbor, and the size of the estimate. |
| Every estimate is marked. | A quarter hour is marked as estimated exactly when it has an estimate, which is kept apart from what was measured. | Showing the marks, and writing them in the download. |

The proofs say nothing about a call that panics. The suggestions, the chart and all else on the page
are only tested. The suggestions have been tried on simulated roofs, and not on real ones.

## Where the brief was silent

- **A roof is held back rather than lose a reading.** That happens if its clock has no room for its
  repeated hour, if it has energy in the skipped hour, or if it gives two values for one time. There's
  no download until that's mended. Only an exact copy, or a zero in the skipped hour, is left out, and
  the card counts those. An hour of copies in the small hours is taken for a repeated hour.
- **There's a third clock,** winter time all year, since some loggers never follow daylight saving.
- **A gap is counted in the quarter hours that it touches,** so ten minutes across a boundary count as
  thirty. Only its missing minutes are estimated. Time before a roof's first reading, or after its
  last, is never filled. A blank or unreadable value is a gap, and not a zero.
- **An estimate** is the neighbor's output, scaled by how the two roofs compare in the hour on either
  side, or over a day or a week if that hour was too dark. It's never made from another estimate.
- **A share of a longer reading is marked "spread".** It counts as measured, since its total was.
- **Gaps at night** are empty in the download like any other, but the page doesn't call them missing.
  Night is the longest stretch of the day in which that week's output stays under 5% of its peak.
- **A reading lasts until the next,** if that's less than one and a half usual intervals away. Eight
  equal intervals in a row are taken for a logger whose setting was changed.
- **An export** has a date, a time and a number on each line, with commas, semicolons, tabs or bars
  between. Its readings are from a minute to an hour apart, in the years 2000 to 2099, over at most
  800 days. Times are rounded to the minute, and numbers to six decimals. Negative readings are kept.
  A meter's running total is refused, if there's a day of it to recognize.
- **The example isn't saved,** and neither is the day or the stage that's showing.

With a year from each of six roofs, about 300,000 readings in all, adding a roof took about four seconds
here, and changing a convention about one.

## The code

In site/src, reading/ turns text into rows, detect/ makes the suggestions, and rules/ has the stages
and their claims. cooperative.stet holds the state, and views/ draws it.

The page uses Stet's look, icons, data tables, tabs, dialogs, combobox and file drop zone. It leaves
out `uploads`' queue, since nothing is sent, and tooltips, since the chart's readout follows the
pointer across every lane at once. It asks before removing a roof, in place of a toast with Undo,
because another roof could take the name meanwhile. Stet has no part for charts, so that's plain SVG.
