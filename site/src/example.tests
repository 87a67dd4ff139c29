import ./helpers { berlin, shifted_by }
import ./reading/sheet { Sheet }

test "each of the example's exports reads by its own convention, with the sun up at midday" {
  sky = Sky(berlin(), first_day, day_count, 1)
  for plant in plants {
    sheet = Sheet.parse(plant.export(sky, berlin()))
    shifted = shifted_by(sheet, plant.convention, berlin())
    expect sheet.step == plant.step
      and sheet.skipped_lines.is_empty()
      and shifted.left_out.is_empty()
    for span in shifted.spans {
      if span.energy > 0 { expect 5 <= span.start % day_minutes / hour <= 16 }
    }
  }
}
