// A roof's size, by which an inverter's error code is told from a reading.
import ../reading/figure
import ../reading/row { Row }
import ./convention { Unit }
import ./energy { Reading, worth }
import ./shift { Span }

pub type Kilowatts = Decimal(6)
pub type RoofSize = Kilowatts where it > 0

// A point and a comma are both decimal marks, since 9,805 is likelier to be 9.8 kW than 9.8 MW.
pub fn parse(text: Str) -> RoofSize? {
  RoofSize.of(Kilowatts.units(try figure.parse(text.trim().replace(",", "."), :point)))
}

expect parse(" 9,805") == 9.805 and parse("0.0") is none

// The most power that a reading may average, which is twice the size. A size is in millionths of a
// kilowatt, and so in milliwatts.
fn most_milliwatts(size: RoofSize) -> Int { 2 * size.units }

// The same in whole watts.
pub fn most_watts(size: RoofSize) -> Int { most_milliwatts(size) / 1000 }

// Whether an energy in microwatt-minutes is more than the roof could make in some minutes.
pub fn exceeds(energy: i128, minutes: Int, size: RoofSize) -> Bool {
  energy > i128(most_milliwatts(size)) * 1000 * minutes
}

// The reading's average power, whatever its sign, is more than twice the size.
pub spec fn is_over(span: Span, unit: Unit, size: RoofSize) -> Bool {
  worth(span.row.figure, span.minutes, unit).abs() > 2 * worth(size.units, span.minutes, :kilowatts)
}

pub spec fn is_kept(spans: [Span], unit: Unit, size: RoofSize?) -> Bool {
  if size is some(known) {
    every span in spans { not is_over(span, unit, known) }
  } else {
    true
  }
}

// The first line that's over, which needn't be the earliest reading, and its watts.
pub fn first_over(spans: [Span], unit: Unit, size: RoofSize) -> (Row, Int)? {
  claim (result is none) == is_kept(spans, unit, size)

  first = try spans
    .filter(span => exceeds(exact_energy(span, unit).abs(), span.minutes, size))
    .min_by(span => span.row.line)
  (first.row, average_watts(exact_energy(first, unit), first.minutes))
}

// From microwatt-minutes. It rounds away from zero, so that a power that's over a limit stays so.
pub fn average_watts(energy: i128, minutes: Int) -> Int {
  divisor = i128(minutes) * figure.one
  watts = Int((energy.abs() + divisor - 1) / divisor)
  if energy < 0 { -watts } else { watts }
}

// In microwatt-minutes. A span's own energy has been rounded.
fn exact_energy(span: Span, unit: Unit) -> i128 {
  energy.exact(Reading { figure: span.row.figure, minutes: span.minutes }, unit)
}
