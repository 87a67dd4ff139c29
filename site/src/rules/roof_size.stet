// A roof's size, by which an inverter's error code is told from a reading.
import ../reading/figure
import ./convention { Unit }
import ./energy { worth }
import ./shift { Span }

pub type Kilowatts = Decimal(6)
pub type RoofSize = Kilowatts where it > 0

// A point and a comma are both decimal marks, since 9,805 is likelier to be 9.8 kW than 9.8 MW.
pub fn parse(text: Str) -> RoofSize? {
  RoofSize.of(Kilowatts.units(try figure.parse(text.trim().replace(",", "."), :point)))
}

expect parse(" 9,805") == 9.805 and parse("0.0") is none

// The reading's average power, whatever its sign, is more than twice the size.
pub spec fn is_over(span: Span, unit: Unit, size: RoofSize) -> Bool {
  worth(span.row.figure, span.minutes, unit).abs() > 2 * worth(size.units, span.minutes, :kilowatts)
}

pub spec fn is_kept(spans: [Span], unit: Unit, size: RoofSize?) -> Bool {
  if size is some(known) {
    every span in spans { not is_over(span, unit, known) }
  } else {
    true
  }
}
