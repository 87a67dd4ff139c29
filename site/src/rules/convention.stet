// The three things that an export leaves unsaid: its unit, its clock, and which end of an interval
// it stamps.
import ./wall_clock { WallClock }

// A figure, times its minutes if it's a power, is `divisor` times its energy in milliwatt-hours.
// For a meter's running total, that goes for the rise from one figure to another.
pub table Unit         | symbol: Str | is_power: Bool | is_total: Bool | divisor: Int {
  watts                | "W"         | true           | false          | 60_000
  kilowatts            | "kW"        | true           | false          | 60
  watt_hours           | "Wh"        | false          | false          | 1000
  kilowatt_hours       | "kWh"       | false          | false          | 1
  total_watt_hours     | "Wh"        | false          | true           | 1000
  total_kilowatt_hours | "kWh"       | false          | true           | 1
}

pub fn Unit.label(self) -> Text {
  kind = if @is_total { "Running total" } else if @is_power { "Power" } else { "Energy" }
  "{kind} in {@symbol}"
}

// Some loggers are set to local time once, and never follow daylight saving.
pub table Timebase | label: Str {
  local            | "Local time"
  universal        | "Universal time (UTC)"
  winter           | "Winter time all year"
}

// The clock that an export keeps, in a place whose own is `zone`, around the instant `near`.
pub fn Timebase.clock(self, zone: WallClock, near: Int) -> WallClock {
  match self {
    :local => zone
    :universal => WallClock.fixed(0)
    :winter => WallClock.fixed(zone.winter_offset(near))
  }
}

pub table Edge | label: Str {
  start        | "Start of interval"
  end          | "End of interval"
}

pub data Convention { unit: Unit, timebase: Timebase, edge: Edge }
