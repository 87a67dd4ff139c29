// One roof's quarter hour as the treasurer sees it, and the totals of several.
import ./resample { Measured }
import ./wall_clock { quarter_hour }

pub table Mark | meaning: Str {
  measured     | "The roof measured all of it."
  spread       | "It's an even share of a longer reading, so only the whole reading was measured."
  estimated    | "Some or all of it comes from a neighbor, or is a share of a running total's rise over a gap."
  partial      | "Some of its minutes are missing, and nothing was added for them."
  empty        | "Nothing was measured, and nothing was estimated."
}

// Other files can't build one, so an estimate can't get into the table without its mark.
pub type Entry { pub readonly measured: Int, pub readonly estimated: Int, pub readonly mark: Mark }
  claim @estimated == 0 or @mark == :estimated

pub fn Entry.new(quarter: Measured, estimate: Int?) -> Entry {
  claim result.measured == quarter.energy and result.estimated == (estimate else 0)
  claim (result.mark == :estimated) == (estimate is not none)
  claim (result.mark == :measured)
    == (estimate is none and quarter.minutes >= quarter_hour and not quarter.is_spread)
  claim (result.mark == :empty) == (estimate is none and quarter.minutes == 0)

  mark: Mark = if estimate is not none {
    :estimated
  } else if quarter.is_whole() {
    if quarter.is_spread { :spread } else { :measured }
  } else {
    if quarter.minutes == 0 { :empty } else { :partial }
  }

  Entry { measured: quarter.energy, estimated: estimate else 0, mark }
}

pub fn Entry.energy(self) -> Int { @measured + @estimated }
pub fn Entry.is_missing(self) -> Bool { @mark is :partial | :empty }

// The energy of some entries, and how many of them have each mark that a reader should know of.
// Only a total of whole days has anything `unplaced`, which is energy that's in none of its
// entries.
pub data Total {
  measured: Int,
  estimated: Int,
  size: Int,
  spread: Int,
  estimates: Int,
  partial: Int,
  empty: Int,
  unplaced: Int = 0,
}

pub fn Total.of(entries: [Entry]) -> Total {
  claim is_total_of(result, entries) and result.unplaced == 0

  Total {
    measured: entries.sum(entry => entry.measured),
    estimated: entries.sum(entry => entry.estimated),
    size: entries.size,
    spread: entries.count(entry => entry.mark == :spread),
    estimates: entries.count(entry => entry.mark == :estimated),
    partial: entries.count(entry => entry.mark == :partial),
    empty: entries.count(entry => entry.mark == :empty),
  }
}

// A total keeps its estimates apart, and says how many there are.
pub spec fn is_total_of(total: Total, entries: [Entry]) -> Bool {
  total.measured == entries.sum(entry => entry.measured)
    and total.estimated == entries.sum(entry => entry.estimated)
    and total.estimates == entries.count(entry => entry.mark == :estimated)
}

pub fn Total.energy(self) -> Int { @measured + @estimated + @unplaced }
pub fn Total.is_empty(self) -> Bool { @empty == @size and @unplaced == 0 }
