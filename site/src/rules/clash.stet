// Why a roof is held back: its export can't be read by its convention without losing a reading, or
// counting one that can't be right.
import ../reading/row { Row }

pub type ClashKind =
  | repeated_hour
  | skipped_time
  | two_values
  | unclear_correction
  | overlap
  | other_interval
  | too_large
  | over_size(watts: Int)
  | falls
  | one_reading
  | negative_output
  | corrected_below_zero

pub data Clash { kind: ClashKind, row: Row }
