// The older calculation in legacy/orchard_pay.py. older.py answers this port by calling it.
import glue
import ./money { Price }

pub data UnknownGrade { known: List<Text> }

pub port Older {
  bin_price(grade: Str) readonly -> Price fails UnknownGrade | glue.LibraryError
}
