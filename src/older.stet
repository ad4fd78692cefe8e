// The older calculation in legacy/orchard_pay.py. older.py answers this port by calling it.
import glue
import ./money { HourlyRate, Price }
import ./pay { Pay }

pub data UnknownGrade { known: List<Text> }

// The older module knows which day work was done on, but not the times.
pub data CrewTime { picker: Text, crew: Text, day: Int, minutes: Int }
pub data FullBin { grade: Text, crew: Text, day: Int }

pub type Paid = Pay where it.bins >= 0 and it.breaks >= 0 and it.top_up >= 0

pub port Older {
  bin_price(grade: Str) readonly -> Price fails UnknownGrade | glue.LibraryError

  // Returns what each picker was paid, by name.
  pay_run(shifts: [CrewTime], bins: [FullBin], rate: HourlyRate) readonly -> Map<Text, Paid>
    fails glue.LibraryError
}
