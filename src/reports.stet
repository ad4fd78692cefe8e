// Lays out what the commands print.
import unicode { Align }
import ./bins { SharedBin }

// A table whose first columns hold words, and the rest numbers.
fn columns(rows: [List<Text>], word_columns: Int) -> Text {
  alignments =
    List.filled_by(rows[0].size, at => if at < word_columns { Align.left } else { :right })
  unicode.format_table(rows, alignments)
}

pub fn shares(shared_bins: [SharedBin]) -> Text {
  var rows: List<List<Text>> = [["Bin", "Grade", "Picker", "Date", "Minutes", "Share", "Price"]]
  for shared in shared_bins {
    for at, share in shared.shares {
      bin = shared.bin
      work = share.work
      rows.push([
        bin.ticket,
        bin.grade,
        work.picker,
        "{work.date}",
        "{work.minutes}",
        "{share.amount}",
      ])
      if at == shared.shares.size - 1 { rows[rows.size - 1].push("{bin.price}") }
    }
  }

  columns(rows, 4)
}
