// What a sheet's bytes mean, for claims. It rests on the csv package's definition of the format,
// and shares no code with the sheet module that it describes.
import csv

// The cells of each row, starting with the header.
pub spec fn grid(text: [u8]) -> List<List<List<u8>>> {
  csv.table_of(csv.without_bom(text, true), ',')
}

pub spec fn cell(cells: [List<u8>], column: Int) -> List<u8> {
  if 0 <= column < cells.size { cells[column] } else { [] }
}

// The position of the column with this heading.
pub spec fn position(header: [List<u8>], name: [u8]) -> Int {
  header.find_where(heading => heading == name) else header.size
}

// The answer has gone into a cell that held `replaced`, and a short row has grown just enough to
// hold it.
pub spec fn is_filled(
  before: [List<u8>],
  after: [List<u8>],
  column: Int,
  replaced: [u8],
  answer: [u8],
) -> Bool {
  cell(before, column) == replaced
    and after.size == max(before.size, column + 1)
    and every at, now in after {
      now == if at == column { answer } else { cell(before, at) }
    }
}
