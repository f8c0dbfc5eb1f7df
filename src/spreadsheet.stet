// Sends rows as a sheet whose cells a spreadsheet won't run or change.
import csv
import server/http
import server/sheets

// A count stays a number, however long it is. A word may get a ' before it.
pub type Cell = word(Str) | count(Int?)

// The header has the names of T's fields, so `cells_of` has to give them in that order.
pub fn download<T: csv.Csv, n>(
  name: Str,
  rows: [T],
  cells_of: fn(T) -> [Cell; n],
) -> http.Response {
  var sheet = csv.Writer.for_people(',')
  sheet.write_header<T>()
  for row in rows {
    cells = cells_of(row)
    sheet.write_row_with_nulls(cells.map(text_of), nulls: [], kinds: cells.map(format_for))
  }

  sheets.download(name, sheet)
}

fn text_of(cell: Cell) -> Text {
  match cell {
    :word(word) => word
    :count(count) => count.map(number => "{number}") else ""
  }
}

// `write_record` gives a whole column one format. But :words misses a date such as MAR2701, and
// :codes would put a ' before every container's number.
fn format_for(cell: Cell) -> csv.ColumnFormat {
  match cell {
    :word(word) => if may_be_date(word) { :codes } else { :words }
    :count(_) => :general
  }
}

const months =
  "JANUARY FEBRUARY MARCH APRIL MAY JUNE JULY AUGUST SEPTEMBER OCTOBER NOVEMBER DECEMBER"

// Whether its letters begin a month's name, and it has no more digits in a row than a year has.
fn may_be_date(cell: Str) -> Bool {
  letters = cell.bytes.filter(byte => byte.is_letter()).upper_ascii()
  letters.size >= 3
    and months.words().any(month => month.bytes.starts_with(letters))
    and cell.bytes.split_where(byte => not byte.is_digit()).all(digits => digits.size <= 4)
}
