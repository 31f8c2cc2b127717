// Writing a CSV file for a spreadsheet. This doesn't use csv.Writer.for_people, which also puts a '
// inside a cell, as before each "- " of a note's list.
import csv

// Without this, Excel doesn't read the file as UTF-8.
pub const byte_order_mark = "\u{feff}"

// A spreadsheet may skip a tab or a line break, and may read a full-width sign as the usual one.
const formula_starts: [Str] = ["=", "+", "-", "@", "＝", "＋", "－", "＠", "\t", "\r", "\n"]

pub fn row(cells: [Text]) -> Text {
  var line = ""
  csv.add_exact_row(edit line, cells.map(it => defused(it)), ',')
  line
}

fn defused(cell: Str) -> Text {
  claim result == cell or result == "'{cell}"
  claim result.is_empty() or result[0] is not ('=' | '@' | '+' | '-') or is_signed_number(result)

  if formula_starts.any(it => cell.starts_with(it)) and not is_signed_number(cell) {
    "'{cell}"
  } else {
    cell
  }
}

// Such as -5 or +1.5, which a spreadsheet reads as a number.
fn is_signed_number(cell: Str) -> Bool {
  unsigned = cell.strip_prefix("-") else cell.strip_prefix("+") else return false
  (whole, fraction) = unsigned.cut('.')
  is_digits(whole) and is_digits(fraction else "0")
}

fn is_digits(text: Str) -> Bool { not text.is_empty() and text.bytes.all(it => it.is_digit()) }
