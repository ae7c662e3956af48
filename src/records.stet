// Reads the columns that the program uses from a CSV file, and ignores the others.
import csv
import system
import ./units { BadInput }

// Only ASCII is read, so a note or a unit in another column may be in an older encoding. A stray
// byte in a column that's used still spoils its number.
pub fn text_of(take bytes: List<u8>) -> Text {
  if bytes.utf8() is not none { return bytes.into_text() else panic("it's UTF-8") }

  // These mark UTF-16, which would otherwise be refused for having the wrong header.
  if bytes.starts_with([0xff, 0xfe]) or bytes.starts_with([0xfe, 0xff]) {
    fail BadInput { message: "it isn't UTF-8 text" }
  }

  bytes.utf8_lossy()
}

pub fn decode<T: csv.Csv + Owned>(text: Str) -> List<T> {
  var header = csv.reader(text, ',')
  _ = header.next() catch e { fail BadInput { message: "{e}" } }
  for name in csv.column_names<T>() {
    if header.row.count(cell => cell.trim() == name) > 1 {
      fail BadInput { message: "two columns are named {name}" }
    }
  }

  // `decode_with` allows a repeated name, but takes twice as long. Unlike `decode`, it limits a
  // row's length unless it's told not to.
  has_repeats = Set.of(header.row).size < header.row.size
  lenient = csv.Options {
    max_row_bytes: system.no_limit,
    header_rules: csv.HeaderRules { duplicate_names: :first },
  }

  trimmed = csv.RecordOptions { trim_cells: true }
  {
    if has_repeats {
      csv.decode_with<T>(text, lenient, records: trimmed)
    } else {
      csv.decode<T>(text, ',', trimmed)
    }
  } catch e {
    fail BadInput { message: "{e}" }
  }
}
