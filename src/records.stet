// What the readers of rooms, stock and loads share: how columns are named, and which rows count.
import csv
import error
import system
import ./name { line_breaks }

// A column is known by this, however its heading is typed.
pub fn column_name(heading: Str) -> Text { heading.trim().lower_ascii() }

// Takes the columns' names from the first row.
pub fn reader(text: Str, max_columns: Int = system.no_limit) -> csv.Reader {
  from text

  var named = csv.named_reader(text, ',', max_columns)
  named.rename_columns(column_name)
  named
}

// Refuses any other column, since a misspelled limit would be dropped without a word.
pub fn strict_reader(text: Str, known: [Text]) -> csv.Reader {
  from text

  named = reader(text)
  for column in named.names {
    if not known.has(column) { fail error.other("there's no column called {column}") }
  }

  named
}

// Whether a row is to be skipped. One with a line break for a name is left for Name to refuse.
pub fn is_blank_row(named: csv.Reader, name_columns: [Str]) -> Bool {
  named.row.all(cell => cell.is_blank())
    and not name_columns.any(column => named.get(column)?.find_in(line_breaks) is not none)
}
