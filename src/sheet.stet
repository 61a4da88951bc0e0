// A CSV file that's being written. Claims can speak of its rows, though only its text is kept.
import csv

pub type Sheet<Row: csv.Csv> { writer: csv.Writer, pub readonly rows: ProofOnly<List<Row>> }

pub fn start<Row: csv.Csv>(take writer: csv.Writer) -> Sheet<Row> {
  claim result.rows.is_empty()

  writer.write_header<Row>()
  Sheet { writer, rows: proof_only([]) }
}

pub fn Sheet.add(edit self, rows: [Row]) {
  claim identical(@rows, old @rows + rows)

  for row in rows {
    @writer.write_record(row) catch _ { panic("each field fits in one cell") }
    @rows = proof_only(@rows + [row])
  }
}

pub fn Sheet.into_text(take self) -> Text { @writer.take_text() }

// Even in a :general column, a writer for people puts a ' before a few cells that can't run as
// formulas, such as 'A-1 and sep=. This takes that mark off again, in one column of its text.
pub fn with_only_formulas_marked(text: Str, column: Size) -> Text {
  var reader = csv.reader(text, ','), changes = List<csv.Change>()
  {
    while reader.next() {
      cell = reader.row[column]
      unmarked = cell.strip_prefix("'") else continue
      is_harmless = unmarked.get(0) is some('\'' | 'a'..='z' | 'A'..='Z')
      if is_harmless and csv.unescape_formula(cell) == unmarked {
        changes.push(:set(reader.row_number, column, unmarked))
      }
    }

    if changes.is_empty() { return text }
    csv.with_changes(text, csv.Writer.for_programs(','), changes)
  } catch _ {
    panic("a writer's text reads back")
  }
}
