// The CSV files of the results, and which cells in the clerks' two get a ' in front. Claims can
// speak of a sheet's rows, though only its text is kept.
import csv

// Excel needs this at the start of a file, or it garbles accents.
const byte_order_mark = "\u{feff}"

// A clerk looks an id up in the other files, so it's marked only where it could be a formula.
const id_heading = "invoice"

// Codes and prose are also marked if a spreadsheet would change them, as it would 007. In any other
// column that would spoil the id 00123, or keep the quantity 2.5 from being added up.
table format_of(heading: Str) -> csv.ColumnFormat {
  "old_sku" or "sku" or "note" or "reason" => :words
  else                                     => :general
}

pub type Sheet<Row: csv.Csv> { writer: csv.Writer, pub readonly rows: ProofOnly<List<Row>> }

// The new system reads this one, so its cells have no marks.
pub fn for_import<Row: csv.Csv>() -> Sheet<Row> { start(csv.Writer.for_programs(',')) }

// Clerks open this one in a spreadsheet.
pub fn for_clerks<Row: csv.Csv>() -> Sheet<Row> {
  formats = csv.column_names<Row>().map(heading => format_of(heading))
  start(csv.Writer.for_people(',', formats))
}

fn start<Row: csv.Csv>(take writer: csv.Writer) -> Sheet<Row> {
  claim result.rows.is_empty()

  writer.write_header<Row>()
  Sheet { writer, rows: proof_only([]) }
}

pub fn Sheet.add(edit self, rows: [Row]) {
  claim identical(@rows, old @rows + rows)

  for row in rows {
    @writer.write_record(row) catch _ { panic("each field fits in one cell") }
    @rows = proof_only(@rows + [row])
  }
}

// Returns the contents of the finished file.
pub fn Sheet.into_bytes(take self) -> List<u8> {
  text = @writer.take_text()
  if not @writer.is_for_people() { return text.into_bytes() }

  id_column = csv.column_names<Row>().find(id_heading) else panic("a clerk's rows name an invoice")
  concat([byte_order_mark, without_needless_marks(text, id_column)])
}

// Even in a :general column, the library marks a few cells that can't run as formulas, such as 'A-1
// and sep=1, and it has no setting for that. So its text is read again, and those marks taken off.
// Nothing else changes: `with_changes` keeps each cell's quotes, and the rest byte for byte.
fn without_needless_marks(text: Str, column: Size) -> Text {
  var reader = csv.reader(text, ','), changes = List<csv.Change>()
  {
    while reader.next() {
      if without_needless_mark(reader.row[column]) is some(unmarked) {
        changes.push(:set(reader.row_number, column, unmarked))
      }
    }

    if changes.is_empty() { return text }

    // A writer for people would put the marks back.
    csv.with_changes(text, csv.Writer.for_programs(','), changes)
  } catch _ {
    panic("a writer's text reads back")
  }
}

// Returns the cell without its first ', if that's safe. The library has to agree that this ' is a
// mark, and the cell's only one, so what's left is the id itself and has no formula further in.
fn without_needless_mark(cell: Str) -> Str? {
  unmarked = try cell.strip_prefix("'")
  if starts_as_text(unmarked) and csv.unescape_formula(cell) == unmarked { unmarked } else { none }
}

// No formula starts with a ' or a letter, and those cover the needless marks. Listing the safe
// starts leaves every sign marked, including any that the library learns of later. A sep= sets
// Excel's separator only on a file's first line, where the headings are.
fn starts_as_text(cell: Str) -> Bool { cell.get(0) is some('\'' | 'a'..='z' | 'A'..='Z') }
