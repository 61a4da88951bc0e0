// A CSV file that's being written. Claims can speak of its rows, though only its text is kept.
import csv

pub type Sheet<Row: csv.Csv> { writer: csv.Writer, pub readonly rows: ProofOnly<List<Row>> }

pub fn start<Row: csv.Csv>(take writer: csv.Writer) -> Sheet<Row> {
  claim result.rows.is_empty()

  writer.write_header<Row>()
  Sheet { writer, rows: proof_only([]) }
}

pub fn Sheet.add(edit self, rows: [Row]) {
  claim identical(@rows, old @rows + rows)

  for row in rows {
    @writer.write_record(row) catch _ { panic("each field fits in one cell") }
    @rows = proof_only(@rows + [row])
  }
}

pub fn Sheet.into_text(take self) -> Text { @writer.take_text() }
