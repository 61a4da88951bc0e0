// Converts a whole file of old invoices, which has one on each line.
import csv
import ./accepted
import ./account
import ./import_file
import ./old_system
import ./records { Record, byte_order_mark, records_in }
import ./refusal { Refusal }
import ./rules { Rules }

pub data OutputFile { name: Text, contents: List<u8> }
pub data Outcome { accepted: Int, set_aside: Int, files: List<OutputFile> }

data SetAsideRow is csv.Csv { input_line: Int, invoice: Text?, reason: Text }

type Outputs {
  imported: csv.Writer = csv.Writer.for_programs(','),
  account: csv.Writer = csv.Writer.for_people(','),
  reasons: csv.Writer = csv.Writer.for_people(','),
  originals: List<u8> = [],
}

pub fn convert(input: [u8], rules: Rules) -> Outcome {
  records = records_in(input)
  var uses_of_id = Map<Text, Int>()
  for record in records {
    if record.id is some(id) { uses_of_id.increment(id) }
  }

  var outputs = Outputs.new(), set_aside = 0
  for record in records {
    is_repeated = record.id is some(id) and uses_of_id[id] > 1
    outputs.accept(record, is_repeated, rules) catch refusal {
      outputs.set_aside(record, refusal)
      set_aside += 1
    }
  }

  Outcome { accepted: records.size - set_aside, set_aside, files: outputs.into_files() }
}

fn Outputs.new() -> Outputs {
  var outputs = Outputs {}
  outputs.imported.write_header<import_file.Row>()
  outputs.account.write_header<account.Row>()
  outputs.reasons.write_header<SetAsideRow>()
  outputs
}

fn Outputs.accept(edit self, record: Record, is_repeated: Bool, rules: Rules) {
  // No part of an invoice that's set aside is imported.
  claim if fails { identical(self, old self) }

  invoice = old_system.parse(record.source)
  if is_repeated { fail Refusal.repeated_id }
  rows = accepted.rows(invoice, rules)
  write_rows(edit @imported, rows.imported)
  write_rows(edit @account, rows.account)
}

fn Outputs.set_aside(edit self, record: Record, refusal: Refusal) {
  claim identical(@imported, old @imported) and identical(@account, old @account)

  row = SetAsideRow { input_line: record.number, invoice: record.id, reason: refusal.explanation() }
  write_rows(edit @reasons, [row])
  @originals.extend(record.source)
  @originals.push('\n')
}

fn write_rows<Row: csv.Csv>(edit writer: csv.Writer, rows: [Row]) {
  for row in rows {
    writer.write_record(row) catch _ { panic("each field fits in one cell") }
  }
}

fn Outputs.into_files(take self) -> List<OutputFile> {
  [
    OutputFile { name: "import.csv", contents: @imported.take_text().into_bytes() },
    OutputFile { name: "account.csv", contents: concat([byte_order_mark, @account.take_text()]) },
    OutputFile { name: "set-aside.csv", contents: concat([byte_order_mark, @reasons.take_text()]) },
    OutputFile { name: "set-aside.jsonl", contents: @originals },
  ]
}
