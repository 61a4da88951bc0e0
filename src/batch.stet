// Converts a whole file of old invoices, which has one on each line.
part proofs/batch

import csv
import ./accepted
import ./account
import ./import_file
import ./records { IdKey, Record, are_in_order, key_of, records_in }
import ./refusal { Refusal }
import ./rules { Rules }
import ./sheet { Sheet }

pub data OutputFile { name: Text, contents: List<u8> }
pub data Outcome { accepted: Int, set_aside: Int, files: List<OutputFile> }

data SetAsideRow is csv.Csv { input_line: Int, invoice: Text?, reason: Text }

type Outputs {
  imported: Sheet<import_file.Row> = sheet.for_import(),
  account: Sheet<account.Row> = sheet.for_clerks(),
  reasons: Sheet<SetAsideRow> = sheet.for_clerks(),
  originals: List<u8> = [],
  set_aside_count: Int = 0,
}

// The invoice is imported once and whole, is accounted for, and isn't set aside.
spec fn Outputs.has_imported(self, record: Record, rules: Rules) -> Bool {
  opaque
  record.contents is :invoice(invoice)
    and accepted.is_import_of(@imported_as(invoice.id), invoice, rules)
    and accepted.is_account_of(@account_of(invoice.id), invoice)
    and @reasons_for(record) == 0
}

// The invoice has one reason, and no part of it is imported.
spec fn Outputs.has_set_aside(self, record: Record) -> Bool {
  @reasons_for(record) == 1 and not @mentions(record.id)
}

spec fn Outputs.imported_as(self, id: Text?) -> [import_file.Row] {
  @imported.rows.filter(row => row.invoice == id)
}

spec fn Outputs.account_of(self, id: Text?) -> [account.Row] {
  @account.rows.filter(row => row.invoice == id)
}

spec fn Outputs.reasons_for(self, record: Record) -> Int {
  @reasons.rows.count(row => row.input_line == record.number)
}

spec fn Outputs.mentions(self, id: Text?) -> Bool {
  not @imported_as(id).is_empty() or not @account_of(id).is_empty()
}

spec fn has_unique_id(record: Record, records: [Record]) -> Bool {
  record.id is some(id) and records.count(other => other.keys.has(key_of(id))) == 1
}

spec fn source_at(records: [Record], input_line: Int) -> [u8] {
  opaque
  record = records.first_where(each => each.number == input_line) else return []
  record.source + ['\n']
}

pub fn convert(input: [u8], rules: Rules, join: Bool = false) -> Outcome {
  records = records_in(input)
  outputs = place_all(records, rules, join)
  set_aside = outputs.set_aside_count
  Outcome { accepted: records.size - set_aside, set_aside, files: outputs.into_files() }
}

fn place_all(records: [Record], rules: Rules, join: Bool) -> Outputs {
  proved require are_in_order(records)

  // Each invoice ends up in exactly one place, and nothing else is imported.
  claim every record in records {
    result.has_imported(record, rules) != result.has_set_aside(record)
  }

  claim every id: Text {
    if result.mentions(id) {
      any record in records { record.id == id }
    }
  }

  // A repeated id is never imported.
  claim every record in records {
    has_unique_id(record, records) or not result.mentions(record.id)
  }

  // No sale is imported under two spellings of its id.
  claim every id: Text, other: Text {
    if result.mentions(id) and result.mentions(other) and key_of(id) == key_of(other) {
      id == other
    }
  }

  // Nothing else about the other invoices keeps one out.
  claim every record in records {
    if record.contents is :invoice(invoice) and has_unique_id(record, records) {
      if accepted.rows(invoice, rules, join) returns _ { result.reasons_for(record) == 0 }
    }
  }

  // Those that are set aside are counted, and are handed back as they came.
  claim result.set_aside_count == result.reasons.rows.size
  claim result.originals == result.reasons.rows.flat_map(row => source_at(records, row.input_line))

  uses_of_id = count_ids(records)
  var outputs = Outputs {}
  for at, record in records {
    invariant outputs.has_placed_first(at, records, rules)

    invariant every other in records {
      if other.contents is :invoice(invoice) and has_unique_id(other, records) {
        if accepted.rows(invoice, rules, join) returns _ { outputs.reasons_for(other) == 0 }
      }
    }

    invariant outputs.originals
      == outputs.reasons.rows.flat_map(row => source_at(records, row.input_line))

    is_repeated = record.id is some(id) and uses_of_id[key_of(id)] > 1
    prove if record.id is not none { is_repeated != has_unique_id(record, records) }
    prove source_at(records, record.number) == record.source + ['\n']
    spec before = outputs
    outputs.accept(record, is_repeated, rules, join) catch refusal {
      outputs.set_aside(record, refusal)
    }

    proof placing_one(before, outputs, records, at, rules)
  }

  outputs
}

fn count_ids(records: [Record]) -> Map<IdKey, Int> {
  claim every key: IdKey {
    (result.get(key) else 0) == records.count(record => record.keys.has(key))
  }

  var uses_of_id = Map<IdKey, Int>()
  for record in records {
    for key in record.keys { uses_of_id.increment(key) }
  }

  uses_of_id
}

fn Outputs.accept(edit self, record: Record, is_repeated: Bool, rules: Rules, join: Bool) {
  // No part of an invoice that's set aside is imported.
  claim if fails { identical(self, old self) }
  claim if succeeds {
    record.id is not none and not is_repeated and @adds_invoice(old self, record, rules)
  }

  claim @originals == old @originals
    and @set_aside_count == old @set_aside_count
    and @reasons.rows == old @reasons.rows
  claim if record.contents is :invoice(invoice) and not is_repeated {
    if accepted.rows(invoice, rules, join) returns _ { succeeds }
  }

  invoice = match record.contents {
    :invoice(readable) => readable
    :unreadable(refusal) => fail refusal
  }

  if is_repeated { fail Refusal.repeated_id }
  rows = accepted.rows(invoice, rules, join)
  @imported.add(rows.imported)
  @account.add(rows.account)
  prove @imported_as(invoice.id) == (old self).imported_as(invoice.id) + rows.imported
  prove @account_of(invoice.id) == (old self).account_of(invoice.id) + rows.account
}

fn Outputs.set_aside(edit self, record: Record, refusal: Refusal) {
  claim identical(@imported, old @imported) and identical(@account, old @account)
  claim @adds_reason(old self, record)
  claim @originals == old @originals + record.source + ['\n']
  claim @set_aside_count == old @set_aside_count + 1

  row = SetAsideRow { input_line: record.number, invoice: record.id, reason: refusal.explanation() }
  @reasons.add([row])
  @originals.extend(record.source)
  @originals.push('\n')
  @set_aside_count += 1
}

fn Outputs.into_files(take self) -> List<OutputFile> {
  [
    OutputFile { name: "import.csv", contents: @imported.into_bytes() },
    OutputFile { name: "account.csv", contents: @account.into_bytes() },
    OutputFile { name: "set-aside.csv", contents: @reasons.into_bytes() },
    OutputFile { name: "set-aside.jsonl", contents: @originals },
  ]
}
