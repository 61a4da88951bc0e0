// Why placing one invoice leaves the others as they were.
part of batch

// An invoice has been placed if it's set aside, or is imported under an id that no other has.
spec fn Outputs.has_placed(self, record: Record, records: [Record], rules: Rules) -> Bool {
  opaque
  @has_set_aside(record) or (@has_imported(record, rules) and has_unique_id(record, records))
}

spec fn Outputs.awaits(self, record: Record) -> Bool {
  opaque
  @reasons_for(record) == 0 and not @mentions(record.id)
}

// Whether the first `count` records have been placed, and nothing is said yet of the rest.
spec fn Outputs.has_placed_first(self, count: Int, records: [Record], rules: Rules) -> Bool {
  opaque
  every at, record in records {
    if at < count { @has_placed(record, records, rules) } else { @awaits(record) }
  }
}

// Whether the two say the same of this record.
spec fn Outputs.agrees_on(self, before: Outputs, record: Record) -> Bool {
  opaque
  @imported_as(record.id) == before.imported_as(record.id)
    and @account_of(record.id) == before.account_of(record.id)
    and @reasons_for(record) == before.reasons_for(record)
}

spec fn Outputs.adds_invoice(self, before: Outputs, record: Record, rules: Rules) -> Bool {
  opaque
  (if before.awaits(record) { @has_imported(record, rules) })
    and @reasons.rows == before.reasons.rows
    and every id: Text? {
      if id != record.id {
        @imported_as(id) == before.imported_as(id) and @account_of(id) == before.account_of(id)
      }
    }
}

spec fn Outputs.adds_reason(self, before: Outputs, record: Record) -> Bool {
  @imported.rows == before.imported.rows
    and @account.rows == before.account.rows
    and @reasons.rows.last() is some(reason)
    and @reasons.rows == before.reasons.rows + [reason]
    and reason.input_line == record.number
}

proof fn placing_one(before: Outputs, after: Outputs, records: [Record], at: Int, rules: Rules) {
  require 0 <= at < records.size, are_in_order(records), before.has_placed_first(at, records, rules)
  require after.adds_reason(before, records[at])
    or (after.adds_invoice(before, records[at], rules) and has_unique_id(records[at], records))
  claim after.has_placed_first(at + 1, records, rules)

  prove every other in 0..records.size {
    if other <= at {
      after.has_placed(records[other], records, rules)
    } else {
      after.awaits(records[other])
    }
  } by {
    if other != at {
      // New rows have an id that no other record has, and a new reason has a line number of its
      // own.
      prove after.agrees_on(before, records[other])
    }
  }
}
