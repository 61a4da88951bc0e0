// Divides a file of old invoices into its lines, and finds the id on each.
import json
import ./old_system

// Excel needs this at the start of a file, or it garbles accents.
pub const byte_order_mark = "\u{feff}"

// One line of the input. It has an `id` if that much of it can be read.
pub type Record { pub readonly number: Int, pub readonly source: [u8], pub readonly id: Text? }
  // Repeats are looked for under the very id that an invoice would be imported with.
  claim if old_system.parse(@source) returns invoice { @id == invoice.id }

pub spec fn lines_of(input: [u8]) -> [List<u8>] {
  (input.strip_prefix(byte_order_mark) else input).parts('\n')
}

pub spec fn are_in_order(records: [Record]) -> Bool {
  every at, record in records {
    every earlier in 0..at { records[earlier].number < record.number }
  }
}

pub fn records_in(input: [u8]) -> List<Record> {
  // Only blank lines are left out.
  claim result.map(record => record.source)
    == lines_of(input).filter(line => not line.trim().is_empty())
  claim every record in result { lines_of(input).get(record.number - 1) == record.source }
  claim are_in_order(result)

  var records = List<Record>(), number = 0
  for source in (input.strip_prefix(byte_order_mark) else input).split('\n') {
    invariant 0 <= number <= lines_of(input).size and _rest.remaining() == lines_of(input)[number..]
    invariant records.map(record => record.source)
      == lines_of(input)[..number].filter(line => not line.trim().is_empty())
    invariant every record in records { record.number <= number }

    number += 1
    if not source.trim().is_empty() { records.push(Record { number, source, id: id_in(source) }) }
  }

  records
}

fn id_in(source: [u8]) -> Text? {
  claim if old_system.parse(source) returns invoice { result == invoice.id }

  parsed = old_system.parse(source) catch _ { return id_in_unreadable(source) }
  parsed.id
}

fn id_in_unreadable(source: [u8]) -> Text? {
  document = json.parse(source) catch _ { return none }  // The invoice is set aside as unreadable.
  document.at("id").as_text()
}
