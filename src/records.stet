// Divides a file of old invoices into its lines, and reads each.
import ./damaged_line
import ./old_system { Invoice }
import ./refusal { Refusal }

// Some programs put this at the start of a file. It's no part of the first invoice.
const byte_order_mark = "\u{feff}"

pub type Contents = invoice(Invoice) | unreadable(Refusal)

// What's compared to find repeated ids. It can't be mixed up with an id as it's written.
pub type IdKey = distinct Text

// Spaces at either end don't count, and nor does the case of the letters A to Z.
pub fn key_of(id: Str) -> IdKey { IdKey(id.trim_chars(" ").lower_ascii()) }

// One line of the input. One that's unreadable may show any number of ids, and `id` is the first.
pub type Record {
  pub readonly number: Int,
  pub readonly source: [u8],
  pub readonly contents: Contents,
  pub readonly id: Text?,
  pub readonly keys: Set<IdKey>,
}
  claim if old_system.parse(@source) returns invoice { @contents == :invoice(invoice) }

  // Repeats are looked for under the very id that an invoice would be imported with.
  claim if @contents is :invoice(invoice) {
    @id == invoice.id and every key in @keys { key == key_of(invoice.id) }
  }
  claim if @id is some(id) { @keys.has(key_of(id)) }

pub spec fn lines_of(input: [u8]) -> [List<u8>] {
  (input.strip_prefix(byte_order_mark) else input).parts('\n')
}

pub spec fn are_in_order(records: [Record]) -> Bool {
  every at, record in records {
    every earlier in 0..at { records[earlier].number < record.number }
  }
}

pub fn records_in(input: [u8]) -> List<Record> {
  // Only blank lines are left out.
  claim result.map(record => record.source)
    == lines_of(input).filter(line => not line.trim().is_empty())
  claim every record in result { lines_of(input).get(record.number - 1) == record.source }
  claim are_in_order(result)

  var records = List<Record>(), number = 0
  for source in (input.strip_prefix(byte_order_mark) else input).split('\n') {
    invariant 0 <= number <= lines_of(input).size and _rest.remaining() == lines_of(input)[number..]
    invariant every record in records { record.number <= number }

    number += 1
    if not source.trim().is_empty() { records.push(Record.read(number, source)) }
  }

  records
}

fn Record.read(number: Int, source: [u8]) -> Record {
  claim result.number == number and result.source == source

  invoice = old_system.parse(source) catch refusal {
    ids = damaged_line.ids_in(source)
    keys = Set.of(ids.map(id => key_of(id)))
    return Record { number, source, contents: :unreadable(refusal), id: ids.first(), keys }
  }

  keys = Set.of([key_of(invoice.id)])
  Record { number, source, id: invoice.id, keys, contents: :invoice(invoice) }
}
