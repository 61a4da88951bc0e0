// Helpers for tests that write an input file, convert it, and read back the four files.
import csv
import ./batch
import ./rules { Rules }
import ./samples { example_rules }

// Returns a line of the input. `more` has any further fields, each after a comma.
pub fn invoice_text(id: Str, lines: [Text], total: Str, more: Str = "") -> Text {
  heading = `"id":"` + id + `","date":"2026-11-03","customer":"Peña, S.A."`
  "\{{heading},\"total\":{total},\"lines\":[{lines.join(",")}]{more}}\n"
}

pub fn line_text(quantity: Str, sku: Str, price: Str, more: Str = "") -> Text {
  "\{\"sku\":\"{sku}\",\"quantity\":{quantity},\"price\":{price}{more}}"
}

// An invoice for one soap. It's accepted at 116, has no match at 99, and can't be read at -1.
pub fn one_soap(id: Str, price: Str) -> Text {
  invoice_text(id, [line_text("1", "JABON", price)], price)
}

// Ids count as the same if they're of one `sale`. The others only look alike.
pub table Id     | written: Str | meant: Str   | sale: Int {
  plain          | "Añ z"       | "Añ z"       | 1
  escaped        | `\u0041ñ z`  | "Añ z"       | 1
  other_case     | "añ Z"       | "añ Z"       | 1
  space_after    | "Añ z "      | "Añ z "      | 1
  spaces_around  | "  añ z  "   | "  añ z  "   | 1
  capital_accent | "AÑ z"       | "AÑ z"       | 2
  space_inside   | "Añ  z"      | "Añ  z"      | 3
  tab_after      | `Añ z\t`     | "Añ z\t"     | 4
  no_break_space | "Añ z\u{a0}" | "Añ z\u{a0}" | 5
}

pub data CsvFile { text: Text, headings: List<Text>, rows: List<List<Text>> }

pub data Results {
  accepted: Int,
  set_aside: Int,
  imported: CsvFile,  // import.csv
  account: CsvFile,   // account.csv
  reasons: CsvFile,   // set-aside.csv
  originals: Text,    // set-aside.jsonl
}

pub fn run(input: [u8], rules: Rules = example_rules(), join: Bool = false) -> Results {
  outcome = batch.convert(input, rules, join)
  texts = Map.of(outcome.files, file => (file.name, Text(file.contents.utf8_lossy())))
  Results {
    accepted: outcome.accepted,
    set_aside: outcome.set_aside,
    imported: CsvFile.of(texts["import.csv"]),
    account: CsvFile.of(texts["account.csv"]),
    reasons: CsvFile.of(texts["set-aside.csv"]),
    originals: texts["set-aside.jsonl"],
  }
}

pub fn CsvFile.of(text: Str) -> CsvFile {
  var reader = csv.named_reader(text, ',')
  rows = reader.read_all()
  CsvFile { text, headings: reader.names, rows }
}

// Returns each row's cells under these headings, so "sku quantity" gives "JABON | 2".
pub fn CsvFile.cells(self, headings: Str) -> List<Text> {
  columns = headings.words().map(heading => @headings.find(heading) else panic("no such heading"))
  @rows.map(row => columns.map(column => row[column]).join(" | "))
}

// The headings of import.csv that say what was sold, and for how much.
pub const goods = "invoice sku quantity unit_price discount"

// Returns the line, the id and the reason of each invoice that's set aside. The library's account
// of a fault in the JSON comes after a colon, and is left off.
pub fn Results.refusals(self) -> List<Text> {
  @reasons.cells("input_line invoice reason").map(row => Text(row.cut(':').0))
}

pub const unreadable = "it can't be read"
pub const repeated = "another invoice in the file has the same id"
