// Which file each line of the input ends up in.
import ./runs { Id, one_soap, run, unreadable }

test "an invoice that's set aside is explained and kept, and the rest go on" {
  unmatched = one_soap("A", "99") + "oops\n"
  results = run(unmatched + one_soap("B", "116"))
  expect (results.accepted, results.set_aside) == (1, 2)
  expect results.imported.text.lines()[1..]
    == [`B,2026-11-03,"Peña, S.A.",116.00,1,JABON,1,100.00,0.00,0.000000,0.160000`]
  expect results.account.rows.size == 1
  expect results.originals == unmatched
  expect results.refusals() == [
    "1 | A | no prices within the allowed adjustment were found that come to 99.00",
    "2 |  | {unreadable}",
  ]
}

test "with no invoices, the CSV files have only their headings" {
  results = run("\n")
  expect (results.accepted, results.set_aside) == (0, 0) and results.originals == ""
  for file in [results.imported, results.account, results.reasons] {
    expect file.headings.has("invoice") and file.rows.is_empty()
  }
}

type Kind = matched | unmatched | negative | garbled | blank
data InputLine { id: Id, kind: Kind }
type InputLines = List<InputLine> where it.size <= 8

fn InputLine.text(self) -> Text {
  match @kind {
    :matched => one_soap(@id.written, "116")
    :unmatched => one_soap(@id.written, "99")
    :negative => one_soap(@id.written, "-1")
    :garbled => "oops\n"
    :blank => " \n"
  }
}

// The proofs stop at the rows, so this looks at the files themselves.
test "each line of the input ends up in the right file, once" (lines: InputLines) {
  var ids = List<Text>(), numbers = List<Text>(), originals = ""
  for at, line in lines {
    same_id = lines.count(
      other => other.id.sale == line.id.sale and other.kind is :matched | :unmatched | :negative
    )
    if line.kind is :matched and same_id == 1 {
      ids.push(line.id.meant)
    } else if line.kind is not :blank {
      numbers.push("{at + 1}")
      originals.add(line.text())
    }
  }

  results = run(lines.map(line => line.text()).join(""))
  expect results.imported.cells("invoice") == ids and results.account.cells("invoice") == ids
  expect results.reasons.cells("input_line") == numbers
  expect results.originals == originals
  expect (results.accepted, results.set_aside) == (ids.size, numbers.size)
}
