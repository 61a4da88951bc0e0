// These tests run the real main on a simulated machine.
import file_details
import server/scenarios {
  CommandResult, check_all_or_nothing, check_concurrent, main_host, read_file, read_file_bytes,
  run_command, set_disk_fault, start_command, wait, write_file,
}
import unix
import ./runs { one_soap }
import ./samples { rules_text }

const invoices: [u8] = embed "../example/invoices.jsonl"
const mistyped: [u8] = embed "../example/mistyped.jsonl"
const usual = "invoices --rules rules --out out"

fn with_tool(scene: fn()) {
  files: [(Str, [u8])] = [
    ("invoices", invoices),
    ("first", invoices.cut('\n').0),
    ("rules", rules_text),
  ]
  scenarios.run(main, autostart: false, files: files, scene)
}

test "the example is converted" with scenarios {
  with_tool(() => {
    expect run_command(usual) == CommandResult { exit_code: 1, stdout: "2 accepted, 1 set aside\n" }
    imported = read_file("out/import.csv") else panic("it's missing")
    expect imported.lines()[1..] == [
      "A-1001,2026-11-03,Abarrotes Peña,1636.00,1,JABON,94,8.62,40.51,0.000000,0.160000",
      "A-1001,2026-11-03,Abarrotes Peña,1636.00,2,JABON,6,8.63,2.59,0.000000,0.160000",
      "A-1001,2026-11-03,Abarrotes Peña,1636.00,3,JABON,10,8.62,86.20,0.000000,0.160000",
      "A-1001,2026-11-03,Abarrotes Peña,1636.00,4,CERVEZA,10,11.92,0.00,0.265000,0.160000",
      "A-1001,2026-11-03,Abarrotes Peña,1636.00,5,CERVEZA,14,11.93,0.00,0.265000,0.160000",
      "A-1001,2026-11-03,Abarrotes Peña,1636.00,6,PAPAS,6,32.41,9.73,0.080000,0.000000",
      "A-1001,2026-11-03,Abarrotes Peña,1636.00,7,VASOS,2,30.17,3.01,0.000000,0.160000",
      "A-1002,2026-11-03,Tienda Lupita,129.00,1,JABON,1,85.34,0.00,0.000000,0.160000",
      "A-1002,2026-11-03,Tienda Lupita,129.00,2,ARROZ,1,30.01,0.00,0.000000,0.000000",
    ]
  })
}

test "the account and what's set aside are saved beside the import" with scenarios {
  with_tool(() => {
    _ = run_command(usual)
    account = read_file("out/account.csv") else panic("it's missing")
    expect account.starts_with(
      "\u{feff}invoice,old_line,old_sku,sku,quantity,listed,free,discount,paid,moved,"
        + "new_total,net,ieps,iva,note\r\n"
    )
    expect account.lines()[3].starts_with(
      "A-1001,3,FIESTA,CERVEZA,24,420.00,0.00,0.00,420.00,0.00,420.00,286.22,75.85,57.93,"
    )
    expect read_file("out/set-aside.csv")
      == "\u{feff}input_line,invoice,reason\r\n"
        + "3,A-1003,no prices within the allowed adjustment were found that come to 99.00\r\n"
    expect read_file_bytes("out/set-aside.jsonl") == concat([invoices.lines()[2], "\n"])
  })
}

test "an invoice that's set aside can be corrected and run again" with scenarios {
  with_tool(() => {
    expect run_command("- --rules rules --out out", input: mistyped)
      == CommandResult { exit_code: 1, stdout: "0 accepted, 1 set aside\n" }
    handed_back = read_file("out/set-aside.jsonl") else panic("it's missing")
    write_file("corrected", handed_back.replace("jabon", "JABON"))
    expect run_command("corrected --rules rules --out again")
      == CommandResult { stdout: "1 accepted, 0 set aside\n" }
  })
}

test "the exit code is 0 if nothing is set aside" with scenarios {
  (input, accepted) = each((invoices.cut('\n').0, 1), ("".bytes, 0))
  with_tool(() => {
    expect run_command("- --rules rules --out out", input: input)
      == CommandResult { stdout: "{accepted} accepted, 0 set aside\n" }
  })
}

test "standard input may have a byte-order mark, CR LF and a blank line" with scenarios {
  input = "\u{feff}{one_soap("T-1", "116.00")}\n{one_soap("T-2", "99.00")}".replace("\n", "\r\n")
  with_tool(() => {
    expect run_command("- --rules rules --out out", input: input)
      == CommandResult { exit_code: 1, stdout: "1 accepted, 1 set aside\n" }
    expect read_file("out/import.csv") is some(imported) and imported.lines()[1].starts_with("T-1,")
    expect read_file("out/set-aside.csv") is some(reasons)
      and reasons.lines()[1..]
        == ["3,T-2,no prices within the allowed adjustment were found that come to 99.00"]
  })
}

test "--join makes one row of a product that was rung up twice" with scenarios {
  soap = `{"sku":"JABON","quantity":2,"price":116}`
  input =
    `{"id":"A","date":"2026-11-03","customer":"B","lines":[` + "{soap},{soap}" + `],"total":464}`
  (option, row_count) = each(("", 2), (" --join", 1))
  with_tool(() => {
    expect run_command("- --rules rules --out out{option}", input: input)
      == CommandResult { stdout: "1 accepted, 0 set aside\n" }
    imported = read_file("out/import.csv") else panic("it's missing")
    expect imported.lines().size == 1 + row_count
    expect run_command("--help").stdout.contains("--join")
  })
}

test "nothing is written if a file can't be used" with scenarios {
  with_tool(() => {
    expect run_command(each("x --rules rules --out out", "invoices --rules x --out out"))
      == CommandResult { exit_code: 2, stderr: "netlines: \"x\": no such file or folder\n" }
    write_file("rules", rules_text.replace("FIESTA", "ARROZ"))
    expect run_command(usual) == CommandResult {
      exit_code: 2,
      stderr: "netlines: in the rules: ARROZ is both a product and a bundle\n",
    }

    expect read_file("out/import.csv") is none
  })
}

test "rules whose decimals can't be used name the product or the bundle" with scenarios {
  (before, after, message) = each(
    (
      `"general", "quantity_decimals": 3`,
      `"general", "quantity_decimals": 4`,
      `"products.CROQUETAS.quantity_decimals": must be 0 to 3`,
    ),
    (
      `"JABON", "quantity": 1`,
      `"JABON", "quantity": 1.5`,
      "bundle CANASTA holds 1.5 of JABON, which is only sold whole",
    ),
  )
  with_tool(() => {
    write_file("rules", rules_text.replace(before, after))
    expect run_command(usual)
      == CommandResult { exit_code: 2, stderr: "netlines: in the rules: {message}\n" }
    expect read_file("out/import.csv") is none
  })
}

fn refused_as_existing(folder: Str) -> CommandResult {
  CommandResult {
    exit_code: 3,
    stderr: "netlines: couldn't save the results: {folder}: it already exists. "
      + "Name a new folder, which may be inside that one\n",
  }
}

test "an earlier run's results aren't replaced" with scenarios {
  with_tool(() => {
    _ = run_command("first --rules rules --out out")
    earlier = read_file("out/import.csv")
    expect run_command(usual) == refused_as_existing("out")
    expect read_file("out/import.csv") == earlier
  })
}

const staff = 50

fn make_staff_folder(path: Path, mode: Int) {
  main_host().run_function(() => {
    {
      file_details.make_folder(path, 0o700)
      file_details.chown(path, none, staff)
      file_details.chmod(path, mode)
    } catch e {
      panic("{e}")
    }
  })
}

// Returns which file or folder is at the path, and who may open it.
fn identity_of(path: Path) -> Text? {
  found: unix.Metadata = try main_host().run_function(() => {
    file_details.metadata(path, follow: false) catch e { panic("{e}") }
  })

  "inode {found.inode}, mode {found.mode.to_radix(8, 4)}, owner {found.user}:{found.group}"
}

test "an empty folder is refused, and keeps its mode and group" with scenarios {
  with_tool(() => {
    make_staff_folder("out", 0o2770)
    before = identity_of("out")
    name = each("out", "out/.")
    expect run_command("invoices --rules rules --out {name}") == refused_as_existing(name)
    expect identity_of("out") == before and read_file("out/import.csv") is none
    expect not run_command("--help").stdout.contains("empty")
  })
}

test "the new folder may be inside one that's in use, which is left as it was" with scenarios {
  with_tool(() => {
    make_staff_folder("clerks", 0o2770)
    write_file("clerks/earlier.txt", "October\n")
    before = identity_of("clerks")
    expect run_command("first --rules rules --out clerks") == refused_as_existing("clerks")
    expect run_command("first --rules rules --out clerks/november")
      == CommandResult { stdout: "1 accepted, 0 set aside\n" }
    for name in ["import.csv", "account.csv", "set-aside.csv", "set-aside.jsonl"] {
      expect read_file("clerks/november/{name}") is not none and read_file("clerks/{name}") is none
    }

    expect identity_of("clerks") == before and read_file("clerks/earlier.txt") == "October\n"
  })
}

test "an --out with no parent, or that's a file, is refused" with scenarios {
  (name, why) = each(("missing/out", "no such file or folder"), ("first", "it already exists"))
  with_tool(() => {
    expect run_command("invoices --rules rules --out {name}") == CommandResult {
      exit_code: 3,
      stderr: "netlines: couldn't save the results: {name}: {why}\n",
    }

    expect identity_of("missing") is none
  })
}

test "a fault in the options or the input comes before a bad --out" with scenarios {
  (arguments, named) = each(
    ("invoices --rules faulty", "in the rules"),
    ("invoices --rules x", "no such file"),
    ("x --rules rules", "no such file"),
    ("invoices --rules rules --unknown", "--unknown"),
  )
  with_tool(() => {
    write_file("faulty", rules_text.replace("half_up", "nearest"))
    write_file("out/earlier.txt", "October\n")
    run = run_command("{arguments} --out {each("out", "missing/out")}")
    expect run.exit_code == 2 and run.stdout == "" and run.stderr.contains(named)
    expect read_file("out/earlier.txt") == "October\n" and read_file("out/import.csv") is none
  })
}

test "a folder that appears at any time in a run is left as it is" with scenarios {
  seconds = each(0..16)
  with_tool(() => {
    set_disk_fault(:slow(1s), optional: true)
    run = start_command(usual)
    wait(1s * seconds)
    if identity_of("out") is not none {
      expect run.wait_for_exit(1m) == 1
      return
    }

    make_staff_folder("out", 0o2770)
    before = identity_of("out")
    expect run.wait_for_exit(1m) == 3
    expect identity_of("out") == before and read_file("out/import.csv") is none
  })
}

test "whatever fails, all of the results are saved or none" with scenarios {
  with_tool(() => check_all_or_nothing("first --rules rules --out out"))
}

test "two runs at once don't mix their results" with scenarios {
  with_tool(() => check_concurrent("first --rules rules --out out", usual, busy: ["busy"]))
}
