// Imports, through the real main.
import server/scenarios { run_command }
import ./main { expect_error, output_of, with_machine, with_queue }

test "an import queues every line or none" with scenarios {
  with_queue(() => {
    before = output_of("list")
    for bad in ["e", "e soon", "e +1h 3", "e +1h +2h +3h", "{"e".repeat(256)} +1h"] {
      expect_error("q import", 2, "line 3 isn't a valid name and time", "d +1h\n\n{bad}\n")
    }

    expect_error("q import", 1, "a is already queued", "d +1h\na +1h\n")
    expect_error("q import", 1, "d is already queued", "d +1h\nd +2h\n")
    expect output_of("import", "") == "" and output_of("list") == before

    expect output_of("import", "e 2026-02-01\r\n\n  d\t2026-01-01") == ""
    expect output_of("list") == "d 2026-01-01T00:00:00Z 0\ne 2026-02-01T00:00:00Z 0\n" + before
  })
}

test "an import with an empty cell queues nothing" with scenarios {
  with_queue(() => {
    before = output_of("list")
    for bad in ["x\t\t2027-06-01", "\t2027-05-01\t2027-06-01"] {
      expect_error(
        "q import",
        2,
        "line 3 has an empty cell",
        "ok\t2027-04-01\t2027-05-01\n\n{bad}\n",
      )
    }

    expect output_of("list") == before

    others =
      "ok\t2027-04-01\t\n\tx\t\t2027-03-02\t\t2027-03-20\n\t\t\n  y \t 2027-12-01\n# 2028-01-01"
    expect output_of("import", others) == ""
    expect output_of("list")
      == before
        + "x 2027-03-02T00:00:00Z 0 2027-03-20T00:00:00Z\nok 2027-04-01T00:00:00Z 0\n"
        + "y 2027-12-01T00:00:00Z 0\n# 2028-01-01T00:00:00Z 0\n"
  })
}

test "whichever cells of a row are empty, none is read as another column" with scenarios {
  (name, deadline, expiry) = (each("", "d"), each("", "2020-01-01"), each("", "2030-01-01"))
  padding = each("", " ")
  row = [name, deadline, expiry].map(cell => "{padding}{cell}{padding}").join("\t")
  input = each("", "\u{feff}") + row + each("\n", "\t\r\n")
  with_queue(() => {
    before = output_of("list")
    exit_code = run_command("q import", input: "\n{input}").exit_code
    if name != "" and deadline != "" {
      ending = if expiry == "" { "" } else { " {expiry}T00:00:00Z" }
      expect exit_code == 0 and output_of("list") == "d {deadline}T00:00:00Z 0{ending}\n" + before
    } else {
      expect exit_code == (if row.is_blank() { 0 } else { 2 }) and output_of("list") == before
    }
  })
}

test "a byte-order mark from a second file isn't part of a name" with scenarios {
  with_queue(() => {
    _ = output_of("import", "\u{feff}d 2026-01-01\r\n\u{feff}e 2026-02-01\r\n")
    expect output_of("retry e 2026-03-01") == "e 2026-03-01T00:00:00Z 1\n"
  })
}

type Line = entry | indented_entry | entry_after_tab | blank
data ImportFile { has_mark: Bool, has_crlf: Bool, lines: List<Line> }

test "files that are joined import just their entries" (files: List<ImportFile>) with scenarios {
  var input = "", names = List<Text>()
  for file in files {
    if file.has_mark { input.add("\u{feff}") }
    for line in file.lines {
      if line is :indented_entry { input.add("  ") }
      if line is :entry_after_tab { input.add(" \t") }
      if line is not :blank {
        name = "c{names.size}"
        input.add("{name} 2027-01-01")
        names.push(name)
      }

      input.add(if file.has_crlf { "\r\n" } else { "\n" })
    }
  }

  with_machine(() => {
    _ = output_of("init")
    if files.flat_map(file => file.lines).find(:entry_after_tab) is some(at) {
      expect_error("q import", 2, "line {at + 1} has an empty cell", input)
    }

    _ = output_of("import", input.replace("\t", ""))
    expected = names.sorted().map(name => "{name} 2027-01-01T00:00:00Z 0\n")
    expect output_of("list") == expected.join("")
  })
}
