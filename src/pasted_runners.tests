test "a list can have commas or tabs, headings, quotes and blank lines" {
  expected: List<Details> = [
    Details { bib: 7, name: "Quispe, Rosa", country: "Peru" },
    Details { bib: 21, name: "Kofi" },
  ]
  expect read_runners("Bib,Name,Country\r\n7,\"Quispe, Rosa\", Peru\r\n\r\n021,Kofi\r\n")
    == expected
  expect read_runners("7\tQuispe, Rosa\tPeru\n\t\t\n21\tKofi\t") == expected
}

test "a mistake is reported with its line" {
  expect read_runners("7,Rosa\n\nKofi,21") fails e and e.message.starts_with("Line 3 has to begin")
  expect read_runners("7,Rosa\n21, ") fails e and e.message.starts_with("Line 2 needs a name")
  expect read_runners("7,Rosa,Quispe,Peru") fails e and e.message.starts_with("Line 1 has more")
  expect read_runners("7,\"Rosa") fails e and e.message.starts_with("Line 1 has a stray")
  expect read_runners(" \n") fails e and e.message == "Paste at least one runner."
}

test "whatever follows a good line, the list is either read or refused" (rest: Text) {
  text = PastedList.of("7,Rosa,Peru\n{rest}") else return
  found = read_runners(text) catch refusal {
    expect refusal.kind is :invalid
    return
  }

  expect not found.is_empty()
}

test "a line that only looks like the headings is refused, and not skipped" {
  expect read_runners("Bib 7, Rosa\n21, Kofi") fails e
    and e.message.starts_with("Line 1 has to begin")
  expect read_runners("Bibiana Ruiz, Spain\n21, Kofi") fails e
    and e.message.starts_with("Line 1 has to begin")
  expect read_runners("Bib, Name\nBibiana Ruiz\n21, Kofi") fails e
    and e.message.starts_with("Line 2 has to begin")
}

test "ditto marks don't turn the runners between them into one cell" {
  expect read_runners("7,Rosa,Peru\n21,Kofi,\"\n8,Yuki,\"") fails e
    and e.message.starts_with("Line 2 has a stray quotation mark")
}

const sound_cells: List<Text> = ["7", "Rosa", "Peru", "21", "Kofi", "Ghana", "8", "Yuki", "Japan"]

// What might be typed in any cell, by mistake or on purpose.
const odd_cells: List<Text> = [
  "", "9", "Bib 7", "BIB007", "Bibiana Ruiz", "\"", "\"Rosa", "Rosa\"", "\"Quispe, Rosa\"",
]

// Returns how many runners are read from three lines of cells, or none if they're refused.
fn count_read(heading: Str, cells: [Text], separator: Str) -> Int? {
  var lines = cells.chunks(3).map(row => row.join(separator))
  if not heading.is_empty() {
    lines.insert(0, "{heading}{separator}Name{separator}Country")
  }

  text = PastedList.of(lines.join("\n")) else panic("it's short")
  found = read_runners(text) catch _ { return none }
  found.size
}

test "whichever two cells are odd, a list gives a runner for every line or is refused" {
  (heading, separator) = (each("", "Bib", "BIB NO.", "bib_number"), each(",", "\t"))
  expect count_read(heading, sound_cells, separator) == 3

  slips =
    List.filled_by(sound_cells.size, at => odd_cells.map(odd => (at, copy odd))).flat_map(it => it)
  for (first_at, first) in slips {
    for (second_at, second) in slips {
      var cells = copy sound_cells
      (cells[first_at], cells[second_at]) = (first, second)
      expect count_read(heading, cells, separator) is none | some(3)
    }
  }
}

test "headings that name other columns add nobody, and the refusal gives the order" {
  for text in ["Bib, Country, Name\n7, Peru, Rosa", "Bib,First name,Last name\n8,Kofi,Mensah"] {
    expect read_runners(PastedList.of(text) else panic("it's short")) fails e
      and e.message == "Line 1 needs its columns in the order bib, name, country. Nobody was added."
  }
}

test "a heading can have other words, in any letter case, or be missing" {
  expect read_runners("Bib no.,Full name,NATIONALITY\n9,Li Wei,China")
    == [Details { bib: 9, name: "Li Wei", country: "China" }]
  expect read_runners("Bib,Runner\n10,Ada,Ghana")
    == [Details { bib: 10, name: "Ada", country: "Ghana" }]
}

// A spreadsheet's column, with Rosa's cell in it.
data Column { heading: Text, cell: Text }

const columns: List<Column> = [
  Column { heading: "Name", cell: "Rosa" },
  Column { heading: " FULL NAME ", cell: "Rosa" },
  Column { heading: "\"Runner, as entered\"", cell: "Rosa" },
  Column { heading: "country", cell: "Peru" },
  Column { heading: "Home Nation", cell: "Peru" },
  Column { heading: "Age", cell: "34" },
  Column { heading: "Club", cell: "Lima Harriers" },
]

test "whichever columns are pasted, the runner is read just when that gets her right" {
  second = (columns + [Column { heading: " ", cell: "Rosa" }])[each(0..=columns.size)]
  third = (columns + [Column { heading: "", cell: "Peru" }])[each(0..=columns.size)]
  (above, gap) = (each("", "\n"), each(",", "\t"))
  headings = "Bib{gap}{second.heading}{gap}{third.heading}"
  text = PastedList.of("{above}{headings}\n7{gap}{second.cell}{gap}{third.cell}")
    else panic("it's short")
  if second.cell == "Rosa" and third.cell == "Peru" {
    expect read_runners(text) == [Details { bib: 7, name: "Rosa", country: "Peru" }]
  } else {
    expect read_runners(text) fails e and e.message.contains("in the order bib, name, country")
  }
}
