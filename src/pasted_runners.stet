// Reads a start list that was pasted from a spreadsheet.
import calls { CallError }
import csv
import unicode
import ../share/course { Name }
import ./runners { Details }
import ./state { Bib, Country }

pub type PastedList = Text where it.size <= 500_000, "That's too long. Paste it in several parts."

// Each line has a bib, a name and perhaps a country. The first may be the columns' headings.
pub fn read_runners(text: PastedList) -> List<Details> {
  var reader = csv.reader(text, csv.guess_separator(text)), found = List<Details>()
  while (reader.next() catch problem { fail mistake(problem.line, "has a stray quotation mark") }) {
    cells = reader.row.map(cell => Text(unicode.trim(cell)))
    if cells.all(cell => cell.is_empty()) { continue }
    if found.is_empty() and cells[0].lower_ascii().starts_with("bib") { continue }
    found.push(read_runner(cells, reader.line))
  }

  if found.is_empty() {
    fail calls.invalid("Paste at least one runner.", field: "text")
  }

  found
}

fn read_runner(cells: [Text], line: Int) -> Details {
  if cells.size > 3 {
    fail mistake(line, "has more than a bib, a name and a country")
  }

  bib = Bib.of(cells[0].to_int() else 0) else fail mistake(line, "has to begin with a bib number")
  name =
    Name.of(cells.get(1) else "") else fail mistake(line, "needs a name of up to 100 characters")
  country =
    Country.of(cells.get(2) else "") else fail mistake(line, "has a country that's too long")
  Details { bib, name, country }
}

fn mistake(line: Int, problem: Str) -> CallError {
  calls.invalid("Line {line} {problem}. Nobody was added.", field: "text")
}
