// Reads a start list that was pasted from a spreadsheet.
import calls { CallError }
import csv
import unicode
import ../share/course { Name }
import ./runners { Details }
import ./state { Bib, Country }

pub type PastedList = Text where it.size <= 500_000, "That's too long. Paste it in several parts."

// Each line has a bib, a name and perhaps a country. The first may be the columns' headings.
pub fn read_runners(text: PastedList) -> List<Details> {
  var reader = csv.reader(text, csv.guess_separator(text)), found = List<Details>()
  var is_first = true
  while (reader.next() catch problem { fail mistake(problem.line, stray_quote) }) {
    // In CSV a quoted cell may have several lines, but here those would be other runners.
    if reader.row.any(cell => cell.has('\n')) { fail mistake(reader.line, stray_quote) }
    cells = reader.row.map(cell => Text(unicode.trim(cell)))
    if cells.all(cell => cell.is_empty()) { continue }
    if is_first and is_bib_heading(cells[0]) {
      check_headings(cells, reader.line)
    } else {
      found.push(read_runner(cells, reader.line))
    }

    is_first = false
  }

  if found.is_empty() {
    fail calls.invalid("Paste at least one runner.", field: "text")
  }

  found
}

// "Bib" and "Bib no." are headings, but "Bib 7" and "Bibiana" are slips in a runner's line.
fn is_bib_heading(cell: Str) -> Bool {
  lower = cell.lower_ascii()
  rest = lower.bytes.strip_prefix("bib") else return false
  rest.first() is not some('a'..='z') and not rest.any(byte => byte.is_digit())
}

fn check_headings(cells: [Text], line: Int) {
  if not may_mean(cells.get(1) else "", ["name", "runner"])
      or not may_mean(cells.get(2) else "", ["country", "nation"]) {
    fail mistake(line, "needs its columns in the order bib, name, country")
  }
}

fn may_mean(heading: Str, words: [Str]) -> Bool {
  lower = heading.lower_ascii()
  lower.is_empty() or words.any(word => lower.contains(word))
}

fn read_runner(cells: [Text], line: Int) -> Details {
  if cells.size > 3 {
    fail mistake(line, "has more than a bib, a name and a country")
  }

  bib = Bib.of(cells[0].to_int() else 0) else fail mistake(line, "has to begin with a bib number")
  name =
    Name.of(cells.get(1) else "") else fail mistake(line, "needs a name of up to 100 characters")
  country =
    Country.of(cells.get(2) else "") else fail mistake(line, "has a country that's too long")
  Details { bib, name, country }
}

const stray_quote = "has a stray quotation mark"

fn mistake(line: Int, problem: Str) -> CallError {
  calls.invalid("Line {line} {problem}. Nobody was added.", field: "text")
}
