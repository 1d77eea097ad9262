// The table of travel times, as CSV: a header `street,00:00,00:15,…,23:45`, and then a row for each
// street. A cell is a whole number of seconds, or `closed`.
import csv
import ./clock
import ./day { Day, quarters }
import ./street_csv { Layout, Problem, parse_seconds }

// Names are printed in reports, where a control character could forge a line or reverse one.
pub type Name = Text where not it.is_empty() and not has_control_character(it)

fn has_control_character(text: Str) -> Bool {
  text.chars.any(char => char.is_unsafe_to_print() and not is_direction_mark(char))
}

// These are common in Arabic text, and unlike an override they affect no more than a letter does.
fn is_direction_mark(char: Char) -> Bool { Int(char) is 0x061c | 0x200e | 0x200f }

pub data Street { name: Name, times: Day }

pub data TableLayout {}

pub TableLayout is Layout {
  Row = Street
  header_summary = "street,00:00,00:15 and so on to 23:45"

  fn header() -> List<Text> { header_cells() }

  fn street_name(row: Street) -> Str { row.name }

  fn parse(self, cells: [Text]) -> Street {
    claim if succeeds { is_row_of(cells, result) }
    claim succeeds
      == (cells.size == 97
        and Name.of(cells[0]) is not none
        and every q in 0..96 { is_time(cells[q + 1]) })

    if cells.size != 1 + quarters {
      fail Problem.wrong_cell_count("a name and 96 times", cells.size)
    }

    name = Name.of(cells[0])
      else fail Problem.bad_cell("the street's name is empty or has a control character")
    var times: Day = [none; quarters]
    for quarter, cell in cells[1..] {
      if cell == "closed" { continue }
      times[quarter] = some(parse_seconds(cell) else fail bad_time(quarter))
    }

    Street { name, times }
  }
}

fn bad_time(quarter: Int) -> Problem {
  :bad_cell("{clock.quarter_text(quarter)} must be closed, or whole seconds from 0 to 65535")
}

fn header_cells() -> List<Text> {
  var cells: List<Text> = ["street"]
  for quarter in 0..quarters { cells.push(clock.quarter_text(quarter)) }
  cells
}

spec fn is_time(cell: Str) -> Bool {
  cell == "closed" or (cell.parse_digits(10) is some(number) and number <= 65535)
}

// Whether the street has the row's name, and each of its closures and times in the right quarter.
spec fn is_row_of(cells: [Text], street: Street) -> Bool {
  cells.size == 97 and street.name == cells[0] and every q in 0..96 {
    if street.times[q] is some(time) {
      cells[q + 1].parse_digits(10) == Int(time)
    } else {
      cells[q + 1] == "closed"
    }
  }
}

pub fn header_line() -> Text { csv_line(header_cells()) }

pub fn Street.line(self) -> Text {
  var cells: List<Text> = [@name]
  for time in @times {
    cells.push(if time is some(seconds) { "{seconds}" } else { "closed" })
  }

  csv_line(cells)
}

pub fn csv_line(cells: [Text]) -> Text {
  var line = ""
  csv.add_exact_row(edit line, cells, ',', :lf)
  line
}
