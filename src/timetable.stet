// The table of travel times, as CSV: a header `street,00:00,00:15,…,23:45`, and then a row for each
// street. A cell is a whole number of seconds, or `closed`.
import csv
import system
import ./clock
import ./day { Day, Seconds, quarters }

// Names are printed in reports, where a control character could forge a line or reverse one.
pub type Name = Text where not it.is_empty() and not has_control_character(it)

fn has_control_character(text: Str) -> Bool {
  text.chars.any(char => char.is_unsafe_to_print() and not is_direction_mark(char))
}

// These are common in Arabic text, and unlike an override they affect no more than a letter does.
fn is_direction_mark(char: Char) -> Bool { Int(char) is 0x061c | 0x200e | 0x200f }

pub data Street { name: Name, times: Day }

pub data Mistake { line: Int, problem: Problem }

pub type Problem =
  | not_csv(csv.ErrorKind)
  | bad_header
  | wrong_cell_count(Size)
  | bad_name
  | repeated_name(first_line: Int)
  | bad_time(quarter: Int)

pub fn Mistake.message(self) -> Text {
  what = match @problem {
    :not_csv(kind) => "{kind.message()}"
    :bad_header => "expected the header street,00:00,00:15 and so on to 23:45"
    :wrong_cell_count(count) =>
      "expected a name and 96 times, but found {count.with_noun("cell", "cells")}"
    :bad_name => "the street's name is empty or has a control character"
    :repeated_name(first_line) => "this street is already on line {first_line}"
    :bad_time(quarter) =>
      "{clock.quarter_text(quarter)} must be closed, or whole seconds from 0 to 65535"
  }

  "line {@line}: {what}"
}

// Reads a table a line at a time, so that its text is never in memory all at once.
pub type Reader {
  rows: csv.LineReader,
  has_header: Bool = false,
  lines_by_name: Map<Text, Int> = Map(),
  streets: List<Street> = [],
}

pub fn Reader.new() -> Reader {
  var rows = csv.line_reader(',')
  rows.max_row_bytes = system.no_limit
  Reader { rows }
}

pub fn Reader.add_line(edit self, text: [u8]) {
  claim csv.LineReader.add_line(line: text) called

  // A line that isn't valid CSV is refused, so no street can be lost in one.
  claim if csv.LineReader.add_line returned :invalid(_) { fails }

  // Each row after the header adds its street, or else is refused. No other street is touched.
  claim if succeeds {
    if old @has_header and csv.LineReader.add_line returned :row {
      @streets.last() is some(street)
        and is_row_of(@rows.row, street)
        and @streets == old @streets + [street]
    } else {
      @streets == old @streets
    }
  }

  outcome = @rows.add_line(text)
  line = @rows.line
  match outcome {
    :need_input => {}
    :invalid(kind) => fail Mistake { line, problem: :not_csv(kind) }
    :row if not @has_header => {
      if @rows.row != header() { fail Mistake { line, problem: :bad_header } }
      @has_header = true
    }
    :row => {
      street = parse_row(@rows.row) catch problem { fail Mistake { line, problem } }
      first_line = @lines_by_name.get_or_insert(street.name, line)
      if first_line != line { fail Mistake { line, problem: :repeated_name(first_line) } }
      @streets.push(street)
    }
  }
}

// Returns the streets in the order of their rows.
pub fn Reader.finish(take self) -> List<Street> {
  claim if succeeds { result == old @streets }

  // A quote that's never closed is refused, since it takes in every row after it.
  claim if succeeds {
    csv.LineReader.end called and not csv.LineReader.end returned :invalid(_)
  }

  if @rows.end() is :invalid(kind) { fail Mistake { line: @rows.line, problem: :not_csv(kind) } }
  if not @has_header { fail Mistake { line: 1, problem: :bad_header } }
  take @streets
}

fn header() -> List<Text> {
  var cells: List<Text> = ["street"]
  for quarter in 0..quarters { cells.push(clock.quarter_text(quarter)) }
  cells
}

spec fn is_time(cell: Str) -> Bool {
  cell == "closed" or (cell.parse_digits(10) is some(number) and number <= 65535)
}

// Whether the street has the row's name, and each of its closures and times in the right quarter.
spec fn is_row_of(cells: [Text], street: Street) -> Bool {
  cells.size == 97 and street.name == cells[0] and every q in 0..96 {
    if street.times[q] is some(time) {
      cells[q + 1].parse_digits(10) == Int(time)
    } else {
      cells[q + 1] == "closed"
    }
  }
}

fn parse_row(cells: [Text]) -> Street {
  claim if succeeds { is_row_of(cells, result) }
  claim succeeds
    == (cells.size == 97
      and Name.of(cells[0]) is not none
      and every q in 0..96 { is_time(cells[q + 1]) })

  if cells.size != 1 + quarters { fail Problem.wrong_cell_count(cells.size) }
  name = Name.of(cells[0]) else fail Problem.bad_name
  var times: Day = [none; quarters]
  for quarter, cell in cells[1..] {
    if cell == "closed" { continue }
    number = cell.parse_digits(10) else fail Problem.bad_time(quarter)
    times[quarter] = some(Seconds.of(number) else fail Problem.bad_time(quarter))
  }

  Street { name, times }
}

pub fn header_line() -> Text { csv_line(header()) }

pub fn Street.line(self) -> Text {
  var cells: List<Text> = [@name]
  for time in @times {
    cells.push(if time is some(seconds) { "{seconds}" } else { "closed" })
  }

  csv_line(cells)
}

pub fn csv_line(cells: [Text]) -> Text {
  var line = ""
  csv.add_exact_row(edit line, cells, ',', :lf)
  line
}
