// Reads CSV that has a header, and then at most one row for each street. The table of times and the
// limits are both read this way, and each has a Layout that says what its rows hold.
import csv
import system
import ./day { Seconds }

pub trait Layout {
  type Row: Owned + Equal + Copy

  // The header as a message describes it.
  const header_summary: Str

  header() -> List<Text> uses nothing
  parse(self, cells: [Text]) -> Self.Row fails Problem uses nothing
  street_name(row: Self.Row) -> Str uses nothing
}

pub data Mistake { line: Int, problem: Problem }

pub type Problem =
  | not_csv(csv.ErrorKind)
  | bad_header(expected: Text)
  | wrong_cell_count(expected: Text, found: Size)
  | bad_cell(reason: Text)
  | repeated_name(first_line: Int)

pub fn Mistake.message(self) -> Text {
  what = match @problem {
    :not_csv(kind) => "{kind.message()}"
    :bad_header(expected) => "expected the header {expected}"
    :wrong_cell_count(expected, found) =>
      "expected {expected}, but found {found.with_noun("cell", "cells")}"
    :bad_cell(reason) => reason
    :repeated_name(first_line) => "this street is already on line {first_line}"
  }

  "line {@line}: {what}"
}

// This is inline because the table calls it for every cell.
pub inline fn parse_seconds(cell: Str) -> Seconds? { Seconds.of(try cell.parse_digits(10)) }

pub spec fn names_differ<L: Layout>(rows: [L.Row]) -> Bool {
  every i in 0..rows.size {
    every k in 0..i { L.street_name(rows[i]) != L.street_name(rows[k]) }
  }
}

// Takes a line at a time, so that a file's text is never in memory all at once.
pub type Reader<L: Layout> {
  layout: L,
  lines: csv.LineReader,
  has_header: Bool = false,
  lines_by_name: Map<Text, Int> = Map(),
  rows: List<L.Row> = [],
}
  // No street has two rows.
  claim every row in @rows { @lines_by_name.has(L.street_name(row)) }
  claim names_differ<L>(@rows)

pub fn new_reader<L: Layout>(take layout: L) -> Reader<L> {
  var lines = csv.line_reader(',')
  lines.max_row_bytes = system.no_limit
  Reader { layout, lines }
}

pub fn Reader.add_line(edit self, text: [u8]) {
  claim csv.LineReader.add_line(line: text) called

  // A line that isn't valid CSV is refused, so no row can be lost in one.
  claim if csv.LineReader.add_line returned :invalid(_) { fails }

  // Each row after the header is added as its layout parses it, or else is refused. No earlier row
  // is ever lost or changed.
  claim if succeeds and old @has_header and csv.LineReader.add_line returned :row {
    @layout.parse(@lines.row) returns row and @rows == old @rows + [row]
  } else {
    @rows == old @rows
  }

  outcome = @lines.add_line(text)
  line = @lines.line
  match outcome {
    :need_input => {}
    :invalid(kind) => fail Mistake { line, problem: :not_csv(kind) }
    :row if not @has_header => {
      if @lines.row != L.header() {
        fail Mistake { line, problem: :bad_header(L.header_summary) }
      }

      @has_header = true
    }
    :row => {
      // A mistake in the row's own cells is named ahead of a repeat.
      row = @layout.parse(@lines.row) catch problem { fail Mistake { line, problem } }
      name = L.street_name(row)
      if @lines_by_name.get(name) is some(first_line) {
        fail Mistake { line, problem: :repeated_name(first_line) }
      }

      @lines_by_name[name] = line
      @rows.push(row)
    }
  }
}

// Returns the rows in the file's order.
pub fn Reader.finish(take self) -> List<L.Row> {
  claim if succeeds { result == old @rows and names_differ<L>(result) }

  // A quote that's never closed is refused, since it takes in every row after it.
  claim if succeeds {
    csv.LineReader.end called and not csv.LineReader.end returned :invalid(_)
  }

  if @lines.end() is :invalid(kind) { fail Mistake { line: @lines.line, problem: :not_csv(kind) } }
  if not @has_header {
    fail Mistake { line: 1, problem: :bad_header(L.header_summary) }
  }

  take @rows
}
