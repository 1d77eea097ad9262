// The limits on single streets, as CSV: a header `street,seconds`, and then a row for each street
// that has one.
import csv
import system
import ./day { Seconds }
import ./timetable { Street }

pub data Mistake { line: Int, problem: Problem }

pub type Problem =
  | not_csv(csv.ErrorKind)
  | bad_header
  | wrong_cell_count(Size)
  | bad_limit
  | unknown_name
  | repeated_name(first_line: Int)

pub fn Mistake.message(self) -> Text {
  what = match @problem {
    :not_csv(kind) => "{kind.message()}"
    :bad_header => "expected the header street,seconds"
    :wrong_cell_count(count) =>
      "expected a name and a limit, but found {count.with_noun("cell", "cells")}"
    :bad_limit => "the limit must be whole seconds from 0 to 65535"
    :unknown_name => "the table has no such street"
    :repeated_name(first_line) => "this street is already on line {first_line}"
  }

  "line {@line}: {what}"
}

// It knows the table's names from the start, so that mistakes of all kinds are met in line order.
pub type Reader {
  rows: csv.LineReader,
  known_names: Set<Text>,
  has_header: Bool = false,
  lines_by_name: Map<Text, Int> = Map(),
  limits: Map<Text, Seconds> = Map(),
}

pub fn Reader.new(streets: [Street]) -> Reader {
  var rows = csv.line_reader(','), known_names = Set<Text>()
  rows.max_row_bytes = system.no_limit
  for street in streets { known_names.add(street.name) }
  Reader { rows, known_names }
}

pub fn Reader.add_line(edit self, text: [u8]) {
  claim csv.LineReader.add_line(line: text) called

  // A line that isn't valid CSV is refused, so no limit can be lost in one.
  claim if csv.LineReader.add_line returned :invalid(_) { fails }

  // Each row after the header gives its limit to a known street that had none, or else is refused.
  claim if succeeds {
    if old @has_header and csv.LineReader.add_line returned :row {
      @rows.row is [name, seconds]
        and @known_names.has(name)
        and not (old @limits).has(name)
        and @limits.get(name) is some(limit)
        and seconds.parse_digits(10) == Int(limit)
    } else {
      @limits == old @limits
    }
  }

  // No limit is ever lost or changed, and no other street gets one.
  claim every name, limit in old @limits { @limits.get(name) == limit }
  claim @limits.size <= (old @limits).size + 1

  outcome = @rows.add_line(text)
  line = @rows.line
  match outcome {
    :need_input => {}
    :invalid(kind) => fail Mistake { line, problem: :not_csv(kind) }
    :row if not @has_header => {
      if @rows.row != ["street", "seconds"] { fail Mistake { line, problem: :bad_header } }
      @has_header = true
    }
    :row => {
      (name, limit) = parse_row(@rows.row) catch problem { fail Mistake { line, problem } }
      if not @known_names.has(name) { fail Mistake { line, problem: :unknown_name } }
      first_line = @lines_by_name.get_or_insert(name, line)
      if @limits.has(name) { fail Mistake { line, problem: :repeated_name(first_line) } }
      @limits[name] = limit
    }
  }
}

pub fn Reader.finish(take self) -> Map<Text, Seconds> {
  claim if succeeds { result == old @limits }

  // A quote that's never closed is refused, since it takes in every row after it.
  claim if succeeds {
    csv.LineReader.end called and not csv.LineReader.end returned :invalid(_)
  }

  if @rows.end() is :invalid(kind) { fail Mistake { line: @rows.line, problem: :not_csv(kind) } }
  if not @has_header { fail Mistake { line: 1, problem: :bad_header } }
  take @limits
}

fn parse_row(cells: [Text]) -> (Text, Seconds) {
  [name, seconds] = cells else fail Problem.wrong_cell_count(cells.size)
  number = seconds.parse_digits(10) else fail Problem.bad_limit
  (name, Seconds.of(number) else fail Problem.bad_limit)
}
