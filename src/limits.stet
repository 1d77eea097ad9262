// The limits on single streets, as CSV: a header `street,seconds`, and then a row for each street
// that has one.
import ./day { Seconds }
import ./street_csv { Layout, Problem, names_differ, parse_seconds }
import ./timetable { Street }

pub data Limit { name: Text, seconds: Seconds }

// It knows the table's names from the start, so that mistakes of all kinds are met in line order.
pub type LimitsLayout { known_names: Set<Text> }

pub fn LimitsLayout.new(streets: [Street]) -> LimitsLayout {
  var known_names = Set<Text>()
  for street in streets { known_names.add(street.name) }
  LimitsLayout { known_names }
}

pub LimitsLayout is Layout {
  Row = Limit
  header_summary = "street,seconds"

  fn header() -> List<Text> { ["street", "seconds"] }

  fn street_name(row: Limit) -> Str { row.name }

  fn parse(self, cells: [Text]) -> Limit {
    claim if succeeds {
      cells is [name, seconds]
        and @known_names.has(name)
        and result.name == name
        and seconds.parse_digits(10) == Int(result.seconds)
    }

    [name, cell] = cells else fail Problem.wrong_cell_count("a name and a limit", cells.size)
    seconds = parse_seconds(cell)
      else fail Problem.bad_cell("the limit must be whole seconds from 0 to 65535")
    if not @known_names.has(name) { fail Problem.bad_cell("the table has no such street") }
    Limit { name, seconds }
  }
}

pub fn by_name(rows: [Limit]) -> Map<Text, Seconds> {
  proved require names_differ<LimitsLayout>(rows)

  // Each row gives its limit to the street that it names, and no other street gets one.
  claim every row in rows { result.get(row.name) == row.seconds }
  claim every name, _ in result {
    any row in rows { row.name == name }
  }

  var limits = Map<Text, Seconds>()
  for row in rows { limits[row.name] = row.seconds }
  limits
}
