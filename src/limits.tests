import ./samples { flat }

const header = "street,seconds\n"

fn read_limits(text: Str) -> Map<Text, Seconds> {
  names: List<Text> = ["Köprü", "Tünel", `Dar, "3"`, "street"]
  var reader =
    street_csv.new_reader(LimitsLayout(names.map(name => Street { name, times: flat(60) })))
  for line in text.lines() { reader.add_line(line) }
  by_name(reader.finish())
}

fn mistake_in(text: Str) -> Text {
  _ = read_limits(text) catch mistake { return mistake.message() }
  "none"
}

test "reads limits and quoted names, and skips blank lines" {
  expect read_limits(header + "Tünel,0\n\n" + `"Dar, ""3""",65535` + "\nstreet,7")
    == Map.of_pairs([("Tünel", 0), (`Dar, "3"`, 65535), ("street", 7)])
  expect read_limits(header).is_empty()
}

test "the header has to be just right" {
  text = each("", "Köprü,0", "seconds,street", "street", "street,seconds,", "Street,seconds")
  expect mistake_in(text) == "line 1: expected the header street,seconds"
}

test "a limit that's missing, signed, fractional or too large is refused" {
  cell = each("", "-1", "+1", "1.5", " 1", "65536", "99999999999999999999999", "closed")
  expect mistake_in(header + "Köprü,{cell}")
    == "line 2: the limit must be whole seconds from 0 to 65535"
}

test "a name has to be the table's, byte for byte" {
  name = each("", "Tunel", "tünel", "Tünel ", "Tu\u{308}nel", "\"Tü\nnel\"")
  expect mistake_in(header + "{name},0") == "line 2: the table has no such street"
}

// Each of these is wrong, once Köprü has had a limit on line 2.
table BadRow | text: Str   | problem: Str {
  repeated   | "Köprü,0"   | "this street is already on line 2"
  unknown    | "Tunel,0"   | "the table has no such street"
  too_short  | "Tünel"     | "expected a name and a limit, but found 1 cell"
  too_long   | "Tünel,0,0" | "expected a name and a limit, but found 3 cells"
  bad_limit  | "Tünel,x"   | "the limit must be whole seconds from 0 to 65535"
}

test "the first mistake is named, whatever its kind and whatever follows" {
  (first, second) = (each(BadRow.all), each(BadRow.all))
  expect mistake_in(header + "Köprü,0\n\n{first.text}\n{second.text}") == "line 4: {first.problem}"
}

test "a stray quote is refused at the line where its row starts" {
  row = each(`"Tünel,0`, `Tü"nel,0`, `"Tünel"x,0`)
  expect mistake_in(header + "Köprü,0\n{row}\nstreet,1").starts_with("line 3: ")
}
