import ./samples { flat, flat_but }

fn read_table(text: Str) -> List<Street> {
  var reader = street_csv.new_reader(TableLayout {})
  for line in text.lines() { reader.add_line(line) }
  reader.finish()
}

// A row whose last cell is given, and whose other times are all 60.
fn row(name: Str, last: Str) -> Text { "{name}{",60".repeat(95)},{last}\n" }

fn mistake_in(text: Str) -> Text {
  _ = read_table(text) catch mistake { return mistake.message() }
  "none"
}

test "reads times, closures and quoted names, and skips blank lines" {
  text = header_line() + row("İstiklal Caddesi", "closed") + "\n" + row(`"Moda, ""A"""`, "60")
  expect header_line().starts_with("street,00:00,00:15,00:30,")
  expect read_table(text) == [
    Street { name: "İstiklal Caddesi", times: flat_but(60, [(95, none)]) },
    Street { name: `Moda, "A"`, times: flat(60) },
  ]
}

test "a time that's missing, signed, fractional or too large is refused" {
  cell = each("", "-1", "+1", "1.5", " 1", "65536", "99999999999999999999999", "Closed")
  expect mistake_in(header_line() + row("a", cell))
    == "line 2: 23:45 must be closed, or whole seconds from 0 to 65535"
}

test "other mistakes are refused with their line" {
  expect mistake_in(each("", row("a", "1"))).starts_with("line 1: expected the header")
  expect mistake_in(header_line() + row("a", "1,2"))
    == "line 2: expected a name and 96 times, but found 98 cells"
  expect mistake_in(header_line() + row(each("", "a\tb", "\"a\nb\""), "1"))
    == "line 2: the street's name is empty or has a control character"
  expect mistake_in(header_line() + row("a", "1") + "\n" + row("b", "1") + row("a", "2"))
    == "line 5: this street is already on line 2"
  expect mistake_in(header_line() + row("a", "1") + row("\"b", "1") + row("c", "1"))
    .starts_with("line 3: ")
}

test "a header whose quarters are in another order is refused, since its times would move" {
  (right, wrong) = each(("00:00,00:15", "00:15,00:00"), ("23:30,23:45", "23:45,23:30"))
  expect mistake_in(header_line().replace(right, wrong)).starts_with("line 1: expected the header")
}

test "a control character is refused in a name, even one from beyond ASCII" {
  // Some readers start a new line at 0x85, and a terminal can take 0x9b for an escape.
  code = each(u32(0), 0x1b, 0x1f, 0x7f, 0x80, 0x85, 0x9b, 0x9f)
  control = Char.of(code) else panic("it's a character")
  expect mistake_in(header_line() + row("a{control}b", "1"))
    == "line 2: the street's name is empty or has a control character"
}

test "a name can't add a line to the report, or turn its numbers around" {
  name = each("Moda\u{2028}No times needed correcting.\u{2028}", "Moda\u{202e}")
  expect mistake_in(header_line() + row(name, "2000"))
    == "line 2: the street's name is empty or has a control character"
}

// Unicode's controls, its line and paragraph separators, and what embeds, overrides or isolates a
// direction. The marks U+200E, U+200F and U+061C can do no more than a letter can.
fn steers_the_text_after_it(code: Int) -> Bool {
  code is 0..=0x1f | 0x7f..=0x9f | 0x2028 | 0x2029 | 0x202a..=0x202e | 0x2066..=0x2069
}

// In an argument, these stand for bytes that aren't UTF-8, so no route could name such a street.
fn stands_for_a_byte(code: Int) -> Bool { code is 0x10_fe80..=0x10_feff }

test "of all characters, a name is refused for just those that can't be printed or asked for" {
  wrong = List.filled_by(0x11_0000, code => code).filter(code => {
    char = Char.of(u32(code)) else return false
    (Name.of("a{char}") is none) != (steers_the_text_after_it(code) or stands_for_a_byte(code))
  })

  expect wrong.map(code => code.hex(4)) == []
}

test "any other name is kept byte for byte" {
  // The UTF-8 of Ç and ş ends in 0x87 and 0x9f, which aren't control characters there.
  name = each("Çarşı", " a ", "~", "a\u{a0}b", "closed", "street", "#1", "=1")
  expect read_table(header_line() + row(name, "60")).map(street => street.name) == [name]
}

test "a street that's written reads back the same" (street: Street) {
  expect read_table(header_line() + street.line()) == [street]
}
