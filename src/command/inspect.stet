// The commands `unpack` and `list`, which print what a packed file holds.
part of main

fn unpack(packed: Path) {
  // The whole table is decoded first, so that damage can't leave one that looks complete.
  text = with_packed(packed, file => {
    var lines = timetable.header_line()
    for index in 0..file.street_count() { lines.add(file.street_at(index).line()) }
    lines
  })

  print(text)
}

fn list(packed: Path) {
  text = with_packed(packed, file => {
    var lines = "street,profile,margin\n"
    for index in 0..file.street_count() {
      // The times are decoded too, so that this finds all the damage that unpack does.
      street = file.street_at(index)
      profile = if file.profile_at(index) is some(number) { "{number}" } else { "own" }
      lines.add(timetable.csv_line([street.name, profile, "{file.margin_at(index)}"]))
    }

    lines
  })

  print(text)
}
