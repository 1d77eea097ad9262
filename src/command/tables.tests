// Tables that the tests of several commands use.
import ../timetable { Street }
import ../samples { closed_all_day, flat, flat_but, flat_but_closed }

pub fn table_of(streets: [Street]) -> Text {
  timetable.header_line() + streets.map(street => street.line()).join("")
}

// Akarsu and Moda have one shape, to within 2 seconds. Bahariye needs correcting at 17:15 and
// 17:30.
pub fn city() -> Text {
  table_of([
    Street { name: "Moda", times: flat_but(300, [(32, 600), (40, none), (41, none)]) },
    Street { name: "Bahariye", times: flat_but(60, [(69, 2000), (70, 5000)]) },
    Street { name: "Akarsu", times: flat_but(100, [(32, 200), (48, 102)]) },
    Street { name: "Yasak", times: closed_all_day() },
  ])
}

// Flat streets, most of which close for a part of the day.
pub fn closing_streets() -> List<Street> {
  [
    Street { name: "Moda", times: flat(100) },
    Street { name: "Çarşı", times: flat_but_closed(60, 40, 72) },
    Street { name: "Kısa", times: flat(2) },
    Street { name: "Gece", times: flat_but_closed(30, 0, 24) },
    Street { name: "Liman", times: flat_but_closed(40, 12, 16) },
    Street { name: "Sahil", times: flat(829) },
    Street { name: "Pazar", times: flat_but_closed(45, 73, 96) },
  ]
}

// Streets from a lane to a bridge, which no one tolerance would suit.
pub fn district() -> List<Street> {
  [
    Street { name: "Köprü", times: flat(1200) },
    Street { name: "Tünel", times: flat(900) },
    Street { name: "Sahil Yolu", times: flat_but(540, [(32, 660)]) },
    Street { name: "Çevre Yolu", times: flat_but(540, [(72, 661)]) },
    Street { name: "Dar Sokak, 3", times: flat_but(15, [(48, 19)]) },
    Street { name: "Kuşdili", times: flat_but(109, [(86, 2400)]) },
    Street { name: "Çarşı", times: flat_but_closed(60, 40, 72) },
    Street { name: "Kapalı", times: closed_all_day() },
  ]
}

pub const district_limits = "street,seconds\nTünel,0\nKöprü,0\nÇarşı,4\n\"Dar Sokak, 3\",50\n"
pub const district_options = "-t 2 --percent 10 --limits limits.csv --profiles 1"

// Streets to slow down, which are packed in version 2.
pub fn rainy_streets() -> List<Street> {
  [
    Street { name: "Moda Caddesi", times: flat(101) },
    Street { name: "Bağdat Caddesi", times: flat_but(300, [(40, 601), (41, 601)]) },
    Street { name: "Çarşı", times: flat_but_closed(60, 40, 72) },
    Street { name: "Geçit", times: flat(0) },
    Street { name: "Vapur", times: flat(40_000) },
  ]
}

pub const rainy_limits = "street,seconds\nBağdat Caddesi,21\n"
pub const rainy_options = "-t 2 --percent 10 --limits limits.csv --profiles 0"

// Streets with a jam or a closure across midnight, and a name that needs quotes.
pub fn night_streets() -> List<Street> {
  [
    Street { name: "Şair Nedim", times: flat_but(100, [(0, 9000), (94, 9000), (95, 9000)]) },
    Street {
      name: `Ali "Bey", 2`,
      times: flat_but(60, [(10, 5000), (11, none), (12, none), (13, 150)]),
    },
    Street { name: "Yasak", times: closed_all_day() },
    Street {
      name: "Gece",
      times: flat_but(30, [(0, none), (1, 130), (92, none), (93, none), (94, none), (95, none)]),
    },
  ]
}

// Those streets as a spreadsheet might save them: with a byte-order mark, CR LF, a blank line and
// no last line break.
pub fn night_spreadsheet() -> Text {
  var lines = table_of(night_streets()).lines().map(line => "{line}")
  lines.insert(3, "")
  "\u{feff}" + lines.join("\r\n")
}
