import random
import tasks
import ./allowance { Percent }
import ./day { Seconds }
import ./timetable
import ./samples { Quarter, closed_all_day, flat, flat_but, resealed, rush_hour, sealed }

fn plain(tolerance: Seconds) -> Terms { Terms { leeway: Leeway(tolerance) } }

fn sample_streets() -> List<Street> {
  [
    Street { name: "Şair Nedim", times: flat_but(100, [(32, 200)]) },
    Street { name: "Bahariye", times: flat_but(60, [(70, 5000)]) },
    Street { name: "Moda", times: flat_but(300, [(32, 600), (1, none)]) },
    Street { name: "Yasak", times: closed_all_day() },
  ]
}

test "shared streets, exceptions and closures read back, corrected" {
  packed = pack(sample_streets(), plain(5), 255)
  expect (packed.profile_count, packed.exception_count, packed.worst_error) == (1, 1, 0)
  file = packfile.open(packed.bytes)
  expect file.find("Şair Nedim")?.times == flat_but(100, [(32, 200)])
  expect file.find("Bahariye")?.times == flat_but(60, [(70, 960)])
  expect file.find("Moda")?.times == flat_but(300, [(32, 600), (1, none)])
  expect file.find("Yasak")?.times == closed_all_day()
}

test "the order of the rows makes no difference" {
  expect pack(sample_streets().reversed(), plain(5), 255) == pack(sample_streets(), plain(5), 255)
}

test "reading back notices a wrong time, a wrong closure, and a lost or extra street" {
  street = Street { name: "a", times: flat(100) }
  bytes = pack([street], plain(5), 255).bytes
  expect read_back(bytes, [Street { name: "a", times: flat_but(100, [(9, 105)]) }], plain(5)) == 5
  expect read_back(bytes, [Street { name: "a", times: flat_but(100, [(9, 106)]) }], plain(5))
    is none
  expect read_back(bytes, [Street { name: "a", times: flat_but(100, [(9, none)]) }], plain(5))
    is none
  expect read_back(bytes, [Street { ..street, name: "b" }], plain(5)) is none
  expect read_back(bytes, [], plain(5)) is none
}

test "reading back notices a file that states another tolerance" {
  streets = [Street { name: "a", times: flat(100) }]
  expect read_back(pack(streets, plain(each(4, 6)), 255).bytes, streets, plain(5)) is none
}

test "reading back notices another percent or margin" {
  streets = [Street { name: "a", times: flat(100) }]
  bytes = pack(streets, plain(5), 255).bytes
  expect read_back(bytes, streets, Terms { leeway: Leeway(5, percent: 1) }) is none
  expect read_back(bytes, streets, Terms { ..plain(5), limits: Map.of_pairs([("a", 4)]) }) is none
}

test "version 2 adds a byte and a narrow column, even for limits that name no street" {
  first = pack(sample_streets(), plain(5), 255).bytes
  var second = concat(["STPK", [2, 5, 0], [0], first[7..first.size - 4]])
  second.extend([4, 0, 0, 0, 3, 0b01_101_101, 0b101_1])  // These are four 5s of 3 bits each.
  expect first[4] == 1
  expect pack(sample_streets(), Terms { ..plain(5), limits: Map() }, 255).bytes == sealed(second)
}

// Few shapes, so that streets often share one.
data Sketch {
  length: u8,
  is_evening: Bool,
  is_noisy: Bool,
  changes: List<(Quarter, Seconds?)>,
  limit: u8?,
}

fn sketched(sketches: [Sketch]) -> List<Street> {
  var streets = List<Street>(), rng = random.new(3)
  for i, sketch in sketches {
    peak = if sketch.is_evening { 72 } else { 32 }
    var times = rush_hour(3 + 30 * Int(sketch.length), peak, 3 * Int(sketch.is_noisy), edit rng)
    for (q, time) in sketch.changes { times[q] = time }
    streets.push(Street { name: "street {i}", times })
  }

  streets
}

fn limits_of(sketches: [Sketch]) -> Map<Text, Seconds> {
  var limits = Map<Text, Seconds>()
  for i, sketch in sketches {
    if sketch.limit is some(limit) { limits["street {i}"] = limit }
  }

  limits
}

test "any table packs, and keeps its closures, order and allowances" (
  sketches: List<Sketch>,
  tolerance: Seconds,
  percent: Percent,
  max_profiles: u8,
) {
  streets = sketched(sketches)
  terms = each(plain(tolerance), Terms {
    leeway: Leeway(tolerance, percent),
    limits: limits_of(sketches),
  })

  packed = pack(streets, terms, max_profiles)
  file = packfile.open(packed.bytes)
  for street in streets {
    Stored { times: stored, margin } = file.find(street.name) else panic("the street is lost")
    var widest = 0
    for q, wanted in day.corrected(street.times) {
      expect (stored[q] is none) == (street.times[q] is none)
      var allowed = max(Int(tolerance), Int(wanted else 0) * terms.leeway.percent / 100)
      if terms.limits?.get(street.name) is some(limit) and limit < allowed { allowed = limit }
      widest = max(widest, allowed)
      expect (Int(stored[q] else 0) - Int(wanted else 0)).abs() <= allowed
      if stored[q] is some(time) and stored[(q + 1) % 96] is some(next) {
        expect Int(time) <= 900 + Int(next)
      }
    }

    expect margin == widest
  }
}

test "the order of any table's rows makes no difference" (sketches: List<Sketch>, seed: u64) {
  streets = sketched(sketches)
  var shuffled = copy streets, rng = random.new(seed)
  rng.shuffle(edit shuffled)
  terms = each(plain(5), Terms { leeway: Leeway(1, percent: 8), limits: limits_of(sketches) })

  expect pack(shuffled, terms, 255) == pack(streets, terms, 255)
}

test "any names are found again, and are listed in byte order with their own days" (
  names: List<timetable.Name>,
) {
  distinct = Set.of(names).keys()
  streets =
    List.filled_by(distinct.size, i => Street { name: distinct[i], times: flat(Seconds(i)) })
  bytes = pack(streets, plain(0), 255).bytes
  file = packfile.open(bytes)
  for index, street in streets.sorted_by(street => street.name.bytes) {
    expect file.street_at(index) == street and file.find(street.name)?.times == street.times
  }
}

test "a forged file with a good checksum can't hang the reader" (position: u16, new_byte: u8) {
  terms = Terms { leeway: Leeway(5, percent: each(0, 10)) }
  var bytes = pack(sample_streets(), terms, 255).bytes
  bytes[Int(position) % (bytes.size - 4)] = new_byte
  bytes = resealed(bytes)
  tasks.isolated(limits: tasks.Limits { cpu: :total(1s), memory: 1 << 28 }, () => {
    file = opened(bytes) else return
    _ = look_up(file, "Moda")
    for index in 0..file.street_count() {
      _ = file.street_at(index) catch _ { return }
    }
  })
}
