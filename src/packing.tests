import random
import tasks
import ./timetable
import ./samples { Quarter, closed_all_day, flat, flat_but, rush_hour }

fn sample_streets() -> List<Street> {
  [
    Street { name: "Şair Nedim", times: flat_but(100, [(32, 200)]) },
    Street { name: "Bahariye", times: flat_but(60, [(70, 5000)]) },
    Street { name: "Moda", times: flat_but(300, [(32, 600), (1, none)]) },
    Street { name: "Yasak", times: closed_all_day() },
  ]
}

test "shared streets, exceptions and closures read back, corrected" {
  packed = pack(sample_streets(), 5, 255)
  expect (packed.profile_count, packed.exception_count, packed.worst_error) == (1, 1, 0)
  file = packfile.open(packed.bytes)
  expect file.find("Şair Nedim")?.times == flat_but(100, [(32, 200)])
  expect file.find("Bahariye")?.times == flat_but(60, [(70, 960)])
  expect file.find("Moda")?.times == flat_but(300, [(32, 600), (1, none)])
  expect file.find("Yasak")?.times == closed_all_day()
}

test "the order of the rows makes no difference" {
  expect pack(sample_streets().reversed(), 5, 255) == pack(sample_streets(), 5, 255)
}

test "reading back notices a wrong time, a wrong closure, and a lost or extra street" {
  street = Street { name: "a", times: flat(100) }
  bytes = pack([street], 5, 255).bytes
  expect read_back(bytes, [Street { name: "a", times: flat_but(100, [(9, 105)]) }], 5) == 5
  expect read_back(bytes, [Street { name: "a", times: flat_but(100, [(9, 106)]) }], 5) is none
  expect read_back(bytes, [Street { name: "a", times: flat_but(100, [(9, none)]) }], 5) is none
  expect read_back(bytes, [Street { ..street, name: "b" }], 5) is none
  expect read_back(bytes, [], 5) is none
}

test "reading back notices a file that states another tolerance" {
  streets = [Street { name: "a", times: flat(100) }]
  expect read_back(pack(streets, each(4, 6), 255).bytes, streets, 5) is none
}

// Few shapes, so that streets often share one.
data Sketch { length: u8, is_evening: Bool, is_noisy: Bool, changes: List<(Quarter, Seconds?)> }

fn sketched(sketches: [Sketch]) -> List<Street> {
  var streets = List<Street>(), rng = random.new(3)
  for i, sketch in sketches {
    peak = if sketch.is_evening { 72 } else { 32 }
    var times = rush_hour(3 + 30 * Int(sketch.length), peak, 3 * Int(sketch.is_noisy), edit rng)
    for (q, time) in sketch.changes { times[q] = time }
    streets.push(Street { name: "street {i}", times })
  }

  streets
}

test "any table packs, and keeps its closures, order and tolerance" (
  sketches: List<Sketch>,
  tolerance: Seconds,
  max_profiles: u8,
) {
  streets = sketched(sketches)
  packed = pack(streets, tolerance, max_profiles)
  file = packfile.open(packed.bytes)
  for street in streets {
    stored = file.find(street.name)?.times else panic("the street is lost")
    for q, wanted in day.corrected(street.times) {
      expect (stored[q] is none) == (street.times[q] is none)
      expect (Int(stored[q] else 0) - Int(wanted else 0)).abs() <= tolerance
      if stored[q] is some(time) and stored[(q + 1) % 96] is some(next) {
        expect Int(time) <= 900 + Int(next)
      }
    }
  }
}

test "the order of any table's rows makes no difference" (sketches: List<Sketch>, seed: u64) {
  streets = sketched(sketches)
  var shuffled = copy streets, rng = random.new(seed)
  rng.shuffle(edit shuffled)
  expect pack(shuffled, 5, 255) == pack(streets, 5, 255)
}

test "any names are found again, and are listed in byte order with their own days" (
  names: List<timetable.Name>,
) {
  distinct = Set.of(names).keys()
  streets =
    List.filled_by(distinct.size, i => Street { name: distinct[i], times: flat(Seconds(i)) })
  bytes = pack(streets, 0, 255).bytes
  file = packfile.open(bytes)
  for index, street in streets.sorted_by(street => street.name.bytes) {
    expect file.street_at(index) == street and file.find(street.name)?.times == street.times
  }
}

test "a forged file with a good checksum can't hang the reader" (position: u16, new_byte: u8) {
  var bytes = pack(sample_streets(), 5, 255).bytes
  bytes.truncate(bytes.size - 4)
  bytes[Int(position) % bytes.size] = new_byte
  bytes.put_le32(crc.crc32(0, bytes))
  tasks.isolated(limits: tasks.Limits { cpu: :total(1s), memory: 1 << 28 }, () => {
    file = opened(bytes) else return
    _ = look_up(file, "Moda")
    for index in 0..file.street_count() {
      _ = file.street_at(index) catch _ { return }
    }
  })
}
