import server/scenarios { CommandResult, read_file_bytes, run_command, write_file }
import ../samples { closed_all_day, flat, flat_but, resealed }
import ./tables { night_streets, table_of }

test "unpack prints the stored times, in the order of the names" with scenarios {
  with_packed_city(() => {
    // At noon, the shared profile lies between Akarsu's shape and Moda's.
    stdout = table_of([
      Street { name: "Akarsu", times: flat_but(100, [(32, 200)]) },
      Street { name: "Bahariye", times: flat_but(60, [(69, 1860), (70, 960)]) },
      Street { name: "Moda", times: flat_but(300, [(32, 600), (40, none), (41, none), (48, 301)]) },
      Street { name: "Yasak", times: closed_all_day() },
    ])
    expect run_command("unpack city.pack") == CommandResult { stdout }
    expect run_command("unpack city.csv") == error(1, "city.csv: this isn't a packed file")
  })
}

test "unpack prints an exception's corrected times exactly" with scenarios {
  with_night_streets(() => {
    [jammed, quoted, shut, night] = night_streets() else panic("there are four")
    stdout = table_of([
      Street { ..quoted, times: flat_but(60, [(10, 2850), (11, none), (12, none), (13, 150)]) },
      night,
      shut,
      Street { ..jammed, times: flat_but(100, [(0, 1000), (94, 2800), (95, 1900)]) },
    ])
    expect run_command("unpack t.pack") == CommandResult { stdout }
  })
}

test "list shows each street's profile, with the tolerance as its margin" with scenarios {
  with_tool(() => {
    write_file("t.csv", table_of([
      Street { name: "Köprü", times: flat(1200) },
      Street { name: "Tünel", times: flat(900) },
      Street { name: "Sahil Yolu", times: flat_but(540, [(32, 660)]) },
    ]))
    summary = """
      No times needed correcting.
      Packed 3 streets into 406 bytes.
        shared profiles:       1
        streets that share:    2
        exceptions:            1
        largest error:         0s

      """
    expect run_command("pack t.csv -o t.pack -t 7 --percent 0") == CommandResult { stdout: summary }
    stdout = "street,profile,margin\nKöprü,0,7\nSahil Yolu,own,7\nTünel,0,7\n"
    expect run_command("list t.pack") == CommandResult { stdout }
    expect run_command("list t.csv") == error(1, "t.csv: this isn't a packed file")
    expect run_command("list x") == error(2, `"x": no such file or folder`)
  })
}

test "each street gets the margin that its slowest time and its limit give it" with scenarios {
  with_packed_district(() => {
    stdout = """
      street,profile,margin
      "Dar Sokak, 3",0,2
      Kapalı,0,2
      Kuşdili,own,100
      Köprü,0,0
      Sahil Yolu,0,66
      Tünel,0,0
      Çarşı,0,4
      Çevre Yolu,own,66

      """
    expect run_command("list t.pack") == CommandResult { stdout }
  })
}

test "a table with no streets packs and unpacks" with scenarios {
  with_tool(() => {
    write_file("empty.csv", table_of([]))
    expect run_command("pack empty.csv -o empty.pack").stdout.contains("Packed 0 streets")
    expect run_command("unpack empty.pack") == CommandResult { stdout: table_of([]) }
    expect run_command("list empty.pack") == CommandResult { stdout: "street,profile,margin\n" }
  })
}

test "unpack and list print nothing from a file whose last street is damaged" with scenarios {
  with_packed_city(() => {
    var bytes = read_file_bytes("city.pack") else []
    bytes[bytes.find_bytes("Yasak") else 0] = 0xff
    write_file("forged.pack", resealed(bytes))
    expect run_command("{each("unpack", "list")} forged.pack")
      == error(1, "forged.pack: this file is damaged")
  })
}

test "list refuses a file that only starts like a packed one" with scenarios {
  with_tool(() => {
    write_file("cut.pack", concat(["STPK", [1, 5], "not the rest of a packed file"]))
    expect run_command("list cut.pack") == error(1, "cut.pack: this file is damaged")
  })
}

test "list refuses a file whose times are out of order, though it prints none" with scenarios {
  with_tool(() => {
    write_file("jam.csv", table_of([Street { name: "a", times: flat_but(200, [(0, 1024)]) }]))
    expect run_command("pack jam.csv -o jam.pack").exit_code == 0
    var bytes = read_file_bytes("jam.pack") else []

    // The own profile has 96 numbers of 11 bits. This adds 255 seconds to the first.
    bytes[(bytes.find_bytes([96, 0, 0, 0, 11]) else panic("the column is there")) + 5] = 255
    write_file("forged.pack", resealed(bytes))
    expect run_command("list forged.pack") == error(1, "forged.pack: this file is damaged")
  })
}
