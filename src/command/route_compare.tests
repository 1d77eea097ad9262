// Timing a route with --compare.
import server/scenarios { CommandResult, run_command, write_file }
import ../day { Seconds }
import ../main { error, with_packed_city, with_packed_district, with_tool }
import ../samples { closed_all_day, flat, flat_but }
import ../timetable { Street }
import ./tables { district, table_of }

test "a comparison shows how far the file drifts from the original" with scenarios {
  with_packed_city(() => {
    stdout = """
      street  wait  enter     drive  leave     original  difference
      Akarsu     -  12:00:00  1m40s  12:01:40  12:01:42         -2s
      Moda       -  12:01:40  5m00s  12:06:40  12:06:42         -2s
      Total: 6m40s, arriving at 12:06:40.
      By the original table: 6m42s, arriving at 12:06:42 (difference -2s).

      """
    expect run_command("route city.pack --at 12:00 Akarsu Moda --compare city.csv")
      == CommandResult { stdout }
  })
}

test "a comparison tells a correction from an error of packing" with scenarios {
  with_packed_city(() => {
    totals = """
      Total: 16m00s, arriving at 17:46:00.
      By the original table: 1h23m20s, arriving at 18:53:20 (difference -1h07m20s).
      By the corrected table: 16m00s, arriving at 17:46:00 (difference 0s).

      """
    expect run_command("route city.pack --at 17:30 Bahariye --compare city.csv").stdout
      .ends_with(totals)
  })
}

test "a comparison with some other table says so" with scenarios {
  with_packed_city(() => {
    report = run_command("route city.pack --at 09:00 Akarsu --compare village.csv").stdout
    expect report.contains("(difference +1m31s).\nThe file wasn't packed from this table: Akarsu ")
    expect run_command("route city.pack --at 09:00 Moda --compare village.csv")
      == error(1, "village.csv: no street is named Moda")
    write_file("shut.csv", table_of([Street { name: "Moda", times: closed_all_day() }]))
    expect run_command("route city.pack --at 09:00 Moda --compare shut.csv")
      == error(1, "shut.csv: Moda is closed all day")
  })
}

test "a comparison holds every street to the tolerance that the file was packed at" with scenarios {
  (noon, is_noticed) = each((Seconds(108), false), (Seconds(109), true))
  with_tool(() => {
    first = Street { name: "a", times: flat(50) }
    write_file("old.csv", table_of([first, Street { name: "b", times: flat(100) }]))
    write_file("new.csv", table_of([
      Street { name: "b", times: flat_but(100, [(48, noon)]) },
      first,
    ]))
    expect run_command("pack old.csv -o old.pack -t 8").exit_code == 0
    outcome = run_command("route old.pack --at 09:00 a b a --compare new.csv")
    warning = "The file wasn't packed from this table: b differs by more than packing allows.\n"
    expect outcome.exit_code == 0
    expect outcome.stdout.ends_with("(difference 0s).\n{if is_noticed { warning } else { "" }}")
  })
}

test "a time that's within the margin, but beyond the percent, shows another table" with scenarios {
  with_packed_district(() => {
    var streets = district()
    streets[5].times[12] = 99
    write_file("newer.csv", table_of(streets))
    stdout = """
      street      wait  enter      drive  leave     original  difference
      Köprü          -  09:25:30  20m00s  09:45:30  09:45:30          0s
      Sahil Yolu     -  09:45:30   9m54s  09:55:24  09:54:30        +54s
      Kuşdili        -  09:55:24   1m49s  09:57:13  09:56:19        +54s
      Çarşı          -  09:57:13   1m00s  09:58:13  09:57:19        +54s
      Total: 32m43s, arriving at 09:58:13.
      By the original table: 31m49s, arriving at 09:57:19 (difference +54s).
      By the corrected table: 31m49s, arriving at 09:57:19 (difference +54s).
      The file wasn't packed from this table: Kuşdili differs by more than packing allows.

      """
    expect run_command(
      `route t.pack --at 09:25:30 --compare newer.csv Köprü "Sahil Yolu" Kuşdili Çarşı`
    ) == CommandResult { stdout }
  })
}

test "a time that's within the percent, but beyond the margin, shows another table" with scenarios {
  with_packed_district(() => {
    var streets = district()
    streets[0].times[12] = 1201
    streets[3].times[12] = 491
    write_file("other.csv", table_of(streets))
    stdout = """
      street      wait  enter      drive  leave     original  difference
      Sahil Yolu     -  07:00:00   9m54s  07:09:54  07:09:00        +54s
      Çevre Yolu     -  07:09:54   9m00s  07:18:54  07:18:00        +54s
      Köprü          -  07:18:54  20m00s  07:38:54  07:38:00        +54s
      Total: 38m54s, arriving at 07:38:54.
      By the original table: 38m00s, arriving at 07:38:00 (difference +54s).
      The file wasn't packed from this table: Köprü differs by more than packing allows.

      """
    expect run_command(
      `route t.pack --at 07:00:00 --compare other.csv "Sahil Yolu" "Çevre Yolu" Köprü`
    ) == CommandResult { stdout }
  })
}
