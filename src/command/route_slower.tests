// Timing a route with --slower.
import server/scenarios { CommandResult, run_command, write_file }
import ../main { error, with_closing_streets, with_packed_city, with_rainy_streets, with_tool }
import ../samples { flat, flat_but }
import ../timetable { Street }
import ./tables { table_of }

test "a slowed route says so, and goes by the raised times" with scenarios {
  with_rainy_streets(() => {
    stdout = """
      Slowed by 20%.
      street          wait  enter     drive  leave
      Bağdat Caddesi     -  09:50:01  8m01s  09:58:02
      Geçit              -  09:58:02     0s  09:58:02
      Moda Caddesi       -  09:58:02  2m02s  10:00:04
      Total: 10m03s, arriving at 10:00:04.

      """
    expect run_command(
      `route t.pack --at 09:50:01 --slower 20 "Bağdat Caddesi" Geçit "Moda Caddesi"`
    ) == CommandResult { stdout }
  })
}

test "a slowed time is held to 65535" with scenarios {
  with_rainy_streets(() => {
    stdout = """
      Slowed by 100%.
      street        wait  enter         drive  leave
      Moda Caddesi     -  08:00:00      3m22s  08:03:22
      Vapur            -  08:03:22  18h12m15s  02:15:37+1d
      Total: 18h15m37s, arriving at 02:15:37+1d.

      """
    expect run_command(`route t.pack --at 08:00:00 --slower 100 "Moda Caddesi" Vapur`)
      == CommandResult { stdout }
  })
}

test "a slower courier runs into a closure, and waits only until it's over" with scenarios {
  with_rainy_streets(() => {
    stdout = """
      Slowed by 20%.
      street            wait  enter     drive  leave
      Moda Caddesi         -  09:58:15  2m02s  10:00:17
      Çarşı         7h59m43s  18:00:00  1m12s  18:01:12
      Total: 8h02m57s, arriving at 18:01:12.

      """
    expect run_command(`route t.pack --at 09:58:15 --slower 20 "Moda Caddesi" Çarşı`)
      == CommandResult { stdout }
  })
}

test "the warning goes by the slowed times and margins" with scenarios {
  with_rainy_streets(() => {
    stdout = """
      Slowed by 20%.
      street        wait  enter     drive  leave
      Moda Caddesi     -  09:57:43  2m02s  09:59:45
      Geçit            -  09:59:45     0s  09:59:45
      Çarşı            -  09:59:45  1m12s  10:00:57
      Total: 3m14s, arriving at 10:00:57.
      Too near to call: Çarşı closes at 10:00:00. The route may end from 10:00:37 to 18:01:20.

      """
    expect run_command(`route t.pack --at 09:57:43 --slower 20 "Moda Caddesi" Geçit Çarşı`)
      == CommandResult { stdout }
  })
}

test "in version 1, the tolerance is slowed as each street's margin" with scenarios {
  (tolerance, warning) = each(
    (
      5,
      "Too near to call: Çarşı closes at 10:00:00. The route may end from 10:00:54 to 18:01:18.\n",
    ),
    (4, ""),
  )
  with_closing_streets("-t {tolerance}", () => {
    trip = """
      Slowed by 20%.
      street  wait  enter     drive  leave
      Moda       -  09:57:54  2m00s  09:59:54
      Çarşı      -  09:59:54  1m12s  10:01:06
      Total: 3m12s, arriving at 10:01:06.

      """
    expect run_command("route t.pack --at 09:57:54 --slower 20 Moda Çarşı")
      == CommandResult { stdout: trip + warning }
  })
}

test "as a jam clears in the rain, setting off later still doesn't end earlier" with scenarios {
  // Raised and left uncut, Bahariye would take 2232s at 17:15, 1152s at 17:30 and 72s at 17:45.
  (at, total) =
    each(("17:15", "31m12s"), ("17:20", "26m12s"), ("17:30", "16m12s"), ("17:45", "1m12s"))
  with_packed_city(() => {
    expect run_command("route city.pack --at {at} --slower 20 Bahariye").stdout
      .ends_with("Total: {total}, arriving at 17:46:12.\n")
  })
}

test "a slowed route may name a street twice, and doesn't mention a cut" with scenarios {
  with_tool(() => {
    write_file("t.csv", table_of([
      Street { name: "Köprü", times: flat_but(100, [(32, 1000)]) },
      Street { name: "Moda", times: flat(60) },
    ]))
    summary = """
      No times needed correcting.
      Packed 2 streets into 317 bytes.
        shared profiles:       0
        streets that share:    0
        exceptions:            2
        largest error:         0s

      """
    expect run_command("pack t.csv -o t.pack --profiles 0") == CommandResult { stdout: summary }
    stdout = """
      Slowed by 20%.
      street  wait  enter      drive  leave
      Köprü      -  08:00:00  17m00s  08:17:00
      Moda       -  08:17:00   1m12s  08:18:12
      Moda       -  08:18:12   1m12s  08:19:24
      Total: 19m24s, arriving at 08:19:24.

      """
    expect run_command("route t.pack --at 08:00 --slower 20 Köprü Moda Moda")
      == CommandResult { stdout }
  })
}

test "a route that's slowed by 0 is a dry one, and can be compared" with scenarios {
  with_rainy_streets(() => {
    stdout = """
      street        wait  enter     drive  leave     original  difference
      Moda Caddesi     -  09:58:15  1m41s  09:59:56  09:59:56          0s
      Çarşı            -  09:59:56  1m00s  10:00:56  10:00:56          0s
      Total: 2m41s, arriving at 10:00:56.
      Too near to call: Çarşı closes at 10:00:00. The route may end from 10:00:40 to 18:01:06.
      By the original table: 2m41s, arriving at 10:00:56 (difference 0s).

      """
    expect run_command(`route t.pack --at 09:58:15 --slower 0 --compare t.csv "Moda Caddesi" Çarşı`)
      == CommandResult { stdout }
  })
}

test "a slowed route can't be compared, whatever the files hold" with scenarios {
  with_rainy_streets(() => {
    for options in ["t.pack --slower 20 --compare t.csv", "t.csv --compare x --slower 1"] {
      expect run_command("route {options} --at 08:00 \"Moda Caddesi\"")
        == error(2, "--slower can't be used with --compare (see --help)")
    }
  })
}

test "a slowed route that's refused prints nothing" with scenarios {
  with_packed_city(() => {
    expect run_command("route city.pack --at 09:00 --slower 20 Moda moda")
      == error(1, "city.pack: no street is named moda")
    expect run_command("route city.pack --at 09:00 --slower 20 Moda Yasak")
      == error(1, "city.pack: Yasak is closed all day")
  })
}
