// Timing a dry route, and warning of a closing that's too near to call.

import server/scenarios { CommandResult, read_file_bytes, run_command, write_file }

test "route times each street from the file, and waits at a closure" with scenarios {
  with_packed_city(() => {
    stdout = """
      street      wait  enter     drive  leave
      Akarsu         -  09:59:00  1m40s  10:00:40
      Moda      29m20s  10:30:00  5m00s  10:35:00
      Bahariye       -  10:35:00  1m00s  10:36:00
      Total: 37m00s, arriving at 10:36:00.

      """
    expect run_command("route city.pack --at 09:59 Akarsu Moda Bahariye")
      == CommandResult { stdout }
    expect run_command("route city.pack --at 23:59:30 Akarsu Akarsu").stdout
      .ends_with("Total: 3m20s, arriving at 00:02:50+1d.\n")
  })
}

test "route waits out a closure across midnight, but not one that never ends" with scenarios {
  with_night_streets(() => {
    stdout = """
      street          wait  enter         drive  leave
      Şair Nedim         -  23:20:00     16m40s  23:36:40
      Gece          38m20s  00:15:00+1d   2m10s  00:17:10+1d
      Ali "Bey", 2       -  00:17:10+1d   1m00s  00:18:10+1d
      Total: 58m10s, arriving at 00:18:10+1d.

      """
    expect run_command(`route t.pack --at 23:20 "Şair Nedim" Gece 'Ali "Bey", 2'`)
      == CommandResult { stdout }
    expect run_command("route t.pack --at 08:00 Gece Yasak")
      == error(1, "t.pack: Yasak is closed all day")
  })
}

test "route refuses what it can't time" with scenarios {
  with_packed_city(() => {
    expect run_command("route city.pack --at 09:00 Moda moda")
      == error(1, "city.pack: no street is named moda")
    expect run_command("route city.pack --at 09:00 Moda Yasak")
      == error(1, "city.pack: Yasak is closed all day")
    expect run_command("route city.csv --at 09:00 Moda")
      == error(1, "city.csv: this isn't a packed file")
    write_file("cut.pack", (read_file_bytes("city.pack") else [])[..400])
    expect run_command("route cut.pack --at 09:00 Moda")
      == error(1, "cut.pack: this file is damaged")
    expect run_command("route x --at 09:00 Moda") == error(2, `"x": no such file or folder`)
    for arguments in ["--at 24:00 Moda", "--at 09:00", "Moda"] {
      expect run_command("route city.pack {arguments}").exit_code == 2
    }
  })
}

test "route warns if it gets in just before a closing, even past exceptions" with scenarios {
  with_closing_streets(each("", "--profiles 0"), () => {
    near = """
      street  wait  enter     drive  leave
      Moda       -  09:58:15  1m40s  09:59:55
      Çarşı      -  09:59:55  1m00s  10:00:55
      Total: 2m40s, arriving at 10:00:55.
      Too near to call: Çarşı closes at 10:00:00. The route may end from 10:00:45 to 18:01:05.

      """
    expect run_command("route t.pack --at 09:58:15 Moda Çarşı") == CommandResult { stdout: near }
    clear = """
      street  wait  enter     drive  leave
      Moda       -  09:58:14  1m40s  09:59:54
      Çarşı      -  09:59:54  1m00s  10:00:54
      Total: 2m40s, arriving at 10:00:54.

      """
    expect run_command("route t.pack --at 09:58:14 Moda Çarşı") == CommandResult { stdout: clear }
  })
}

test "route warns if it just misses a closing, and does so before comparing" with scenarios {
  with_closing_streets("", () => {
    near = """
      street      wait  enter     drive  leave     original  difference
      Moda           -  09:58:24  1m40s  10:00:04  10:00:04          0s
      Çarşı   7h59m56s  18:00:00  1m00s  18:01:00  18:01:00          0s
      Total: 8h02m36s, arriving at 18:01:00.
      Too near to call: Çarşı closes at 10:00:00. The route may end from 10:00:54 to 18:01:05.
      By the original table: 8h02m36s, arriving at 18:01:00 (difference 0s).

      """
    expect run_command("route t.pack --at 09:58:24 --compare t.csv Moda Çarşı")
      == CommandResult { stdout: near }
    clear = """
      street      wait  enter     drive  leave
      Moda           -  09:58:25  1m40s  10:00:05
      Çarşı   7h59m55s  18:00:00  1m00s  18:01:00
      Total: 8h02m35s, arriving at 18:01:00.

      """
    expect run_command("route t.pack --at 09:58:25 Moda Çarşı") == CommandResult { stdout: clear }
  })
}

test "route warns of a closing at midnight, and names only the first" with scenarios {
  with_closing_streets("", () => {
    stdout = """
      street  wait  enter        drive  leave
      Moda       -  23:58:12     1m40s  23:59:52
      Kısa       -  23:59:52        2s  23:59:54
      Gece       -  23:59:54       30s  00:00:24+1d
      Liman      -  00:00:24+1d    40s  00:01:04+1d
      Total: 2m52s, arriving at 00:01:04+1d.
      Too near to call: Gece closes at 00:00:00+1d. The route may end from 00:00:47+1d to 06:01:20+1d.

      """
    expect run_command("route t.pack --at 23:58:12 Moda Kısa Gece Liman")
      == CommandResult { stdout }
  })
}

test "errors from before a wait don't count toward a later closing" with scenarios {
  with_closing_streets("", () => {
    stdout = """
      street    wait  enter      drive  leave
      Moda         -  17:00:00   1m40s  17:01:40
      Moda         -  17:01:40   1m40s  17:03:20
      Çarşı   56m40s  18:00:00   1m00s  18:01:00
      Sahil        -  18:01:00  13m49s  18:14:49
      Pazar        -  18:14:49     45s  18:15:34
      Total: 1h15m34s, arriving at 18:15:34.

      """
    expect run_command("route t.pack --at 17:00:00 Moda Moda Çarşı Sahil Pazar")
      == CommandResult { stdout }
  })
}

test "the warning goes by the file's tolerance, and not by a reopening" with scenarios {
  (tolerance, at, ending) = each(
    (0, "09:58:19", "arriving at 10:00:59.\n"),
    (0, "09:58:20", "arriving at 18:01:00.\n"),
    (20, "09:58:00", "closes at 10:00:00. The route may end from 10:00:00 to 18:01:20.\n"),
    (20, "17:58:20", "arriving at 18:01:00.\n"),
  )
  with_closing_streets("-t {tolerance}", () => {
    expect run_command("route t.pack --at {at} Moda Çarşı").stdout.ends_with(ending)
  })
}

test "the reckonings go by each street's margin" with scenarios {
  with_packed_district(() => {
    stdout = """
      street      wait  enter      drive  leave     original  difference
      Köprü          -  09:25:31  20m00s  09:45:31  09:45:31          0s
      Sahil Yolu     -  09:45:31   9m54s  09:55:25  09:54:31        +54s
      Kuşdili        -  09:55:25   1m49s  09:57:14  09:56:20        +54s
      Çarşı          -  09:57:14   1m00s  09:58:14  09:57:20        +54s
      Total: 32m43s, arriving at 09:58:14.
      Too near to call: Çarşı closes at 10:00:00. The route may end from 09:55:24 to 18:01:04.
      By the original table: 31m49s, arriving at 09:57:20 (difference +54s).
      By the corrected table: 31m49s, arriving at 09:57:20 (difference +54s).

      """
    expect run_command(
      `route t.pack --at 09:25:31 --compare t.csv Köprü "Sahil Yolu" Kuşdili Çarşı`
    ) == CommandResult { stdout }
  })
}
