import server/scenarios { main_host, read_file, run_command, write_file }
import ./tables { city, district_limits, night_spreadsheet }

test "an --out that's the table is refused, and the table is left as it was" with scenarios {
  (name, text) = each(("city.csv", city()), ("t.csv", night_spreadsheet()))
  with_night_streets(() => {
    expect run_command("pack {name} -o ./{name}") == error(2, "--out would overwrite the table")
    expect read_file(name) == text
  })
}

test "an --out that's the limits is refused, and they're left as they were" with scenarios {
  with_packed_district(() => {
    expect run_command("pack t.csv -o ./limits.csv --limits limits.csv")
      == error(2, "--out would overwrite the limits")
    expect read_file("limits.csv") == district_limits
  })
}

test "an --out that would be written directly is refused, and nothing is reported" with scenarios {
  with_tool(() => {
    write_file("/sys/setting", "kept")
    main_host().run_function(() => {
      file_details.make_symlink("/sys/setting", "link") catch e { panic("{e}") }
    })

    for out in ["/dev/stderr", "/dev/fd/3", "//dev/fd/3", "/sys/setting", "link"] {
      expect run_command("pack city.csv -o {out}")
        == error(2, "--out can't be in /dev or /sys, except /dev/null or under /dev/shm")
    }

    expect read_file("/sys/setting") == "kept"
  })
}

test "an --out that just can't be saved is still a failed write" with scenarios {
  with_tool(() => {
    main_host().run_function(() => {
      file_details.make_symlink("no/folder", "link") catch e { panic("{e}") }
    })

    expect run_command("pack city.csv -o {each("village.csv/a", "link")}").exit_code == 3
  })
}
