import server/scenarios { main_host, read_file, run_command, write_file }

test "an --out that would be written directly is refused, and nothing is reported" with scenarios {
  with_tool(() => {
    write_file("/sys/setting", "kept")
    main_host().run_function(() => {
      file_details.make_symlink("/sys/setting", "link") catch e { panic("{e}") }
    })

    for out in ["/dev/stderr", "/dev/fd/3", "//dev/fd/3", "/sys/setting", "link"] {
      expect run_command("pack city.csv -o {out}")
        == error(2, "--out can't be in /dev or /sys, except /dev/null or under /dev/shm")
    }

    expect read_file("/sys/setting") == "kept"
  })
}

test "an --out that just can't be saved is still a failed write" with scenarios {
  with_tool(() => {
    main_host().run_function(() => {
      file_details.make_symlink("no/folder", "link") catch e { panic("{e}") }
    })

    expect run_command("pack city.csv -o {each("village.csv/a", "link")}").exit_code == 3
  })
}
