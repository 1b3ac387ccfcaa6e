// The warnings about names, links and namesakes, and the order of all warnings.
import file_details
import io
import server/scenarios { run_command }
import ../main { expect_report, section, with_files }

test "warnings are printed, and make the exit code 1" with scenarios {
  files = [
    ("factory/100-a.conf", "x = 1\nx 2\ny 3\n"),
    ("vessel/50-b.conf", "y = 1\n\0\0"),
    ("vessel/50-b.old.conf", "y = 0\n"),
  ]
  with_files(files, () => {
    expect section("Warnings") == [
      "factory/100-a.conf loads before vessel/50-b.conf, since names are compared byte by byte",
      "factory/100-a.conf:2 isn't a setting, a heading or a comment, so it's ignored, like 1 other",
      "vessel/50-b.conf is only read up to a NUL byte. It may be damaged, or in UTF-16",
      "vessel/50-b.old.conf looks like a backup copy, but it loads, and has the last word on y",
    ]
    expect run_command("factory vessel").exit_code == 1
  })
}

test "a dated copy that loads gets a warning, and so does a NUL in its original" with scenarios {
  files = [
    ("vessel/30-imu-20261201.conf", "filter = slow\nheater = on\n"),
    ("vessel/30-imu.conf", "filter = fast\n\0rate = 200\n"),
    ("vessel/30-imu.conf.bak", "filter = raw\n"),
  ]
  report = """
    Folders, lowest priority first
      vessel

    Loaded, in order
      1  vessel/30-imu-20261201.conf  partly overridden by vessel/30-imu.conf
      2  vessel/30-imu.conf           in effect

    Skipped
      vessel/30-imu.conf.bak  doesn't end in .conf

    Final settings
      filter = fast  (vessel/30-imu.conf:1)
          overrides slow  (vessel/30-imu-20261201.conf:1)
      heater = on  (vessel/30-imu-20261201.conf:2)

    Warnings
      vessel/30-imu-20261201.conf looks like a backup copy, but it loads, and has the last word on heater
      vessel/30-imu.conf is only read up to a NUL byte. It may be damaged, or in UTF-16

    Suggested renames, each taken by itself
      (--all adds 2 more, for what doesn't look like a fix)
    """
  expect_report(files, "vessel", 1, report)
}

test "a broken link under a name that should load gets a warning" with scenarios {
  with_files([("factory/20-gnss.conf", "gnss.mask = 5\n")], () => {
    io.make_folders("vessel")
    file_details.make_symlink(each("gone", "50-mask.conf"), "vessel/50-mask.conf")
    file_details.make_symlink("gone", "factory/50-mask.conf")
    file_details.make_symlink("gone", "vessel/60-rate.txt")
    file_details.make_symlink("/dev/null", "vessel/70-log.conf")
    expect section("Warnings")
      == ["vessel/50-mask.conf is a broken link, so nothing loads under that name"]
    expect run_command("factory vessel").exit_code == 1
  })
}

test "a namesake that sets nothing doesn't wipe out the defaults without a warning" with scenarios {
  files = [
    ("factory/20-gnss.conf", "gnss.mask = 5\n"),
    ("factory/30-imu.conf", "imu.filter = slow\n"),
    ("factory/40-log.conf", "log.level = info\n"),
    ("factory/50-spare.conf", "# nothing yet\n"),
    ("factory/60-wind.conf", "wind.port = 2\n"),
    ("vessel/20-gnss.conf", ""),
    ("vessel/30-imu.conf", "# imu.filter = fast\n"),
    ("vessel/40-log.conf/notes", ""),
    ("vessel/50-spare.conf", ""),
    ("vessel/60-wind.conf", "wind.port = 3\n"),
  ]
  report = """
    Folders, lowest priority first
      factory
      vessel

    Loaded, in order
      1  vessel/20-gnss.conf   sets nothing
      2  vessel/30-imu.conf    sets nothing
      3  vessel/50-spare.conf  sets nothing
      4  vessel/60-wind.conf   in effect

    Skipped
      factory/20-gnss.conf   hidden by its namesake vessel/20-gnss.conf
      factory/30-imu.conf    hidden by its namesake vessel/30-imu.conf
      factory/40-log.conf    hidden by its namesake vessel/40-log.conf, a folder, which the loader doesn't enter
      vessel/40-log.conf     a folder, which the loader doesn't enter
      factory/50-spare.conf  hidden by its namesake vessel/50-spare.conf
      factory/60-wind.conf   hidden by its namesake vessel/60-wind.conf

    Final settings
      wind.port = 3  (vessel/60-wind.conf:1)

    Warnings
      factory/20-gnss.conf is hidden by vessel/20-gnss.conf, which sets nothing
      factory/30-imu.conf is hidden by vessel/30-imu.conf, which sets nothing
      factory/40-log.conf is hidden by vessel/40-log.conf, which sets nothing

    Suggested renames, each taken by itself
      (--all adds 4 more, for what doesn't look like a fix)
    """
  expect_report(files, "factory vessel", 1, report)
}

test "a broken link that hides settings gets both warnings, and a link to /dev/null none"
    with scenarios {
  with_files([("factory/20-gnss.conf", "gnss.mask = 5\n"), ("vessel/notes", "")], () => {
    file_details.make_symlink("gone", "vessel/20-gnss.conf")
    expect section("Warnings") == [
      "factory/20-gnss.conf is hidden by vessel/20-gnss.conf, which sets nothing",
      "vessel/20-gnss.conf is a broken link, so nothing loads under that name",
    ]

    io.remove("vessel/20-gnss.conf")
    file_details.make_symlink("/dev/null", "vessel/20-gnss.conf")
    expect section("Warnings") == ["(none)"]
    expect run_command("factory vessel").exit_code == 0
  })
}

test "an unreadable file isn't taken to set nothing, whether it hides or is hidden" with scenarios {
  with_files([("factory/a.conf", "x = 1"), ("vessel/a.conf", "")], () => {
    file_details.chmod("factory/a.conf", 0)
    expect section("Warnings") == ["factory/a.conf is hidden by vessel/a.conf, which sets nothing"]

    file_details.chmod("factory/a.conf", 0o644)
    file_details.chmod("vessel/a.conf", 0)
    expect section("Warnings") == ["(none)"]
  })
}

test "each fragment's warnings are together, and those of loaded ones come first" with scenarios {
  files = [
    ("factory/20-gnss.conf", "gnss.mask = 4\ngnss.mask = 5\n# one\rtwo\noops\n# three\rfour\n"),
    ("vessel/50-ship.old.conf", "gnss.mask = 8\ngnss.mask = 9\n"),
    ("vessel/10-log.cfg", "log.level = info\nlog.level = debug\n"),
  ]
  report = """
    Folders, lowest priority first
      factory
      vessel

    Loaded, in order
      1  factory/20-gnss.conf     overridden by vessel/50-ship.old.conf
      2  vessel/50-ship.old.conf  in effect

    Skipped
      vessel/10-log.cfg  doesn't end in .conf

    Final settings
      gnss.mask = 9  (vessel/50-ship.old.conf:2)
          overrides 5  (factory/20-gnss.conf:2)

    Warnings
      factory/20-gnss.conf:4 isn't a setting, a heading or a comment, so it's ignored
      factory/20-gnss.conf:3 has a CR in the middle, which doesn't end a line
      factory/20-gnss.conf:1 sets gnss.mask to 4, but line 2 replaces that with 5
      vessel/50-ship.old.conf looks like a backup copy, but it loads, and has the last word on gnss.mask
      vessel/50-ship.old.conf:1 sets gnss.mask to 8, but line 2 replaces that with 9
      vessel/10-log.cfg:1 sets log.level to info, but line 2 replaces that with debug

    Suggested renames, each taken by itself
      mv -i -- vessel/10-log.cfg vessel/10-log.conf
          log.level is set to debug
      (--all adds 1 more, for what doesn't look like a fix)
    """
  expect_report(files, "factory vessel", 1, report)
}

test "skipped fragments get all four warnings about text, in the order of Skipped" with scenarios {
  files = [
    ("factory/b.txt", "x = 1\nx = 2\n#\r#\noops\n\0"),
    ("vessel/a.txt", "y = 1\noops\n"),
    ("vessel/b.txt", "z = 1\noops\n"),
  ]
  with_files(files, () => {
    expect section("Warnings", "--all factory vessel") == [
      "vessel/a.txt:2 isn't a setting, a heading or a comment, so it's ignored",
      "factory/b.txt:4 isn't a setting, a heading or a comment, so it's ignored",
      "factory/b.txt is only read up to a NUL byte. It may be damaged, or in UTF-16",
      "factory/b.txt:3 has a CR in the middle, which doesn't end a line",
      "factory/b.txt:1 sets x to 1, but line 2 replaces that with 2",
      "vessel/b.txt:2 isn't a setting, a heading or a comment, so it's ignored",
    ]
  })
}

test "each hidden fragment is told of the highest namesake, before its other warnings"
    with scenarios {
  files = [("factory/a.conf", "x = 1"), ("vessel/a.conf", "x = 2\noops"), ("temporary/a.conf", "")]
  with_files(files, () => {
    expect section(
      "Warnings",
      "{each("--all", "--fix vessel/a.conf")} --key y factory vessel temporary",
    )
      == [
        "factory/a.conf is hidden by temporary/a.conf, which sets nothing",
        "vessel/a.conf is hidden by temporary/a.conf, which sets nothing",
        "vessel/a.conf:2 isn't a setting, a heading or a comment, so it's ignored",
      ]
  })
}
