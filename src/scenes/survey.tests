// What loads and in what order, why the rest is skipped, and the final settings.
import file_details
import server/scenarios { run_command, write_file }
import ../main { expect_report, section, with_files }

test "the report gives the order, the reasons and the final settings" with scenarios {
  files = [
    ("factory/20-gnss.conf", "[gnss]\nmask = 5\nrate = 1\n"),
    ("factory/30-imu.conf", "imu.filter = slow\n"),
    ("factory/40-log.conf", "log.level = debug\n"),
    ("vessel/100-mask.conf", "gnss.mask = 15\n"),
    ("vessel/30-imu.conf", "imu.filter = fast\n"),
    ("vessel/50-rate.conf.txt", "gnss.rate = 10\n"),
    ("vessel/.60-test.conf", ""),
  ]
  with_files(files, () => {
    file_details.make_symlink("/dev/null", "vessel/40-log.conf")
    arguments = "factory vessel/ temporary"
    expect section("Folders", arguments)
      == ["factory", "vessel/", "temporary (missing, so it counts as empty)"]
    expect section("Loaded", arguments) == [
      "1  vessel/100-mask.conf  overridden by factory/20-gnss.conf",
      "2  factory/20-gnss.conf  in effect",
      "3  vessel/30-imu.conf    in effect",
    ]
    expect section("Skipped", arguments) == [
      "vessel/.60-test.conf     starts with a dot",
      "factory/30-imu.conf      hidden by its namesake vessel/30-imu.conf",
      "factory/40-log.conf      disabled by vessel/40-log.conf, a link to /dev/null",
      "vessel/40-log.conf       a link to /dev/null",
      "vessel/50-rate.conf.txt  doesn't end in .conf",
    ]
    expect section("Final settings", arguments) == [
      "gnss.mask = 5  (factory/20-gnss.conf:2)",
      "    overrides 15  (vessel/100-mask.conf:1)",
      "gnss.rate = 1  (factory/20-gnss.conf:3)",
      "imu.filter = fast  (vessel/30-imu.conf:1)",
    ]
  })
}

test "names load in byte order, so 100 is before 20 and Z is before a" with scenarios {
  files = [
    ("factory/20-gnss.conf", "gnss.mask = 5\n"),
    ("factory/a-log.conf", "log.level = info\n"),
    ("vessel/100-mask.conf", "gnss.mask = 15\n"),
    ("vessel/Z-log.conf", "log.level = debug\n"),
  ]
  report = """
    Folders, lowest priority first
      factory
      vessel

    Loaded, in order
      1  vessel/100-mask.conf  overridden by factory/20-gnss.conf
      2  factory/20-gnss.conf  in effect
      3  vessel/Z-log.conf     overridden by factory/a-log.conf
      4  factory/a-log.conf    in effect

    Skipped
      (none)

    Final settings
      gnss.mask = 5  (factory/20-gnss.conf:1)
          overrides 15  (vessel/100-mask.conf:1)
      log.level = info  (factory/a-log.conf:1)
          overrides debug  (vessel/Z-log.conf:1)

    Warnings
      vessel/100-mask.conf loads before factory/20-gnss.conf, since names are compared byte by byte

    Suggested renames, each taken by itself
      mv -i -- vessel/100-mask.conf vessel/21-mask.conf
          gnss.mask changes from 5 to 15
      mv -i -- vessel/Z-log.conf vessel/zz-Z-log.conf
          log.level changes from info to debug
    """
  expect_report(files, "factory vessel", 1, report)
}

test "odd names, keys and values are spelled as bash reads them" with scenarios {
  files = [
    ("vessel/.40-rate.conf", "rate = 10\n"),
    ("vessel/50-sjø.conf", "\u{feff}ship name =\r\nmask = 5 # low\r\n"),
    ("vessel/60-fix.conf ", "mask = 15\n"),
  ]
  report = """
    Folders, lowest priority first
      vessel

    Loaded, in order
      1  $'vessel/50-sj\\xc3\\xb8.conf'  in effect

    Skipped
      vessel/.40-rate.conf   starts with a dot
      'vessel/60-fix.conf '  doesn't end in .conf

    Final settings
      mask = 5 # low  ($'vessel/50-sj\\xc3\\xb8.conf':2)
      'ship name' = ''  ($'vessel/50-sj\\xc3\\xb8.conf':1)

    Warnings
      (none)

    Suggested renames, each taken by itself
      mv -i -- vessel/.40-rate.conf vessel/40-rate.conf
          rate is set to 10
      mv -i -- 'vessel/60-fix.conf ' vessel/60-fix.conf
          mask changes from 5 # low to 15
    """
  expect_report(files, "vessel", 1, report)
}

test "no list is cut short" with scenarios {
  with_files([], () => {
    for number in 100..150 {
      write_file("etc/{number}.old.conf", "key{number} = 1")
      write_file("etc/{number}.txt", "other{number} = 1")
    }

    expect section(each("Loaded", "Skipped", "Final settings", "Warnings"), "etc").size == 50
    expect section("Suggested", "etc").size == 100
  })
}

test "the report says why a folder counts once, and why a fix gets no name" with scenarios {
  rival = "z".repeat(250) + ".conf"
  with_files([("vessel/a.conf", "x=1"), ("vessel/{rival}", "x=2")], () => {
    file_details.make_symlink("vessel", "factory")
    expect section("Folders") == ["factory (the same folder as vessel, below)", "vessel"]
    expect section("Suggested") == [
      "vessel/a.conf doesn't take effect, but no rename is suggested: "
        + "no name that's short enough was found",
    ]
  })
}

test "an unreadable fragment makes the settings uncertain, if the loader opens it" with scenarios {
  with_files([("etc/a.conf", "x=1"), ("etc/b.txt", "x=2")], () => {
    file_details.chmod("etc/b.txt", 0)
    expect run_command("etc").exit_code == 0
    expect section("Skipped", "etc")
      == ["etc/b.txt  doesn't end in .conf; it's also unreadable (access is denied)"]

    file_details.chmod("etc/a.conf", 0)
    result = run_command("etc")
    expect result.exit_code == 2
    expect result.stderr == "fragments: a fragment couldn't be read\n"
    expect result.stdout.contains("etc/a.conf  unreadable (access is denied)")
    expect result.stdout.contains("Final settings (UNCERTAIN")
  })
}
