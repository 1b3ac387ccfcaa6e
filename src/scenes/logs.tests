// Which files are taken for logs, and what becomes of them.
import file_details
import server/scenarios { run_command, write_file }
import ../main { expect_refusal, expect_report, layered_defaults, section, with_files }

const gnss_log = """
  2027-01-01T00:00:00.000 gnss fix=3 sats=9
  2027-01-01T00:00:00.100 gnss fix=3 sats=9
  2027-01-01T00:00:00.200 gnss fix=3 sats=9

  """

const log_note = "it looks like a log or other data"

fn fix_of_size(size: Size) -> Text { "rate = 10\n#".pad_end(size, 'x') }

test "a skipped file is taken for a log once it has over 1,000,000 bytes" with scenarios {
  with_files([("temporary/50-rate.txt", fix_of_size(1_000_000))], () => {
    command = "mv -i -- temporary/50-rate.txt temporary/50-rate.conf"
    expect section("Suggested", "temporary") == [command, "    rate is set to 10"]

    write_file("temporary/50-rate.txt", fix_of_size(1_000_001))
    expect section("Skipped", "temporary")
      == ["temporary/50-rate.txt  doesn't end in .conf; {log_note}"]
    expect section("Suggested", "--all temporary") == ["(none)"]
    expect run_command("temporary").exit_code == 0
    expect section("Plan", "--fix temporary/50-rate.txt temporary") == [command]
    expect section("What", "--fix temporary/50-rate.txt temporary") == ["rate is set to 10"]
  })
}

test "an accepted name loads at any size, and even if it ends in .log" with scenarios {
  with_files([("etc/50-rate.conf", fix_of_size(1_000_001)), ("etc/a.log", "x = 1")], () => {
    expect section("Final", "etc") == ["rate = 10  (etc/50-rate.conf:1)"]
    expect section("Final", "-e .log etc") == ["x = 1  (etc/a.log:1)"]
  })
}

test "only a file or a link to one is taken for a log, even if it's unreadable" with scenarios {
  files = [("big", fix_of_size(1_000_001)[..]), ("etc/c.log/x", ""), ("etc/d.log", "x = 1")]
  with_files(files, () => {
    file_details.make_symlink("../big", "etc/.a.conf")
    file_details.make_symlink("gone", "etc/b.log")
    file_details.chmod("etc/d.log", 0)
    expect section("Skipped", "etc") == [
      "etc/.a.conf  starts with a dot; {log_note}",
      "etc/b.log    doesn't end in .conf; it's also a broken link",
      "etc/c.log    doesn't end in .conf; it's also a folder, which the loader doesn't enter",
      "etc/d.log    doesn't end in .conf; it's also unreadable (access is denied); {log_note}",
    ]
    expect_refusal(
      "--fix etc/d.log etc",
      "etc/d.log: --fix needs a file or a link to one, but it's unreadable (access is denied)",
    )
  })
}

test "a log gets no suggestion, even with --all" with scenarios {
  files = layered_defaults + [("temporary/gnss.log", gnss_log)]
  report = """
    Folders, lowest priority first
      factory
      vessel
      temporary

    Loaded, in order
      1  factory/10-defaults.conf  overridden by factory/20-model.conf, vessel/50-ship.conf
      2  factory/20-model.conf     in effect
      3  vessel/50-ship.conf       in effect

    Skipped
      temporary/gnss.log  doesn't end in .conf; it looks like a log or other data

    Final settings
      mask = 15  (vessel/50-ship.conf:1)
          overrides 5  (factory/10-defaults.conf:1)
      rate = 2  (factory/20-model.conf:1)
          overrides 1  (factory/10-defaults.conf:2)

    Warnings
      (none)

    Suggested renames, each taken by itself
      mv -i -- factory/10-defaults.conf factory/51-defaults.conf
          mask changes from 15 to 5
          rate changes from 2 to 1
    """
  expect_report(files, "--all factory vessel temporary", 1, report)
}

test "a log isn't counted by the hint, and other skipped files are still fixes" with scenarios {
  files = [
    ("factory/20-gnss.conf", "gnss.mask = 5\n"),
    ("factory/30-imu.cfg", "imu.filter = slow\n"),
    ("temporary/40-log.txt", "log.level = debug\n"),
    ("temporary/gnss.log", gnss_log),
  ]
  report = """
    Folders, lowest priority first
      factory
      temporary

    Loaded, in order
      1  factory/20-gnss.conf  in effect

    Skipped
      factory/30-imu.cfg    doesn't end in .conf
      temporary/40-log.txt  doesn't end in .conf
      temporary/gnss.log    doesn't end in .conf; it looks like a log or other data

    Final settings
      gnss.mask = 5  (factory/20-gnss.conf:1)

    Warnings
      (none)

    Suggested renames, each taken by itself
      mv -i -- factory/30-imu.cfg factory/30-imu.conf
          imu.filter is set to slow
      mv -i -- temporary/40-log.txt temporary/40-log.conf
          log.level is set to debug
    """
  expect_report(files, "factory temporary", 1, report)
}

test "a plan makes a log load if --fix names it" with scenarios {
  files = [
    ("factory/20-gnss.conf", "gnss.mask = 5\n"),
    ("temporary/60-mask.log", "gnss.mask = 15\n"),
  ]
  report = """
    Folders, lowest priority first
      factory
      temporary

    Loaded, in order
      1  factory/20-gnss.conf  in effect

    Skipped
      temporary/60-mask.log  doesn't end in .conf; it looks like a log or other data

    Final settings
      gnss.mask = 5  (factory/20-gnss.conf:1)

    Warnings
      (none)

    Plan, to run in this order
      mv -i -- temporary/60-mask.log temporary/60-mask.conf

    What the plan changes
      gnss.mask changes from 5 to 15
    """
  expect_report(files, "--fix temporary/60-mask.log factory temporary", 1, report)
}
