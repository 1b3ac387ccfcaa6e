// What --key leaves out of the settings, the suggestions and a plan, and what it keeps.
import file_details
import server/scenarios { run_command, write_file }
import ../main { expect_refusal, expect_report, section, with_files }

test "settings are shown in the usual order, and once, however they're chosen" with scenarios {
  files = [
    ("factory/20-a.conf", "log.level = info\nimu.rate = 1\n[gnss]\nmask = 5\n"),
    ("vessel/50-b.conf", "gnss.mask = 15\nimu.rate = 2\n"),
  ]
  with_files(files, () => {
    expect section("Final", "--key log --key gnss.mask --key gnss --key log factory vessel") == [
      "gnss.mask = 15  (vessel/50-b.conf:1)",
      "    overrides 5  (factory/20-a.conf:4)",
      "log.level = info  (factory/20-a.conf:1)",
    ]
    expect section("Final", "--key gyro factory vessel") == ["(none)"]
    expect run_command("--key gyro factory vessel").exit_code == 0
  })
}

test "an unreadable fragment makes the settings uncertain, whichever are chosen" with scenarios {
  with_files([("etc/a.conf", "x=1"), ("etc/b.conf", "y=2")], () => {
    file_details.chmod("etc/b.conf", 0)
    result = run_command("--key {each("x", "y", "z")} etc")
    expect result.exit_code == 2 and result.stdout.contains("Final settings (UNCERTAIN")
  })
}

test "the hint counts only what --all would add for the chosen settings" with scenarios {
  files = [
    ("factory/20-gnss.conf", "gnss = on\n[gnss]\nmask = 5\noffset.x = 0\n"),
    ("factory/25-gnss2.conf", "gnss2.mask = 7\nGNSS.mask = 9\n"),
    ("vessel/50-ship.conf", "gnss.offset.x = 12.5\n"),
    ("temporary/80-spare.conf", "gnss2.mask = 8\n"),
  ]
  report = """
    Folders, lowest priority first
      factory
      vessel
      temporary

    Loaded, in order
      1  factory/20-gnss.conf     partly overridden by vessel/50-ship.conf
      2  factory/25-gnss2.conf    partly overridden by temporary/80-spare.conf
      3  vessel/50-ship.conf      in effect
      4  temporary/80-spare.conf  in effect

    Skipped
      (none)

    Final settings
      gnss = on  (factory/20-gnss.conf:1)
      gnss.mask = 5  (factory/20-gnss.conf:3)
      gnss.offset.x = 12.5  (vessel/50-ship.conf:1)
          overrides 0  (factory/20-gnss.conf:4)

    Warnings
      (none)

    Suggested renames, each taken by itself
      (--all adds 1 more, for what doesn't look like a fix)
    """
  expect_report(files, "--key gnss factory vessel temporary", 0, report)
}

test "only a fragment with a chosen value that isn't final keeps its suggestion" with scenarios {
  files = [
    ("factory/20-gnss.conf", "[gnss]\nmask = 5\nrate = 1\n"),
    ("factory/30-imu.conf", "imu.filter = slow\n"),
    ("factory/40-wind.conf", "wind.port = 2\n"),
    ("vessel/10-mask.conf", "gnss.mask = 15\n"),
    ("vessel/15-imu.conf", "imu.filter = fast\ngnss.rate = 1\n"),
    ("temporary/70-log.conf.off", "log.level = debug\n"),
  ]
  report = """
    Folders, lowest priority first
      factory
      vessel
      temporary

    Loaded, in order
      1  vessel/10-mask.conf   overridden by factory/20-gnss.conf
      2  vessel/15-imu.conf    partly overridden by factory/30-imu.conf
      3  factory/20-gnss.conf  in effect
      4  factory/30-imu.conf   in effect
      5  factory/40-wind.conf  in effect

    Skipped
      temporary/70-log.conf.off  doesn't end in .conf

    Final settings
      gnss.mask = 5  (factory/20-gnss.conf:2)
          overrides 15  (vessel/10-mask.conf:1)
      gnss.rate = 1  (factory/20-gnss.conf:3)

    Warnings
      (none)

    Suggested renames, each taken by itself
      mv -i -- vessel/10-mask.conf vessel/21-mask.conf
          gnss.mask changes from 5 to 15
    """
  expect_report(files, "--key gnss factory vessel temporary", 1, report)
  with_files(files, () => {
    arguments = "--key wind.port factory vessel temporary"
    expect section("Final", arguments) == ["wind.port = 2  (factory/40-wind.conf:1)"]
    expect section("Suggested", arguments) == ["(none)"]
    expect run_command(arguments).exit_code == 0
  })
}

test "a suggestion keeps its name when the one that took the plain name is left out"
    with scenarios {
  files = [
    ("factory/20-gnss.conf", "[gnss]\nmask = 5\n"),
    ("vessel/50-fix.conf.txt", "imu.filter = fast\n"),
    ("temporary/50-fix.conf.txt", "gnss.mask = 15\n"),
    ("temporary/70-log.conf.off", "log.level = debug\n"),
  ]
  report = """
    Folders, lowest priority first
      factory
      vessel
      temporary

    Loaded, in order
      1  factory/20-gnss.conf  in effect

    Skipped
      vessel/50-fix.conf.txt     doesn't end in .conf
      temporary/50-fix.conf.txt  doesn't end in .conf
      temporary/70-log.conf.off  doesn't end in .conf

    Final settings
      gnss.mask = 5  (factory/20-gnss.conf:2)

    Warnings
      (none)

    Suggested renames, each taken by itself
      mv -i -- temporary/50-fix.conf.txt temporary/50-fix-2.conf
          gnss.mask changes from 5 to 15
      mv -i -- temporary/70-log.conf.off temporary/70-log.conf
          log.level is set to debug
    """
  expect_report(
    files,
    "--key log --key gnss.mask --key gnss --all factory vessel temporary",
    1,
    report,
  )
}

test "a warning stays when its fragment's suggestion is left out" with scenarios {
  files = [
    ("factory/20-gnss.conf", "[gnss]\nmask = 5\n"),
    ("vessel/30-imu.conf", "imu.filter = fast\n"),
    ("temporary/50-log.conf.txt", "log.level = info\nlog.level = debug\n"),
  ]
  report = """
    Folders, lowest priority first
      factory
      vessel
      temporary

    Loaded, in order
      1  factory/20-gnss.conf  in effect
      2  vessel/30-imu.conf    in effect

    Skipped
      temporary/50-log.conf.txt  doesn't end in .conf

    Final settings
      (none)

    Warnings
      temporary/50-log.conf.txt:1 sets log.level to info, but line 2 replaces that with debug

    Suggested renames, each taken by itself
      (none)
    """
  expect_report(files, "--key gyro factory vessel temporary", 1, report)
}

test "a suggestion that's shown lists its changes to other settings too" with scenarios {
  files = [
    ("factory/10-a.conf", "log.level = info\n"),
    ("factory/20-b.conf", "gnss.mask = 5\nimu.rate = 1\n"),
    ("vessel/10-a.conf", "gnss.mask = 15\nimu.rate = 2\n"),
  ]
  with_files(files, () => {
    expect section("Suggested", "--key gnss factory vessel") == [
      "mv -i -- vessel/10-a.conf vessel/21-a.conf",
      "    (this also lets factory/10-a.conf load, which the old name hides)",
      "    gnss.mask changes from 5 to 15",
      "    imu.rate changes from 1 to 2",
      "    log.level is set to info",
    ]
    expect section("Suggested", "--key log factory vessel")
      == ["(--all adds 1 more, for what doesn't look like a fix)"]
  })
}

test "a reason for having no rename is shown only for a chosen value" with scenarios {
  with_files([("etc/a.txt", "x=1")], () => {
    file_details.make_symlink("a.txt", "etc/b.bak")
    expect section("Suggested", "--key x etc") == [
      "etc/a.txt doesn't take effect, but no rename is suggested: "
        + "the link etc/b.bak depends on its name",
      "(--all adds 1 more, for what doesn't look like a fix)",
    ]
    expect run_command("--key x etc").exit_code == 1
    expect section("Suggested", "--key y etc") == ["(none)"]
    expect run_command("--key y etc").exit_code == 0
  })
}

test "a loss of another setting isn't shown, and leaves the exit code 0" with scenarios {
  files = [
    ("factory/20-gnss.conf", "[gnss]\nmask = 5\nrate = 1\n"),
    ("vessel/50-ship.conf", "gnss.mask = 15\ngnss.rate = 5\n"),
    ("temporary/80-trial.conf", "gnss.rate = 10\n"),
  ]
  report = """
    Folders, lowest priority first
      factory
      vessel
      temporary

    Loaded, in order
      1  factory/20-gnss.conf     overridden by vessel/50-ship.conf, temporary/80-trial.conf
      2  vessel/50-ship.conf      partly overridden by temporary/80-trial.conf
      3  temporary/80-trial.conf  in effect

    Skipped
      (none)

    Final settings
      gnss.mask = 15  (vessel/50-ship.conf:1)
          overrides 5  (factory/20-gnss.conf:2)

    Warnings
      (none)

    Plan, to run in this order
      (none)

    What the plan changes
      (none)
    """
  expect_report(
    files,
    "--key gnss.mask --fix vessel/50-ship.conf factory vessel temporary",
    0,
    report,
  )
}

test "a plan tells of losses only for the chosen settings" with scenarios {
  files = [
    ("factory/20-gnss.conf", "[gnss]\nmask = 5\nrate = 1\n"),
    ("vessel/50-ship.conf.txt", "gnss.mask = 15\ngnss.rate = 5\nlog.level = info\n"),
    ("temporary/80-trial.conf", "gnss.rate = 10\nlog.level = debug\n"),
  ]
  report = """
    Folders, lowest priority first
      factory
      vessel
      temporary

    Loaded, in order
      1  factory/20-gnss.conf     partly overridden by temporary/80-trial.conf
      2  temporary/80-trial.conf  in effect

    Skipped
      vessel/50-ship.conf.txt  doesn't end in .conf

    Final settings
      gnss.mask = 5  (factory/20-gnss.conf:2)
      gnss.rate = 10  (temporary/80-trial.conf:1)
          overrides 1  (factory/20-gnss.conf:3)

    Warnings
      (none)

    Plan, to run in this order
      mv -i -- vessel/50-ship.conf.txt vessel/50-ship.conf

    What the plan changes
      gnss.mask changes from 5 to 15
      (vessel/50-ship.conf.txt still loses gnss.rate to temporary/80-trial.conf)
    """
  expect_report(
    files,
    "--key gnss --fix vessel/50-ship.conf.txt factory vessel temporary",
    1,
    report,
  )
}

test "a plan keeps its commands, changes and refusals, whatever is chosen" with scenarios {
  with_files([("factory/20-a.conf", "x=1"), ("vessel/10-b.conf", "x=2")], () => {
    arguments = "--key y --plan factory vessel"
    expect section("Plan", arguments) == ["mv -i -- vessel/10-b.conf vessel/21-b.conf"]
    expect section("What", arguments) == ["x changes from 1 to 2"]
    expect run_command(arguments).exit_code == 1

    write_file("vessel/10-c.old.conf", "x=3")
    expect_refusal(
      arguments,
      "vessel/10-c.old.conf: the plan would rename it, but it looks like a backup. "
        + "Give it to --fix or --retire",
    )
  })
}
