// Plans that are given: with --plan alone, with --fix and with --retire.
import file_details
import io
import server/scenarios { run_command }
import ../main { expect_report, section, ship_in_order, with_disabled_log, with_files }

test "folders that are in order get an empty plan" with scenarios {
  report = """
    Folders, lowest priority first
      factory
      vessel
      temporary

    Loaded, in order
      1  factory/20-gnss.conf     overridden by vessel/21-ship.conf, temporary/22-trial.conf
      2  vessel/21-ship.conf      partly overridden by temporary/22-trial.conf
      3  temporary/22-trial.conf  in effect

    Skipped
      vessel/40-log.conf.disabled  doesn't end in .conf
      temporary/70-mask.conf.off2  doesn't end in .conf

    Final settings
      gnss.mask = 15  (vessel/21-ship.conf:1)
          overrides 5  (factory/20-gnss.conf:2)
      gnss.rate = 10  (temporary/22-trial.conf:1)
          overrides 5  (vessel/21-ship.conf:2)
          overrides 1  (factory/20-gnss.conf:3)

    Warnings
      (none)

    Plan, to run in this order
      (none)

    What the plan changes
      (none)
    """
  expect_report(ship_in_order, "--plan factory vessel temporary", 0, report)
}

test "a plan moves a fix past the default, and the temporary fix past both" with scenarios {
  files = [
    ("factory/20-gnss.conf", "[gnss]\nmask = 5\nrate = 1\n"),
    ("vessel/10-ship.conf", "gnss.mask = 15\ngnss.rate = 5\n"),
    ("temporary/20-trial.conf", "gnss.rate = 10\n"),
    ("temporary/50-log.conf.txt", "log.level = info\nlog.level = debug\n"),
  ]
  report = """
    Folders, lowest priority first
      factory
      vessel
      temporary

    Loaded, in order
      1  vessel/10-ship.conf      overridden by factory/20-gnss.conf, temporary/20-trial.conf
      2  factory/20-gnss.conf     partly overridden by temporary/20-trial.conf
      3  temporary/20-trial.conf  in effect

    Skipped
      temporary/50-log.conf.txt  doesn't end in .conf

    Final settings
      gnss.mask = 5  (factory/20-gnss.conf:2)
          overrides 15  (vessel/10-ship.conf:1)
      gnss.rate = 10  (temporary/20-trial.conf:1)
          overrides 1  (factory/20-gnss.conf:3)
          overrides 5  (vessel/10-ship.conf:2)

    Warnings
      (none)

    Plan, to run in this order
      mv -i -- vessel/10-ship.conf vessel/21-ship.conf
      mv -i -- temporary/20-trial.conf temporary/22-trial.conf

    What the plan changes
      gnss.mask changes from 5 to 15
    """
  expect_report(files, "--plan factory vessel temporary", 1, report)
}

test "the last fix given outranks the others, which are told what they still lose" with scenarios {
  files = [
    ("vessel/10-a.conf", "gnss.mask = 15\n"),
    ("vessel/60-b.cfg", "gnss.mask = 12\ngnss.rate = 2\nlog.level = debug\n"),
    ("vessel/70-ship.conf", "gnss.mask = 10\ngnss.rate = 1\n"),
  ]
  report = """
    Folders, lowest priority first
      vessel

    Loaded, in order
      1  vessel/10-a.conf     overridden by vessel/70-ship.conf
      2  vessel/70-ship.conf  in effect

    Skipped
      vessel/60-b.cfg  doesn't end in .conf

    Final settings
      gnss.mask = 10  (vessel/70-ship.conf:1)
          overrides 15  (vessel/10-a.conf:1)
      gnss.rate = 1  (vessel/70-ship.conf:2)

    Warnings
      (none)

    Plan, to run in this order
      mv -i -- vessel/60-b.cfg vessel/71-b.conf
      mv -i -- vessel/10-a.conf vessel/72-a.conf

    What the plan changes
      gnss.mask changes from 10 to 15
      gnss.rate changes from 1 to 2
      log.level is set to debug
      (vessel/60-b.cfg still loses gnss.mask to vessel/10-a.conf)
    """
  expect_report(files, "--fix vessel/60-b.cfg --fix ./vessel/10-a.conf vessel", 1, report)
}

test "a fix that still loses makes the exit code 1, with no command" with scenarios {
  with_files([("vessel/10-a.conf", "x=1"), ("temporary/20-b.conf", "x=2")], () => {
    arguments = "--fix vessel/10-a.conf vessel temporary"
    expect section("Plan", arguments) == ["(none)"]
    expect section("What", arguments) == ["(vessel/10-a.conf still loses x to temporary/20-b.conf)"]
    expect run_command(arguments).exit_code == 1
  })
}

test "a path's folder can be spelled in any way, and a link is the entry itself" with scenarios {
  with_files([("outside", "x=1")], () => {
    io.make_folders("vessel")
    file_details.make_symlink("../outside", "vessel/a.txt")
    file_details.make_symlink("vessel", "alias")
    folder = each("alias", "./vessel/", "vessel/../vessel")
    expect section("Plan", "--fix {folder}/a.txt vessel") == ["mv -i -- vessel/a.txt vessel/a.conf"]
  })
}

test "a path with no folder is in the working one" with scenarios {
  with_files([("a.txt", "x=1")], () => {
    expect section("Plan", "--fix a.txt .") == ["mv -i -- ./a.txt ./a.conf"]
  })
}

test "a plan retires a backup and switches on a fix, whose text gets its warning" with scenarios {
  files = [
    ("factory/20-gnss.conf", "[gnss]\nmask = 5\nrate = 1\n"),
    ("vessel/30-imu.conf", "imu.filter = fast\n"),
    ("vessel/30-imu.old.conf", "imu.filter = medium\n"),
    ("vessel/50-ship.conf.txt", "gnss.rate = 5\nasked for by the bridge\n"),
    ("temporary/80-trial.conf", "gnss.rate = 10\n"),
  ]
  report = """
    Folders, lowest priority first
      factory
      vessel
      temporary

    Loaded, in order
      1  factory/20-gnss.conf     partly overridden by temporary/80-trial.conf
      2  vessel/30-imu.conf       overridden by vessel/30-imu.old.conf
      3  vessel/30-imu.old.conf   in effect
      4  temporary/80-trial.conf  in effect

    Skipped
      vessel/50-ship.conf.txt  doesn't end in .conf

    Final settings
      gnss.mask = 5  (factory/20-gnss.conf:2)
      gnss.rate = 10  (temporary/80-trial.conf:1)
          overrides 1  (factory/20-gnss.conf:3)
      imu.filter = medium  (vessel/30-imu.old.conf:1)
          overrides fast  (vessel/30-imu.conf:1)

    Warnings
      vessel/30-imu.old.conf looks like a backup copy, but it loads, and has the last word on imu.filter
      vessel/50-ship.conf.txt:2 isn't a setting, a heading or a comment, so it's ignored

    Plan, to run in this order
      mv -i -- vessel/30-imu.old.conf vessel/30-imu.old.conf.off
      mv -i -- vessel/50-ship.conf.txt vessel/50-ship.conf

    What the plan changes
      imu.filter changes from medium to fast
      (vessel/50-ship.conf.txt still loses gnss.rate to temporary/80-trial.conf)
    """
  expect_report(
    files,
    "--fix vessel/50-ship.conf.txt --retire vessel/30-imu.old.conf factory vessel temporary",
    1,
    report,
  )
}

test "retiring uncovers a namesake, whose rename keeps the next one hidden" with scenarios {
  files = [
    ("factory/30-imu.conf", "imu.filter = slow\nimu.heater = on\n"),
    ("factory/40-tune.conf", "imu.rate = 100\n"),
    ("vessel/30-imu.conf", "imu.filter = medium\nimu.rate = 150\nimu.rate = 200\n"),
    ("temporary/30-imu.conf", "imu.filter = fast\nimu.trace = on\n"),
    ("temporary/30-imu.conf.off", "imu.filter = raw\n"),
  ]
  report = """
    Folders, lowest priority first
      factory
      vessel
      temporary

    Loaded, in order
      1  temporary/30-imu.conf  in effect
      2  factory/40-tune.conf   in effect

    Skipped
      factory/30-imu.conf        hidden by its namesake temporary/30-imu.conf
      vessel/30-imu.conf         hidden by its namesake temporary/30-imu.conf
      temporary/30-imu.conf.off  doesn't end in .conf

    Final settings
      imu.filter = fast  (temporary/30-imu.conf:1)
      imu.rate = 100  (factory/40-tune.conf:1)
      imu.trace = on  (temporary/30-imu.conf:2)

    Warnings
      vessel/30-imu.conf:2 sets imu.rate to 150, but line 3 replaces that with 200

    Plan, to run in this order
      mv -i -- temporary/30-imu.conf temporary/30-imu.conf.off2
      mv -i -- vessel/30-imu.conf vessel/41-imu.conf
      ln -s -- /dev/null vessel/30-imu.conf

    What the plan changes
      imu.filter changes from fast to medium
      imu.rate changes from 100 to 200
      imu.trace is no longer set
    """
  expect_report(files, "--retire temporary/30-imu.conf factory vessel temporary", 1, report)
}

test "retiring a link to /dev/null lets the highest namesake load" with scenarios {
  with_disabled_log(() => {
    arguments = "--retire temporary/40-log.conf factory vessel temporary"
    expect section("Plan", arguments)
      == ["mv -i -- temporary/40-log.conf temporary/40-log.conf.off"]
    expect section("What", arguments) == ["log.level is set to debug"]
  })
}

test "a folder can be retired, with a slash after its name" with scenarios {
  with_files([("etc/a.conf/notes", "")], () => {
    expect section("Plan", "--retire etc/a.conf/ etc") == ["mv -i -- etc/a.conf etc/a.conf.off"]
  })
}

test "retiring a folder lets the namesake that it hid load" with scenarios {
  files = [("factory/20-gnss.conf", "gnss.mask = 5\n"), ("vessel/20-gnss.conf/notes", "")]
  report = """
    Folders, lowest priority first
      factory
      vessel

    Loaded, in order
      (none)

    Skipped
      factory/20-gnss.conf  hidden by its namesake vessel/20-gnss.conf, a folder, which the loader doesn't enter
      vessel/20-gnss.conf   a folder, which the loader doesn't enter

    Final settings
      (none)

    Warnings
      factory/20-gnss.conf is hidden by vessel/20-gnss.conf, which sets nothing

    Plan, to run in this order
      mv -i -- vessel/20-gnss.conf vessel/20-gnss.conf.off

    What the plan changes
      gnss.mask is set to 5
    """
  expect_report(files, "--retire vessel/20-gnss.conf/ factory vessel", 1, report)
}

test "a retired folder brings no link and no missing folder to life" with scenarios {
  with_files([("etc/a.conf/b.conf", "x=1")], () => {
    file_details.make_symlink("a.conf.off/b.conf", "etc/b.conf")
    file_details.make_symlink("loop/loop", "etc/loop")
    expect section("Plan", "--retire etc/a.conf etc etc/a.conf.off2")
      == ["mv -i -- etc/a.conf etc/a.conf.off3"]
  })
}
