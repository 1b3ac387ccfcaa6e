// The warnings about a fragment's text, and which fragments get them.
import server/scenarios { run_command }
import ../main { expect_report, section, with_files }

// The default gives one key two values, and a namesake hides it.
const troubled_hidden_default: [(Str, Str)] = [
  ("factory/30-imu.conf", "imu.filter = slow\nimu.filter = medium\n"),
  ("vessel/30-imu.conf", "imu.filter = fast\n"),
]

test "a fix whose lines end in CR alone gets a warning" with scenarios {
  with_files([("temporary/60-fix.conf", "# fix\rgnss.mask = 15\rgnss.rate = 2\r")], () => {
    expect section("Loaded", "temporary") == ["1  temporary/60-fix.conf  sets nothing"]
    expect section("Warnings", "temporary")
      == ["temporary/60-fix.conf:1 has a CR in the middle, which doesn't end a line"]
    expect run_command("temporary").exit_code == 1
  })
}

test "neither the same value twice nor a CR at a line's end gets a warning" with scenarios {
  files = [
    (
      "vessel/50-ship.conf",
      "# set twice, alike\r\ngnss.mask = 15\r\n[imu]\r\nmask = 3\r\n[gnss]\r\nmask=15\r",
    ),
  ]
  report = """
    Folders, lowest priority first
      vessel

    Loaded, in order
      1  vessel/50-ship.conf  in effect

    Skipped
      (none)

    Final settings
      gnss.mask = 15  (vessel/50-ship.conf:6)
      imu.mask = 3  (vessel/50-ship.conf:4)

    Warnings
      (none)

    Suggested renames, each taken by itself
      (none)
    """
  expect_report(files, "vessel", 0, report)
}

test "a fix at the top of a file gets a warning if a later line undoes it" with scenarios {
  files = [
    ("temporary/60-fix.conf", "# fix\rgnss.mask = 15\rgnss.rate = 2\r"),
    ("factory/20-gnss.conf", "[gnss]\nmask = 5\n"),
    ("vessel/50-ship.conf", "gnss.mask = 15\n\n[gnss]\nrate = 1\nmask = 10\n"),
  ]
  report = """
    Folders, lowest priority first
      factory
      vessel
      temporary

    Loaded, in order
      1  factory/20-gnss.conf   overridden by vessel/50-ship.conf
      2  vessel/50-ship.conf    in effect
      3  temporary/60-fix.conf  sets nothing

    Skipped
      (none)

    Final settings
      gnss.mask = 10  (vessel/50-ship.conf:5)
          overrides 5  (factory/20-gnss.conf:2)
      gnss.rate = 1  (vessel/50-ship.conf:4)

    Warnings
      vessel/50-ship.conf:1 sets gnss.mask to 15, but line 5 replaces that with 10
      temporary/60-fix.conf:1 has a CR in the middle, which doesn't end a line

    Suggested renames, each taken by itself
      (--all adds 1 more, for what doesn't look like a fix)
    """
  expect_report(files, "factory vessel temporary", 1, report)
}

test "a repeated key's warning names the first line that differs from the last" with scenarios {
  files = [("vessel/50-ship.conf", "a = 1\nz =\na = 2\na = 3\nz = on\na = 1\nz = on\n")]
  report = """
    Folders, lowest priority first
      vessel

    Loaded, in order
      1  vessel/50-ship.conf  in effect

    Skipped
      (none)

    Final settings
      a = 1  (vessel/50-ship.conf:6)
      z = on  (vessel/50-ship.conf:7)

    Warnings
      vessel/50-ship.conf:2 sets z to '', but line 7 replaces that with on
      vessel/50-ship.conf:3 sets a to 2, but line 6 replaces that with 1

    Suggested renames, each taken by itself
      (none)
    """
  expect_report(files, "vessel", 1, report)
}

test "a repeated key and its values are spelled as under Final settings" with scenarios {
  with_files([("etc/a.conf", "my key = two words\nmy key = 'b'\n")], () => {
    expect section("Final settings", "etc") == [`'my key' = $'\'b\''  (etc/a.conf:2)`]
    expect section("Warnings", "etc")
      == [`etc/a.conf:1 sets 'my key' to two words, but line 2 replaces that with $'\'b\''`]
  })
}

test "trouble in a file is told before the rename that would switch it on" with scenarios {
  files = [
    ("factory/20-base.conf", "[gnss]\nrate = 5\n[imu]\nrate = 100\n"),
    ("vessel/50-ship.conf.txt", "[imu]\nrate = 200\n[gnss] # fix\nrate = 10\n"),
  ]
  report = """
    Folders, lowest priority first
      factory
      vessel

    Loaded, in order
      1  factory/20-base.conf  in effect

    Skipped
      vessel/50-ship.conf.txt  doesn't end in .conf

    Final settings
      gnss.rate = 5  (factory/20-base.conf:2)
      imu.rate = 100  (factory/20-base.conf:4)

    Warnings
      vessel/50-ship.conf.txt:3 isn't a setting, a heading or a comment, so it's ignored
      vessel/50-ship.conf.txt:2 sets imu.rate to 200, but line 4 replaces that with 10

    Suggested renames, each taken by itself
      mv -i -- vessel/50-ship.conf.txt vessel/50-ship.conf
          imu.rate changes from 100 to 10
    """
  expect_report(files, "factory vessel", 1, report)
}

test "trouble in a hidden default gets no warning while it gets no rename" with scenarios {
  report = """
    Folders, lowest priority first
      factory
      vessel

    Loaded, in order
      1  vessel/30-imu.conf  in effect

    Skipped
      factory/30-imu.conf  hidden by its namesake vessel/30-imu.conf

    Final settings
      imu.filter = fast  (vessel/30-imu.conf:1)

    Warnings
      (none)

    Suggested renames, each taken by itself
      (--all adds 1 more, for what doesn't look like a fix)
    """
  expect_report(troubled_hidden_default, "factory vessel", 0, report)
}

test "trouble in a hidden default gets a warning once --all offers it a rename" with scenarios {
  report = """
    Folders, lowest priority first
      factory
      vessel

    Loaded, in order
      1  vessel/30-imu.conf  in effect

    Skipped
      factory/30-imu.conf  hidden by its namesake vessel/30-imu.conf

    Final settings
      imu.filter = fast  (vessel/30-imu.conf:1)

    Warnings
      factory/30-imu.conf:1 sets imu.filter to slow, but line 2 replaces that with medium

    Suggested renames, each taken by itself
      mv -i -- factory/30-imu.conf factory/31-imu.conf
          imu.filter changes from fast to medium
    """
  expect_report(troubled_hidden_default, "--all factory vessel", 1, report)
}
