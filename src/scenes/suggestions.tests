// Suggested renames, and which fragments get one without --all.
import file_details
import server/scenarios { run_command }
import ../main {
  expect_report, layered_defaults, section, ship_in_order, with_disabled_log, with_files,
}

test "a suggested rename is a command, with the settings that it would change" with scenarios {
  files = [
    ("factory/10-gnss.conf", "mask = 5\nsbas = off\n"),
    ("factory/20-model.conf", "rate = 1\n"),
    ("vessel/10-gnss.conf", "rate = 10\nmask = 5\n"),
  ]
  with_files(files, () => {
    expect section("Suggested") == [
      "mv -i -- vessel/10-gnss.conf vessel/21-gnss.conf",
      "    (this also lets factory/10-gnss.conf load, which the old name hides)",
      "    rate changes from 1 to 10",
      "    sbas is set to off",
      "(--all adds 1 more, for what doesn't look like a fix)",
    ]
    expect run_command("factory vessel").exit_code == 1
    expect section("Suggested", "--all factory vessel").count(it => it.starts_with("mv ")) == 2

    file_details.make_symlink("10-gnss.conf", "vessel/gnss.bak")
    expect section("Suggested") == [
      "vessel/10-gnss.conf doesn't take effect, but no rename is suggested: "
        + "the link vessel/gnss.bak depends on its name",
      "(--all adds 2 more, for what doesn't look like a fix)",
    ]
  })
}

test "a fix in a folder that is given twice is renamed at its higher priority" with scenarios {
  files = [
    ("factory/10-gnss.conf", "mask = 5\nsbas = off\n"),
    ("factory/20-model.conf", "rate = 1\n"),
    ("vessel/10-gnss.conf", "mask = 5\nrate = 10\n"),
  ]
  report = """
    Folders, lowest priority first
      ./vessel (the same folder as vessel, below)
      factory
      vessel
      temporary (missing, so it counts as empty)

    Loaded, in order
      1  vessel/10-gnss.conf    partly overridden by factory/20-model.conf
      2  factory/20-model.conf  in effect

    Skipped
      factory/10-gnss.conf  hidden by its namesake vessel/10-gnss.conf

    Final settings
      mask = 5  (vessel/10-gnss.conf:1)
      rate = 1  (factory/20-model.conf:1)
          overrides 10  (vessel/10-gnss.conf:2)

    Warnings
      (none)

    Suggested renames, each taken by itself
      mv -i -- vessel/10-gnss.conf vessel/21-gnss.conf
          (this also lets factory/10-gnss.conf load, which the old name hides)
          rate changes from 1 to 10
          sbas is set to off
      (--all adds 1 more, for what doesn't look like a fix)
    """
  expect_report(files, "./vessel factory vessel temporary", 1, report)
}

test "folders that are in order get no suggestion" with scenarios {
  report = """
    Folders, lowest priority first
      factory
      vessel
      temporary

    Loaded, in order
      1  factory/20-gnss.conf     overridden by vessel/21-ship.conf, temporary/22-trial.conf
      2  vessel/21-ship.conf      partly overridden by temporary/22-trial.conf
      3  temporary/22-trial.conf  in effect

    Skipped
      vessel/40-log.conf.disabled  doesn't end in .conf
      temporary/70-mask.conf.off2  doesn't end in .conf

    Final settings
      gnss.mask = 15  (vessel/21-ship.conf:1)
          overrides 5  (factory/20-gnss.conf:2)
      gnss.rate = 10  (temporary/22-trial.conf:1)
          overrides 5  (vessel/21-ship.conf:2)
          overrides 1  (factory/20-gnss.conf:3)

    Warnings
      (none)

    Suggested renames, each taken by itself
      (--all adds 4 more, for what doesn't look like a fix)
    """
  expect_report(ship_in_order, "factory vessel temporary", 0, report)
}

test "what a link to /dev/null disables gets no suggestion" with scenarios {
  with_disabled_log(() => {
    expect section("Suggested", "factory vessel temporary")
      == ["(--all adds 2 more, for what doesn't look like a fix)"]
    expect run_command("factory vessel temporary").exit_code == 0
  })
}

test "the factory's own layers aren't taken for fixes" with scenarios {
  report = """
    Folders, lowest priority first
      factory
      vessel

    Loaded, in order
      1  factory/10-defaults.conf  overridden by factory/20-model.conf, vessel/50-ship.conf
      2  factory/20-model.conf     in effect
      3  vessel/50-ship.conf       in effect

    Skipped
      (none)

    Final settings
      mask = 15  (vessel/50-ship.conf:1)
          overrides 5  (factory/10-defaults.conf:1)
      rate = 2  (factory/20-model.conf:1)
          overrides 1  (factory/10-defaults.conf:2)

    Warnings
      (none)

    Suggested renames, each taken by itself
      (--all adds 1 more, for what doesn't look like a fix)
    """
  expect_report(layered_defaults, "factory vessel", 0, report)
}

test "a folder that's surveyed alone has fixes, and no defaults" with scenarios {
  report = """
    Folders, lowest priority first
      factory

    Loaded, in order
      1  factory/10-defaults.conf  partly overridden by factory/20-model.conf
      2  factory/20-model.conf     in effect

    Skipped
      (none)

    Final settings
      mask = 5  (factory/10-defaults.conf:1)
      rate = 2  (factory/20-model.conf:1)
          overrides 1  (factory/10-defaults.conf:2)

    Warnings
      (none)

    Suggested renames, each taken by itself
      mv -i -- factory/10-defaults.conf factory/21-defaults.conf
          rate changes from 2 to 1
    """
  expect_report(layered_defaults, "factory", 1, report)
}

test "a missing folder counts as a second one, and a repeat doesn't" with scenarios {
  with_files([("factory/10-a.conf", "rate = 1"), ("factory/20-b.conf", "rate = 2")], () => {
    hint = "(--all adds 1 more, for what doesn't look like a fix)"
    expect section("Suggested", "factory gone") == [hint]
    expect section("Suggested", "factory ./factory gone") == [hint]

    for arguments in ["--all factory gone", "gone factory", "./factory factory"] {
      expect section("Suggested", arguments)
        == ["mv -i -- factory/10-a.conf factory/21-a.conf", "    rate changes from 2 to 1"]
    }
  })
}

test "the defaults aren't taken for fixes when their folder is given twice" with scenarios {
  with_files([("factory/10-a.conf", "x=1"), ("vessel/20-a.conf", "x=2")], () => {
    file_details.make_symlink("factory", "lib")
    expect section("Suggested", "lib factory vessel")
      == ["(--all adds 1 more, for what doesn't look like a fix)"]
    expect run_command("lib factory vessel").exit_code == 0
  })
}
