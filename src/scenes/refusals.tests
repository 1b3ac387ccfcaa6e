// Plans that are refused: for a path that an option gives, or for what they would do.
import file_details
import server/scenarios
import ../main { expect_refusal, with_disabled_log, with_files }

test "a path that's no entry of a surveyed folder is refused" with scenarios {
  files = [
    ("factory/20-gnss.conf", "[gnss]\nmask = 5\nrate = 1\n"),
    ("vessel/50-ship.conf", "gnss.mask = 8\n"),
    ("spare/50-ship.conf", "gnss.mask = 9\n"),
  ]
  with_files(files, () => {
    path = each(
      "spare/50-ship.conf",
      "factory/50-ship.conf",
      "gone/50-ship.conf",
      "vessel/50-ship.conf/",
      "vessel",
      "vessel/.",
    )
    expect_refusal(
      "--fix {path} factory vessel",
      "{path}: there's no such entry in the surveyed folders",
    )
  })
}

test "a path that's out of reach is refused, unless the folders are in trouble too" with scenarios {
  with_files([("etc/a.conf", "x=1")], () => {
    file_details.make_symlink("loop", "loop")
    option = "{each("--fix", "--retire")} loop/a.conf"
    expect_refusal(
      "--fix etc/gone {option} etc",
      `"loop/a.conf": the path or the operation is invalid`,
    )
    expect_refusal("{option} gone", "none of these folders exists")
    expect_refusal("{option} etc/a.conf", `"etc/a.conf": it isn't a folder`)
  })
}

test "a fix has to be a file, and be given once" with scenarios {
  with_disabled_log(() => {
    expect_refusal(
      "--fix temporary/40-log.conf vessel temporary",
      "temporary/40-log.conf: --fix needs a file or a link to one, but it's a link to /dev/null",
    )
    expect_refusal(
      "--fix vessel/40-log.conf --fix ./vessel/40-log.conf vessel",
      "./vessel/40-log.conf: this entry is given twice",
    )
  })
}

test "only an accepted name is retired, and only to one that isn't" with scenarios {
  with_files([("etc/a.conf", ""), ("etc/.b.conf", ""), ("etc/c.txt", "")], () => {
    path = each("etc/.b.conf", "etc/c.txt")
    expect_refusal(
      "--retire {path} etc",
      "{path}: it can't be retired, since the loader already ignores its name",
    )
    expect_refusal(
      "--retire etc/a.conf {each("--ending=", "-e .conf -e .off")} etc",
      "etc/a.conf: it can't be retired, since the loader would accept a.conf.off",
    )
    expect_refusal(
      "{each("--fix", "--retire")} etc/a.conf --retire etc/a.conf etc",
      "etc/a.conf: this entry is given twice",
    )
  })
}

test "a plan that would promote a backup is refused" with scenarios {
  files = [
    ("factory/20-gnss.conf", "[gnss]\nmask = 5\nrate = 1\n"),
    ("vessel/10-ship.old.conf", "gnss.mask = 8\n"),
  ]
  with_files(files, () => {
    expect_refusal(
      "--plan factory vessel",
      "vessel/10-ship.old.conf: the plan would rename it, but it looks like a backup. "
        + "Give it to --fix or --retire",
    )
  })
}

test "an unreadable fragment leaves no plan and no report" with scenarios {
  with_files([("etc/a.conf", "x=1")], () => {
    file_details.chmod("etc/a.conf", 0)
    expect_refusal(
      "--plan etc",
      "etc/a.conf: the loader would open it, but it's unreadable (access is denied)",
    )
  })
}

test "a fix that a link depends on is refused" with scenarios {
  with_disabled_log(() => {
    file_details.make_symlink("40-log.conf", "vessel/60-link.conf")
    expect_refusal(
      "--fix vessel/40-log.conf factory vessel temporary",
      "vessel/40-log.conf: the plan would rename it, "
        + "but the link vessel/60-link.conf depends on its name",
    )
  })
}

test "a folder isn't retired if a link goes through it" with scenarios {
  with_files([("etc/a.conf/inner/b", "x=1")], () => {
    file_details.make_symlink("etc/a.conf/inner", "shortcut")
    file_details.make_symlink(each("a.conf/inner/b", "a.conf/", "../shortcut/b"), "etc/b.conf")
    expect_refusal(
      "--retire etc/a.conf etc",
      "etc/a.conf: the plan would rename it, but the way to etc/b.conf goes through it",
    )
  })
}

test "a surveyed folder isn't retired" with scenarios {
  files = [("factory/50-a.conf", "a = 1\n"), ("factory/site.conf/10-a.conf", "a = 2\n")]
  with_files(files, () => {
    expect_refusal(
      "--retire factory/site.conf factory factory/site.conf",
      "factory/site.conf: the plan would rename it, "
        + "but the way to factory/site.conf goes through it",
    )
  })
}

test "a folder isn't retired if a surveyed folder is reached through it" with scenarios {
  with_files([("etc/a.conf/b.conf", "x=1")], () => {
    file_details.make_symlink("etc/a.conf", "shortcut")
    folder = each("etc/a.conf", "shortcut")
    expect_refusal(
      "--retire etc/a.conf etc {folder}",
      "etc/a.conf: the plan would rename it, but the way to {folder} goes through it",
    )
  })
}
