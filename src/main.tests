// Runs the real main on a simulated machine. This file has the tests of the command line, and the
// helpers and folders that are shared with src/scenes/, which has a file of tests for each subject.
import file_details
import io
import server/scenarios { CommandResult, run_command, write_file }

pub fn with_files(files: [(Str, Str)], scene: fn()) {
  scenarios.run(main, autostart: false, () => {
    for (path, text) in files { write_file(path, text) }
    scene()
  })
}

// Runs a command, and returns the lines under one title of its report.
pub fn section(title: Str, arguments: Str = "factory vessel") -> List<Text> {
  report = run_command(arguments).stdout
  part = report.split_text("\n\n").first_where(it => it.starts_with(title)) else return []
  part.lines()[1..].map(line => "{line.trim_prefix("  ")}")
}

pub fn expect_report(files: [(Str, Str)], arguments: Str, exit_code: u8, report: Str) {
  with_files(files, () => {
    expect run_command(arguments) == CommandResult { exit_code, stdout: "{report}\n" }
  })
}

pub fn expect_refusal(arguments: Str, reason: Str) {
  expect run_command(arguments) == CommandResult { exit_code: 2, stderr: "fragments: {reason}\n" }
}

// Each override comes from a higher folder, and the files that are skipped were switched off.
pub const ship_in_order: [(Str, Str)] = [
  ("factory/20-gnss.conf", "[gnss]\nmask = 5\nrate = 1\n"),
  ("vessel/21-ship.conf", "gnss.mask = 15\ngnss.rate = 5\n"),
  ("temporary/22-trial.conf", "gnss.rate = 10\n"),
  ("temporary/70-mask.conf.off2", "gnss.mask = 0\n"),
  ("vessel/40-log.conf.disabled", "log.level = debug\n"),
]

// One factory fragment overrides another, and the ship overrides a default too.
pub const layered_defaults: [(Str, Str)] = [
  ("factory/10-defaults.conf", "mask = 5\nrate = 1\n"),
  ("factory/20-model.conf", "rate = 2\n"),
  ("vessel/50-ship.conf", "mask = 15\n"),
]

// A link to /dev/null disables two namesakes.
pub fn with_disabled_log(scene: fn()) {
  files = [
    ("factory/40-log.conf", "log.level = info\n"),
    ("vessel/40-log.conf", "log.level = debug\n"),
  ]
  with_files(files, () => {
    io.make_folders("temporary")
    file_details.make_symlink("/dev/null", "temporary/40-log.conf")
    scene()
  })
}

test "the options give the loader's rules" with scenarios {
  with_files([("etc/.a.cfg", ""), ("etc/b.ini", ""), ("etc/c.conf", "")], () => {
    arguments = "--ending .cfg -e .ini --dotfiles etc"
    expect section("Loaded", arguments)
      == ["1  etc/.a.cfg  sets nothing", "2  etc/b.ini   sets nothing"]
    expect section("Skipped", arguments) == ["etc/c.conf  doesn't end in .cfg or .ini"]
    expect section("Skipped", "--ending= etc") == ["etc/.a.cfg  starts with a dot"]
  })
}

test "the loader's rules go for the settings and the suggestions too" with scenarios {
  files = [
    ("vessel/.10-base.cfg", "rate = 1\n"),
    ("vessel/20-trace.log", "trace = on\n"),
    ("vessel/30-rate.conf", "rate = 10\n"),
  ]
  report = """
    Folders, lowest priority first
      vessel

    Loaded, in order
      1  vessel/.10-base.cfg  in effect
      2  vessel/20-trace.log  in effect

    Skipped
      vessel/30-rate.conf  doesn't end in .cfg or .log

    Final settings
      rate = 1  (vessel/.10-base.cfg:1)
      trace = on  (vessel/20-trace.log:1)

    Warnings
      (none)

    Suggested renames, each taken by itself
      mv -i -- vessel/30-rate.conf vessel/30-rate.cfg
          rate changes from 1 to 10
    """
  expect_report(files, "--ending .cfg -e .log --dotfiles vessel", 1, report)
}

test "a mistake on the command line gives no report" with scenarios {
  with_files([("etc/a.conf", "")], () => {
    expect run_command("nowhere")
      == CommandResult { exit_code: 2, stderr: "fragments: none of these folders exists\n" }
    result = run_command(each("", "etc/a.conf", "--ending a/b etc"))
    expect result.exit_code == 2 and result.stdout == ""
  })
}

test "there's no report if every folder is misspelled" with scenarios {
  with_files([("factory/20-gnss.conf", "gnss.mask = 5\n")], () => {
    expect_refusal("factroy vesel", "none of these folders exists")
  })
}

test "--all can't be given with a plan" with scenarios {
  with_files([("etc/a.conf", "x=1")], () => {
    result = run_command("--all {each("--plan", "--fix etc/a.conf", "--retire etc/a.conf")} etc")
    expect result.exit_code == 2 and result.stdout == ""
    expect result.stderr.contains("--all can't be given with a plan")
  })
}

test "an empty key is a wrong command line" with scenarios {
  with_files([("etc/a.conf", "x=1")], () => {
    result = run_command("{each("--key ''", "--key=", "--key x --key=")} etc")
    expect result.exit_code == 2 and result.stdout == ""
    expect result.stderr.contains("--key") and result.stderr.contains("can't be empty")
  })
}
