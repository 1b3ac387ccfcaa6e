// Which lines are headings, and what becomes of the keys below one that isn't.
import server/scenarios
import ../main { expect_report }

test "a heading with a comment that ends in a bracket is an ignored line" with scenarios {
  files = [
    ("factory/20-antenna.conf", "[antenna]\nheight = 0\n"),
    ("vessel/50-ship.conf", "[antenna]  # height in [m]\nheight = 31.5\n"),
  ]
  report = """
    Folders, lowest priority first
      factory
      vessel

    Loaded, in order
      1  factory/20-antenna.conf  in effect
      2  vessel/50-ship.conf      in effect

    Skipped
      (none)

    Final settings
      antenna.height = 0  (factory/20-antenna.conf:2)
      height = 31.5  (vessel/50-ship.conf:2)

    Warnings
      vessel/50-ship.conf:1 isn't a setting, a heading or a comment, so it's ignored

    Suggested renames, each taken by itself
      (none)
    """
  expect_report(files, "factory vessel", 1, report)
}

test "a heading's brackets are counted in pairs" with scenarios {
  files = [
    ("factory/20-port.conf", "[port[0]]\nbaud = 4800\n"),
    (
      "vessel/50-ship.conf.txt",
      "[port[0]]\nbaud = 9600\n[gnss] offset = [1, 2]\npins = [2, 3]\n[imu # rate in [Hz]\nrate = 50\n",
    ),
  ]
  report = """
    Folders, lowest priority first
      factory
      vessel

    Loaded, in order
      1  factory/20-port.conf  in effect

    Skipped
      vessel/50-ship.conf.txt  doesn't end in .conf

    Final settings
      'port[0].baud' = 4800  (factory/20-port.conf:2)

    Warnings
      vessel/50-ship.conf.txt:3 isn't a setting, a heading or a comment, so it's ignored, like 1 other

    Suggested renames, each taken by itself
      mv -i -- vessel/50-ship.conf.txt vessel/50-ship.conf
          'port[0].baud' changes from 4800 to 9600
          'port[0].pins' is set to [2, 3]
          'port[0].rate' is set to 50
    """
  expect_report(files, "factory vessel", 1, report)
}
