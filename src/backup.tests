import ./helpers { entry, survey_of }

fn is_backup(name: Str) -> Bool {
  find_all(survey_of([entry(1, name), entry(0, "50-gnss.conf")])).has(0)
}

test "these look like backups" {
  expect is_backup(
    each(
      "50-imu.bak.conf",
      "50-imu.conf.bak",
      "50-imu.conf.OLD.conf",
      "50-imu_backup2.conf",
      "50-imu.orig-2027-01-09.conf",
      "50-imu - Copy.conf",
      "50-imu (2).conf",
      "50-imu.conf~",
      "50-imu.conf.save",
      "#50-imu.conf#",
      "50-imu.conf.dpkg-dist",
      "Copy of imu.conf",
      "old-50-imu.conf",
    )
  )
}

test "a marker counts before any extension, if the loader accepts them all" {
  rules = Rules { endings: [[]] }
  fragments = [entry(0, "20-a.old.conf"), entry(0, "40-backup-gyro.conf"), entry(0, "README")]
  expect find_all(Survey(rules, fragments)).keys() == [0]
}

test "a backup stays one whatever is added after its name, and under any rules" {
  name = each(
    "50-a.old",
    "50-a.old.conf",
    "50-a.conf.BAK2",
    "50-a.orig-2027-01-09.conf",
    "50-a (2).conf",
    "50-a.conf~",
    "50-a.conf.save",
    "50-a.conf.dpkg-dist",
    "Copy of a.conf",
  )
  added = each("", ".conf", ".txt", ".conf.txt", ".1", ".disabled", ".conf (port)")
  rules = Rules { endings: [copy each(".conf", ".txt", ".old", "").bytes] }
  expect find_all(Survey(rules, [entry(0, name + added)])).has(0)
}

test "a date, or a marker in front of any other name, counts only beside the original" {
  expect is_backup(each("50-gnss-20270109.conf", "50-gnss.conf.2027-01-09_1200"))
  expect not is_backup("50-imu-20270109.conf")
  expect find_all(survey_of([entry(0, "old-imu.conf"), entry(0, "imu.conf")])).keys() == [0]
  expect not is_backup("old-imu.conf")
}

test "a dated copy is found, whatever its original is called" {
  (original, dated) = each(
    ("50-gps2.conf", "50-gps2-20270109.conf"),
    ("50-gps.conf", "20270109-50-gps.conf"),
    ("50-gps.conf", "50-gps-2027-01-09T1200.conf"),
    ("backup-gyro.conf", "backup-gyro-20270109.conf"),
  )
  expect find_all(survey_of([entry(0, original), entry(0, dated)])).keys() == [1]
}

test "a date makes a copy of any name, wherever it's put" {
  parts = [each("50", "backup", "a"), each("gps", "gps2", "2", "t", "z-axis"), "conf"]
  date = each(
    "20270109",
    "2027-01-09",
    "09.01.2027",
    "2027-01-09_1200",
    "20270109T120000Z",
    "2027-01-09T12:00:00+01:00",
  )
  at = each(0..=parts.size)
  dated = (parts[..at] + [date] + parts[at..]).join(each("-", "."))
  fragments = [entry(0, "{parts[0]}-{parts[1]}.conf"), entry(0, dated)]
  expect find_all(survey_of(fragments)).has(1)
}

test "these don't look like backups" {
  expect not is_backup(
    each(
      "50-gnss.conf",
      "50-gnss-2.conf",
      "50-threshold.conf",
      "50-power-save.conf",
      "50-skjøld.conf",
      "40-backup-gyro.conf",
      "50-fix.conf.txt",
      "50-gyro-backup.txt",
      "50-imu.backup-gyro.conf",
      "50-imu (port).conf",
      ".conf",
      "50",
    )
  )
}
