fn choice_of(keys: [Str]) -> Choice { Choice { keys: keys.map(key => copy key.bytes) } }

fn chooses(keys: [Str], setting: Str) -> Bool { choice_of(keys).has(copy setting.bytes) }

test "a key chooses its own setting, and those below it" {
  expect chooses(["gnss"], each("gnss", "gnss.", "gnss.mask", "gnss.offset.x"))
  expect not chooses(["gnss"], each("gns", "gnss2.mask", "gnss-a", "GNSS.mask", "old.gnss.mask"))
  expect not chooses(["gnss.offset"], each("gnss", "gnss.offsets", "gnss.mask"))
}

test "a key is taken just as it's written" {
  expect not chooses([each("gnss.", " gnss", "gnss.*", "mask")], "gnss.mask")
  expect chooses(["gnss."], each("gnss.", "gnss..mask"))
}

expect chooses(["imu", "gnss"], "gnss.mask")
expect chooses([], "gnss.mask")
