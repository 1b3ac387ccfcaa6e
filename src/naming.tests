import ./helpers { conf }

fn better(name: Str, rival: Str = "", taken: [Str] = []) -> Text {
  names = Set.of(taken.map(it => copy it.bytes))
  propose(conf(), name, rival, names)?.utf8_lossy() else "(none)"
}

test "a wrong ending or a leading dot is mended" {
  name = each("50-a.conf.txt", "50-a.CONF", "50-a.conf ", "50-a.cfg", "50-a", ".50-a.conf")
  expect better(name) == "50-a.conf"
}

expect better("50-v1.2") == "50-v1.2.conf"
expect better("...") == "99-fix.conf"

// The name moves just past its rival.
expect better("50-a.txt", rival: "20-b.conf") == "50-a.conf"
expect better("100-a.conf", rival: "20-b.conf") == "21-a.conf"
expect better("10-a.conf", rival: "099-b.conf") == "10-a.conf"
expect better("010-a.conf", rival: "099-b.conf") == "100-a.conf"
expect better("10-a.conf", rival: "9-b.conf") == "99-a.conf"
expect better("10-a.conf", rival: "99-b.conf") == "zz-a.conf"
expect better("10.conf", rival: "local.conf") == "zz-fix.conf"
expect better("10-a.conf", rival: "zz-b.conf") == "zzz-a.conf"
expect better("10-a.conf", rival: "é.conf") == "éz-a.conf"

// It avoids the names that are taken.
expect better("50-a.txt", taken: ["50-a.conf", "50-a-2.conf"]) == "50-a-3.conf"
expect better("50-a.conf", rival: "50-a.conf", taken: ["50-a.conf"]) == "51-a.conf"

// It fits in a folder.
expect better("a".repeat(250)).size == 255
expect better("a".repeat(251)) == "99-fix.conf"
expect better("a.conf", rival: "z".repeat(250) + ".conf") == "(none)"

test "any name can be mended, under any rules" (name: List<u8>, rival: List<u8>, ending: List<u8>) {
  rules = Rules { endings: [ending] }
  proposed = propose(rules, name, rival, Set.of([name, rival])) else {
    expect rival.size + ending.size > 245
    return
  }

  expect rules.accepts_start(proposed) and rules.accepts_ending(proposed)
  expect proposed > rival and proposed != name and proposed.size <= 255
}

test "a retired name gets the first free number, and fits in a folder" {
  expect retired("a", Set()) == "a.off".bytes
  taken = Set.of(["a.off", "a.off2", "a.off4"].map(it => copy it.bytes))
  expect retired("a", taken) == "a.off3".bytes
  expect retired("a".repeat(251), Set())?.size == 255
  expect retired("a".repeat(252), Set()) is none
}
