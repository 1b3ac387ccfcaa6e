import ./backup
import ./fragment { Folder, Fragment }
import ./helpers { entry, file, linked, survey_of }

fn advice_on(
  take fragments: List<Fragment>,
  suggests_all: Bool = false,
  layers: Size = 3,
) -> List<Text> {
  it = survey_of(fragments)
  folders = List.filled_by(layers, layer => Folder { path: "{layer}".bytes })
  suggest(it, folders, backup.find_all(it), suggests_all).map(advice => match advice.remedy {
    :rename(preview) => "{advice.at}: {preview.name.utf8_lossy()}"
    :is_linked(by) => "{advice.at}: is_linked({by})"
    :uncertain => "{advice.at}: uncertain"
    :no_name => "{advice.at}: no_name"
  })
}

test "each kind of neglected fix gets a name" {
  expect advice_on([file(1, "50-a.txt", "x=2")]) == ["0: 50-a.conf"]
  expect advice_on([file(1, ".50-a.conf", "x=2")]) == ["0: 50-a.conf"]
  expect advice_on([file(1, "50-a.conf", "x=2"), file(2, "50-a.conf", "x=1")]) == ["0: 51-a.conf"]
  expect advice_on([file(1, "50-a.conf", "x=2"), entry(2, "50-a.conf", :broken_link)])
    == ["0: 50-a-2.conf"]
  expect advice_on([file(1, "100-a.conf", "x=2"), file(0, "20-b.conf", "x=1")]) == ["0: 21-a.conf"]
}

test "what loads from the first folder gets a name only on request, or if there's no other" {
  fragments = [file(0, "100-a.conf", "x=2"), file(0, "20-b.conf", "x=1")]
  expect advice_on(fragments) == []
  expect advice_on(fragments, suggests_all: true) == ["0: 21-a.conf"]
  expect advice_on(fragments, layers: 1) == ["0: 21-a.conf"]
  expect advice_on([file(0, "a.txt", "x=1")]) == ["0: a.conf"]
}

test "the name gets past every rival, and no further" {
  fragments = [
    file(1, "10-a.conf", "x=2\ny=2\nz=2"),
    file(0, "40-b.conf", "x=1"),
    file(0, "30-c.conf", "y=1"),
    file(0, "90-d.conf", "z=2"),
  ]
  expect advice_on(fragments) == ["0: 41-a.conf"]
}

test "a fragment whose values are final anyway needs no name" {
  expect advice_on([file(1, "a.txt", "x=1"), file(0, "b.conf", "x=1")], suggests_all: true) == []
}

test "defaults, backups and prose get a name only on request" {
  loser = each(
    file(0, "10-a.conf", "x=1"),
    file(0, "50-a.conf", "x=1"),
    file(1, "50-a.conf.bak", "x=1"),
    file(1, "README", "To try it,\nset x=1\nand restart."),
  )
  fragments: List<Fragment> = [loser, file(1, "50-a.conf", "x=2")]
  expect advice_on(fragments) == []
  expect advice_on(fragments, suggests_all: true).size == 1
}

test "what a higher folder overrides or disables gets a name only on request" {
  overridden: List<Fragment> = [file(1, "50-a.conf", "x=2"), file(2, "60-b.conf", "x=1")]
  expect advice_on(overridden) == []
  expect advice_on(overridden, suggests_all: true) == ["0: 61-a.conf"]

  disabled: List<Fragment> = [file(1, "50-a.conf", "x=2"), entry(2, "50-a.conf", :null_link)]
  expect advice_on(disabled) == []
  expect advice_on(disabled, suggests_all: true) == ["0: 50-a-2.conf"]
}

test "a fix that also loses to its own folder or a lower one gets a name" {
  fragments = [
    file(1, "50-a.conf", "x=2\ny=2"),
    file(2, "60-b.conf", "x=1"),
    file(each(0, 1), "55-c.conf", "y=1"),
  ]
  expect advice_on(fragments) == ["0: 61-a.conf"]
}

test "a file that was switched off gets a name only on request" {
  name = each("a.conf.disabled", "a.conf.off", "a.conf.off2", "a.conf.off007", ".a.off")
  expect advice_on([file(1, name, "x=1")]) == []
  expect advice_on([file(1, name, "x=1")], suggests_all: true) == ["0: a.conf"]
}

test "a name that only resembles a switched-off one is still taken for a fix" {
  name = each("a.conf.off2x", "a.conf.disabled2", "a.conf.OFF", "a.conf-off", "off", "a.off.txt")
  expect advice_on([file(1, name, "x=1")]).size == 1
}

test "a backup with a wrong ending isn't brought back to life" {
  name = each("50-a.conf.bak.txt", "50-a.old.conf.txt", "50-a.old.cfg", "50-a (2).conf (x)")
  expect advice_on([file(1, name, "x=1"), file(1, "50-a.conf", "x=2")]) == []
}

test "a firmware image isn't offered as a fix" {
  image: List<u8> = [0x9c, 0x07, '=', 0xe1, 0, 0x41, '\n', 0xfe]
  expect advice_on([file(1, "firmware.bin", image)]) == []
  expect advice_on([file(1, "firmware.bin", image)], suggests_all: true) == ["0: firmware.conf"]
}

test "two fixes never get the same name" {
  expect advice_on([file(0, "a.txt", "x=1"), file(1, "a.cfg", "y=1")])
    == ["0: a.conf", "1: a-2.conf"]
}

test "a rename neither breaks a link nor brings one to life" {
  expect advice_on([file(0, "a.txt", "x=1"), linked(file(1, "b.bak", "x=1"), 0, "a.txt")])
    == ["0: is_linked(1)"]
  expect advice_on([file(0, "a.txt", "x=1"), linked(entry(1, "z.conf", :broken_link), 0, "a.conf")])
    == ["0: a-2.conf"]
}

test "no name is given if its effect is unknown, or if none fits" {
  expect advice_on([file(0, "a.txt", "x=1"), entry(0, "b.conf", :unreadable("no"))])
    == ["0: uncertain"]
  expect advice_on([file(1, "a.conf", "x=1"), file(0, "z".repeat(250) + ".conf", "x=2")])
    == ["0: no_name"]
}
