import ./fragment { Kind }
import ./helpers { conf, entry }

test "a name has to end exactly as the rules say" {
  name = each("a.conf.txt", "a.CONF", "a.conf ", "a.conf~", "aconf", "a")
  expect judge(conf(), [entry(0, name)]) == [:wrong_ending]
}

test "any one of the endings will do, and an empty one accepts every name" {
  fragments = [entry(0, "a.cfg"), entry(0, "b.conf"), entry(0, "c")]
  two = Rules { endings: [copy ".conf".bytes, copy ".cfg".bytes] }
  expect judge(two, fragments) == [:loaded, :loaded, :wrong_ending]
  expect judge(Rules { endings: [[]] }, fragments) == [:loaded, :loaded, :loaded]
}

test "dotfiles load only if the rules say so" {
  expect judge(conf(), [entry(0, ".a.conf")]) == [:dotfile]
  expect judge(Rules { ..conf(), loads_dotfiles: true }, [entry(0, ".a.conf")]) == [:loaded]
}

test "the namesake in the highest folder hides the others" {
  fragments = [entry(1, "a.conf"), entry(2, "a.conf"), entry(0, "a.conf")]
  expect judge(conf(), fragments) == [:hidden(1), :loaded, :hidden(1)]
}

test "a link to /dev/null disables the namesakes below it, and not those above" {
  link = entry(1, "a.conf", :null_link)
  expect judge(conf(), [entry(0, "a.conf"), link]) == [:disabled(1), :not_loadable]
  expect judge(conf(), [link, entry(2, "a.conf")]) == [:hidden(1), :loaded]
}

test "a namesake hides a fragment even if it can't load itself" {
  kind = each(Kind.broken_link, Kind.folder, Kind.special)
  fragments = [entry(0, "a.conf"), entry(1, "a.conf", kind)]
  expect judge(conf(), fragments) == [:hidden(1), :not_loadable]
}

test "the order is by bytes, whatever the numbers and the folders" {
  fragments = [
    entry(0, "a.conf"),
    entry(0, "9-a.conf"),
    entry(1, "é.conf"),
    entry(1, "20-a.conf"),
    entry(1, "20-a-b.conf"),
    entry(2, "Z.conf"),
    entry(2, "100-a.conf"),
    entry(2, "0-skipped.txt"),
  ]
  order = load_order(fragments, judge(conf(), fragments))
  expect order.map(at => fragments[at].name.utf8_lossy()).join(" ")
    == "100-a.conf 20-a-b.conf 20-a.conf 9-a.conf Z.conf a.conf é.conf"
}
