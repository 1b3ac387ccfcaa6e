import ./helpers { entry, file, survey_of }

fn change(key: Str, before: Str?, after: Str?) -> Change {
  Change {
    key: key.bytes,
    before: before.map(it => copy it.bytes),
    after: after.map(it => copy it.bytes),
  }
}

fn renaming_first(take fragments: List<Fragment>) -> Rename? {
  preview(survey_of(fragments), 0, copy "90-fix.conf".bytes)
}

test "new and changed settings are listed, and those that stay the same aren't" {
  rename =
    renaming_first([file(1, "fix.txt", "x=2\ny=1\nz=1"), file(0, "20.conf", "w=1\nx=1\ny=1")])
  expect rename?.changes == [change("x", "1", "2"), change("z", none, "1")]
  expect rename is some(it) and it.uncovered is none
}

test "what an uncovered namesake would set is listed too" {
  rename = renaming_first([
    file(1, "10.conf", "x=2"),
    file(0, "10.conf", "y=0"),
    file(0, "20.conf", "x=1"),
  ])
  expect rename?.changes == [change("x", "1", "2"), change("y", none, "0")]
  expect rename is some(it) and it.uncovered == 1
}

test "there's no preview if an unreadable fragment is opened before or after the rename" {
  name = each("10.conf", "20.conf")
  expect renaming_first([file(1, "10.conf", "x=2"), entry(0, name, :unreadable("no"))]) is none
}

test "a setting that goes away is a change" {
  expect changes_between(survey_of([file(0, "a.conf", "x=1")]), survey_of([]))
    == [change("x", "1", none)]
}
