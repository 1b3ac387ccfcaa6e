import ./helpers { entry, file, survey_of }

fn finals_of(take fragments: List<Fragment>) -> Text {
  finals = survey_of(fragments).finals
  finals.map((key, it) => "{key.utf8_lossy()}={it.value.utf8_lossy()}").sorted().join(" ")
}

expect finals_of([]) == ""

test "a later name wins, even from a lower folder" {
  expect finals_of([file(0, "90-a.conf", "x=1"), file(2, "100-b.conf", "x=2\ny=2")]) == "x=1 y=2"
}

test "a skipped fragment sets nothing" {
  expect finals_of([file(0, "a.conf", "x=1\ny=1"), file(1, "a.conf", "x=2")]) == "x=2"
  expect finals_of([file(0, "a.conf", "x=1"), file(1, "a.conf", "")]) == ""
  expect finals_of([file(0, "a.conf", "x=1"), entry(1, "a.conf", :null_link)]) == ""
  expect finals_of([file(0, "a.conf.txt", "x=1")]) == ""
}

test "a fragment's rivals are those that leave other values" {
  it = survey_of([
    file(0, "1.conf", "w=1\nx=1\ny=1\nz=1"),
    file(0, "4.conf", "x=4"),
    file(0, "3.conf", "y=1"),
    file(0, "2.conf", "x=2\nz=2"),
  ])
  expect it.unmet_keys(0).map(key => key.utf8_lossy()) == ["x", "z"]
  expect it.rivals(0) == [3, 1]
  expect it.rivals(1) == []
}
