import ./helpers { entry, file, survey_of }

test "a higher folder outranks a lower, and then a later name outranks an earlier" {
  it = survey_of([entry(1, "20.conf"), entry(1, "100.conf"), entry(0, "90.conf")])
  expect rank(it, []) == [2, 1, 0]
}

test "what doesn't load is only ranked if it's a fix" {
  it = survey_of([entry(0, "a.conf"), entry(1, "a.conf"), entry(1, "b.txt")])
  expect rank(it, []) == [1]
  expect rank(it, [2, 0]) == [0, 1, 2]
}

test "fixes outrank the rest of their own folder, the last given highest" {
  it = survey_of([entry(0, "a.conf"), entry(0, "b.conf"), entry(0, "c.conf"), entry(1, "0.conf")])
  expect rank(it, [1, 0]) == [2, 1, 0, 3]
}

test "a rival gives another value to a key that the fragment decides" {
  fragments = [
    file(0, "a.conf", "x=1\ny=1"),
    file(0, "b.conf", "x=2\ny=2"),
    file(0, "c.conf", "x=1\nz=1"),
    file(0, "d.txt", "x=3"),
  ]
  deciders = find_deciders(fragments, [0, 1, 2])
  expect deciders.map((key, at) => "{key.utf8_lossy()} {at}").sorted() == ["x 2", "y 1", "z 2"]
  expect find_rivals(fragments, [0, 1, 2], deciders).map(it => it.keys()) == [[], [0], [1], []]
}
