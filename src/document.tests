fn summary(contents: [u8]) -> Text {
  parse(contents).settings
    .map((key, it) => "{it.line}:{key.utf8_lossy()}=<{it.value.utf8_lossy()}>")
    .join(" ")
}

expect summary("") == ""
expect summary("a=1\n  b  =  two words \n") == "1:a=<1> 2:b=<two words>"
expect summary("# a=1\n ; b=2\n\nc=") == "4:c=<>"
expect summary("url = x?y=z # kept") == "1:url=<x?y=z # kept>"
expect summary("a=1\na=2") == "2:a=<2>"

expect summary("[gnss]\nmask=5\n[ imu ]\nmask=6\n[]\nmask=7")
  == "2:gnss.mask=<5> 4:imu.mask=<6> 6:mask=<7>"

test "a file from Notepad reads like any other" {
  expect parse("\u{feff}[gnss]\r\nmask = 5\r\n") == parse("[gnss]\nmask = 5\n")
}

test "lines that make no sense are listed, and the rest still count" {
  text = "mask 5\n= 5\n[gnss\nrate = 1"
  expect parse(text).bad_lines == [1, 2, 3]
  expect summary(text) == "4:rate=<1>"
}

expect summary("[port[0]]\nx=1\n[[a][b]]\nx=2") == "2:port[0].x=<1> 4:[a][b].x=<2>"
expect parse(each("[", "[[]", "[]]", "[a][b]", "[a] # [m]", "[a] b = [1]")).bad_lines == [1]

test "the text ends at a NUL byte" {
  expect summary("a=1\n\0b=2\n") == "1:a=<1>"
  expect parse("a=1\n\0b=2\n").is_cut_at_nul
  expect not parse("a=1\n").is_cut_at_nul
}

test "the first line with a CR in the middle is noted, whatever kind of line it is" {
  line = each("# fix\rb=2", "b=2\rc=3", "b\r= 2", "[\rgnss]", "one\rtwo")
  expect parse("a=1\r\n{line}\r\n# one\rmore\n").cr_line == 2
}

expect summary("# fix\ra=1\r") == ""
expect parse("\u{feff}\ra=1\r\r\n \r b=2 \r\t\n\r\nc=3\r").cr_line is none
expect parse(each("a=1\0\rb=2", "a=1\r\0b=2", "\0\na=1\rb=2")).cr_line is none

test "any bytes can be read, and every line number is in the text" (contents: List<u8>) {
  document = parse(contents)
  last_line = contents.count(byte => byte == '\n') + 1
  expect document.settings.all((key, it) => not key.is_empty() and 1 <= it.line <= last_line)
  expect document.bad_lines.all(line => 1 <= line <= last_line)
}

fn repeats_in(contents: [u8]) -> List<(Text, Size, Size)> {
  parse(contents).repeats.map(it => (it.key.utf8_lossy(), it.first.line, it.last.line))
}

expect repeats_in("a=1\na = 1\nA=2\n[s]\na=3") == []
expect repeats_in("s.a=1\n[s]\na=2") == [("s.a", 1, 3)]
expect repeats_in("a=1\na=1\na=2\na=2") == [("a", 1, 4)]
expect repeats_in("a=1\na=1\na=2\na=2\na=3\na=1") == [("a", 3, 6)]
expect repeats_in("a=1\n\0\na=2") == []

type Few = Int where 0 <= it <= 3

test "repeats are those that a search of all the lines finds" (lines: List<(Few, Few)>) {
  var expected = List<Repeat>()
  for at, (key, value) in lines {
    last_at = lines.find_last_where(it => it.0 == key) else panic("this line sets the key")
    last_value = lines[last_at].1
    if lines.find_where(it => it.0 == key and it.1 != last_value) != at { continue }
    expected.push(Repeat {
      key: "{key}".bytes,
      first: Assignment { value: "{value}".bytes, line: at + 1 },
      last: Assignment { value: "{last_value}".bytes, line: last_at + 1 },
    })
  }

  expect parse(lines.map(((key, value)) => "{key}={value}").join("\n")).repeats == expected
}
