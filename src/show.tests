expect name("vessel/50-gnss.conf") == "vessel/50-gnss.conf"
expect name("a.conf ") == "'a.conf '"
expect name("$(reboot)") == "'$(reboot)'"
expect name("it's\\") == `$'it\'s\\'`
expect name("a\n.c\u{43e}nf") == `$'a\x0a.c\xd0\xbenf'`
expect name([0xff]) == `$'\xff'`

expect value("5 °C, or so") == "5 °C, or so"
expect value("") == "''"
expect value("''") == `$'\'\''`
expect value("\u{1b}[2J") == `$'\x1b[2J'`

test "nothing unsafe is printed, and different bytes look different" (a: List<u8>, b: List<u8>) {
  expect not (name(a) + value(a)).chars.any(char => char.is_unsafe_to_print())
  expect (name(a) == name(b)) == (a == b)
  expect (value(a) == value(b)) == (a == b)
}
