// Reads the text of a fragment: `key = value` lines, `[section]` headings and comments.

// A key under a heading is spelled `section.key`.
pub type Key = List<u8>
pub type Value = List<u8>

pub data Assignment { value: Value, line: Size }

// A key that's given different values. `first` is the first line that differs from the last.
pub data Repeat { key: Key, first: Assignment, last: Assignment }

pub data Document {
  settings: Map<Key, Assignment> = Map(),  // If a key is repeated, this has its last line.
  bad_lines: List<Size> = [],              // These lines make no sense, and are skipped.
  is_cut_at_nul: Bool = false,
  cr_line: Size? = none,       // The first line with a CR in the middle.
  repeats: List<Repeat> = [],  // These are in the order of their first lines.
}

const byte_order_mark: [u8] = [0xef, 0xbb, 0xbf]

type Line = nothing | heading([u8]) | setting(key: [u8], value: [u8]) | bad

spec fn open_brackets(text: [u8]) -> Int { text.count_of('[') - text.count_of(']') }

// The line starts with a bracket, which stays open until its last byte closes it.
spec fn is_bracketed(line: [u8]) -> Bool {
  line.starts_with("[")
    and open_brackets(line) == 0
    and every end in 1..line.size { open_brackets(line[..end]) > 0 }
}

fn closes_at_end(line: [u8]) -> Bool {
  proved require line.starts_with("[")
  claim result == is_bracketed(line)

  var open = 0
  for at, byte in line {
    invariant open == open_brackets(line[..at])
    invariant every end in 1..=at { open_brackets(line[..end]) > 0 }

    if byte == '[' { open += 1 } else if byte == ']' { open -= 1 }
    if open == 0 { return at == line.size - 1 }
  }

  false
}

fn parse_line(raw: [u8]) -> Line {
  // Nothing else passes for a heading, and what only starts like one is never passed over quietly.
  claim (result is :heading(_)) == is_bracketed(raw.trim())
  claim if raw.trim().starts_with("[") { result is :heading(_) | :bad }

  line = raw.trim()
  if line.is_empty() or line[0] is '#' | ';' { return :nothing }
  if line[0] == '[' {
    return if closes_at_end(line) { :heading(line[1..line.size - 1].trim()) } else { :bad }
  }

  (key, some(value)) = line.cut('=') else return :bad
  if key.is_empty() { :bad } else { :setting(key.trim(), value.trim()) }
}

// A line that sets a key, with the heading above it taken into account.
spec data Setting { key: [u8], value: [u8], line: Int }

spec fn lines_in(contents: [u8]) -> [[u8]] {
  text = contents.cut(0).0
  (text.strip_prefix(byte_order_mark) else text).split('\n').remaining()
}

// `line` is the first with a CR that isn't white space at an end, and is none if no line has one.
spec fn is_first_with_cr(lines: [[u8]], line: Size?) -> Bool {
  match line {
    some(number) => 1 <= number <= lines.size
      and lines[number - 1].trim().has('\r')
      and every at in 0..number - 1 { not lines[at].trim().has('\r') }
    none => every it in lines { not it.trim().has('\r') }
  }
}

spec fn lists_bad_lines(numbers: [Size], lines: [[u8]]) -> Bool {
  (every number in numbers { 1 <= number <= lines.size })
    and every at, it in lines { numbers.has(at + 1) == (parse_line(it) is :bad) }
}

// What goes in front of a key that comes after these lines.
spec fn prefix_after(lines: [[u8]]) -> [u8] {
  last = lines.last() else return []
  :heading(section) = parse_line(last) else return prefix_after(lines[..lines.size - 1])
  if section.is_empty() { [] } else { section + ['.'] }
}

spec fn settings_in(lines: [[u8]]) -> [Setting] {
  last = lines.last() else return []
  above = lines[..lines.size - 1]
  :setting(key, value) = parse_line(last) else return settings_in(above)
  settings_in(above) + [Setting { key: prefix_after(above) + key, value, line: lines.size }]
}

spec fn is_written(written: [Setting], key: Key, assignment: Assignment) -> Bool {
  any it in written {
    it.key == key and it.value == assignment.value and it.line == assignment.line
  }
}

// Both lines are there. No later one sets the key, and no earlier one differs from the last.
spec fn is_true_repeat(written: [Setting], repeat: Repeat) -> Bool {
  is_written(written, repeat.key, repeat.first)
    and is_written(written, repeat.key, repeat.last)
    and repeat.first.value != repeat.last.value
    and every it in written {
      if it.key == repeat.key {
        it.line <= repeat.last.line
          and (it.line >= repeat.first.line or it.value == repeat.last.value)
      }
    }
}

// Each key that's given two different values is listed once, with its true lines, and no other is.
spec fn lists_repeats(repeats: [Repeat], written: [Setting]) -> Bool {
  repeats.all_distinct(repeat => repeat.key)
    and (every repeat in repeats { is_true_repeat(written, repeat) })
    and every a in written {
      every b in written {
        if a.key == b.key and a.value != b.value {
          any repeat in repeats { repeat.key == a.key }
        }
      }
    }
}

// What a fragment has given each key so far.
type History {
  last: Map<Key, Assignment> = Map(),
  // Of the lines that were replaced, the first, and the first with another value. Whatever the last
  // value is, one of these is the first to differ from it, so even a long log needs no more.
  replaced: Map<Key, List<Assignment>> = Map(),
  written: ProofOnly<List<Setting>> = proof_only([]),
}
  claim every key, last in @last { is_written(@written, key, last) }
  claim every key, earlier in @replaced {
    @last.has(key)
      and 1 <= earlier.size <= 2
      and (earlier.size == 1 or earlier[0].value != earlier[1].value)
      and every it in earlier { is_written(@written, key, it) }
  }
  // Each line is its key's last, or comes before that and is accounted for.
  claim every it in @written {
    @last.get(it.key) is some(last)
      and if it.line >= last.line {
        it.line == last.line and it.value == last.value
      } else {
        @replaced.get(it.key) is some(earlier) and stands_for(earlier, it)
      }
  }

// The line is no earlier than the first that's kept, nor than the second if its value is another.
spec fn stands_for(earlier: [Assignment], it: Setting) -> Bool {
  earlier.size > 0
    and earlier[0].line <= it.line
    and (it.value == earlier[0].value or (earlier.size > 1 and earlier[1].line <= it.line))
}

fn History.assign(edit self, key: Key, take assignment: Assignment) {
  proved require every it in @written { it.line < assignment.line }
  claim @written
    == old @written + [Setting { key, value: old assignment.value, line: old assignment.line }]

  @written =
    proof_only(@written + [Setting { key, value: assignment.value, line: assignment.line }])
  had = @last.put(key, assignment) else return
  edit earlier = @replaced.get_or_insert(key, [])
  if earlier.size < 2 and earlier.all(it => it.value != had.value) { earlier.push(had) }
}

fn History.repeats(self) -> List<Repeat> {
  claim lists_repeats(result, @written)

  var repeats = List<Repeat>()
  for key, last in @last {
    invariant repeats.all_distinct(repeat => repeat.key)
    invariant every repeat in repeats {
      not _rest.has(repeat.key) and is_true_repeat(@written, repeat)
    }

    invariant every it in @written {
      if not _rest.has(it.key) and it.value != @last[it.key].value {
        any repeat in repeats { repeat.key == it.key }
      }
    }

    earlier = @replaced.get(key) else continue
    first = earlier.first_where(it => it.value != last.value) else continue
    repeats.push(Repeat { key, first, last })
  }

  repeats.sort_by(it => it.first.line)
  repeats
}

// The text ends at its first NUL byte, so a caller needn't read past that.
pub fn parse(contents: [u8]) -> Document {
  claim lists_repeats(result.repeats, settings_in(lines_in(contents)))

  // The other kinds of trouble are noted just when they're in the text.
  claim result.is_cut_at_nul == contents.has(0)
  claim is_first_with_cr(lines_in(contents), result.cr_line)
  claim lists_bad_lines(result.bad_lines, lines_in(contents))

  spec lines = lines_in(contents)
  (text, after_nul) = contents.cut(0)
  var document = Document { is_cut_at_nul: after_nul is not none }, prefix = List<u8>(), line = 0
  var history = History {}
  for raw in (text.strip_prefix(byte_order_mark) else text).split('\n') {
    invariant line <= lines.size and _rest.remaining() == lines[line..]
    invariant prefix == prefix_after(lines[..line])
    invariant history.written == settings_in(lines[..line])
    invariant is_first_with_cr(lines[..line], document.cr_line)
    invariant lists_bad_lines(document.bad_lines, lines[..line])

    line += 1
    if document.cr_line is none and raw.trim().has('\r') { document.cr_line = line }
    match parse_line(raw) {
      :nothing => {}
      :heading(section) => prefix = if section.is_empty() { [] } else { concat([section, "."]) }
      :setting(key, value) => history.assign(concat([prefix, key]), Assignment { value, line })
      :bad => document.bad_lines.push(line)
    }
  }

  document.repeats = history.repeats()
  document.settings = take history.last
  document
}
