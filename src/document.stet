// Reads the text of a fragment: `key = value` lines, `[section]` headings and comments.

// A key under a heading is spelled `section.key`.
pub type Key = List<u8>
pub type Value = List<u8>

pub data Assignment { value: Value, line: Size }

// A key that's given different values. `first` is the first line that differs from the last.
pub data Repeat { key: Key, first: Assignment, last: Assignment }

pub data Document {
  settings: Map<Key, Assignment> = Map(),  // If a key is repeated, this has its last line.
  bad_lines: List<Size> = [],              // These lines make no sense, and are skipped.
  is_cut_at_nul: Bool = false,
  cr_line: Size? = none,       // The first line with a CR in the middle.
  repeats: List<Repeat> = [],  // These are in the order of their first lines.
}

const byte_order_mark: [u8] = [0xef, 0xbb, 0xbf]

type Line = nothing | heading([u8]) | setting(key: [u8], value: [u8]) | bad

fn parse_line(raw: [u8]) -> Line {
  line = raw.trim()
  if line.is_empty() or line[0] is '#' | ';' { return :nothing }
  if line.strip_prefix("[") is some(rest) {
    section = rest.strip_suffix("]") else return :bad
    return :heading(section.trim())
  }

  (key, some(value)) = line.cut('=') else return :bad
  if key.is_empty() { :bad } else { :setting(key.trim(), value.trim()) }
}

// What a fragment has given each key so far.
type History {
  last: Map<Key, Assignment> = Map(),
  // Of the lines that were replaced, the first, and the first with another value. Whatever the last
  // value is, one of these is the first to differ from it, so even a long log needs no more.
  replaced: Map<Key, List<Assignment>> = Map(),
}

fn History.assign(edit self, key: Key, take assignment: Assignment) {
  had = @last.put(key, assignment) else return
  edit earlier = @replaced.get_or_insert(key, [])
  if earlier.size < 2 and earlier.all(it => it.value != had.value) { earlier.push(had) }
}

fn History.repeats(self) -> List<Repeat> {
  var repeats = List<Repeat>()
  for key, last in @last {
    earlier = @replaced.get(key) else continue
    first = earlier.first_where(it => it.value != last.value) else continue
    repeats.push(Repeat { key, first, last })
  }

  repeats.sort_by(it => it.first.line)
  repeats
}

// The text ends at its first NUL byte, so a caller needn't read past that.
pub fn parse(contents: [u8]) -> Document {
  (text, after_nul) = contents.cut(0)
  var document = Document { is_cut_at_nul: after_nul is not none }, prefix = List<u8>(), line = 0
  var history = History {}
  for raw in (text.strip_prefix(byte_order_mark) else text).split('\n') {
    line += 1
    if document.cr_line is none and raw.trim().has('\r') { document.cr_line = line }
    match parse_line(raw) {
      :nothing => {}
      :heading(section) => prefix = if section.is_empty() { [] } else { concat([section, "."]) }
      :setting(key, value) => history.assign(concat([prefix, key]), Assignment { value, line })
      :bad => document.bad_lines.push(line)
    }
  }

  document.repeats = history.repeats()
  document.settings = take history.last
  document
}
