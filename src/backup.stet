// Guesses from a fragment's name whether someone left it as a backup copy.
import ./fragment { Name }
import ./loader { Rules }
import ./survey { Survey }

// People, editors and package managers add these words to the name of a copy.
const markers: List<Text> = [
  "bak", "bck", "bkp", "backup", "copy", "old", "orig", "original", "prev", "previous",
  "saved", "swp", "rpmsave", "rpmorig", "rpmnew",
]

fn is_marker(word: [u8]) -> Bool { markers.any(marker => marker.bytes == word) }

fn is_number(word: [u8]) -> Bool { word.all(byte => byte.is_digit()) }

// Splits a name into runs of letters and runs of digits, in lower case.
fn words_of(name: [u8]) -> List<Name> {
  name
    .chunks_by(byte => (byte.is_letter() or byte >= 0x80, byte.is_digit()))
    .filter(run => run[0].is_letter() or run[0] >= 0x80 or run[0].is_digit())
    .map(run => run.lower_ascii())
}

// A marker counts only at an end of the name or as an extension, so that 40-backup-gyro.conf isn't
// taken for a copy.
fn is_marked(rules: Rules, name: [u8]) -> Bool {
  if name.has('~') or name.starts_with("#") { return true }
  if name.contains(".dpkg-") or name.contains(".save") { return true }
  if name.split('(').list()[1..].any(starts_with_copy_number) { return true }
  if name.split('.').list()[1..].any(is_marker_extension) { return true }

  words = words_of(name)
  if words is [first, second, ..] and is_marker(first) {
    if is_number(second) or second == "of".bytes { return true }
  }

  if ends_in_marker(rules, words) { return true }

  // Where the loader accepts any ending, a name's own extension stands in for it.
  rules.endings.any(ending => ending.is_empty())
    and ends_in_marker(rules, words_of(name.cut_last('.').0))
}

fn starts_with_copy_number(after_bracket: [u8]) -> Bool {
  after_bracket.cut(')') is (digits, some(_)) and not digits.is_empty() and is_number(digits)
}

fn is_marker_extension(extension: [u8]) -> Bool {
  words = words_of(extension)
  words is [first, ..] and is_marker(first) and words[1..].all(word => is_number(word))
}

fn ends_in_marker(rules: Rules, words: [Name]) -> Bool {
  ending_words = rules.endings.flat_map(ending => words_of(ending))
  last = words.last_where(word => not is_number(word) and not ending_words.has(word))
  last is some(word) and is_marker(word)
}

// Lists what the words of a name could be without a date in it, or without a marker in front. A
// number beside a date may be part of it, or part of the original, as in 50-gps2-20270109.conf.
fn possible_originals(name: [u8]) -> List<List<Name>> {
  words = words_of(name)
  var found = List<List<Name>>()
  if words is [first, ..] and is_marker(first) { found.push(copy words[1..]) }
  for from, _ in words {
    for to in from + 1..=words.size {
      if not may_be_in_date(words[to - 1]) { break }
      if is_date(words[from..to]) { found.push(words[..from] + words[to..]) }
    }
  }

  found
}

// The letters are those in a time such as 20270109T1200Z.
fn may_be_in_date(word: [u8]) -> Bool { is_number(word) or word == "t".bytes or word == "z".bytes }

// Eight digits make a date, in any order and with anything between them. A time may follow.
fn is_date(words: [Name]) -> Bool {
  size = words.find_where(word => not is_number(word)) else words.size
  words[..size].flat_map(word => word).size >= 8
}

// Returns the positions of the fragments that look like backups, whether they load or not.
pub fn find_all(survey: Survey) -> Set<Size> {
  originals = Set.of(survey.fragments.map(it => words_of(it.name)))
  var backups = Set<Size>()
  for at, it in survey.fragments {
    has_original = possible_originals(it.name).any(words => originals.has(words))
    if has_original or is_marked(survey.rules, it.name) { backups.add(at) }
  }

  backups
}
