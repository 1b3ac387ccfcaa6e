// Guesses from a fragment's name whether someone left it as a backup copy.
import ./fragment { Name }
import ./loader { Rules }
import ./survey { Survey }

// People, editors and package managers add these words to the name of a copy.
const markers: List<Text> = [
  "bak", "bck", "bkp", "backup", "copy", "old", "orig", "original", "prev", "previous",
  "saved", "swp", "rpmsave", "rpmorig", "rpmnew",
]

fn is_marker(word: [u8]) -> Bool { markers.any(marker => marker.bytes == word) }

fn is_number(word: [u8]) -> Bool { word.all(byte => byte.is_digit()) }

// Splits a name into runs of letters and runs of digits, in lower case.
fn words_of(name: [u8]) -> List<Name> {
  name
    .chunks_by(byte => (byte.is_letter() or byte >= 0x80, byte.is_digit()))
    .filter(run => run[0].is_letter() or run[0] >= 0x80 or run[0].is_digit())
    .map(run => run.lower_ascii())
}

// A marker counts only at an end of the name, so that 40-backup-gyro.conf isn't taken for a copy.
fn is_marked(rules: Rules, name: [u8]) -> Bool {
  if name.has('~') or name.starts_with("#") { return true }
  if name.contains(".dpkg-") or name.contains(".save") { return true }
  if name.cut_last('(').1 is some(rest) and rest.cut(')') is (digits, some(_)) {
    if not digits.is_empty() and is_number(digits) { return true }
  }

  words = words_of(name)
  if words is [first, second, ..] and is_marker(first) {
    if is_number(second) or second == "of".bytes { return true }
  }

  if ends_in_marker(rules, words) { return true }

  // Where the loader accepts any ending, a name's own extension stands in for it.
  rules.endings.any(ending => ending.is_empty())
    and ends_in_marker(rules, words_of(name.cut_last('.').0))
}

fn ends_in_marker(rules: Rules, words: [Name]) -> Bool {
  ending_words = rules.endings.flat_map(ending => words_of(ending))
  last = words.last_where(word => not is_number(word) and not ending_words.has(word))
  last is some(word) and is_marker(word)
}

// Returns what the words of a name would be without a date in it, or without a marker in front.
fn words_of_original(name: [u8]) -> List<Name>? {
  words = words_of(name)
  if words is [first, ..] and is_marker(first) { return copy words[1..] }
  for at in 1..words.size {
    size = date_size(words[at..]) else continue
    return words[..at] + words[at + size..]
  }

  none
}

// Counts the words of a date such as 20270109 or 2027-01-09 at the start, with any time after it.
fn date_size(words: [Name]) -> Size? {
  size = words.find_where(word => not is_number(word)) else words.size
  digits = words[..size].flat_map(word => word)
  if digits.size >= 8 { size } else { none }
}

// Returns the positions of the fragments that look like backups, whether they load or not.
pub fn find_all(survey: Survey) -> Set<Size> {
  originals = Set.of(survey.fragments.map(it => words_of(it.name)))
  var backups = Set<Size>()
  for at, it in survey.fragments {
    has_original = words_of_original(it.name) is some(words) and originals.has(words)
    if has_original or is_marked(survey.rules, it.name) { backups.add(at) }
  }

  backups
}
