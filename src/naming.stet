// Thinks of a better name for a fragment. The rename module checks that the name works.
import ./fragment { Name }
import ./loader { Rules }

const max_name_bytes = 255  // This is Linux's NAME_MAX.
const separators = ascii_set("-_. ")

// Returns a name that the rules accept, that isn't taken, and that sorts after `rival`. It's as
// close to `name` as that allows. Returns none if every name that was tried is too long.
pub fn propose(rules: Rules, name: [u8], rival: [u8], taken: Set<Name>) -> Name? {
  (stem, ending) = split_ending(rules, name[name.skip(0, ".")..])
  label = stem[stem.skip(fragment.leading_digits(stem).size, separators)..]

  var stems = List<Name>()
  if not stem.is_empty() { stems.push(stem) }
  for text in [label, "fix".bytes] {
    if text.is_empty() { continue }
    for prefix in later_prefixes(rival) { stems.push(concat([prefix, "-", text])) }
  }

  stems
    .map(it => first_free(it, ending, taken))
    .first_where(it => it.size <= max_name_bytes and it[..] > rival)
}

// Returns the name without its ending, right or wrong, and the ending that it should have.
fn split_ending(rules: Rules, name: [u8]) -> (Name, Name) {
  for ending in rules.endings {
    if name.strip_suffix(ending) is some(stem) { return (stem, ending) }
  }

  // The ending may be in capitals, or have something after it.
  for ending in rules.endings {
    if name.lower_ascii().find_bytes(ending.lower_ascii()) is some(at) {
      return (name[..at], ending)
    }
  }

  ending = rules.endings.first() else panic("the rules accept at least one ending")
  (stem, extension) = name.cut_last('.')
  is_ending = extension is some(text) and text.all(byte => byte.is_letter())
  (if is_ending { stem } else { name }, ending)
}

// Lists ways to begin a name, the most usual first. The last one always sorts after `rival`.
fn later_prefixes(rival: [u8]) -> List<Name> {
  var prefixes = List<Name>()
  digits = fragment.leading_digits(rival)
  if digits.find_last_where(digit => digit != '9') is some(at) {
    prefixes.push(concat([digits[..at], [digits[at] + 1], "0".repeat(digits.size - at - 1)]))
  }

  prefixes.push("99".bytes)
  prefixes.push("zz".bytes)
  prefixes.push(concat([rival[..rival.find_where(byte => byte < 'z') else rival.size], "z"]))
  prefixes
}

fn first_free(stem: [u8], ending: [u8], taken: Set<Name>) -> Name {
  var name = concat([stem, ending]), number = 1
  while taken.has(name) {
    number += 1
    name = concat([stem, "-{number}", ending])
  }

  name
}
