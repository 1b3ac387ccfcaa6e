// Thinks of a better name for a fragment. The rename module says why such a name works.
import ./fragment { Name }
import ./loader { Rules }

const max_name_bytes = 255  // This is Linux's NAME_MAX.
const separators = ascii_set("-_. ")

// Returns a name that the rules accept, that isn't taken, and that sorts after `rival`. It's as
// close to `name` as that allows. Returns none if every name that was tried is too long.
pub fn propose(rules: Rules, name: [u8], rival: [u8], taken: Set<Name>) -> Name? {
  claim never panics
  claim terminates
  claim if result is some(new) {
    loader.has_good_name(rules, new) and not taken.has(new) and new[..] > rival and new.size <= 255
  }

  // The rest of the 255 bytes is room for "z-fix" and any number.
  claim if every ending in rules.endings { rival.size + ending.size <= 229 } { result is not none }

  (stem, ending) = split_ending(rules, name[name.skip(0, ".")..])
  stems = stems_to_try(stem, rival)
  names = stems.map(it => first_free(it, ending, taken))
  names.first_where(it => it.size <= max_name_bytes and it[..] > rival)
}

// Adds .off to a name, or .off2 and so on if that's taken. Returns none if that makes it too long.
pub fn retired(name: [u8], taken: Set<Name>) -> Name? {
  claim if result is some(new) { not taken.has(new) and new.size <= 255 }

  var new = concat([name, ".off"]), number = 1
  while taken.has(new) {
    number += 1
    new = concat([name, ".off{number}"])
  }

  if new.size <= max_name_bytes { new } else { none }
}

// Lists names without an ending, those most like `stem` first.
fn stems_to_try(stem: [u8], rival: [u8]) -> List<Name> {
  proved require stem.is_empty() or starts_without_dot(stem)
  claim every it in result { starts_without_dot(it) }
  claim result.last() is some(last) and last.size <= rival.size + 5 and is_past(last, rival)

  label = stem[stem.skip(fragment.leading_digits(stem).size, separators)..]
  prefixes = later_prefixes(rival)

  var stems = List<Name>()
  if not stem.is_empty() { stems.push(stem) }
  if not label.is_empty() {
    stems.append(prefixes.map(prefix => concat([prefix, "-", label])))
  }

  stems.append(prefixes.map(prefix => concat([prefix, "-fix"])))
  stems
}

spec fn starts_without_dot(name: [u8]) -> Bool { name.size > 0 and name[0] != '.' }

// Every name that starts with `prefix` sorts after `rival`.
spec fn is_past(prefix: [u8], rival: [u8]) -> Bool {
  every name: Name {
    if prefix.is_prefix_of(name) { name[..] > rival }
  }
}

// Returns the name without its ending, right or wrong, and the ending that it should have.
fn split_ending(rules: Rules, name: [u8]) -> (Name, Name) {
  claim result.0.is_prefix_of(name) and rules.endings.has(result.1)

  for ending in rules.endings {
    if name.strip_suffix(ending) is some(stem) { return (stem, ending) }
  }

  // The ending may be in capitals, or have something after it.
  for ending in rules.endings {
    if name.lower_ascii().find_bytes(ending.lower_ascii()) is some(at) {
      return (name[..at], ending)
    }
  }

  (stem, extension) = name.cut_last('.')
  is_ending = extension is some(text) and text.all(byte => byte.is_letter())
  (if is_ending { stem } else { name }, rules.endings[0])
}

// Lists ways to begin a name, the most usual first. The last one always sorts after `rival`.
fn later_prefixes(rival: [u8]) -> List<Name> {
  claim every prefix in result { starts_without_dot(prefix) }
  claim result.last() is some(last) and last.size <= rival.size + 1 and is_past(last, rival)

  var prefixes = List<Name>()
  digits = fragment.leading_digits(rival)
  if digits.find_last_where(digit => digit != '9') is some(at) {
    prefixes.push(concat([digits[..at], [digits[at] + 1], "0".repeat(digits.size - at - 1)]))
  }

  prefixes.push("99".bytes)
  prefixes.push("zz".bytes)
  prefixes.push(concat([rival[..rival.find_where(byte => byte < 'z') else rival.size], "z"]))
  prefixes
}

fn first_free(stem: [u8], ending: [u8], taken: Set<Name>) -> Name {
  claim not taken.has(result) and stem.is_prefix_of(result) and result.ends_with(ending)
  claim result.size <= stem.size + 21 + ending.size

  var name = concat([stem, ending]), number = 1
  while taken.has(name) {
    decreases taken.size + 1 - number

    // Each number gives another name, so there can't be more tries than names that are taken.
    proof all_taken_are_few(stem, ending, taken, number)

    number += 1
    name = concat([stem, "-{number}", ending])
  }

  name
}

spec fn numbered(stem: [u8], number: Int, ending: [u8]) -> [u8] {
  if number == 1 { stem + ending } else { stem + ['-'] + signed_decimal(number) + ending }
}

proof fn all_taken_are_few(stem: [u8], ending: [u8], taken: Set<Name>, count: Int) {
  require count >= 0, every n in 1..count + 1 { taken.has(numbered(stem, n, ending)) }
  claim count <= taken.size

  pigeonhole(range_list(1, count + 1), n => numbered(stem, n, ending), taken.keys())
}
