// Finds what's surprising about the fragments that load.
import ./document { Repeat }
import ./fragment
import ./survey { Survey }

pub type Warning =
  | loaded_backup(at: Size)
  | misleading_numbers(earlier: Size, later: Size)  // The earlier one has the greater number.
  | bad_lines(at: Size)
  | cut_at_nul(at: Size)
  | cr_in_line(at: Size, line: Size)
  | repeated_key(at: Size, Repeat)

// The warning is about fragments that load, and the trouble that it tells of is in their text.
pub spec fn is_founded(survey: Survey, warning: Warning) -> Bool {
  match warning {
    :loaded_backup(at) => survey.order.has(at)
    :misleading_numbers(earlier, later) => survey.order.has(earlier) and survey.order.has(later)
    :bad_lines(at) => survey.order.has(at) and survey.fragments[at].document.bad_lines.size > 0
    :cut_at_nul(at) => survey.order.has(at) and survey.fragments[at].document.is_cut_at_nul
    :cr_in_line(at, line) => survey.order.has(at) and survey.fragments[at].document.cr_line == line
    :repeated_key(at, repeat) =>
      survey.order.has(at) and survey.fragments[at].document.repeats.has(repeat)
  }
}

// Compares two runs of digits as numbers, however long they are.
fn is_greater(a: [u8], b: [u8]) -> Bool {
  (left, right) = (a[a.skip(0, "0")..], b[b.skip(0, "0")..])
  (left.size, left) > (right.size, right)
}

pub fn find_all(survey: Survey, backups: Set<Size>) -> List<Warning> {
  claim every warning in result { is_founded(survey, warning) }

  // No backup loads without a warning.
  claim every at in survey.order {
    if backups.has(at) { result.has(:loaded_backup(at)) }
  }

  var found = List<Warning>()
  for index, at in survey.order {
    it = survey.fragments[at]
    if backups.has(at) { found.push(:loaded_backup(at)) }
    if survey.order.get(index + 1) is some(next) {
      next_number = fragment.leading_digits(survey.fragments[next].name)
      if not next_number.is_empty() and is_greater(fragment.leading_digits(it.name), next_number) {
        found.push(:misleading_numbers(at, next))
      }
    }

    if not it.document.bad_lines.is_empty() { found.push(:bad_lines(at)) }
    if it.document.is_cut_at_nul { found.push(:cut_at_nul(at)) }
    if it.document.cr_line is some(line) { found.push(:cr_in_line(at, line)) }
    for repeat in it.document.repeats { found.push(:repeated_key(at, repeat)) }
  }

  found
}
