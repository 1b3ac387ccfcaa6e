// Finds what's surprising about the fragments that load, or that look as if they were meant to.
import ./advice { Advice }
import ./document { Document, Repeat }
import ./fragment
import ./loader
import ./survey { Survey }

pub type Warning =
  | loaded_backup(at: Size)
  | misleading_numbers(earlier: Size, later: Size)  // The earlier one has the greater number.
  | bad_lines(at: Size)
  | cut_at_nul(at: Size)
  | cr_in_line(at: Size, line: Size)
  | repeated_key(at: Size, Repeat)
  | broken_link(at: Size)

// The fragment loads, or would after a rename that's suggested.
pub spec fn text_matters(survey: Survey, advice: [Advice], at: Size) -> Bool {
  at < survey.fragments.size
    and (survey.order.has(at) or any it in advice { it.at == at and it.remedy is :rename(_) })
}

// It's a broken link with an accepted name and no namesake in a higher folder.
pub spec fn is_dead_end(survey: Survey, at: Size) -> Bool {
  at < survey.fragments.size
    and survey.fragments[at].kind is :broken_link
    and loader.opens(survey.rules, survey.fragments, survey.fragments[at])
}

// The warning is about fragments that it may be about, and the trouble that it tells of is there.
pub spec fn is_founded(survey: Survey, advice: [Advice], warning: Warning) -> Bool {
  match warning {
    :loaded_backup(at) => survey.order.has(at)
    :misleading_numbers(earlier, later) => survey.order.has(earlier) and survey.order.has(later)
    :bad_lines(at) =>
      text_matters(survey, advice, at) and survey.fragments[at].document.bad_lines.size > 0
    :cut_at_nul(at) =>
      text_matters(survey, advice, at) and survey.fragments[at].document.is_cut_at_nul
    :cr_in_line(at, line) =>
      text_matters(survey, advice, at) and survey.fragments[at].document.cr_line == line
    :repeated_key(at, repeat) =>
      text_matters(survey, advice, at) and survey.fragments[at].document.repeats.has(repeat)
    :broken_link(at) => is_dead_end(survey, at)
  }
}

// Compares two runs of digits as numbers, however long they are.
fn is_greater(a: [u8], b: [u8]) -> Bool {
  (left, right) = (a[a.skip(0, "0")..], b[b.skip(0, "0")..])
  (left.size, left) > (right.size, right)
}

fn about_text(at: Size, document: Document) -> List<Warning> {
  var found = List<Warning>()
  if not document.bad_lines.is_empty() { found.push(:bad_lines(at)) }
  if document.is_cut_at_nul { found.push(:cut_at_nul(at)) }
  if document.cr_line is some(line) { found.push(:cr_in_line(at, line)) }
  for repeat in document.repeats { found.push(:repeated_key(at, repeat)) }
  found
}

pub fn find_all(survey: Survey, backups: Set<Size>, advice: [Advice]) -> List<Warning> {
  claim every warning in result { is_founded(survey, advice, warning) }

  // No backup loads without a warning.
  claim every at in survey.order {
    if backups.has(at) { result.has(:loaded_backup(at)) }
  }

  var found = List<Warning>()
  for index, at in survey.order {
    it = survey.fragments[at]
    if backups.has(at) { found.push(:loaded_backup(at)) }
    if survey.order.get(index + 1) is some(next) {
      next_number = fragment.leading_digits(survey.fragments[next].name)
      if not next_number.is_empty() and is_greater(fragment.leading_digits(it.name), next_number) {
        found.push(:misleading_numbers(at, next))
      }
    }

    found.append(about_text(at, it.document))
  }

  to_rename = Set.of(advice.filter_map(it => if it.remedy is :rename(_) { it.at } else { none }))
  for at in survey.skipped() {
    it = survey.fragments[at]
    if to_rename.has(at) { found.append(about_text(at, it.document)) }
    if it.kind is :broken_link and survey.verdicts[at] is :not_loadable {
      found.push(:broken_link(at))
    }
  }

  found
}
