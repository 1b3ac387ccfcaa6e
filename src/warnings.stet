// Finds what's surprising about the fragments that load, or that look as if they were meant to.
import ./document { Document, Repeat }
import ./fragment { Fragment }
import ./loader
import ./proposal { Proposal, would_load }
import ./survey { Survey }

pub type Warning =
  | loaded_backup(at: Size)
  | misleading_numbers(earlier: Size, later: Size)  // The earlier one has the greater number.
  | bad_lines(at: Size)
  | cut_at_nul(at: Size)
  | cr_in_line(at: Size, line: Size)
  | repeated_key(at: Size, Repeat)
  | broken_link(at: Size)
  | hidden_by_nothing(at: Size, by: Size)  // The namesake that hides it sets nothing.

// The fragment loads, or would if the report were followed.
pub spec fn text_matters(survey: Survey, proposal: Proposal, at: Size) -> Bool {
  at < survey.fragments.size and (survey.order.has(at) or would_load(proposal, at))
}

// It's a broken link with an accepted name and no namesake in a higher folder.
pub spec fn needs_broken_link_warning(survey: Survey, at: Size) -> Bool {
  at < survey.fragments.size
    and survey.fragments[at].kind is :broken_link
    and loader.opens(survey.rules, survey.fragments, survey.fragments[at])
}

// The fragment has a setting, or may have, and its hider is known to have none.
pub spec fn is_hidden_by_nothing(survey: Survey, at: Size, by: Size) -> Bool {
  at < survey.fragments.size
    and by < survey.fragments.size
    and survey.verdicts[at] == :hidden(by)
    and survey.fragments[by].document.settings.is_empty()
    and survey.fragments[by].kind is not :unreadable(_)
    and (not survey.fragments[at].document.settings.is_empty()
      or survey.fragments[at].kind is :unreadable(_))
}

pub spec fn tells_hiding(warnings: [Warning], survey: Survey, at: Size) -> Bool {
  every by: Size {
    if is_hidden_by_nothing(survey, at, by) { warnings.has(:hidden_by_nothing(at, by)) }
  }
}

spec fn is_true_of_text(survey: Survey, at: Size, warning: Warning) -> Bool {
  at < survey.fragments.size and match warning {
    :bad_lines(of) => of == at and survey.fragments[at].document.bad_lines.size > 0
    :cut_at_nul(of) => of == at and survey.fragments[at].document.is_cut_at_nul
    :cr_in_line(of, line) => of == at and survey.fragments[at].document.cr_line == line
    :repeated_key(of, repeat) => of == at and survey.fragments[at].document.repeats.has(repeat)
    :loaded_backup(_) | :misleading_numbers(_, _) | :broken_link(_) | :hidden_by_nothing(_, _) =>
      false
  }
}

// The warning is about fragments that it may be about, and the trouble that it tells of is there.
pub spec fn is_founded(survey: Survey, proposal: Proposal, warning: Warning) -> Bool {
  match warning {
    :loaded_backup(at) => survey.order.has(at)
    :misleading_numbers(earlier, later) => survey.order.has(earlier) and survey.order.has(later)
    :bad_lines(at) | :cut_at_nul(at) | :cr_in_line(at, _) | :repeated_key(at, _) =>
      text_matters(survey, proposal, at) and is_true_of_text(survey, at, warning)
    :broken_link(at) => needs_broken_link_warning(survey, at)
    :hidden_by_nothing(at, by) => is_hidden_by_nothing(survey, at, by)
  }
}

// Whatever is wrong with the text of the fragment at `at`, there's a warning for it.
pub spec fn tells_trouble(warnings: [Warning], at: Size, document: Document) -> Bool {
  (document.bad_lines.is_empty() or warnings.has(:bad_lines(at)))
    and (not document.is_cut_at_nul or warnings.has(:cut_at_nul(at)))
    and (if document.cr_line is some(line) { warnings.has(:cr_in_line(at, line)) })
    and every repeat in document.repeats { warnings.has(:repeated_key(at, repeat)) }
}

// Compares two runs of digits as numbers, however long they are.
fn is_greater(a: [u8], b: [u8]) -> Bool {
  (left, right) = (a[a.skip(0, "0")..], b[b.skip(0, "0")..])
  (left.size, left) > (right.size, right)
}

fn has_greater_number(it: Fragment, next: Fragment) -> Bool {
  next_number = fragment.leading_digits(next.name)
  not next_number.is_empty() and is_greater(fragment.leading_digits(it.name), next_number)
}

// What couldn't be read isn't taken for empty.
fn may_have_settings(it: Fragment) -> Bool {
  not it.document.settings.is_empty() or it.kind is :unreadable(_)
}

fn about_text(survey: Survey, at: Size) -> List<Warning> {
  proved require at < survey.fragments.size
  claim tells_trouble(result, at, survey.fragments[at].document)
  claim every warning in result { is_true_of_text(survey, at, warning) }

  document = survey.fragments[at].document
  var found = List<Warning>()
  if not document.bad_lines.is_empty() { found.push(:bad_lines(at)) }
  if document.is_cut_at_nul { found.push(:cut_at_nul(at)) }
  if document.cr_line is some(line) { found.push(:cr_in_line(at, line)) }
  for repeat in document.repeats { found.push(:repeated_key(at, repeat)) }
  found
}

spec fn tells_of_loaded(warnings: [Warning], survey: Survey, at: Size, backups: Set<Size>) -> Bool {
  at < survey.fragments.size
    and (if backups.has(at) { warnings.has(:loaded_backup(at)) })
    and tells_trouble(warnings, at, survey.fragments[at].document)
}

// Adds the warnings about the fragment that has this index in the load order.
fn warn_of_loaded(edit found: List<Warning>, survey: Survey, index: Size, backups: Set<Size>) {
  proved require index < survey.order.size
  claim tells_of_loaded(found, survey, survey.order[index], backups)

  at = survey.order[index]
  if backups.has(at) { found.push(:loaded_backup(at)) }
  if survey.order.get(index + 1) is some(next)
      and has_greater_number(survey.fragments[at], survey.fragments[next]) {
    found.push(:misleading_numbers(at, next))
  }

  found.append(about_text(survey, at))
}

spec fn tells_of_skipped(
  warnings: [Warning],
  survey: Survey,
  at: Size,
  would_then_load: Bool,
) -> Bool {
  at < survey.fragments.size
    and tells_hiding(warnings, survey, at)
    and (if would_then_load { tells_trouble(warnings, at, survey.fragments[at].document) })
    and if needs_broken_link_warning(survey, at) { warnings.has(:broken_link(at)) }
}

// A skipped fragment's text only matters if it would load, once the report was followed.
fn warn_of_skipped(edit found: List<Warning>, survey: Survey, at: Size, would_then_load: Bool) {
  proved require at < survey.fragments.size
  claim tells_of_skipped(found, survey, at, would_then_load)

  it = survey.fragments[at]
  if survey.verdicts[at] is :hidden(by)
      and may_have_settings(it)
      and not may_have_settings(survey.fragments[by]) {
    found.push(:hidden_by_nothing(at, by))
  }

  if would_then_load { found.append(about_text(survey, at)) }
  if it.kind is :broken_link and survey.verdicts[at] is :not_loadable {
    found.push(:broken_link(at))
  }
}

pub fn find_all(survey: Survey, backups: Set<Size>, proposal: Proposal) -> List<Warning> {
  claim every warning in result { is_founded(survey, proposal, warning) }

  // No backup loads without a warning.
  claim every at in survey.order {
    if backups.has(at) { result.has(:loaded_backup(at)) }
  }

  // No trouble in a text is kept quiet if the fragment loads, or is meant to.
  claim every at, it in survey.fragments {
    if text_matters(survey, proposal, at) { tells_trouble(result, at, it.document) }
  }

  // Nor is a broken link that the loader would open.
  claim every at, _ in survey.fragments {
    if needs_broken_link_warning(survey, at) { result.has(:broken_link(at)) }
  }

  // Nor is a namesake that hides settings and has none of its own.
  claim every at, _ in survey.fragments { tells_hiding(result, survey, at) }

  var found = List<Warning>()
  for index, _ in survey.order {
    invariant every at in survey.order[..index] { tells_of_loaded(found, survey, at, backups) }

    warn_of_loaded(edit found, survey, index, backups)
  }

  to_load = proposal.to_load()
  skipped = survey.skipped()
  for index, at in skipped {
    invariant every done in survey.order { tells_of_loaded(found, survey, done, backups) }
    invariant every done in skipped[..index] {
      tells_of_skipped(found, survey, done, to_load.has(done))
    }

    warn_of_skipped(edit found, survey, at, to_load.has(at))
  }

  found
}
