// Guesses whether a fragment that doesn't take effect was meant to. Without --all, only those that
// count as fixes get a suggestion.
//
// `counts_as_fix` decides. The claims bound it from two sides, by `must_count_as_fix` and
// `must_not_count_as_fix`. Two things lie between those, where its answer is only tested:
// - A text with more ignored lines than settings counts just if its name is accepted.
// - Any other badly named file in the first folder counts.
import ./fragment { Folder }
import ./loader
import ./survey { Survey, is_neglected, is_unmet }

pub fn counts_as_fix(survey: Survey, at: Size, folders: [Folder], backups: Set<Size>) -> Bool {
  proved require is_neglected(survey, at)
  claim if must_count_as_fix(survey, at, folders, backups) { result }
  claim if must_not_count_as_fix(survey, at, folders, backups) { not result }

  it = survey.fragments[at]
  not backups.has(at) and match survey.verdicts[at] {
    // A README may well have a line or two that reads as a setting, and so may binary data.
    :wrong_ending | :dotfile => it.document.bad_lines.size <= it.document.settings.size
      and not it.document.is_cut_at_nul
      and not has_off_ending(it.name)
    // The first folder has the defaults, which are there for higher folders to replace.
    :hidden(_) => it.layer > fragment.first_layer(folders)
    :loaded => not fragment.is_first_of_several(folders, it.layer)
      and survey.rivals(at).any(rival => survey.fragments[rival].layer <= it.layer)
    :disabled(_) | :not_loadable => false
  }
}

// The name ends in .disabled, or in .off and any digits.
fn has_off_ending(name: [u8]) -> Bool {
  (_, some(ending)) = name.cut_last('.') else return false
  ending == "disabled".bytes
    or (ending.strip_prefix("off") is some(number) and number.all(byte => byte.is_digit()))
}

// It loads or is above the first folder, has no more ignored lines than settings, and nothing rules
// it out.
pub spec fn must_count_as_fix(
  survey: Survey,
  at: Size,
  folders: [Folder],
  backups: Set<Size>,
) -> Bool {
  at < survey.fragments.size
    and (survey.order.has(at) or survey.fragments[at].layer > fragment.first_layer(folders))
    and survey.fragments[at].document.bad_lines.size <= survey.fragments[at].document.settings.size
    and not must_not_count_as_fix(survey, at, folders, backups)
}

pub spec fn must_not_count_as_fix(
  survey: Survey,
  at: Size,
  folders: [Folder],
  backups: Set<Size>,
) -> Bool {
  backups.has(at)
    or is_ignored_data(survey, at)
    or is_switched_off(survey, at)
    or is_disabled(survey, at)
    or is_loaded_default(survey, at, folders)
    or is_hidden_default(survey, at, folders)
    or loses_only_to_higher_folders(survey, at)
}

// The loader ignores the file for its name, and it has a NUL byte, which text doesn't.
spec fn is_ignored_data(survey: Survey, at: Size) -> Bool {
  at < survey.fragments.size
    and not loader.has_good_name(survey.rules, survey.fragments[at].name)
    and survey.fragments[at].document.is_cut_at_nul
}

// The loader ignores the file for its name, which says that it's meant to.
spec fn is_switched_off(survey: Survey, at: Size) -> Bool {
  at < survey.fragments.size
    and not loader.has_good_name(survey.rules, survey.fragments[at].name)
    and has_off_ending(survey.fragments[at].name)
}

// A link to /dev/null in a higher folder disables the fragment.
spec fn is_disabled(survey: Survey, at: Size) -> Bool {
  at < survey.fragments.size and survey.verdicts[at] is :disabled(_)
}

// The fragment loads from the first of several folders. Promoting it could undo the ship's
// settings.
spec fn is_loaded_default(survey: Survey, at: Size, folders: [Folder]) -> Bool {
  at < survey.fragments.size
    and survey.order.has(at)
    and fragment.are_several(folders)
    and fragment.is_first_folder(folders, survey.fragments[at].layer)
}

// The fragment is in the first folder, and a namesake hides it.
spec fn is_hidden_default(survey: Survey, at: Size, folders: [Folder]) -> Bool {
  at < survey.fragments.size
    and survey.verdicts[at] is :hidden(_)
    and survey.fragments[at].layer == fragment.first_layer(folders)
}

// The fragment loads, and every value that wins over one of its own comes from a higher folder.
spec fn loses_only_to_higher_folders(survey: Survey, at: Size) -> Bool {
  at < survey.fragments.size
    and survey.verdicts[at] is :loaded
    and every key, final in survey.finals {
      if is_unmet(survey, at, key) {
        survey.fragments[final.source].layer > survey.fragments[at].layer
      }
    }
}
