// Picks out the fixes that don't take effect, and suggests a name for each.
import ./fragment { Folder, Fragment, Name, has_every_name, links_to, names_in_use }
import ./loader
import ./naming
import ./rename { Rename }
import ./survey { Survey, is_neglected, is_unmet }

pub type Remedy =
  | rename(Rename)
  | is_linked(by: Size)  // A rename would break that link.
  | uncertain            // What a rename would do depends on a fragment that couldn't be read.
  | no_name

pub data Advice { at: Size, remedy: Remedy }

// A name and an ending together come near the limit on a name's size.
spec fn is_short_of_room(survey: Survey) -> Bool {
  any it in survey.fragments {
    any ending in survey.rules.endings { it.name.size + ending.size > 229 }
  }
}

// The fragment needs advice, and gets either a rename that works or a true reason for having none.
pub spec fn is_right(survey: Survey, at: Size, remedy: Remedy) -> Bool {
  at < survey.fragments.size and is_neglected(survey, at) and match remedy {
    :rename(it) => rename.is_sound(survey, at, it)
      and it.name.size <= 255
      and fragment.is_clear_of_links(survey.fragments, survey.fragments[at], it.name)
    :is_linked(by) =>
      by < survey.fragments.size and links_to(survey.fragments[by], survey.fragments[at])
    :uncertain => rename.is_in_doubt(survey, at)
    :no_name => is_short_of_room(survey)
  }
}

// No fragment is advised twice, and no name is suggested twice.
pub spec fn has_no_repeats(advice: [Advice]) -> Bool {
  every i in 0..advice.size {
    every j in 0..i {
      advice[j].at < advice[i].at
        and if advice[i].remedy is :rename(a) and advice[j].remedy is :rename(b) {
          a.name != b.name
        }
    }
  }
}

pub spec fn is_all_right(survey: Survey, found: [Advice]) -> Bool {
  has_no_repeats(found) and every it in found { is_right(survey, it.at, it.remedy) }
}

pub spec fn covers(advice: [Advice], at: Size) -> Bool {
  any it in advice { it.at == at }
}

// A link to /dev/null disables the fragment, or it loads and only loses to higher folders, or it's
// a default that a namesake hides.
pub spec fn is_replaced_from_above(survey: Survey, at: Size, folders: [Folder]) -> Bool {
  at < survey.fragments.size and match survey.verdicts[at] {
    :disabled(_) => true
    :hidden(_) => survey.fragments[at].layer == fragment.first_layer(folders)
    :loaded => every key, final in survey.finals {
      if is_unmet(survey, at, key) {
        survey.fragments[final.source].layer > survey.fragments[at].layer
      }
    }
    else => false
  }
}

// The loader ignores the file for its name, and it has a NUL byte, which text doesn't.
pub spec fn is_ignored_data(survey: Survey, at: Size) -> Bool {
  at < survey.fragments.size
    and not loader.has_good_name(survey.rules, survey.fragments[at].name)
    and survey.fragments[at].document.is_cut_at_nul
}

// The loader ignores the file for its name, which says that it's meant to.
pub spec fn is_switched_off(survey: Survey, at: Size) -> Bool {
  at < survey.fragments.size
    and not loader.has_good_name(survey.rules, survey.fragments[at].name)
    and has_off_ending(survey.fragments[at].name)
}

// The fragment loads from the first of several folders.
pub spec fn is_loaded_default(survey: Survey, at: Size, folders: [Folder]) -> Bool {
  at < survey.fragments.size
    and survey.order.has(at)
    and fragment.are_several(folders)
    and fragment.is_first_folder(folders, survey.fragments[at].layer)
}

pub spec fn is_plainly_no_fix(survey: Survey, at: Size, folders: [Folder]) -> Bool {
  is_ignored_data(survey, at)
    or is_switched_off(survey, at)
    or is_loaded_default(survey, at, folders)
    or is_replaced_from_above(survey, at, folders)
}

// It loads or is above the first folder, has no more lines that make no sense than it has settings,
// isn't binary data or a default, and wasn't switched off or replaced from above.
pub spec fn is_plainly_a_fix(survey: Survey, at: Size, folders: [Folder]) -> Bool {
  at < survey.fragments.size
    and (survey.order.has(at) or survey.fragments[at].layer > fragment.first_layer(folders))
    and survey.fragments[at].document.bad_lines.size <= survey.fragments[at].document.settings.size
    and not is_plainly_no_fix(survey, at, folders)
}

// The name ends in .disabled, or in .off and any digits.
fn has_off_ending(name: [u8]) -> Bool {
  (_, some(ending)) = name.cut_last('.') else return false
  ending == "disabled".bytes
    or (ending.strip_prefix("off") is some(number) and number.all(byte => byte.is_digit()))
}

// Whether a fragment that doesn't take effect was probably meant to.
fn is_likely_fix(survey: Survey, at: Size, folders: [Folder]) -> Bool {
  it = survey.fragments[at]
  match survey.verdicts[at] {
    // A README may well have a line or two that reads as a setting, and so may binary data.
    :wrong_ending | :dotfile => it.document.bad_lines.size <= it.document.settings.size
      and not it.document.is_cut_at_nul
      and not has_off_ending(it.name)
    // The first folder has the defaults, which are there for higher folders to replace.
    :hidden(_) => it.layer > fragment.first_layer(folders)
    :loaded => not fragment.is_first_of_several(folders, it.layer)
      and survey.rivals(at).any(rival => survey.fragments[rival].layer <= it.layer)
    :disabled(_) | :not_loadable => false
  }
}

// Returns the name that a fix has to sort after, which is empty if nothing wins over it.
fn last_rival_name(survey: Survey, at: Size) -> Name {
  proved require is_neglected(survey, at)
  claim every key, final in survey.finals {
    if is_unmet(survey, at, key) { survey.fragments[final.source].name <= result }
  }

  claim if survey.order.has(at) { survey.fragments[at].name <= result }
  claim result.is_empty() or any it in survey.fragments { it.name == result }

  if survey.rivals(at).last() is some(last) { survey.fragments[last].name } else { [] }
}

fn remedy_for(survey: Survey, at: Size, taken: Set<Name>) -> Remedy {
  proved require is_neglected(survey, at)
  proved require has_every_name(taken, survey.fragments)
  claim is_right(survey, at, result)
  claim if result is :rename(it) { not taken.has(it.name) }

  it = survey.fragments[at]
  if fragment.find_link_to(survey.fragments, it) is some(link) { return :is_linked(link) }

  rival = last_rival_name(survey, at)
  name = naming.propose(survey.rules, it.name, rival, taken) else return :no_name
  if rename.preview(survey, at, name) is some(preview) { :rename(preview) } else { :uncertain }
}

// With `for_all`, this also covers what doesn't look like a fix.
pub fn suggest(
  survey: Survey,
  folders: [Folder],
  backups: Set<Size>,
  for_all: Bool,
) -> List<Advice> {
  claim never panics
  claim terminates
  claim every it in result { is_right(survey, it.at, it.remedy) }
  claim has_no_repeats(result)

  // No neglected fix is passed over.
  claim every at, _ in survey.fragments {
    if is_neglected(survey, at)
        and (for_all or (is_plainly_a_fix(survey, at, folders) and not backups.has(at))) {
      covers(result, at)
    }
  }

  // What was replaced from above or switched off isn't taken for a fix, and nor is binary data or
  // a loaded default.
  claim every it in result { for_all or not is_plainly_no_fix(survey, it.at, folders) }

  var taken = names_in_use(survey.fragments), found = List<Advice>()
  for at, _ in survey.fragments {
    invariant has_every_name(taken, survey.fragments)
    invariant every it in found { it.at < at and is_right(survey, it.at, it.remedy) }
    invariant every it in found {
      if it.remedy is :rename(r) { taken.has(r.name) }
    }

    invariant has_no_repeats(found)
    invariant every it in found { for_all or not is_plainly_no_fix(survey, it.at, folders) }

    invariant every done in 0..at {
      if is_neglected(survey, done)
          and (for_all or (is_plainly_a_fix(survey, done, folders) and not backups.has(done))) {
        covers(found, done)
      }
    }

    if survey.unmet_keys(at).is_empty() { continue }
    if not for_all and (backups.has(at) or not is_likely_fix(survey, at, folders)) { continue }

    remedy = remedy_for(survey, at, taken)
    if remedy is :rename(it) { taken.add(it.name) }  // So no two suggestions collide.
    found.push(Advice { at, remedy })
  }

  found
}
