// Suggests a name for each fix that doesn't take effect.
import ./fragment { Folder, Fragment, Name, has_every_name, links_to, names_in_use }
import ./intent { counts_as_fix, must_count_as_fix, must_not_count_as_fix }
import ./naming
import ./rename { Rename }
import ./survey { Survey, is_neglected, is_unmet }

pub type Remedy =
  | rename(Rename)
  | is_linked(by: Size)  // A rename would break that link.
  | uncertain            // What a rename would do depends on a fragment that couldn't be read.
  | no_name

pub data Advice { at: Size, remedy: Remedy }

// A name and an ending together come near Linux's limit of 255 bytes. To sort after a rival's name,
// a new one may need 26 bytes more: 5 for "z-fix", and 21 for a dash and any number. That
// leaves 229.
spec fn is_short_of_room(survey: Survey) -> Bool {
  any it in survey.fragments {
    any ending in survey.rules.endings { it.name.size + ending.size > 229 }
  }
}

// The fragment needs advice, and gets either a rename that works or a true reason for having none.
pub spec fn is_right(survey: Survey, at: Size, remedy: Remedy) -> Bool {
  at < survey.fragments.size and is_neglected(survey, at) and match remedy {
    :rename(it) => rename.is_sound(survey, at, it)
      and it.name.size <= 255
      and fragment.is_clear_of_links(survey.fragments, survey.fragments[at], it.name)
    :is_linked(by) =>
      by < survey.fragments.size and links_to(survey.fragments[by], survey.fragments[at])
    :uncertain => rename.is_in_doubt(survey, at)
    :no_name => is_short_of_room(survey)
  }
}

// No fragment is advised twice, and no name is suggested twice.
pub spec fn has_no_repeats(advice: [Advice]) -> Bool {
  every i in 0..advice.size {
    every j in 0..i {
      advice[j].at < advice[i].at
        and if advice[i].remedy is :rename(a) and advice[j].remedy is :rename(b) {
          a.name != b.name
        }
    }
  }
}

pub spec fn is_all_right(survey: Survey, found: [Advice]) -> Bool {
  has_no_repeats(found) and every it in found { is_right(survey, it.at, it.remedy) }
}

pub spec fn covers(advice: [Advice], at: Size) -> Bool {
  any it in advice { it.at == at }
}

// Returns the name that a fix has to sort after, which is empty if nothing wins over it.
fn last_rival_name(survey: Survey, at: Size) -> Name {
  proved require is_neglected(survey, at)
  claim every key, final in survey.finals {
    if is_unmet(survey, at, key) { survey.fragments[final.source].name <= result }
  }

  claim if survey.order.has(at) { survey.fragments[at].name <= result }
  claim result.is_empty() or any it in survey.fragments { it.name == result }

  if survey.rivals(at).last() is some(last) { survey.fragments[last].name } else { [] }
}

fn remedy_for(survey: Survey, at: Size, taken: Set<Name>) -> Remedy {
  proved require is_neglected(survey, at)
  proved require has_every_name(taken, survey.fragments)
  claim is_right(survey, at, result)
  claim if result is :rename(it) { not taken.has(it.name) }

  it = survey.fragments[at]
  if fragment.find_link_to(survey.fragments, it) is some(link) { return :is_linked(link) }

  rival = last_rival_name(survey, at)
  name = naming.propose(survey.rules, it.name, rival, taken) else return :no_name
  if rename.preview(survey, at, name) is some(preview) { :rename(preview) } else { :uncertain }
}

// With `suggests_all`, this also covers what doesn't look like a fix.
pub fn suggest(
  survey: Survey,
  folders: [Folder],
  backups: Set<Size>,
  suggests_all: Bool,
) -> List<Advice> {
  claim never panics
  claim terminates
  claim every it in result { is_right(survey, it.at, it.remedy) }
  claim has_no_repeats(result)

  // No neglected fix is left out.
  claim every at, _ in survey.fragments {
    if is_neglected(survey, at)
        and (suggests_all or must_count_as_fix(survey, at, folders, backups)) {
      covers(result, at)
    }
  }

  // What's ruled out as a fix gets advice only on request.
  claim every it in result {
    suggests_all or not must_not_count_as_fix(survey, it.at, folders, backups)
  }

  var taken = names_in_use(survey.fragments), found = List<Advice>()
  for at, _ in survey.fragments {
    invariant has_every_name(taken, survey.fragments)
    invariant every it in found { it.at < at and is_right(survey, it.at, it.remedy) }
    invariant every it in found {
      if it.remedy is :rename(r) { taken.has(r.name) }
    }

    invariant has_no_repeats(found)
    invariant every it in found {
      suggests_all or not must_not_count_as_fix(survey, it.at, folders, backups)
    }

    invariant every done in 0..at {
      if is_neglected(survey, done)
          and (suggests_all or must_count_as_fix(survey, done, folders, backups)) {
        covers(found, done)
      }
    }

    if survey.unmet_keys(at).is_empty() { continue }
    if not suggests_all and not counts_as_fix(survey, at, folders, backups) { continue }

    remedy = remedy_for(survey, at, taken)
    if remedy is :rename(it) { taken.add(it.name) }  // So no two suggestions collide.
    found.push(Advice { at, remedy })
  }

  found
}
