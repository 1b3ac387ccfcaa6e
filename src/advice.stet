// Picks out the fixes that don't take effect, and suggests a name for each.
import ./fragment { Name, Place }
import ./naming
import ./rename { Rename }
import ./survey { Survey, is_neglected, is_unmet }

pub type Remedy =
  | rename(Rename)
  | is_linked(by: Size)  // A rename would break that link.
  | uncertain            // What a rename would do depends on a fragment that couldn't be read.
  | no_name

pub data Advice { at: Size, remedy: Remedy }

// Whether a fragment that doesn't take effect was probably meant to.
fn is_likely_fix(survey: Survey, at: Size) -> Bool {
  it = survey.fragments[at]
  match survey.verdicts[at] {
    // A README may well have a line or two that reads as a setting.
    :wrong_ending | :dotfile => it.document.bad_lines.size <= it.document.settings.size
    // The first folder has the defaults, which are there for higher folders to replace.
    :disabled(_) | :hidden(_) => it.layer > 0
    :loaded => it.layer > 0 or survey.rivals(at).any(rival => survey.fragments[rival].layer == 0)
    :not_loadable => false
  }
}

// Returns the name that a fix has to sort after, which is empty if nothing wins over it.
fn last_rival_name(survey: Survey, at: Size) -> Name {
  proved require is_neglected(survey, at)
  claim every key, final in survey.finals {
    if is_unmet(survey, at, key) { survey.fragments[final.source].name <= result }
  }

  claim if survey.order.has(at) { survey.fragments[at].name <= result }
  claim result.is_empty() or any it in survey.fragments { it.name == result }

  if survey.rivals(at).last() is some(last) { survey.fragments[last].name } else { [] }
}

// `taken` has every name that's in use, and every one that a link points to.
fn remedy_for(survey: Survey, at: Size, taken: Set<Name>) -> Remedy {
  proved require is_neglected(survey, at)
  proved require every it in survey.fragments { taken.has(it.name) }

  it = survey.fragments[at]
  place = Place { layer: it.layer, name: it.name }
  if survey.fragments.find_where(other => other.leads_to.has(place)) is some(link) {
    return :is_linked(link)
  }

  rival = last_rival_name(survey, at)
  name = naming.propose(survey.rules, it.name, rival, taken) else return :no_name
  if rename.preview(survey, at, name) is some(preview) { :rename(preview) } else { :uncertain }
}

// With `for_all`, this also covers backups, replaced defaults and files that are mostly prose.
pub fn suggest(survey: Survey, backups: Set<Size>, for_all: Bool) -> List<Advice> {
  var taken = Set<Name>()
  for it in survey.fragments {
    taken.add(it.name)
    for place in it.leads_to { taken.add(place.name) }
  }

  var found = List<Advice>()
  for at, _ in survey.fragments {
    if survey.unmet_keys(at).is_empty() { continue }
    if not for_all and (backups.has(at) or not is_likely_fix(survey, at)) { continue }

    remedy = remedy_for(survey, at, taken)
    if remedy is :rename(it) { taken.add(it.name) }  // So no two suggestions collide.
    found.push(Advice { at, remedy })
  }

  found
}
