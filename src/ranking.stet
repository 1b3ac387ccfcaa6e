// Says which fragment ought to have the last word on each key, whatever order they load in.
import ./document { Key }
import ./fragment { Fragment }
import ./survey { Survey }

// Lists the fragments that load and the `fixes`, from the lowest rank up.
pub fn rank(survey: Survey, fixes: [Size]) -> List<Size> {
  is_fix = Set.of(fixes)
  var ranked = survey.order.filter(at => not is_fix.has(at))
  ranked.extend(fixes)

  // The sort is stable, so each folder keeps that order.
  ranked.sort_by(at => survey.fragments[at].layer)
  ranked
}

// Finds, for each key, the highest-ranked fragment that sets it.
pub fn find_deciders(fragments: [Fragment], ranked: [Size]) -> Map<Key, Size> {
  var deciders = Map<Key, Size>()
  for at in ranked {
    for key, _ in fragments[at].document.settings { deciders[key] = at }
  }

  deciders
}

// Lists the keys to which a ranked fragment gives another value than their deciders do.
pub fn lost_keys(fragments: [Fragment], deciders: Map<Key, Size>, at: Size) -> List<Key> {
  fragments[at].document.settings.filter_map((key, own) => {
    decided = fragments[deciders[key]].document.settings[key]
    if decided.value == own.value { none } else { some(key) }
  })
}

// Finds, for each fragment, the ranked ones that give another value to a key that it decides.
pub fn find_rivals(
  fragments: [Fragment],
  ranked: [Size],
  deciders: Map<Key, Size>,
) -> List<Set<Size>> {
  var rivals = List.filled(fragments.size, Set<Size>())
  for at in ranked {
    for key in lost_keys(fragments, deciders, at) { rivals[deciders[key]].add(at) }
  }

  rivals
}
