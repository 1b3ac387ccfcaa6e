// Says which fragment ought to have the last word on each key, whatever order they load in.
import ./document { Key }
import ./fragment { Fragment }
import ./loader
import ./survey { Survey }

// Folders count first, then the order of the fixes, which are above the rest, and then names.
pub spec fn outranks(fragments: [Fragment], fixes: [Size], a: Size, b: Size) -> Bool {
  if a >= fragments.size or b >= fragments.size { return false }
  if fragments[a].layer != fragments[b].layer { return fragments[a].layer > fragments[b].layer }
  if fixes.has(a) or fixes.has(b) { return (fixes.find(a) else -1) > (fixes.find(b) else -1) }
  loader.comes_before(fragments, b, a)
}

// `ranked` has the fragments that load and the fixes, from the lowest rank up.
pub spec fn is_ranking(survey: Survey, fixes: [Size], ranked: [Size]) -> Bool {
  (every at: Size { ranked.has(at) == (survey.order.has(at) or fixes.has(at)) })
    and every i in 0..ranked.size {
      every j in i + 1..ranked.size { outranks(survey.fragments, fixes, ranked[j], ranked[i]) }
    }
}

pub spec fn sets(fragments: [Fragment], at: Size, key: Key) -> Bool {
  at < fragments.size and fragments[at].document.settings.has(key)
}

// Both fragments set the key, to different values.
pub spec fn disagree(fragments: [Fragment], a: Size, b: Size, key: Key) -> Bool {
  sets(fragments, a, key)
    and sets(fragments, b, key)
    and fragments[a].document.settings[key].value != fragments[b].document.settings[key].value
}

// The fragment is the last in `ranked` that sets the key.
pub spec fn decides(fragments: [Fragment], ranked: [Size], at: Size, key: Key) -> Bool {
  sets(fragments, at, key) and any i in 0..ranked.size {
    ranked[i] == at and every j in i + 1..ranked.size { not sets(fragments, ranked[j], key) }
  }
}

// Each key that a ranked fragment sets has its decider, and no other key is there.
pub spec fn are_deciders(fragments: [Fragment], ranked: [Size], deciders: Map<Key, Size>) -> Bool {
  (every key, at in deciders { decides(fragments, ranked, at, key) }) and every at in ranked {
    at < fragments.size and every key, _ in fragments[at].document.settings { deciders.has(key) }
  }
}

// `rival` gives another value to a key that `at` decides.
pub spec fn is_rival(
  fragments: [Fragment],
  deciders: Map<Key, Size>,
  rival: Size,
  at: Size,
) -> Bool {
  any key, decider in deciders { decider == at and disagree(fragments, rival, at, key) }
}

// Lists the fragments that load and the `fixes`, from the lowest rank up.
pub fn rank(survey: Survey, fixes: [Size]) -> List<Size> {
  proved require fixes.all_distinct(at => at) and every at in fixes { at < survey.fragments.size }
  claim is_ranking(survey, fixes, result)

  is_fix = Set.of(fixes)
  var ranked = survey.order.filter(at => not is_fix.has(at))
  ranked.extend(fixes)

  // The sort is stable, so each folder keeps that order.
  ranked.sort_by(at => survey.fragments[at].layer)
  ranked
}

// Finds, for each key, the highest-ranked fragment that sets it.
pub fn find_deciders(fragments: [Fragment], ranked: [Size]) -> Map<Key, Size> {
  proved require every at in ranked { at < fragments.size }
  claim are_deciders(fragments, ranked, result)

  var deciders = Map<Key, Size>()
  for index, at in reverse ranked {
    invariant every key, decider in deciders { decides(fragments, ranked, decider, key) }
    invariant every j in index..ranked.size {
      every key, _ in fragments[ranked[j]].document.settings { deciders.has(key) }
    }

    for key, _ in fragments[at].document.settings {
      if not deciders.has(key) { deciders[key] = at }
    }
  }

  deciders
}

// Lists the keys to which a ranked fragment gives another value than their deciders do.
pub fn lost_keys(fragments: [Fragment], deciders: Map<Key, Size>, at: Size) -> List<Key> {
  proved require every key, decider in deciders { sets(fragments, decider, key) }
  proved require at < fragments.size
  proved require every key, _ in fragments[at].document.settings { deciders.has(key) }
  claim every key: Key {
    result.has(key) == (deciders.has(key) and disagree(fragments, at, deciders[key], key))
  }

  fragments[at].document.settings.filter_map((key, own) => {
    decided = fragments[deciders[key]].document.settings[key]
    if decided.value == own.value { none } else { some(key) }
  })
}

// Finds, for each fragment, the ranked ones that give another value to a key that it decides.
pub fn find_rivals(
  fragments: [Fragment],
  ranked: [Size],
  deciders: Map<Key, Size>,
) -> List<Set<Size>> {
  proved require are_deciders(fragments, ranked, deciders)
  claim result.size == fragments.size
  claim every at, found in result {
    every rival: Size {
      found.has(rival) == (ranked.has(rival) and is_rival(fragments, deciders, rival, at))
    }
  }

  var rivals = List.filled(fragments.size, Set<Size>())
  for index, at in ranked {
    invariant every decider, found in rivals {
      every rival: Size {
        found.has(rival)
          == (ranked[..index].has(rival) and is_rival(fragments, deciders, rival, decider))
      }
    }

    spec before = rivals
    lost = lost_keys(fragments, deciders, at)
    for count, key in lost {
      invariant every decider, found in rivals {
        every rival: Size {
          found.has(rival)
            == (before[decider].has(rival)
              or (rival == at and any done in lost[..count] { deciders[done] == decider }))
        }
      }

      rivals[deciders[key]].add(at)
    }
  }

  rivals
}
