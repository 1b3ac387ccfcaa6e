// Says why renaming each fragment past its rivals, from the lowest rank up, settles every key.
part of plan

spec fn are_rivals(
  fragments: [Fragment],
  ranked: [Size],
  deciders: Map<Key, Size>,
  rivals: [Set<Size>],
) -> Bool {
  are_deciders(fragments, ranked, deciders)
    and rivals.size == fragments.size
    and every at, found in rivals {
      every rival: Size {
        found.has(rival) == (ranked.has(rival) and is_rival(fragments, deciders, rival, at))
      }
    }
}

proof fn ranked_are_ready(
  survey: Survey,
  steps: Draft,
  retired: Survey,
  asked: Request,
  ranked: [Size],
) {
  require request.is_valid(survey, asked), identical(steps.start, survey.fragments)
  require has_retired(steps, asked.retirees), is_ranking(retired, asked.fixes, ranked)
  require identical(retired.rules, steps.rules), identical(retired.fragments, steps.fragments)
  claim ranked.all_distinct(at => at) and are_ready(steps, ranked)
  claim load_just(steps, retired, [])
  claim rise_by_folder(survey.fragments, ranked)
}

spec fn rise_by_folder(fragments: [Fragment], ranked: [Size]) -> Bool {
  (every at in ranked { at < fragments.size }) and every i in 0..ranked.size {
    every j in i + 1..ranked.size { fragments[ranked[i]].layer <= fragments[ranked[j]].layer }
  }
}

proof fn rivals_rank_lower(
  fragments: [Fragment],
  ranked: [Size],
  deciders: Map<Key, Size>,
  rivals: [Set<Size>],
) {
  require are_rivals(fragments, ranked, deciders, rivals), ranked.all_distinct(at => at)
  claim rank_below(ranked, rivals)
}

proof fn settled_is_in_order(
  survey: Survey,
  retired: Survey,
  ranked: [Size],
  deciders: Map<Key, Size>,
  rivals: [Set<Size>],
) {
  require is_settled(survey), follows(survey, [], retired), is_ranking(retired, [], ranked)
  require are_rivals(survey.fragments, ranked, deciders, rivals)
  claim sort_last(survey.fragments, ranked, rivals)

  prove every at: Size { ranked.has(at) == survey.order.has(at) }
  prove every key, at in deciders { is_foremost(survey, at, key) }
}

// `after` has the same files, of which just the ranked ones load, each after its rivals.
spec fn is_in_order(
  fragments: [Fragment],
  ranked: [Size],
  rivals: [Set<Size>],
  after: Survey,
) -> Bool {
  draft.has_same_contents(fragments, after.fragments)
    and (every at: Size { after.order.has(at) == ranked.has(at) })
    and sort_last(after.fragments, ranked, rivals)
}

proof fn order_gives_values(
  fragments: [Fragment],
  ranked: [Size],
  deciders: Map<Key, Size>,
  rivals: [Set<Size>],
  after: Survey,
) {
  require are_rivals(fragments, ranked, deciders, rivals),
    is_in_order(fragments, ranked, rivals, after)
  claim obeys_deciders(fragments, ranked, after)

  prove every key, at in deciders {
    after.finals.get(key) is some(final) and not disagree(fragments, final.source, at, key)
  }
}

proof fn order_is_settled(
  fragments: [Fragment],
  ranked: [Size],
  deciders: Map<Key, Size>,
  rivals: [Set<Size>],
  after: Survey,
) {
  require are_rivals(fragments, ranked, deciders, rivals),
    is_in_order(fragments, ranked, rivals, after)
  require rise_by_folder(fragments, ranked)
  claim is_settled(after)

  // What disagrees with a key's decider sorts before it.
  prove every key, decider in deciders {
    every at in ranked {
      if disagree(fragments, at, decider, key) {
        after.fragments[at].name < after.fragments[decider].name
      }
    }
  }

  // The foremost fragment is in the decider's folder and sorts no earlier, so the two agree.
  prove every key, decider in deciders {
    every at in ranked {
      if sets(fragments, at, key) and is_foremost(after, at, key) {
        after.fragments[decider].name <= after.fragments[at].name
      }
    }
  }
}
