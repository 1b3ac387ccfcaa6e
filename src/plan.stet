// Works out one list of commands that gives each key to the fragment that ought to decide it.
part plan_proofs

import ./backup
import ./document { Key }
import ./draft { Command, Draft, Refusal, is_founded, is_unmoved }
import ./fragment { Fragment, Name, Passage, Place }
import ./loader { loads }
import ./naming
import ./ranking { are_deciders, decides, disagree, is_ranking, is_rival, sets }
import ./rename { Change }
import ./request { Request }
import ./survey { Survey, is_all_read }

// The fix at `at` gives the key another value than the fragment that decides it.
pub data Loss { at: Size, key: Key, decider: Size }

pub data Plan {
  commands: List<Command>,
  changes: List<Change>,
  losses: List<Loss>,
  ranked: List<Size>,          // These load in the end.
  retired: ProofOnly<Survey>,  // The folders once the retiring is done.
  after: ProofOnly<Survey>,    // The folders in the end.
}

spec fn follows(before: Survey, commands: [Command], after: Survey) -> Bool {
  identical(after.rules, before.rules)
    and identical(after.fragments[..], draft.after(before.fragments, commands))
}

// The commands overwrite nothing, break no link and change exactly the settings that are listed.
pub spec fn is_sound(survey: Survey, plan: Plan) -> Bool {
  draft.runs_safely(survey.rules, survey.fragments, plan.commands)
    and follows(survey, plan.commands, plan.after)
    and rename.lists_exactly(plan.changes, survey, plan.after)
    and (every at: Size { plan.after.order.has(at) == plan.ranked.has(at) })
    and every loss in plan.losses {
      loss.at < survey.fragments.size and loss.decider < survey.fragments.size
    }
}

// The first commands give the retirees, in their order, names that the loader ignores.
spec fn retires(rules: loader.Rules, commands: [Command], retirees: [Size]) -> Bool {
  commands.size >= retirees.size and every index, at in retirees {
    commands[index] is :rename(moved, name)
      and moved == at
      and not loader.has_good_name(rules, name)
  }
}

// Each key ends with the value of the fragment that decides it.
spec fn obeys_deciders(fragments: [Fragment], ranked: [Size], after: Survey) -> Bool {
  every at in ranked {
    every key: Key {
      if decides(fragments, ranked, at, key) {
        after.finals.get(key)?.value == fragments[at].document.settings[key].value
      }
    }
  }
}

spec fn is_true_loss(fragments: [Fragment], ranked: [Size], loss: Loss) -> Bool {
  decides(fragments, ranked, loss.decider, loss.key)
    and disagree(fragments, loss.at, loss.decider, loss.key)
}

// Of the loaded fragments that set the key, none is in a higher folder, or later in the same one.
spec fn is_foremost(survey: Survey, at: Size, key: Key) -> Bool {
  at < survey.fragments.size and every other in survey.order {
    if sets(survey.fragments, other, key) {
      survey.fragments[other].layer < survey.fragments[at].layer
        or (survey.fragments[other].layer == survey.fragments[at].layer
          and survey.fragments[other].name <= survey.fragments[at].name)
    }
  }
}

// Whatever disagrees with the foremost fragment for a key has an earlier name.
pub spec fn is_settled(survey: Survey) -> Bool {
  every at in survey.order {
    every other in survey.order {
      every key: Key {
        if is_foremost(survey, at, key) and disagree(survey.fragments, other, at, key) {
          survey.fragments[other].name < survey.fragments[at].name
        }
      }
    }
  }
}

pub fn make(survey: Survey, asked: Request, passages: [Passage] = []) -> Plan {
  proved require request.is_valid(survey, asked)
  claim if fails Refusal(e) { is_founded(survey.fragments, e.at, e.obstacle) }
  claim if succeeds { is_sound(survey, result) }

  // What's ranked is the fixes, and what loads after the retiring.
  claim if succeeds {
    retires(survey.rules, result.commands, asked.retirees)
      and follows(survey, result.commands[..asked.retirees.size], result.retired)
      and is_ranking(result.retired, asked.fixes, result.ranked)
  }

  claim if succeeds {
    obeys_deciders(survey.fragments, result.ranked, result.after)
  }

  // The losses are just the values of the fixes that won't be final.
  claim if succeeds {
    every loss: Loss {
      result.losses.has(loss)
        == (asked.fixes.has(loss.at) and is_true_loss(survey.fragments, result.ranked, loss))
    }
  }

  // A backup keeps its name unless an option names it.
  claim if succeeds {
    every at, it in survey.fragments {
      if backup.find_all(survey).has(at)
          and not asked.fixes.has(at)
          and not asked.retirees.has(at) {
        result.after.fragments[at].name == it.name
      }
    }
  }

  // A plan leaves the folders settled, and a plain plan for such folders has no commands.
  claim if succeeds { is_settled(result.after) and is_all_read(result.after) }
  claim if is_settled(survey) and is_all_read(survey) and asked == Request {} {
    succeeds and result.commands.is_empty()
  }

  var steps = Draft(survey, Set.of(passages.map(it => it.place.name)))
  retire(edit steps, asked.retirees, passages)

  retired = steps.survey()
  ranked = ranking.rank(retired, asked.fixes)
  deciders = ranking.find_deciders(survey.fragments, ranked)
  rivals = ranking.find_rivals(survey.fragments, ranked, deciders)
  unnamed_backups = backup.find_all(survey).difference(Set.of(asked.fixes))
  proof ranked_are_ready(survey, steps, retired, asked, ranked)
  proof rivals_rank_lower(survey.fragments, ranked, deciders, rivals)
  proof if is_settled(survey) and asked == Request {} {
    settled_is_in_order(survey, retired, ranked, deciders, rivals)
  }

  put_in_order(edit steps, retired, ranked, rivals, unnamed_backups)

  after = steps.survey()
  proof order_gives_values(survey.fragments, ranked, deciders, rivals, after)
  proof order_is_settled(survey.fragments, ranked, deciders, rivals, after)
  Plan {
    commands: steps.commands,
    changes: rename.changes_between(survey, after),
    losses: losses_of(survey.fragments, ranked, deciders, asked.fixes),
    ranked,
    retired: proof_only(retired),
    after: proof_only(after),
  }
}

fn retire(edit steps: Draft, retirees: [Size], passages: [Passage]) {
  proved require steps.commands.is_empty() and retirees.all_distinct(at => at)
  proved require every at in 0..steps.start.size { is_unmoved(steps, at) }
  proved require steps.fragments.size == steps.start.size
  proved require every at in retirees { at < steps.start.size }
  claim identical(steps.rules, old steps.rules) and identical(steps.start, old steps.start)
  claim if fails Refusal(e) { is_founded(steps.start, e.at, e.obstacle) }
  claim if retirees.is_empty() { succeeds }
  claim if succeeds { has_retired(steps, retirees) }

  for index, at in retirees {
    invariant has_retired(steps, retirees[..index])

    it = steps.fragments[at]
    place = Place { layer: it.layer, name: it.name }
    if it.kind is :folder and passages.first_where(each => each.place == place) is some(passage) {
      fail Refusal { at, obstacle: :is_passed(passage.path) }
    }

    name = naming.retired(it.name, steps.taken) else fail Refusal { at, obstacle: :no_name }
    if steps.rules.accepts(name) { fail Refusal { at, obstacle: :still_accepted(name) } }
    _ = steps.rename(at, name)
  }
}

// The draft has retired these, and done nothing else.
spec fn has_retired(steps: Draft, retirees: [Size]) -> Bool {
  steps.commands.size == retirees.size
    and retires(steps.rules, steps.commands, retirees)
    and steps.fragments.size == steps.start.size
    and every at, it in steps.fragments {
      if retirees.has(at) {
        not loader.has_good_name(steps.rules, it.name)
      } else {
        is_unmoved(steps, at)
      }
    }
}

// Each rival of a ranked fragment comes before it in `ranked`.
spec fn rank_below(ranked: [Size], rivals: [Set<Size>]) -> Bool {
  every index, at in ranked {
    at < rivals.size and every rival in rivals[at] { ranked[..index].has(rival) }
  }
}

// Each rival of these fragments has an earlier name than it has.
spec fn sort_last(fragments: [Fragment], these: [Size], rivals: [Set<Size>]) -> Bool {
  every at in these {
    at < rivals.size and at < fragments.size and every rival in rivals[at] {
      rival < fragments.size and fragments[rival].name < fragments[at].name
    }
  }
}

spec fn are_ready(steps: Draft, ranked: [Size]) -> Bool {
  every at in ranked { is_unmoved(steps, at) and steps.start[at].kind is :file }
}

// Just the fragments that loaded after the retiring load, along with those that are `done`.
spec fn load_just(steps: Draft, retired: Survey, done: [Size]) -> Bool {
  every at in 0..steps.start.size {
    loads(steps.rules, steps.fragments, steps.fragments[at])
      == (retired.order.has(at) or done.has(at))
  }
}

spec fn keep_names(before: Draft, after: Draft, these: Set<Size>) -> Bool {
  every at in these {
    if is_unmoved(before, at) { is_unmoved(after, at) }
  }
}

// Renames each ranked fragment that wouldn't load, or that a rival would load after.
fn put_in_order(
  edit steps: Draft,
  retired: Survey,
  ranked: [Size],
  rivals: [Set<Size>],
  unnamed_backups: Set<Size>,
) {
  proved require retired.fragments.size == steps.start.size and load_just(steps, retired, [])
  proved require ranked.all_distinct(at => at) and are_ready(steps, ranked)
  proved require rank_below(ranked, rivals)
  spec needs_nothing = sort_last((old steps).fragments, ranked, rivals)
    and every at in ranked { retired.order.has(at) }
  claim identical(steps.rules, old steps.rules) and identical(steps.start, old steps.start)
  claim if fails Refusal(e) { is_founded(steps.start, e.at, e.obstacle) }
  claim if succeeds { (old steps.commands).is_prefix_of(steps.commands) }
  claim if succeeds {
    load_just(steps, retired, ranked) and sort_last(steps.fragments, ranked, rivals)
  }

  claim if succeeds { keep_names(old steps, steps, unnamed_backups) }
  claim if needs_nothing { succeeds and identical(steps, old steps) }

  // A fragment's rivals rank below it, so by its turn they have their final names. No rename here
  // changes whether another fragment loads.
  for index, at in ranked {
    invariant are_ready(steps, ranked[index..])
    invariant load_just(steps, retired, ranked[..index])
    invariant sort_last(steps.fragments, ranked[..index], rivals)
    invariant if needs_nothing { identical(steps, old steps) }

    it = steps.fragments[at]
    rival = last_name(steps.fragments, rivals[at])
    if retired.verdicts[at] is :loaded and (rivals[at].is_empty() or rival < it.name) { continue }
    if unnamed_backups.has(at) { fail Refusal { at, obstacle: :is_backup } }

    name = naming.propose(steps.rules, it.name, rival, steps.taken)
      else fail Refusal { at, obstacle: :no_name }
    steps.rename_alone(at, name)
  }
}

// Returns the name that sorts last among some fragments, which is empty if there are none.
fn last_name(fragments: [Fragment], among: Set<Size>) -> Name {
  proved require every at in among { at < fragments.size }
  claim every at in among { fragments[at].name <= result }
  claim among.is_empty() or any at in among { fragments[at].name == result }

  if among.keys().max_by(at => fragments[at].name[..]) is some(last) {
    fragments[last].name
  } else {
    []
  }
}

fn losses_of(
  fragments: [Fragment],
  ranked: [Size],
  deciders: Map<Key, Size>,
  fixes: [Size],
) -> List<Loss> {
  proved require are_deciders(fragments, ranked, deciders) and every at in fixes { ranked.has(at) }
  claim every loss: Loss {
    result.has(loss) == (fixes.has(loss.at) and is_true_loss(fragments, ranked, loss))
  }

  var losses = List<Loss>()
  for index, at in fixes {
    invariant every loss: Loss {
      losses.has(loss) == (fixes[..index].has(loss.at) and is_true_loss(fragments, ranked, loss))
    }

    keys = ranking.lost_keys(fragments, deciders, at).sorted()
    losses.append(keys.map(key => Loss { at, key, decider: deciders[key] }))
  }

  losses
}
