// Works out one list of commands that gives each key to the fragment that ought to decide it.
import ./backup
import ./document { Key }
import ./draft { Command, Draft, Refusal }
import ./fragment { Fragment, Name, Passage, Place }
import ./naming
import ./ranking
import ./rename { Change }
import ./request { Request }
import ./survey { Survey }

// The fix at `at` gives the key another value than the fragment that decides it.
pub data Loss { at: Size, key: Key, decider: Size }

pub data Plan {
  commands: List<Command>,
  changes: List<Change>,
  losses: List<Loss>,
  ranked: List<Size>,  // These load in the end.
}

pub fn make(survey: Survey, asked: Request, passages: [Passage] = []) -> Plan {
  var steps = Draft(survey, Set.of(passages.map(it => it.place.name)))
  for at in asked.retirees { retire(edit steps, at, passages) }

  retired = steps.survey()
  ranked = ranking.rank(retired, asked.fixes)
  deciders = ranking.find_deciders(survey.fragments, ranked)
  rivals = ranking.find_rivals(survey.fragments, ranked, deciders)
  unnamed_backups = backup.find_all(survey).difference(Set.of(asked.fixes))

  // A fragment's rivals rank below it, so by its turn they have their final names. No rename here
  // changes whether another fragment loads.
  for at in ranked {
    it = steps.fragments[at]
    rival = last_name(steps.fragments, rivals[at])
    if retired.verdicts[at] is :loaded and (rivals[at].is_empty() or rival < it.name) { continue }
    if unnamed_backups.has(at) { fail Refusal { at, obstacle: :is_backup } }

    name = naming.propose(steps.rules, it.name, rival, steps.taken)
      else fail Refusal { at, obstacle: :no_name }
    steps.rename_alone(at, name)
  }

  Plan {
    commands: steps.commands,
    changes: rename.changes_between(survey, steps.survey()),
    losses: asked.fixes.flat_map(at => losses_of(survey.fragments, deciders, at)),
    ranked,
  }
}

fn retire(edit steps: Draft, at: Size, passages: [Passage]) {
  it = steps.fragments[at]
  place = Place { layer: it.layer, name: it.name }
  if it.kind is :folder and passages.first_where(each => each.place == place) is some(passage) {
    fail Refusal { at, obstacle: :is_passed(passage.path) }
  }

  name = naming.retired(it.name, steps.taken) else fail Refusal { at, obstacle: :no_name }
  if steps.rules.accepts(name) { fail Refusal { at, obstacle: :still_accepted(name) } }
  _ = steps.rename(at, name)
}

// Returns the name that sorts last among some fragments, which is empty if there are none.
fn last_name(fragments: [Fragment], among: Set<Size>) -> Name {
  var last: Name = []
  for at in among {
    if fragments[at].name > last { last = fragments[at].name }
  }

  last
}

fn losses_of(fragments: [Fragment], deciders: Map<Key, Size>, at: Size) -> List<Loss> {
  keys = ranking.lost_keys(fragments, deciders, at).sorted()
  keys.map(key => Loss { at, key, decider: deciders[key] })
}
