// Works out what renaming a fragment would do, by surveying the folders as they would then be.
import ./document { Key, Value }
import ./fragment { Fragment, Name }
import ./loader
import ./survey { Survey, is_all_read }

// A value is none if the key isn't set.
pub data Change { key: Key, before: Value?, after: Value? }

pub data Rename {
  name: Name,
  changes: List<Change>,
  uncovered: Size?,          // A namesake that the old name was hiding, and that would now load.
  after: ProofOnly<Survey>,  // The folders as they would then be.
}

spec fn differs(before: Survey, after: Survey, key: Key) -> Bool {
  before.finals.get(key)?.value != after.finals.get(key)?.value
}

spec fn is_true_change(change: Change, before: Survey, after: Survey) -> Bool {
  change.before == before.finals.get(change.key)?.value
    and change.after == after.finals.get(change.key)?.value
    and change.before != change.after
}

spec fn mentions(changes: [Change], key: Key) -> Bool {
  any change in changes { change.key == key }
}

// Every setting that differs is listed once, with its true values, and no other is.
pub spec fn lists_exactly(changes: [Change], before: Survey, after: Survey) -> Bool {
  changes.all_distinct(change => change.key)
    and (every change in changes { is_true_change(change, before, after) })
    and every key: Key {
      if differs(before, after, key) { mentions(changes, key) }
    }
}

pub fn changes_between(before: Survey, after: Survey) -> List<Change> {
  claim lists_exactly(result, before, after)

  var changes = List<Change>()
  for key, final in after.finals {
    invariant changes.all_distinct(change => change.key)
    invariant every change in changes { not _rest.has(change.key) }
    invariant every change in changes { after.finals.has(change.key) }
    invariant every change in changes { is_true_change(change, before, after) }
    invariant every done, _ in after.finals {
      if not _rest.has(done) and differs(before, after, done) { mentions(changes, done) }
    }

    if before.finals.get(key) is some(had) and had.value == final.value { continue }
    changes.push(Change { key, before: before.value_of(key), after: final.value })
  }

  for key, had in before.finals {
    invariant changes.all_distinct(change => change.key)
    invariant every change in changes { after.finals.has(change.key) or not _rest.has(change.key) }
    invariant every change in changes { is_true_change(change, before, after) }
    invariant every done: Key {
      if (after.finals.has(done) or not _rest.has(done)) and differs(before, after, done) {
        mentions(changes, done)
      }
    }

    if not after.finals.has(key) { changes.push(Change { key, before: had.value, after: none }) }
  }

  changes
}

// Nothing differs but that one name.
spec fn is_renamed(before: Survey, after: Survey, at: Size, name: Name) -> Bool {
  at < before.fragments.size
    and identical(after.rules, before.rules)
    and identical(after.fragments, before.fragments.with_item_at(at, Fragment {
      ..before.fragments[at],
      name,
    }))
}

fn survey_after(survey: Survey, at: Size, name: Name) -> Survey {
  require at < survey.fragments.size
  claim is_renamed(survey, result, at, name)

  var fragments = survey.fragments
  fragments[at].name = name
  Survey(survey.rules, fragments)
}

// The fragment loads, and each of its values is final.
pub spec fn takes_effect(survey: Survey, at: Size) -> Bool {
  survey.order.has(at)
    and at < survey.fragments.size
    and every key, it in survey.fragments[at].document.settings {
      survey.finals.get(key)?.value == it.value
    }
}

pub spec fn is_free(survey: Survey, name: Name) -> Bool {
  every it in survey.fragments { it.name != name }
}

// The name is one that the loader accepts, and it sorts after whatever wins over the fragment. It
// doesn't move a loaded fragment forward, where something else might win.
pub spec fn is_promising(survey: Survey, at: Size, name: Name) -> Bool {
  at < survey.fragments.size
    and survey.fragments[at].kind is :file
    and loader.has_good_name(survey.rules, name)
    and is_free(survey, name)
    and (not survey.order.has(at) or survey.fragments[at].name < name)
    and every key, it in survey.fragments[at].document.settings {
      if survey.finals.get(key) is some(final) and final.value != it.value {
        survey.fragments[final.source].name < name
      }
    }
}

// Whatever loaded still loads.
spec fn hides_nothing(before: Survey, after: Survey) -> Bool {
  every at in before.order { after.order.has(at) }
}

// `uncovered` is a namesake that starts to load, and is none only if no other fragment does.
spec fn tells_uncovered(before: Survey, after: Survey, at: Size, uncovered: Size?) -> Bool {
  match uncovered {
    some(other) => other != at
      and after.order.has(other)
      and not before.order.has(other)
      and other < before.fragments.size
      and at < before.fragments.size
      and before.fragments[other].name == before.fragments[at].name
    none => every other in after.order { other == at or before.order.has(other) }
  }
}

// The rename overwrites and hides nothing, makes the fragment take effect, and does what it says.
pub spec fn is_sound(before: Survey, at: Size, rename: Rename) -> Bool {
  is_renamed(before, rename.after, at, rename.name)
    and is_free(before, rename.name)
    and hides_nothing(before, rename.after)
    and takes_effect(rename.after, at)
    and lists_exactly(rename.changes, before, rename.after)
    and tells_uncovered(before, rename.after, at, rename.uncovered)
    and is_all_read(before)
    and is_all_read(rename.after)
}

// The loader opens something unreadable, or the fragment has an unreadable namesake.
pub spec fn is_in_doubt(survey: Survey, at: Size) -> Bool {
  not is_all_read(survey) or any it in survey.fragments {
    it.kind is :unreadable(_)
      and at < survey.fragments.size
      and it.name == survey.fragments[at].name
  }
}

// Says what giving a fragment a new name would do. Returns none if the outcome depends on an
// unreadable file.
pub fn preview(survey: Survey, at: Size, name: Name) -> Rename? {
  proved require is_promising(survey, at, name)
  claim never panics
  claim (result is not none)
    == (is_all_read(survey) and is_all_read(survey_after(survey, at, name)))
  claim if result is some(rename) { rename.name == name and is_sound(survey, at, rename) }
  claim if result is none { is_in_doubt(survey, at) }

  after = survey_after(survey, at, name)
  proof only_namesakes_are_affected(survey, after, at, name)
  proof promising_name_works(survey, after, at, name)
  if not survey.is_complete() or not after.is_complete() { return none }

  uncovered =
    after.order.first_where(other => other != at and survey.verdicts[other] is not :loaded)
  Rename { name, changes: changes_between(survey, after), uncovered, after: proof_only(after) }
}

proof fn only_namesakes_are_affected(before: Survey, after: Survey, at: Size, name: Name) {
  require is_renamed(before, after, at, name), is_promising(before, at, name)
  claim after.order.has(at) and hides_nothing(before, after)
  claim every other, it in before.fragments {
    if other != at and loader.opens(after.rules, after.fragments, it) {
      loader.opens(before.rules, before.fragments, it)
        or (before.order.has(at) and it.name == before.fragments[at].name)
    }
  }
}

proof fn promising_name_works(before: Survey, after: Survey, at: Size, name: Name) {
  require is_renamed(before, after, at, name), is_promising(before, at, name)
  claim takes_effect(after, at)

  only_namesakes_are_affected(before, after, at, name)

  // Whatever now has the last word on one of its keys is the fragment itself, or had it before.
  prove every key, _ in before.fragments[at].document.settings {
    after.finals.get(key) is some(final)
      and (final.source == at
        or (before.order.has(final.source) and name < before.fragments[final.source].name))
  }

  prove every key, _ in before.fragments[at].document.settings {
    if after.finals.get(key) is some(final) and final.source != at {
      before.finals.get(key) is some(had) and had.source == final.source
    }
  }
}
