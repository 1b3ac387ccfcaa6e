// Works out what renaming a fragment would do, by surveying the folders as they would then be.
import ./document { Key, Value }
import ./fragment { Fragment, Name }
import ./survey { Survey }

// A value is none if the key isn't set.
pub data Change { key: Key, before: Value?, after: Value? }

pub data Rename {
  name: Name,
  changes: List<Change>,
  uncovered: Size?,  // A namesake that the old name was hiding, and that would now load.
}

spec fn differs(before: Survey, after: Survey, key: Key) -> Bool {
  before.finals.get(key)?.value != after.finals.get(key)?.value
}

spec fn is_true_change(change: Change, before: Survey, after: Survey) -> Bool {
  change.before == before.finals.get(change.key)?.value
    and change.after == after.finals.get(change.key)?.value
    and change.before != change.after
}

spec fn mentions(changes: [Change], key: Key) -> Bool {
  any change in changes { change.key == key }
}

// Every setting that differs is listed once, with its true values, and no other is.
pub spec fn lists_exactly(changes: [Change], before: Survey, after: Survey) -> Bool {
  changes.all_distinct(change => change.key)
    and (every change in changes { is_true_change(change, before, after) })
    and every key: Key {
      if differs(before, after, key) { mentions(changes, key) }
    }
}

fn changes_between(before: Survey, after: Survey) -> List<Change> {
  claim lists_exactly(result, before, after)

  var changes = List<Change>()
  for key, final in after.finals {
    invariant changes.all_distinct(change => change.key)
    invariant every change in changes { not _rest.has(change.key) }
    invariant every change in changes { after.finals.has(change.key) }
    invariant every change in changes { is_true_change(change, before, after) }
    invariant every done, _ in after.finals {
      if not _rest.has(done) and differs(before, after, done) { mentions(changes, done) }
    }

    if before.finals.get(key) is some(had) and had.value == final.value { continue }
    changes.push(Change { key, before: before.value_of(key), after: final.value })
  }

  for key, had in before.finals {
    invariant changes.all_distinct(change => change.key)
    invariant every change in changes { after.finals.has(change.key) or not _rest.has(change.key) }
    invariant every change in changes { is_true_change(change, before, after) }
    invariant every done: Key {
      if (after.finals.has(done) or not _rest.has(done)) and differs(before, after, done) {
        mentions(changes, done)
      }
    }

    if not after.finals.has(key) { changes.push(Change { key, before: had.value, after: none }) }
  }

  changes
}

pub fn survey_after(survey: Survey, at: Size, name: Name) -> Survey {
  require at < survey.fragments.size

  // Nothing differs but that one name.
  claim identical(result.rules, survey.rules)
  claim identical(result.fragments, survey.fragments.with_item_at(at, Fragment {
    ..survey.fragments[at],
    name,
  }))

  var fragments = survey.fragments
  fragments[at].name = name
  Survey(survey.rules, fragments)
}

// The fragment loads, and each of its values is final.
pub spec fn takes_effect(survey: Survey, at: Size) -> Bool {
  survey.order.has(at)
    and at < survey.fragments.size
    and every key, it in survey.fragments[at].document.settings {
      survey.finals.get(key)?.value == it.value
    }
}

// Says what giving a fragment a new name would do. The name has to be free in every folder, and
// has to make the fragment take effect. Returns none if the outcome depends on an unreadable file.
pub fn preview(survey: Survey, at: Size, name: Name) -> Rename? {
  require at < survey.fragments.size
  require survey.fragments.all(it => it.name != name)
  claim (result is not none)
    == (survey.is_complete() and survey_after(survey, at, name).is_complete())
  claim if result is some(rename) {
    rename.name == name
      and takes_effect(survey_after(survey, at, name), at)
      and lists_exactly(rename.changes, survey, survey_after(survey, at, name))
  }

  after = survey_after(survey, at, name)
  if not survey.is_complete() or not after.is_complete() { return none }
  if not after.order.has(at) or not after.unmet_keys(at).is_empty() {
    panic("a proposed name has to make its fragment take effect")
  }

  uncovered =
    after.order.first_where(other => other != at and survey.verdicts[other] is not :loaded)
  Rename { name, changes: changes_between(survey, after), uncovered }
}
