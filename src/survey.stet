// Everything that the loader would make of some fragments: a verdict on each, their order and the
// final settings.
import ./document { Key, Value }
import ./fragment { Fragment }
import ./loader { Rules, Verdict }

// A final setting, and the position of the fragment that it comes from.
pub data Final { value: Value, source: Size }

pub type Survey {
  pub readonly rules: Rules,
  pub readonly fragments: List<Fragment>,
  pub readonly verdicts: List<Verdict>,
  pub readonly order: List<Size>,
  pub readonly finals: Map<Key, Final>,
}
  // Every fragment has one verdict, and it's true.
  claim @verdicts.size == @fragments.size
  claim every at, it in @fragments { loader.is_true_of(@rules, @fragments, it, @verdicts[at]) }
  // The order has each fragment that loads, once, by the bytes of its name.
  claim loader.is_in_byte_order(@fragments, @order) and @order.all_distinct(each => each)
  claim every at, it in @fragments { @order.has(at) == loader.loads(@rules, @fragments, it) }
  // No setting of a loaded fragment is left out.
  claim every at in @order {
    every key, _ in @fragments[at].document.settings { @finals.has(key) }
  }
  // A final setting comes from a loaded fragment, and no later one sets it.
  claim every key, final in @finals { is_last_word(@fragments, @order, key, final) }

spec fn is_last_word(fragments: [Fragment], order: [Size], key: Key, final: Final) -> Bool {
  order.has(final.source)
    and final.source < fragments.size
    and fragments[final.source].document.settings.get(key) is some(assignment)
    and assignment.value == final.value
    and every at in order {
      if at < fragments.size and fragments[at].document.settings.has(key) {
        at == final.source or loader.comes_before(fragments, at, final.source)
      }
    }
}

fn final_settings(fragments: [Fragment], order: [Size]) -> Map<Key, Final> {
  proved require loader.is_in_byte_order(fragments, order)
  claim every at in order {
    every key, _ in fragments[at].document.settings { result.has(key) }
  }

  claim every key, final in result { is_last_word(fragments, order, key, final) }

  // Going from the last fragment to the first, a value is only copied if it's final.
  var finals = Map<Key, Final>()
  for source in reverse order {
    for key, assignment in fragments[source].document.settings {
      if not finals.has(key) { finals[key] = Final { value: assignment.value, source } }
    }
  }

  finals
}

pub fn Survey.new(take rules: Rules, take fragments: List<Fragment>) -> Survey {
  claim identical(result.rules, old rules) and identical(result.fragments, old fragments)

  verdicts = loader.judge(rules, fragments)
  order = loader.load_order(fragments, verdicts)
  finals = final_settings(fragments, order)
  Survey { rules, fragments, verdicts, order, finals }
}

// Lists the fragments that don't load, with namesakes side by side.
pub fn Survey.skipped(self) -> List<Size> {
  // Between them, the two lists have each fragment once.
  claim every at in result { at < @fragments.size and @verdicts[at] is not :loaded }

  claim every at, _ in @fragments { @order.count_of(at) + result.count_of(at) == 1 }

  var positions = List<Size>()
  for at, verdict in @verdicts {
    invariant every done in positions { done < at and @verdicts[done] is not :loaded }

    if verdict is not :loaded { positions.push(at) }
  }

  positions.sort_by(at => @fragments[at].name[..])
  positions
}

pub fn Survey.value_of(self, key: Key) -> Value? { @finals.get(key)?.value }

// The fragment sets the key to something other than its final value.
pub spec fn is_unmet(survey: Survey, at: Size, key: Key) -> Bool {
  at < survey.fragments.size
    and survey.fragments[at].document.settings.get(key) is some(it)
    and survey.finals.get(key)?.value != it.value
}

pub spec fn is_neglected(survey: Survey, at: Size) -> Bool {
  any key: Key { is_unmet(survey, at, key) }
}

pub fn Survey.unmet_keys(self, at: Size) -> List<Key> {
  require at < @fragments.size
  claim every key: Key { result.has(key) == is_unmet(self, at, key) }
  claim result.is_empty() == not is_neglected(self, at)

  @fragments[at].document.settings.filter_map((key, assignment) => {
    if @value_of(key) == assignment.value { none } else { some(key) }
  })
}

// Returns the loaded fragments whose values win over this one's, in the order that they load.
pub fn Survey.rivals(self, at: Size) -> List<Size> {
  require at < @fragments.size
  claim every key, final in @finals {
    if is_unmet(self, at, key) { result.has(final.source) }
  }

  claim every rival in result {
    rival < @fragments.size
      and any key, final in @finals { final.source == rival and is_unmet(self, at, key) }
  }

  claim every i in 0..result.size {
    every j in i + 1..result.size { @fragments[result[i]].name <= @fragments[result[j]].name }
  }

  sources = Set.of(@unmet_keys(at).filter_map(key => @finals.get(key)?.source))
  sources.keys().sorted_by(source => @fragments[source].name[..])
}

// The survey could read every fragment that the loader would open.
pub spec fn is_all_read(survey: Survey) -> Bool {
  loader.is_all_readable(survey.rules, survey.fragments)
}

// Finds a fragment that the loader would open, and that the survey couldn't read.
pub fn Survey.find_unread(self) -> Size? {
  claim (result is none) == is_all_read(self)
  claim if result is some(at) {
    at < @fragments.size and @fragments[at].kind is :unreadable(_)
  }

  for at, it in @fragments {
    if it.kind is :unreadable(_) and @verdicts[at] is :not_loadable { return at }
  }

  none
}

pub fn Survey.is_complete(self) -> Bool {
  claim result == is_all_read(self)

  @find_unread() is none
}

// `actual` is what `seen` might turn out to be, if everything in it could be read.
spec fn might_really_be(seen: [Fragment], actual: [Fragment]) -> Bool {
  actual.size == seen.size and every at, it in seen {
    actual[at].layer == it.layer
      and actual[at].name == it.name
      and (it.kind is :unreadable(_) or identical(actual[at], it))
  }
}

// If a survey is called complete, then the same fragments load and the final settings are the same,
// whatever the unreadable entries really are and hold.
pub proof fn unread_entries_dont_matter(seen: Survey, actual: Survey) {
  require seen.is_complete()
  require identical(actual.rules, seen.rules) and might_really_be(seen.fragments, actual.fragments)
  claim every at in 0..seen.fragments.size { actual.order.has(at) == seen.order.has(at) }
  claim every key: Key { actual.finals.get(key) == seen.finals.get(key) }
}
