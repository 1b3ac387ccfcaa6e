// The loader's decisions: which fragments it loads, and in what order. Fragments are referred to by
// their positions in the list that's passed in.
import ./fragment { Fragment, Name }

// The names that the loader accepts.
pub data Rules { endings: List<Name>, loads_dotfiles: Bool = false } where endings.size > 0

pub fn Rules.accepts_ending(self, name: [u8]) -> Bool {
  @endings.any(ending => name.ends_with(ending))
}

pub fn Rules.accepts_start(self, name: [u8]) -> Bool {
  @loads_dotfiles or not name.starts_with(".")
}

pub fn Rules.accepts(self, name: [u8]) -> Bool { @accepts_ending(name) and @accepts_start(name) }

// What the loader does with a fragment. Where several reasons apply, it's the first of these.
pub type Verdict =
  | wrong_ending
  | dotfile
  | disabled(by: Size)  // A namesake in a higher folder leads to /dev/null.
  | hidden(by: Size)    // A namesake in a higher folder is anything else.
  | not_loadable        // It has a good name, and its Kind says what's wrong.
  | loaded

spec fn has_good_ending(rules: Rules, name: [u8]) -> Bool {
  any ending in rules.endings { name.ends_with(ending) }
}

spec fn is_skipped_dotfile(rules: Rules, name: [u8]) -> Bool {
  not rules.loads_dotfiles and name.size > 0 and name[0] == '.'
}

pub spec fn has_good_name(rules: Rules, name: [u8]) -> Bool {
  has_good_ending(rules, name) and not is_skipped_dotfile(rules, name)
}

spec fn is_top_namesake(fragments: [Fragment], it: Fragment) -> Bool {
  every other in fragments {
    if other.name == it.name { other.layer <= it.layer }
  }
}

spec fn hides(rules: Rules, fragments: [Fragment], by: Int, it: Fragment) -> Bool {
  has_good_name(rules, it.name)
    and 0 <= by < fragments.size
    and fragments[by].name == it.name
    and fragments[by].layer > it.layer
    and is_top_namesake(fragments, fragments[by])
}

// The loader tries to read the fragment, whatever it then finds.
pub spec fn opens(rules: Rules, fragments: [Fragment], it: Fragment) -> Bool {
  has_good_name(rules, it.name) and is_top_namesake(fragments, it)
}

pub spec fn loads(rules: Rules, fragments: [Fragment], it: Fragment) -> Bool {
  opens(rules, fragments, it) and it.kind is :file
}

pub spec fn is_all_readable(rules: Rules, fragments: [Fragment]) -> Bool {
  every it in fragments {
    if opens(rules, fragments, it) { it.kind is not :unreadable(_) }
  }
}

pub spec fn is_true_of(
  rules: Rules,
  fragments: [Fragment],
  it: Fragment,
  verdict: Verdict,
) -> Bool {
  match verdict {
    :wrong_ending => not has_good_ending(rules, it.name)
    :dotfile => has_good_ending(rules, it.name) and is_skipped_dotfile(rules, it.name)
    :disabled(by) => hides(rules, fragments, by, it) and fragments[by].kind is :null_link
    :hidden(by) => hides(rules, fragments, by, it) and fragments[by].kind is not :null_link
    :not_loadable => opens(rules, fragments, it) and it.kind is not :file
    :loaded => loads(rules, fragments, it)
  }
}

// Finds, for each name, the fragment of that name in the highest folder.
fn top_namesakes(fragments: [Fragment]) -> Map<Name, Size> {
  claim every it in fragments { result.has(it.name) }
  claim every name, top in result {
    top < fragments.size
      and fragments[top].name == name
      and is_top_namesake(fragments, fragments[top])
  }

  var tops = Map<Name, Size>()
  for at, it in fragments {
    invariant every done in fragments[..at] { tops.has(done.name) }
    invariant every name, top in tops {
      top < at and fragments[top].name == name and is_top_namesake(fragments[..at], fragments[top])
    }

    if tops.get(it.name) is some(top) and fragments[top].layer >= it.layer { continue }
    tops[it.name] = at
  }

  tops
}

fn verdict_on(rules: Rules, fragments: [Fragment], it: Fragment, top: Size) -> Verdict {
  require top < fragments.size

  if not rules.accepts_ending(it.name) { return :wrong_ending }
  if not rules.accepts_start(it.name) { return :dotfile }
  if fragments[top].layer > it.layer {
    return if fragments[top].kind is :null_link { :disabled(top) } else { :hidden(top) }
  }

  if it.kind is :file { :loaded } else { :not_loadable }
}

pub fn judge(rules: Rules, fragments: [Fragment]) -> List<Verdict> {
  // Every fragment gets one verdict, and it's true.
  claim result.size == fragments.size
  claim every at, it in fragments { is_true_of(rules, fragments, it, result[at]) }

  // No fragment that loads is called skipped.
  claim every at, it in fragments { (result[at] is :loaded) == loads(rules, fragments, it) }

  tops = top_namesakes(fragments)
  fragments.map(it => verdict_on(rules, fragments, it, tops[it.name]))
}

// The loader would open `other` in place of its namesake at `at`, if that were renamed.
pub spec fn is_uncovered(rules: Rules, fragments: [Fragment], at: Size, other: Size) -> Bool {
  at < fragments.size
    and other < fragments.size
    and has_good_name(rules, fragments[at].name)
    and fragments[other].name == fragments[at].name
    and fragments[other].layer < fragments[at].layer
    and every third, it in fragments {
      if third != at and it.name == fragments[at].name { it.layer <= fragments[other].layer }
    }
}

pub fn uncovered_by(rules: Rules, fragments: [Fragment], at: Size) -> List<Size> {
  require at < fragments.size
  claim every other: Size {
    result.has(other) == is_uncovered(rules, fragments, at, other)
  }

  it = fragments[at]
  if not rules.accepts(it.name) { return [] }

  var namesakes = List<Size>()
  for other, each in fragments {
    invariant every done: Size {
      namesakes.has(done) == (done < other and done != at and fragments[done].name == it.name)
    }

    if other != at and each.name == it.name { namesakes.push(other) }
  }

  namesakes.filter(other => {
    layer = fragments[other].layer
    layer < it.layer and namesakes.all(third => fragments[third].layer <= layer)
  })
}

// A folder has each name once, so there should be no ties. Settling them spares the proofs from
// assuming that.
pub spec fn comes_before(fragments: [Fragment], a: Int, b: Int) -> Bool {
  0 <= a < fragments.size
    and 0 <= b < fragments.size
    and (fragments[a].name < fragments[b].name
      or (fragments[a].name == fragments[b].name and a < b))
}

pub spec fn is_in_byte_order(fragments: [Fragment], order: [Size]) -> Bool {
  (every at in order { at < fragments.size }) and every i in 0..order.size {
    every j in i + 1..order.size { comes_before(fragments, order[i], order[j]) }
  }
}

// Returns the loaded fragments, first to last.
pub fn load_order(fragments: [Fragment], verdicts: [Verdict]) -> List<Size> {
  require verdicts.size == fragments.size
  claim is_in_byte_order(fragments, result)

  // Each loaded fragment is there once, and no other is.
  claim every at, verdict in verdicts { result.has(at) == (verdict is :loaded) }
  claim result.all_distinct(each => each)

  var order = List<Size>()
  for at, verdict in verdicts {
    invariant every i in 0..order.size {
      every j in i + 1..order.size { order[i] < order[j] }
    }

    if verdict is :loaded { order.push(at) }
  }

  order.sort_by(at => fragments[at].name[..])
  order
}
