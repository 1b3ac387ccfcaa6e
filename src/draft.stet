// The commands of a plan so far, and the folders as those would leave them.
import ./fragment { Fragment, Name, has_every_name, is_clear_of_links, links_to }
import ./loader { Rules, is_all_readable, loads, opens }
import ./survey { Survey, is_all_read }

// A command is about the present path of the fragment at `at`.
pub type Command =
  | rename(at: Size, name: Name)  // The fragment stays in its folder.
  | disable(at: Size)             // A link to /dev/null takes the path that it has left.

pub type Obstacle =
  | is_linked(by: Size)      // A rename would break that link.
  | is_passed(by: List<u8>)  // It's a folder on the way along that path.
  | is_backup                // It would be renamed, and neither option names it.
  | no_name
  | still_accepted(Name)  // The loader would accept this, its retired name.
  | unreadable            // The loader would open it, now or after a command.

// There's no plan, because of the fragment at `at`.
pub data Refusal { at: Size, obstacle: Obstacle }

// The fragment is one of those that were surveyed, and so is a link that's said to depend on it.
pub spec fn is_founded(start: [Fragment], at: Size, obstacle: Obstacle) -> Bool {
  at < start.size and match obstacle {
    :is_linked(by) => by < start.size and links_to(start[by], start[at])
    :is_passed(_) => start[at].kind is :folder
    :unreadable => start[at].kind is :unreadable(_)
    :is_backup | :no_name | :still_accepted(_) => true
  }
}

// What the folders hold once the commands have run.
pub spec fn after(start: [Fragment], commands: [Command]) -> [Fragment] {
  claim result.size >= start.size

  last = commands.last() else return start
  before = after(start, commands[..commands.size - 1])
  match last {
    :rename(at, name) if at < start.size => before.with_item_at(at, Fragment { ..before[at], name })
    :disable(at) if at < start.size =>
      before + [Fragment { layer: start[at].layer, name: start[at].name, kind: :null_link }]
    else => before
  }
}

// What the command moves is still at its present path, and what it makes is free.
spec fn is_safe(start: [Fragment], before: [Fragment], command: Command) -> Bool {
  before.size >= start.size and match command {
    :rename(at, name) => at < start.size
      and before[at].name == start[at].name
      and name.size <= 255
      and (every it in before { it.name != name })
      and is_clear_of_links(start, start[at], name)
    :disable(at) => at < start.size
      and every it in before { it.layer != start[at].layer or it.name != start[at].name }
  }
}

// Each command is safe at its turn, and the loader opens nothing unreadable before or after any.
pub spec fn runs_safely(rules: Rules, start: [Fragment], commands: [Command]) -> Bool {
  claim if result {
    every command in commands { is_within(start, command) }
  }

  last = commands.last() else return is_all_readable(rules, start)
  earlier = commands[..commands.size - 1]
  runs_safely(rules, start, earlier)
    and is_safe(start, after(start, earlier), last)
    and is_all_readable(rules, after(start, commands))
}

pub spec fn is_within(start: [Fragment], command: Command) -> Bool {
  match command {
    :rename(at, _) | :disable(at) => at < start.size
  }
}

// The surveyed fragments differ only in their names, and the rest are links to /dev/null.
pub spec fn has_same_contents(start: [Fragment], now: [Fragment]) -> Bool {
  now.size >= start.size and every at, it in now {
    if at < start.size {
      identical(it, Fragment { ..start[at], name: it.name })
    } else {
      it.kind is :null_link and it.leads_to.is_empty()
    }
  }
}

pub type Draft {
  pub readonly rules: Rules,
  pub readonly start: ProofOnly<List<Fragment>>,
  pub readonly fragments: List<Fragment>,  // Each keeps its position, and new links go at the end.
  pub readonly commands: List<Command>,
  pub readonly taken: Set<Name>,  // A name stays here even once it's given up.
}
  claim identical(@fragments[..], after(@start, @commands))
  claim runs_safely(@rules, @start, @commands)
  claim has_same_contents(@start, @fragments) and is_all_readable(@rules, @fragments)
  claim has_every_name(@taken, @start) and every it in @fragments { @taken.has(it.name) }

pub fn Draft.new(survey: Survey, reserved: Set<Name>) -> Draft {
  claim succeeds == is_all_read(survey)
  claim if fails Refusal(e) { is_founded(survey.fragments, e.at, e.obstacle) }
  claim if succeeds {
    identical(result.rules, survey.rules)
      and identical(result.start, survey.fragments)
      and identical(result.fragments, survey.fragments)
      and result.commands.is_empty()
  }

  if survey.find_unread() is some(at) { fail Refusal { at, obstacle: :unreadable } }

  Draft {
    rules: survey.rules,
    start: proof_only(survey.fragments),
    fragments: survey.fragments,
    commands: [],
    taken: fragment.names_in_use(survey.fragments).union(reserved),
  }
}

// The fragment was surveyed, and hasn't been renamed.
pub spec fn is_unmoved(draft: Draft, at: Size) -> Bool {
  at < draft.start.size and draft.fragments[at].name == draft.start[at].name
}

spec fn can_rename(draft: Draft, at: Size, name: Name) -> Bool {
  is_unmoved(draft, at)
    and not draft.taken.has(name)
    and name.size <= 255
    and (draft.start[at].kind is :file or not loader.has_good_name(draft.rules, name))
}

// Renames a fragment. Returns whether that lets a namesake load.
pub fn Draft.rename(edit self, at: Size, name: Name) -> Bool {
  proved require can_rename(self, at, name)
  claim identical(@rules, old @rules) and identical(@start, old @start)
  claim if fails Refusal(e) { is_founded(@start, e.at, e.obstacle) }
  claim if succeeds { @commands == old @commands + [:rename(at, name)] }
  claim if succeeds {
    identical(@fragments, (old @fragments).with_item_at(at, Fragment {
      ..(old @fragments)[at],
      name,
    }))
  }

  claim if succeeds {
    result == any other, it in old @fragments {
      loader.is_uncovered(@rules, old @fragments, at, other) and it.kind is :file
    }
  }

  if fragment.find_link_to(@fragments, @fragments[at]) is some(link) {
    fail Refusal { at, obstacle: :is_linked(link) }
  }

  uncovered = loader.uncovered_by(@rules, @fragments, at)
  if uncovered.first_where(other => @fragments[other].kind is :unreadable(_)) is some(other) {
    fail Refusal { at: other, obstacle: :unreadable }
  }

  @fragments[at].name = name
  @commands.push(:rename(at, name))
  @taken.add(name)
  uncovered.any(other => @fragments[other].kind is :file)
}

// Gives a file a name under which it loads, without letting a namesake load.
pub fn Draft.rename_alone(edit self, at: Size, name: Name) {
  proved require can_rename(self, at, name) and loader.has_good_name(@rules, name)
  claim identical(@rules, old @rules) and identical(@start, old @start)
  claim if fails Refusal(e) { is_founded(@start, e.at, e.obstacle) }
  claim if succeeds { (old @commands).is_prefix_of(@commands) }
  claim if succeeds {
    every other in 0..@start.size {
      @fragments[other].name == if other == at { name } else { (old @fragments)[other].name }
    }
  }

  claim if succeeds {
    every other in 0..@start.size {
      loads(@rules, @fragments, @fragments[other])
        == (other == at or loads(@rules, old @fragments, (old @fragments)[other]))
    }
  }

  link = Fragment { layer: @fragments[at].layer, name: @fragments[at].name, kind: :null_link }
  if @rename(at, name) {
    @fragments.push(link)
    @commands.push(:disable(at))
  }
}

pub fn Draft.survey(self) -> Survey {
  claim identical(result.rules, @rules) and identical(result.fragments, @fragments)

  Survey(@rules, @fragments)
}
