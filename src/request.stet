// Checks the paths that the command line gives for a plan.
import ./fragment { Fragment, Kind }
import ./loader
import ./survey { Survey }

// A path as it was typed, and the position of the fragment that it names, if there's one.
pub data Named { path: List<u8>, at: Size? }

pub type Problem = no_entry | given_twice | not_a_file(Kind) | not_accepted

pub data BadPath { path: List<u8>, problem: Problem }

// The fragments that the command line names, in its order.
pub data Request { fixes: List<Size> = [], retirees: List<Size> = [] }

// Each fix is a file that was read, each retiree has an accepted name, and nothing is given twice.
pub spec fn is_valid(survey: Survey, it: Request) -> Bool {
  it.fixes.all_distinct(at => at)
    and it.retirees.all_distinct(at => at)
    and (every at in it.fixes {
      at < survey.fragments.size
        and survey.fragments[at].kind is :file
        and survey.fragments[at].log != :unread
        and not it.retirees.has(at)
    })
    and every at in it.retirees {
      at < survey.fragments.size and loader.has_good_name(survey.rules, survey.fragments[at].name)
    }
}

pub spec fn are_within(survey: Survey, paths: [Named]) -> Bool {
  every it in paths {
    if it.at is some(at) { at < survey.fragments.size }
  }
}

// None of the paths names an unread log, which a plan would take for an empty file.
pub spec fn are_read(fragments: [Fragment], paths: [Named]) -> Bool {
  every it in paths {
    if it.at is some(at) { at < fragments.size and fragments[at].log != :unread }
  }
}

spec fn name_just(paths: [Named], positions: [Size]) -> Bool {
  positions.size == paths.size and every index, it in paths { it.at == positions[index] }
}

pub fn check(survey: Survey, to_fix: [Named], to_retire: [Named]) -> Request {
  proved require are_read(survey.fragments, to_fix) and are_within(survey, to_retire)
  claim if succeeds { is_valid(survey, result) }
  claim if succeeds {
    name_just(to_fix, result.fixes) and name_just(to_retire, result.retirees)
  }

  claim if to_fix.is_empty() and to_retire.is_empty() { succeeds }

  var request = Request {}, seen = Set<Size>()
  for it in to_fix {
    at = first_mention(it, edit seen)
    kind = survey.fragments[at].kind
    if kind is not :file { fail BadPath { path: it.path, problem: :not_a_file(kind) } }
    request.fixes.push(at)
  }

  for it in to_retire {
    invariant every done in request.fixes { seen.has(done) }
    invariant every done in request.retirees { seen.has(done) }

    at = first_mention(it, edit seen)
    if not survey.rules.accepts(survey.fragments[at].name) {
      fail BadPath { path: it.path, problem: :not_accepted }
    }

    request.retirees.push(at)
  }

  request
}

fn first_mention(it: Named, edit seen: Set<Size>) -> Size {
  at = it.at else fail BadPath { path: it.path, problem: :no_entry }
  if seen.has(at) { fail BadPath { path: it.path, problem: :given_twice } }
  seen.add(at)
  at
}
