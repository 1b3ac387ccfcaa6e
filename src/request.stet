// Checks the paths that the command line gives for a plan.
import ./fragment { Kind }
import ./survey { Survey }

// A path as it was typed, and the position of the fragment that it names, if there's one.
pub data Named { path: List<u8>, at: Size? }

pub type Problem = no_entry | given_twice | not_a_file(Kind) | not_accepted

pub data BadPath { path: List<u8>, problem: Problem }

// The fragments that the command line names, in its order.
pub data Request { fixes: List<Size> = [], retirees: List<Size> = [] }

pub fn check(survey: Survey, to_fix: [Named], to_retire: [Named]) -> Request {
  var request = Request {}, seen = Set<Size>()
  for it in to_fix {
    at = first_mention(it, edit seen)
    kind = survey.fragments[at].kind
    if kind is not :file { fail BadPath { path: it.path, problem: :not_a_file(kind) } }
    request.fixes.push(at)
  }

  for it in to_retire {
    at = first_mention(it, edit seen)
    if not survey.rules.accepts(survey.fragments[at].name) {
      fail BadPath { path: it.path, problem: :not_accepted }
    }

    request.retirees.push(at)
  }

  request
}

fn first_mention(it: Named, edit seen: Set<Size>) -> Size {
  at = it.at else fail BadPath { path: it.path, problem: :no_entry }
  if seen.has(at) { fail BadPath { path: it.path, problem: :given_twice } }
  seen.add(at)
  at
}
