// Decides whether a report needs an engineer's attention, which is what exit code 1 means.
import ./choice { Choice }
import ./fragment { Fragment }
import ./loader
import ./report { Report }
import ./survey { Survey }

// The fragment has settings and an accepted name, but all that the loader opens under that name is
// known to have none, and isn't a link to /dev/null.
spec fn is_wiped_out(survey: Survey, it: Fragment) -> Bool {
  not it.document.settings.is_empty()
    and loader.has_good_name(survey.rules, it.name)
    and every top in survey.fragments {
      if top.name == it.name and loader.opens(survey.rules, survey.fragments, top) {
        top.document.settings.is_empty() and top.kind is not :unreadable(_) | :null_link
      }
    }
}

pub fn is_needed(report: Report, chosen: Choice) -> Bool {
  // Settings aren't wiped out with all looking well.
  claim every it in report.survey.fragments {
    if is_wiped_out(report.survey, it) { result }
  }

  not report.warnings.is_empty() or match report.proposal {
    :suggestions(found) => found.any(it => chosen.is_unmet_in(report.survey, it.at))
    :plan(it) => not it.commands.is_empty() or it.losses.any(loss => chosen.has(loss.key))
  }
}
