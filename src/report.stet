// Puts together all that there is to tell of a survey: its warnings, and suggestions or a plan.
import ./advice
import ./backup
import ./fragment { Folder }
import ./intent
import ./plan { Plan }
import ./proposal { Proposal }
import ./survey { Survey, is_neglected }
import ./warnings { Warning }

pub type Report {
  pub readonly folders: List<Folder>,
  pub readonly survey: Survey,
  pub readonly warnings: List<Warning>,
  pub readonly proposal: Proposal,
}
  claim fragment.fit_together(@folders, @survey.fragments)
  claim every warning in @warnings { warnings.is_founded(@survey, @proposal, warning) }
  // Nothing loads, or is meant to, with trouble in its text that the report keeps quiet.
  claim every at, it in @survey.fragments {
    if warnings.text_matters(@survey, @proposal, at) {
      warnings.tells_trouble(@warnings, at, it.document)
    }
  }
  // A broken link that the loader would open has a warning.
  claim every at, _ in @survey.fragments {
    if warnings.needs_broken_link_warning(@survey, at) { @warnings.has(:broken_link(at)) }
  }
  // So has a fragment whose settings are hidden by a namesake that sets nothing.
  claim every at, _ in @survey.fragments { warnings.tells_hiding(@warnings, @survey, at) }
  // The advice is about this survey, and it's right.
  claim if @proposal is :suggestions(found) { advice.is_all_right(@survey, found) }
  // So is the plan.
  claim if @proposal is :plan(it) { plan.is_sound(@survey, it) }

spec fn advises(proposal: Proposal, at: Size) -> Bool {
  proposal is :suggestions(found) and advice.covers(found, at)
}

pub fn Report.new(take folders: List<Folder>, take survey: Survey, suggests_all: Bool) -> Report {
  proved require fragment.fit_together(folders, survey.fragments)
  spec found_backups = backup.find_all(old survey)
  claim identical(result.survey, old survey) and identical(result.folders, old folders)
  claim every at, _ in result.survey.fragments {
    if suggests_all and is_neglected(result.survey, at) { advises(result.proposal, at) }
  }

  claim every at in result.survey.order {
    if found_backups.has(at) { result.warnings.has(:loaded_backup(at)) }
  }

  // What has to count as a fix gets advice even without --all, if it doesn't take effect.
  claim every at, _ in result.survey.fragments {
    if is_neglected(result.survey, at)
        and intent.must_count_as_fix(result.survey, at, result.folders, found_backups) {
      advises(result.proposal, at)
    }
  }

  // Without --all, nothing gets advice that's ruled out as a fix, such as a backup or a default.
  claim result.proposal is :suggestions(found) and every it in found {
    suggests_all
      or not intent.must_not_count_as_fix(result.survey, it.at, result.folders, found_backups)
  }

  backups = backup.find_all(survey)
  suggested: Proposal = :suggestions(advice.suggest(survey, folders, backups, suggests_all))
  Report {
    folders,
    warnings: warnings.find_all(survey, backups, suggested),
    proposal: suggested,
    survey,
  }
}

pub fn Report.with_plan(take folders: List<Folder>, take survey: Survey, take it: Plan) -> Report {
  proved require fragment.fit_together(folders, survey.fragments) and plan.is_sound(survey, it)
  claim result.proposal is :plan(kept) and identical(kept, old it)
  claim identical(result.survey, old survey) and identical(result.folders, old folders)
  claim every at in result.survey.order {
    if backup.find_all(result.survey).has(at) { result.warnings.has(:loaded_backup(at)) }
  }

  planned: Proposal = :plan(it)
  Report {
    folders,
    warnings: warnings.find_all(survey, backup.find_all(survey), planned),
    proposal: planned,
    survey,
  }
}
