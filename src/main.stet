// fragments [OPTIONS] FOLDER...
//
// Surveys layered configuration folders, and prints what their loader would make of them.
must only panic explicitly

import cli
import io
import system
import ./attention
import ./choice { Choice }
import ./disk/scan { Scan }
import ./document { Key }
import ./draft { Refusal }
import ./fragment
import ./loader { Rules }
import ./plan { Plan }
import ./refusals
import ./report { Report }
import ./request { BadPath }
import ./survey { Survey }
import ./wording

// Shows which configuration fragments load, in what order, and why the others don't.
data Options {
  folders: Folders,          // the loader's folders, lowest priority first
  endings: List<Ending>,     // an ending that the loader accepts, in place of .conf
  dotfiles: Bool,            // the loader accepts names that start with a dot
  keys: List<KeyText>,       // show only this setting, and those that start with it and a dot
  suggests_all: Bool,        // also suggest renames for what doesn't look like a fix
  plan: Bool,                // give one list of commands that puts all the fixes in order
  fixes: List<cli.File>,     // plan to make this file load, and outrank the rest of its folder
  retirees: List<cli.File>,  // plan to switch this entry off first, by adding .off to its name
}
  where not suggests_all or (not plan and fixes.is_empty() and retirees.is_empty()),
    "--all can't be given with a plan"

Options is cli.Cli {
  folders as "FOLDER",
  endings as "-e --ending TEXT",
  keys as "--key KEY",
  suggests_all as "--all",
  fixes as "--fix PATH",
  retirees as "--retire PATH"
}

type Folders = List<cli.File> where it.size > 0
type Ending = Text where not it.contains("/"), "can't contain a slash"
type KeyText = Text where not it.is_empty(), "can't be empty"

const exit_needs_attention: u8 = 1
const exit_trouble: u8 = 2

fn Options.rules(self) -> Rules {
  var endings = @endings.map(ending => system.raw_name_bytes(ending))
  if endings.is_empty() { endings.push(copy ".conf".bytes) }
  Rules { endings, loads_dotfiles: @dotfiles }
}

fn Options.choice(self) -> Choice {
  // Without --key, no setting is left out.
  claim if @keys.is_empty() {
    every setting: Key { choice.is_chosen(result, setting) }
  }

  Choice { keys: @keys.map(key => system.raw_name_bytes(key)) }
}

fn Options.wants_plan(self) -> Bool { @plan or not @fixes.is_empty() or not @retirees.is_empty() }

fn plan_for(options: Options, found: Scan, present: Survey) -> Plan {
  proved require fragment.fit_together(found.folders, found.fragments)
  proved require identical(present.fragments, found.fragments)
  claim if succeeds { plan.is_sound(present, result) }
  claim if fails Refusal(e) { draft.is_founded(present.fragments, e.at, e.obstacle) }

  to_fix = found.find_fixes()
  to_retire = options.retirees.map(file => found.find_entry(file.path()))
  asked = request.check(present, to_fix, to_retire)
  retires_folder = asked.retirees.any(at => present.fragments[at].kind is :folder)
  plan.make(present, asked, if retires_folder { found.find_passages() } else { [] })
}

fn main() -> u8 {
  // The survey changes nothing on the disk.
  claim never uses files except [files.read]

  // Apart from --help, an exit code of 0 or 1 means that it printed the report on just what it
  // scanned, and that it could read all that the loader would open.
  claim if result < 2 {
    cli.read<Options> failed _ or any scan.read_folders(_, _, _) returned found {
      any wording.text(report, chosen) returned text {
        io.printed() == text.bytes
          and identical(report.survey.fragments, found.fragments)
          and survey.is_all_read(report.survey)
          and (result == 0) == not attention.is_needed(report, chosen)
      }
    }
  }

  // That report is by the rules on the command line, and about the settings that it chooses.
  claim before wording.text(report, chosen) {
    any cli.read<Options>(_, _, _, _, _) returned options {
      identical(report.survey.rules, options.rules()) and identical(chosen, options.choice())
    }
  }

  // Nothing that the loader might open was taken for a log, and no log gets a suggestion.
  claim before wording.text(report, _) {
    every at, entry in report.survey.fragments {
      if entry.log is not none {
        not loader.has_good_name(report.survey.rules, entry.name)
          and if report.proposal is :suggestions(_) { not survey.is_neglected(report.survey, at) }
      }
    }
  }

  // A plan in the report is the one that was made for that survey, and a refusal prints nothing.
  claim before wording.text(report, _) {
    if report.proposal is :plan(shown) {
      any plan_for(_, _, present) returned made {
        identical(made, shown) and identical(present, report.survey)
      }
    }
  }

  claim if plan_for failed _ { result == 2 and io.write_stdout never called }

  // It only gives another code for a reason.
  claim if result >= 2 {
    cli.read<Options> failed _
      or scan.read_folders failed _
      or plan_for failed _
      or io.write_stdout failed _
      or (any scan.read_folders(_, _, _) returned found {
        every folder in found.folders { folder.presence is :missing }
      })
      or any wording.text(report, _) returned _ { not survey.is_all_read(report.survey) }
  }

  options = cli.read<Options>("fragments") catch e { return cli.report(e) }
  rules = options.rules()
  folders = options.folders.map(folder => folder.path())
  found = scan.read_folders(folders, rules, options.fixes.map(file => file.path())) catch e {
    return io.report(exit_trouble, "fragments: {e}")
  }

  if found.folders.all(folder => folder.presence is :missing) {
    return io.report(exit_trouble, "fragments: none of these folders exists")
  }

  present = Survey(rules, found.fragments)
  report = if options.wants_plan() {
    made = plan_for(options, found, present) catch e {
      reason = match e {
        io.Error(error) => "{error}"
        BadPath(bad) => refusals.for_bad_path(bad)
        Refusal(refusal) => refusals.for_obstacle(found.folders, present.fragments, refusal)
      }

      return io.report(exit_trouble, "fragments: {system.unquoted_line(reason)}")
    }

    Report.with_plan(found.folders, present, made)
  } else {
    Report(found.folders, present, options.suggests_all)
  }

  chosen = options.choice()
  io.write_stdout(wording.text(report, chosen)) catch e {
    return io.report(exit_trouble, "fragments: the report is incomplete: {e}")
  }

  if not report.survey.is_complete() {
    return io.report(exit_trouble, "fragments: a fragment couldn't be read")
  }

  if attention.is_needed(report, chosen) { exit_needs_attention } else { 0 }
}
