// Words the reason why there's no plan. It's printed in place of a report.
import ./draft { Refusal }
import ./fragment { Folder, Fragment }
import ./request { BadPath }
import ./show

pub fn for_obstacle(folders: [Folder], fragments: [Fragment], refusal: Refusal) -> Text {
  proved require fragment.fit_together(folders, fragments)
  proved require draft.is_founded(fragments, refusal.at, refusal.obstacle)

  it = fragments[refusal.at]
  reason = match refusal.obstacle {
    :is_linked(by) => {
      link = show.path(folders[fragments[by].layer], fragments[by].name)
      "the plan would rename it, but the link {link} depends on its name"
    }
    :is_passed(by) => "the plan would rename it, but the way to {show.name(by)} goes through it"
    :is_backup =>
      "the plan would rename it, but it looks like a backup. Give it to --fix or --retire"
    :no_name => "the plan would rename it, but no name that's short enough was found"
    :still_accepted(name) => "it can't be retired, since the loader would accept {show.name(name)}"
    :unreadable => "the loader would open it, but it's {show.kind(it.kind)}"
  }

  "{show.path(folders[it.layer], it.name)}: {reason}"
}

pub fn for_bad_path(bad: BadPath) -> Text {
  reason = match bad.problem {
    :no_entry => "there's no such entry in the surveyed folders"
    :given_twice => "this entry is given twice"
    :not_a_file(kind) => "--fix needs a file or a link to one, but it's {show.kind(kind)}"
    :not_accepted => "it can't be retired, since the loader already ignores its name"
  }

  "{show.name(bad.path)}: {reason}"
}
