// Words a report for a person to read.
import unicode
import ./advice { Advice }
import ./choice { Choice, has_unmet_value, is_chosen }
import ./document { Key, Repeat }
import ./draft { Command }
import ./plan { Loss, Plan }
import ./rename { Change, Rename, is_sound }
import ./report { Report }
import ./show
import ./survey { is_all_read, is_unmet }
import ./warnings { Warning }

// The choice only leaves out lines, since the report was worked out for every setting.
pub fn text(report: Report, chosen: Choice) -> Text {
  [
    section("Folders, lowest priority first", folder_lines(report)),
    section("Loaded, in order", columns(loaded_rows(report), [:right])),
    section("Skipped", columns(skipped_rows(report))),
    section(settings_title(report), setting_lines(report, chosen)),
    section("Warnings", warning_lines(report)),
    proposal_text(report, chosen),
  ].join("\n")
}

fn proposal_text(report: Report, chosen: Choice) -> Text {
  match report.proposal {
    :suggestions(found) =>
      section("Suggested renames, each taken by itself", suggestion_lines(report, found, chosen))
    :plan(it) => [
      section("Plan, to run in this order", plan_lines(report, it)),
      section("What the plan changes", effect_lines(report, it, chosen)),
    ].join("\n")
  }
}

fn section(title: Str, lines: [Text]) -> Text {
  if lines.is_empty() { return "{title}\n  (none)\n" }
  "{title}\n{lines.map(line => "  {line}\n").join("")}"
}

fn columns(rows: [List<Text>], alignments: [unicode.Align] = []) -> List<Text> {
  unicode.format_table(rows, alignments).lines().map(line => "{line}")
}

fn path_at(report: Report, at: Size) -> Text {
  proved require at < report.survey.fragments.size

  it = report.survey.fragments[at]
  show.path(report.folders[it.layer], it.name)
}

fn folder_lines(report: Report) -> List<Text> {
  report.folders.map(folder => {
    note = match folder.presence {
      :present => ""
      :missing => " (missing, so it counts as empty)"
      :same_as(layer) => " (the same folder as {show.name(report.folders[layer].path)}, below)"
    }

    show.name(folder.path) + note
  })
}

fn loaded_rows(report: Report) -> List<List<Text>> {
  claim result.size == report.survey.order.size
  claim every index, at in report.survey.order {
    result[index] is [number, path, _] and number == "{index + 1}" and path == path_at(report, at)
  }

  var rows = List<List<Text>>()
  for index, at in report.survey.order {
    rows.push(["{index + 1}", path_at(report, at), outcome(report, at)])
  }

  rows
}

// Says what becomes of the settings in a loaded fragment.
fn outcome(report: Report, at: Size) -> Text {
  proved require at < report.survey.fragments.size

  count = report.survey.fragments[at].document.settings.size
  unmet = report.survey.unmet_keys(at).size
  if count == 0 { return "sets nothing" }
  if unmet == 0 { return "in effect" }

  rivals = report.survey.rivals(at).map(rival => path_at(report, rival)).join(", ")
  "{if unmet < count { "partly " } else { "" }}overridden by {rivals}"
}

fn skipped_rows(report: Report) -> List<List<Text>> {
  claim result.size == report.survey.skipped().size
  claim every index, at in report.survey.skipped() {
    result[index] is [path, reason]
      and path == path_at(report, at)
      and reason == skip_reason(report, at)
  }

  report.survey.skipped().map(at => [path_at(report, at), skip_reason(report, at)])
}

fn skip_reason(report: Report, at: Size) -> Text {
  require report.survey.verdicts[at] is not :loaded

  kind = report.survey.fragments[at].kind
  endings = report.survey.rules.endings.map(it => show.name(it)).join(" or ")
  var also = if kind is :file { "" } else { "; it's also {show.kind(kind)}" }
  if report.survey.fragments[at].log is not none { also.add("; it looks like a log or other data") }
  match report.survey.verdicts[at] {
    :loaded => never
    :wrong_ending => "doesn't end in {endings}{also}"
    :dotfile => "starts with a dot{also}"
    :disabled(by) => "disabled by {path_at(report, by)}, a link to /dev/null{also}"
    :hidden(by) => {
      hider = report.survey.fragments[by].kind
      what = if hider is :file { "" } else { ", {show.kind(hider)}" }
      "hidden by its namesake {path_at(report, by)}{what}{also}"
    }
    :not_loadable => show.kind(kind)
  }
}

fn settings_title(report: Report) -> Text {
  claim result.starts_with("Final settings (UNCERTAIN") == not is_all_read(report.survey)

  if report.survey.is_complete() {
    "Final settings"
  } else {
    "Final settings (UNCERTAIN, since a fragment couldn't be read)"
  }
}

// Shows a fragment's value for a key, and where that's written.
fn assignment(report: Report, at: Size, key: Key) -> Text {
  proved require at < report.survey.fragments.size
    and report.survey.fragments[at].document.settings.has(key)

  it = report.survey.fragments[at].document.settings[key]
  "{show.value(it.value)}  ({path_at(report, at)}:{it.line})"
}

fn final_line(report: Report, key: Key) -> Text {
  proved require report.survey.finals.has(key)

  "{show.name(key)} = {assignment(report, report.survey.finals[key].source, key)}"
}

// Finds, for each key, the loaded fragments that give it another value than its final one.
fn find_overridden(report: Report) -> Map<Key, List<Size>> {
  claim every key, losers in result {
    every at in losers {
      report.survey.order.has(at) and is_unmet(report.survey, at, key)
    }
  }

  var overridden = Map<Key, List<Size>>()
  for at in reverse report.survey.order {
    for key in report.survey.unmet_keys(at) { overridden.get_or_insert(key, []).push(at) }
  }

  overridden
}

fn overrides_line(report: Report, at: Size, key: Key) -> Text {
  proved require is_unmet(report.survey, at, key)

  "    overrides {assignment(report, at, key)}"
}

// The line gives a chosen setting's final value, or a loaded value that it overrides.
spec fn is_about_chosen(report: Report, chosen: Choice, line: Text) -> Bool {
  any key, _ in report.survey.finals {
    is_chosen(chosen, key)
      and (line == final_line(report, key) or any at in report.survey.order {
        is_unmet(report.survey, at, key) and line == overrides_line(report, at, key)
      })
  }
}

fn setting_lines(report: Report, chosen: Choice) -> List<Text> {
  claim every key, _ in report.survey.finals {
    if is_chosen(chosen, key) { result.has(final_line(report, key)) }
  }

  claim every line in result { is_about_chosen(report, chosen, line) }

  overridden = find_overridden(report)
  keys = report.survey.finals.keys().into_filtered(key => chosen.has(key)).sorted()
  var lines = List<Text>()
  for index, key in keys {
    invariant every done in keys[..index] { lines.has(final_line(report, done)) }
    invariant every line in lines { is_about_chosen(report, chosen, line) }

    lines.push(final_line(report, key))
    losers = overridden.get(key) else continue
    lines.append(losers.map(at => overrides_line(report, at, key)))
  }

  lines
}

fn warning_lines(report: Report) -> List<Text> {
  claim every it in report.warnings { result.has(warning_line(report, it)) }

  report.warnings.map(it => warning_line(report, it))
}

fn warning_line(report: Report, warning: Warning) -> Text {
  proved require warnings.is_founded(report.survey, report.proposal, warning)

  match warning {
    :loaded_backup(at) => {
      keys = report.survey.fragments[at].document.settings.keys()
      decided =
        keys.filter(key => report.survey.finals[key].source == at).map(key => show.name(key))
      effect = if decided.is_empty() { "no setting" } else { decided.join(", ") }
      "{path_at(report, at)} looks like a backup copy, but it loads, "
        + "and has the last word on {effect}"
    }
    :misleading_numbers(earlier, later) =>
      "{path_at(report, earlier)} loads before {path_at(report, later)}, "
        + "since names are compared byte by byte"
    :bad_lines(at) => {
      lines = report.survey.fragments[at].document.bad_lines
      others = if lines.size > 1 {
        ", like {(lines.size - 1).with_noun("other", "others")}"
      } else {
        ""
      }

      "{path_at(report, at)}:{lines[0]} isn't a setting, a heading or a comment, "
        + "so it's ignored{others}"
    }
    :cut_at_nul(at) =>
      "{path_at(report, at)} is only read up to a NUL byte. It may be damaged, or in UTF-16"
    :cr_in_line(at, line) =>
      "{path_at(report, at)}:{line} has a CR in the middle, which doesn't end a line"
    :repeated_key(at, Repeat { key, first, last }) =>
      "{path_at(report, at)}:{first.line} sets {show.name(key)} to {show.value(first.value)}, "
        + "but line {last.line} replaces that with {show.value(last.value)}"
    :broken_link(at) => "{path_at(report, at)} is a broken link, so nothing loads under that name"
    :hidden_by_nothing(at, by) =>
      "{path_at(report, at)} is hidden by {path_at(report, by)}, which sets nothing"
  }
}

fn suggestion_lines(report: Report, found: [Advice], chosen: Choice) -> List<Text> {
  proved require advice.is_all_right(report.survey, found)

  // If a chosen value isn't final, its fragment's rename is shown in full, with the changes to
  // other settings too. So is a reason for having none.
  claim every it in found {
    if has_unmet_value(chosen, report.survey, it.at) {
      every line in advice_lines(report, it) { result.has(line) }
    }
  }

  var lines = List<Text>(), shown = 0
  for it in found {
    if not chosen.is_unmet_in(report.survey, it.at) { continue }
    lines.append(advice_lines(report, it))
    shown += 1
  }

  everything = report.survey.order + report.survey.skipped()
  left_out = everything.count(at => chosen.is_unmet_in(report.survey, at)) - shown
  if left_out > 0 {
    lines.push("(--all adds {left_out} more, for what doesn't look like a fix)")
  }

  lines
}

fn advice_lines(report: Report, it: Advice) -> List<Text> {
  proved require advice.is_right(report.survey, it.at, it.remedy)
  claim not result.is_empty()
  claim if it.remedy is :rename(rename) { result == rename_lines(report, it.at, rename) }

  refusal = match it.remedy {
    :rename(rename) => return rename_lines(report, it.at, rename)
    :is_linked(by) => "the link {path_at(report, by)} depends on its name"
    :uncertain => "the outcome depends on a fragment that couldn't be read"
    :no_name => "no name that's short enough was found"
  }

  ["{path_at(report, it.at)} doesn't take effect, but no rename is suggested: {refusal}"]
}

fn rename_lines(report: Report, at: Size, rename: Rename) -> List<Text> {
  proved require is_sound(report.survey, at, rename)

  // The command is for the name that was previewed, in the same folder. Each change has its line.
  claim result.first() == mv_line(report, at, rename.name)
  claim every change in rename.changes { result.has(indented_change(change)) }
  claim result.size == rename.changes.size + if rename.uncovered is none { 1 } else { 2 }

  var lines: List<Text> = [mv_line(report, at, rename.name)]
  if rename.uncovered is some(namesake) {
    lines.push("    (this also lets {path_at(report, namesake)} load, which the old name hides)")
  }

  lines.append(rename.changes.sorted_by(it => it.key[..]).map(indented_change))
  lines
}

fn mv_line(report: Report, at: Size, name: [u8]) -> Text {
  proved require at < report.survey.fragments.size

  folder = report.folders[report.survey.fragments[at].layer]
  "mv -i -- {path_at(report, at)} {show.path(folder, name)}"
}

fn indented_change(change: Change) -> Text { "    {change_line(change)}" }

fn change_line(change: Change) -> Text {
  effect = match (change.before, change.after) {
    (some(before), some(after)) => "changes from {show.value(before)} to {show.value(after)}"
    (none, some(after)) => "is set to {show.value(after)}"
    (_, none) => "is no longer set"
  }

  "{show.name(change.key)} {effect}"
}

fn plan_lines(report: Report, it: Plan) -> List<Text> {
  proved require plan.is_sound(report.survey, it)
  claim result.size == it.commands.size
  claim every index, command in it.commands { result[index] == plan_line(report, command) }

  it.commands.map(command => plan_line(report, command))
}

fn plan_line(report: Report, command: Command) -> Text {
  proved require draft.is_within(report.survey.fragments, command)

  match command {
    :rename(at, name) => mv_line(report, at, name)
    :disable(at) => "ln -s -- /dev/null {path_at(report, at)}"
  }
}

fn effect_lines(report: Report, it: Plan, chosen: Choice) -> List<Text> {
  proved require plan.is_sound(report.survey, it)
  claim result.size == it.changes.size + it.losses.count(loss => is_chosen(chosen, loss.key))
  claim every change in it.changes { result.has(change_line(change)) }
  claim every loss in it.losses {
    if is_chosen(chosen, loss.key) { result.has(loss_line(report, loss)) }
  }

  var lines = it.changes.sorted_by(change => change.key[..]).map(change_line)
  lines.append(it.losses.filter(loss => chosen.has(loss.key)).map(loss => loss_line(report, loss)))
  lines
}

fn loss_line(report: Report, loss: Loss) -> Text {
  proved require loss.at < report.survey.fragments.size
    and loss.decider < report.survey.fragments.size

  decider = path_at(report, loss.decider)
  "({path_at(report, loss.at)} still loses {show.name(loss.key)} to {decider})"
}
