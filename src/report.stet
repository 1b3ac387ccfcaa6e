// Words a survey for a person to read.
import unicode
import ./advice { Advice }
import ./backup
import ./choice { Choice, has_unmet_value, is_chosen }
import ./document { Key }
import ./draft { Command }
import ./fragment { Folder }
import ./plan { Loss, Plan }
import ./proposal { Proposal }
import ./rename { Change, Rename, is_sound }
import ./show
import ./survey { Survey, is_all_read, is_neglected, is_unmet }
import ./warnings { Warning }

pub type Report {
  folders: List<Folder>,
  pub readonly survey: Survey,
  pub readonly warnings: List<Warning>,
  pub readonly proposal: Proposal,
}
  claim fragment.fit_together(@folders, @survey.fragments)
  claim every warning in @warnings { warnings.is_founded(@survey, @proposal, warning) }
  // Nothing loads, or is meant to, with trouble in its text that the report keeps quiet.
  claim every at, it in @survey.fragments {
    if warnings.text_matters(@survey, @proposal, at) {
      warnings.tells_trouble(@warnings, at, it.document)
    }
  }
  // A broken link that the loader would open has a warning.
  claim every at, _ in @survey.fragments {
    if warnings.is_dead_end(@survey, at) { @warnings.has(:broken_link(at)) }
  }
  // So has a fragment whose settings are hidden by a namesake that sets nothing.
  claim every at, _ in @survey.fragments { warnings.tells_hiding(@warnings, @survey, at) }
  // The advice is about this survey, and it's right.
  claim if @proposal is :suggestions(found) { is_all_right(@survey, found) }
  // So is the plan.
  claim if @proposal is :plan(it) { plan.is_sound(@survey, it) }

spec fn is_all_right(survey: Survey, found: [Advice]) -> Bool {
  advice.has_no_repeats(found) and every it in found { advice.is_right(survey, it.at, it.remedy) }
}

spec fn advises(proposal: Proposal, at: Size) -> Bool {
  proposal is :suggestions(found) and advice.covers(found, at)
}

pub fn Report.new(take folders: List<Folder>, take survey: Survey, suggests_all: Bool) -> Report {
  proved require fragment.fit_together(folders, survey.fragments)
  claim identical(result.survey, old survey) and identical(result.folders, old folders)
  claim every at, _ in result.survey.fragments {
    if suggests_all and is_neglected(result.survey, at) { advises(result.proposal, at) }
  }

  claim every at in result.survey.order {
    if backup.find_all(result.survey).has(at) { result.warnings.has(:loaded_backup(at)) }
  }

  // A plain fix that doesn't take effect gets advice even without --all.
  claim every at, _ in result.survey.fragments {
    if is_neglected(result.survey, at)
        and advice.is_plainly_a_fix(result.survey, at, result.folders)
        and not backup.find_all(result.survey).has(at) {
      advises(result.proposal, at)
    }
  }

  // Unless it's asked to, it never suggests reviving what a higher folder has replaced, what was
  // switched off, or binary data that the loader now ignores. Nor does it suggest promoting a
  // default that loads, which could undo the ship's own settings.
  claim result.proposal is :suggestions(found) and every it in found {
    suggests_all or not advice.is_plainly_no_fix(result.survey, it.at, result.folders)
  }

  backups = backup.find_all(survey)
  suggested: Proposal = :suggestions(advice.suggest(survey, folders, backups, suggests_all))
  Report {
    folders,
    warnings: warnings.find_all(survey, backups, suggested),
    proposal: suggested,
    survey,
  }
}

pub fn Report.with_plan(take folders: List<Folder>, take survey: Survey, take it: Plan) -> Report {
  proved require fragment.fit_together(folders, survey.fragments) and plan.is_sound(survey, it)
  claim result.proposal is :plan(kept) and identical(kept, old it)
  claim identical(result.survey, old survey) and identical(result.folders, old folders)
  claim every at in result.survey.order {
    if backup.find_all(result.survey).has(at) { result.warnings.has(:loaded_backup(at)) }
  }

  planned: Proposal = :plan(it)
  Report {
    folders,
    warnings: warnings.find_all(survey, backup.find_all(survey), planned),
    proposal: planned,
    survey,
  }
}

// The choice only leaves out lines, since the report was worked out for every setting.
pub fn Report.text(self, chosen: Choice) -> Text {
  [
    section("Folders, lowest priority first", @folder_lines()),
    section("Loaded, in order", columns(@loaded_rows(), [:right])),
    section("Skipped", columns(@skipped_rows())),
    section(@settings_title(), @setting_lines(chosen)),
    section("Warnings", @warning_lines()),
    @proposal_text(chosen),
  ].join("\n")
}

fn Report.proposal_text(self, chosen: Choice) -> Text {
  match @proposal {
    :suggestions(found) =>
      section("Suggested renames, each taken by itself", @suggestion_lines(found, chosen))
    :plan(it) => [
      section("Plan, to run in this order", @plan_lines(it)),
      section("What the plan changes", @effect_lines(it, chosen)),
    ].join("\n")
  }
}

fn section(title: Str, lines: [Text]) -> Text {
  if lines.is_empty() { return "{title}\n  (none)\n" }
  "{title}\n{lines.map(line => "  {line}\n").join("")}"
}

fn columns(rows: [List<Text>], alignments: [unicode.Align] = []) -> List<Text> {
  unicode.format_table(rows, alignments).lines().map(line => "{line}")
}

fn Report.path(self, at: Size) -> Text {
  proved require at < @survey.fragments.size

  it = @survey.fragments[at]
  show.path(@folders[it.layer], it.name)
}

fn Report.folder_lines(self) -> List<Text> {
  @folders.map(folder => {
    note = match folder.presence {
      :present => ""
      :missing => " (missing, so it counts as empty)"
      :same_as(layer) => " (the same folder as {show.name(@folders[layer].path)}, below)"
    }

    show.name(folder.path) + note
  })
}

fn Report.loaded_rows(self) -> List<List<Text>> {
  claim result.size == @survey.order.size
  claim every index, at in @survey.order {
    result[index] is [number, path, _] and number == "{index + 1}" and path == @path(at)
  }

  var rows = List<List<Text>>()
  for index, at in @survey.order { rows.push(["{index + 1}", @path(at), @outcome(at)]) }
  rows
}

// Says what becomes of the settings in a loaded fragment.
fn Report.outcome(self, at: Size) -> Text {
  proved require at < @survey.fragments.size

  count = @survey.fragments[at].document.settings.size
  unmet = @survey.unmet_keys(at).size
  if count == 0 { return "sets nothing" }
  if unmet == 0 { return "in effect" }

  rivals = @survey.rivals(at).map(rival => @path(rival)).join(", ")
  "{if unmet < count { "partly " } else { "" }}overridden by {rivals}"
}

fn Report.skipped_rows(self) -> List<List<Text>> {
  claim result.size == @survey.skipped().size
  claim every index, at in @survey.skipped() {
    result[index] is [path, reason] and path == @path(at) and reason == @skip_reason(at)
  }

  @survey.skipped().map(at => [@path(at), @skip_reason(at)])
}

fn Report.skip_reason(self, at: Size) -> Text {
  require @survey.verdicts[at] is not :loaded

  kind = @survey.fragments[at].kind
  endings = @survey.rules.endings.map(it => show.name(it)).join(" or ")
  var also = if kind is :file { "" } else { "; it's also {show.kind(kind)}" }
  if @survey.fragments[at].log is not none { also.add("; it looks like a log or other data") }
  match @survey.verdicts[at] {
    :loaded => never
    :wrong_ending => "doesn't end in {endings}{also}"
    :dotfile => "starts with a dot{also}"
    :disabled(by) => "disabled by {@path(by)}, a link to /dev/null{also}"
    :hidden(by) => match @survey.fragments[by].kind {
      :file => "hidden by its namesake {@path(by)}{also}"
      else => "hidden by its namesake {@path(by)}, {show.kind(@survey.fragments[by].kind)}{also}"
    }
    :not_loadable => show.kind(kind)
  }
}

fn Report.settings_title(self) -> Text {
  claim result.starts_with("Final settings (UNCERTAIN") == not is_all_read(@survey)

  if @survey.is_complete() {
    "Final settings"
  } else {
    "Final settings (UNCERTAIN, since a fragment couldn't be read)"
  }
}

// Shows a fragment's value for a key, and where that's written.
fn Report.assignment(self, at: Size, key: Key) -> Text {
  proved require at < @survey.fragments.size and @survey.fragments[at].document.settings.has(key)

  it = @survey.fragments[at].document.settings[key]
  "{show.value(it.value)}  ({@path(at)}:{it.line})"
}

fn Report.final_line(self, key: Key) -> Text {
  proved require @survey.finals.has(key)

  "{show.name(key)} = {@assignment(@survey.finals[key].source, key)}"
}

// Finds, for each key, the loaded fragments that give it another value than its final one.
fn Report.overridden(self) -> Map<Key, List<Size>> {
  claim every key, losers in result {
    every at in losers { @survey.order.has(at) and is_unmet(@survey, at, key) }
  }

  var overridden = Map<Key, List<Size>>()
  for at in reverse @survey.order {
    for key in @survey.unmet_keys(at) { overridden.get_or_insert(key, []).push(at) }
  }

  overridden
}

fn Report.overrides_line(self, at: Size, key: Key) -> Text {
  proved require is_unmet(@survey, at, key)

  "    overrides {@assignment(at, key)}"
}

// The line gives a chosen setting's final value, or a loaded value that it overrides.
spec fn is_about_chosen(report: Report, chosen: Choice, line: Text) -> Bool {
  any key, _ in report.survey.finals {
    is_chosen(chosen, key)
      and (line == report.final_line(key) or any at in report.survey.order {
        is_unmet(report.survey, at, key) and line == report.overrides_line(at, key)
      })
  }
}

fn Report.setting_lines(self, chosen: Choice) -> List<Text> {
  claim every key, _ in @survey.finals {
    if is_chosen(chosen, key) { result.has(@final_line(key)) }
  }

  claim every line in result { is_about_chosen(self, chosen, line) }

  overridden = @overridden()
  keys = @survey.finals.keys().into_filtered(key => chosen.has(key)).sorted()
  var lines = List<Text>()
  for index, key in keys {
    invariant every done in keys[..index] { lines.has(@final_line(done)) }
    invariant every line in lines { is_about_chosen(self, chosen, line) }

    lines.push(@final_line(key))
    losers = overridden.get(key) else continue
    lines.append(losers.map(at => @overrides_line(at, key)))
  }

  lines
}

fn Report.warning_lines(self) -> List<Text> {
  claim every it in @warnings { result.has(@warning_line(it)) }

  @warnings.map(it => @warning_line(it))
}

fn Report.warning_line(self, warning: Warning) -> Text {
  proved require warnings.is_founded(@survey, @proposal, warning)

  match warning {
    :loaded_backup(at) => {
      keys = @survey.fragments[at].document.settings.keys()
      decided = keys.filter(key => @survey.finals[key].source == at).map(key => show.name(key))
      effect = if decided.is_empty() { "no setting" } else { decided.join(", ") }
      "{@path(at)} looks like a backup copy, but it loads, and has the last word on {effect}"
    }
    :misleading_numbers(earlier, later) =>
      "{@path(earlier)} loads before {@path(later)}, since names are compared byte by byte"
    :bad_lines(at) => {
      lines = @survey.fragments[at].document.bad_lines
      others = if lines.size > 1 {
        ", like {(lines.size - 1).with_noun("other", "others")}"
      } else {
        ""
      }

      "{@path(at)}:{lines[0]} isn't a setting, a heading or a comment, so it's ignored{others}"
    }
    :cut_at_nul(at) => "{@path(at)} is only read up to a NUL byte. It may be damaged, or in UTF-16"
    :cr_in_line(at, line) => "{@path(at)}:{line} has a CR in the middle, which doesn't end a line"
    :repeated_key(at, it) =>
      "{@path(at)}:{it.first.line} sets {show.name(it.key)} to {show.value(it.first.value)}, "
        + "but line {it.last.line} replaces that with {show.value(it.last.value)}"
    :broken_link(at) => "{@path(at)} is a broken link, so nothing loads under that name"
    :hidden_by_nothing(at, by) => "{@path(at)} is hidden by {@path(by)}, which sets nothing"
  }
}

fn Report.suggestion_lines(self, found: [Advice], chosen: Choice) -> List<Text> {
  proved require is_all_right(@survey, found)

  // If a chosen value isn't final, its fragment's rename is shown in full, with the changes to
  // other settings too. So is a reason for having none.
  claim every it in found {
    if has_unmet_value(chosen, @survey, it.at) {
      every line in @advice_lines(it) { result.has(line) }
    }
  }

  var lines = List<Text>(), shown = 0
  for it in found {
    if not chosen.is_unmet_in(@survey, it.at) { continue }
    lines.append(@advice_lines(it))
    shown += 1
  }

  everything = @survey.order + @survey.skipped()
  left_out = everything.count(at => chosen.is_unmet_in(@survey, at)) - shown
  if left_out > 0 {
    lines.push("(--all adds {left_out} more, for what doesn't look like a fix)")
  }

  lines
}

fn Report.advice_lines(self, it: Advice) -> List<Text> {
  proved require advice.is_right(@survey, it.at, it.remedy)
  claim not result.is_empty()
  claim if it.remedy is :rename(rename) { result == @rename_lines(it.at, rename) }

  refusal = match it.remedy {
    :rename(rename) => return @rename_lines(it.at, rename)
    :is_linked(by) => "the link {@path(by)} depends on its name"
    :uncertain => "the outcome depends on a fragment that couldn't be read"
    :no_name => "no name that's short enough was found"
  }

  ["{@path(it.at)} doesn't take effect, but no rename is suggested: {refusal}"]
}

fn Report.rename_lines(self, at: Size, rename: Rename) -> List<Text> {
  proved require is_sound(@survey, at, rename)

  // The command is for the name that was previewed, in the same folder. Each change has its line.
  claim result.first() == @mv_line(at, rename.name)
  claim every change in rename.changes { result.has(indented_change(change)) }
  claim result.size == rename.changes.size + if rename.uncovered is none { 1 } else { 2 }

  var lines: List<Text> = [@mv_line(at, rename.name)]
  if rename.uncovered is some(namesake) {
    lines.push("    (this also lets {@path(namesake)} load, which the old name hides)")
  }

  lines.append(rename.changes.sorted_by(it => it.key[..]).map(indented_change))
  lines
}

fn Report.mv_line(self, at: Size, name: [u8]) -> Text {
  proved require at < @survey.fragments.size

  folder = @folders[@survey.fragments[at].layer]
  "mv -i -- {@path(at)} {show.path(folder, name)}"
}

fn indented_change(change: Change) -> Text { "    {change_line(change)}" }

fn change_line(change: Change) -> Text {
  effect = match (change.before, change.after) {
    (some(before), some(after)) => "changes from {show.value(before)} to {show.value(after)}"
    (none, some(after)) => "is set to {show.value(after)}"
    (_, none) => "is no longer set"
  }

  "{show.name(change.key)} {effect}"
}

fn Report.plan_lines(self, it: Plan) -> List<Text> {
  proved require plan.is_sound(@survey, it)
  claim result.size == it.commands.size
  claim every index, command in it.commands { result[index] == @plan_line(command) }

  it.commands.map(command => @plan_line(command))
}

fn Report.plan_line(self, command: Command) -> Text {
  proved require draft.is_within(@survey.fragments, command)

  match command {
    :rename(at, name) => @mv_line(at, name)
    :disable(at) => "ln -s -- /dev/null {@path(at)}"
  }
}

fn Report.effect_lines(self, it: Plan, chosen: Choice) -> List<Text> {
  proved require plan.is_sound(@survey, it)
  claim result.size == it.changes.size + it.losses.count(loss => is_chosen(chosen, loss.key))
  claim every change in it.changes { result.has(change_line(change)) }
  claim every loss in it.losses {
    if is_chosen(chosen, loss.key) { result.has(@loss_line(loss)) }
  }

  var lines = it.changes.sorted_by(change => change.key[..]).map(change_line)
  lines.append(it.losses.filter(loss => chosen.has(loss.key)).map(loss => @loss_line(loss)))
  lines
}

fn Report.loss_line(self, loss: Loss) -> Text {
  proved require loss.at < @survey.fragments.size and loss.decider < @survey.fragments.size

  "({@path(loss.at)} still loses {show.name(loss.key)} to {@path(loss.decider)})"
}
