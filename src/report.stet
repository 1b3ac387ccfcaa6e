// Words a survey for a person to read.
import unicode
import ./advice { Advice }
import ./backup
import ./document { Key }
import ./fragment { Folder, Kind }
import ./rename { Rename }
import ./show
import ./survey { Survey }
import ./warnings { Warning }

pub type Report {
  folders: List<Folder>,
  pub readonly survey: Survey,
  warnings: List<Warning>,
  advice: List<Advice>,
}

pub fn Report.new(take folders: List<Folder>, take survey: Survey, suggests_all: Bool) -> Report {
  backups = backup.find_all(survey)
  Report {
    folders,
    warnings: warnings.find_all(survey, backups),
    advice: advice.suggest(survey, backups, suggests_all),
    survey,
  }
}

pub fn Report.needs_attention(self) -> Bool { not @warnings.is_empty() or not @advice.is_empty() }

pub fn Report.text(self) -> Text {
  settings_title = if @survey.is_complete() {
    "Final settings"
  } else {
    "Final settings (UNCERTAIN, since a fragment couldn't be read)"
  }

  [
    section("Folders, lowest priority first", @folder_lines()),
    section("Loaded, in order", @loaded_lines()),
    section("Skipped", @skipped_lines()),
    section(settings_title, @setting_lines()),
    section("Warnings", @warnings.map(it => @warning_line(it))),
    section("Suggested renames, each taken by itself", @suggestion_lines()),
  ].join("\n")
}

fn section(title: Str, lines: [Text]) -> Text {
  if lines.is_empty() { return "{title}\n  (none)\n" }
  "{title}\n{lines.map(line => "  {line}\n").join("")}"
}

fn columns(rows: [List<Text>], alignments: [unicode.Align] = []) -> List<Text> {
  unicode.format_table(rows, alignments).lines().map(line => "{line}")
}

fn Report.path_in(self, layer: Size, name: [u8]) -> Text {
  folder = @folders[layer].path
  show.name(
    if folder.ends_with("/") { concat([folder, name]) } else { concat([folder, "/", name]) }
  )
}

fn Report.path(self, at: Size) -> Text {
  it = @survey.fragments[at]
  @path_in(it.layer, it.name)
}

fn Report.paths(self, positions: [Size]) -> Text { positions.map(at => @path(at)).join(", ") }

fn Report.folder_lines(self) -> List<Text> {
  @folders.map(folder => {
    note = match folder.presence {
      :present => ""
      :missing => " (missing, so it counts as empty)"
      :same_as(layer) => " (the same folder as {show.name(@folders[layer].path)}, below)"
    }

    show.name(folder.path) + note
  })
}

fn Report.loaded_lines(self) -> List<Text> {
  var rows = List<List<Text>>()
  for index, at in @survey.order { rows.push(["{index + 1}", @path(at), @outcome(at)]) }
  columns(rows, [:right])
}

// Says what becomes of the settings in a loaded fragment.
fn Report.outcome(self, at: Size) -> Text {
  count = @survey.fragments[at].document.settings.size
  unmet = @survey.unmet_keys(at).size
  if count == 0 { return "sets nothing" }
  if unmet == 0 { return "in effect" }
  "{if unmet < count { "partly " } else { "" }}overridden by {@paths(@survey.rivals(at))}"
}

fn Report.skipped_lines(self) -> List<Text> {
  var rows = List<List<Text>>()
  for at in @by_name() {
    if @skip_reason(at) is some(reason) { rows.push([@path(at), reason]) }
  }

  columns(rows)
}

// Lists every fragment, with namesakes side by side.
fn Report.by_name(self) -> List<Size> {
  var positions = List<Size>()
  for at, _ in @survey.fragments { positions.push(at) }
  positions.sort_by(at => @survey.fragments[at].name[..])
  positions
}

// Returns none if the fragment loads.
fn Report.skip_reason(self, at: Size) -> Text? {
  kind = @survey.fragments[at].kind
  endings = @survey.rules.endings.map(it => show.name(it)).join(" or ")
  also = if kind is :file { "" } else { "; it's also {describe(kind)}" }
  match @survey.verdicts[at] {
    :loaded => none
    :wrong_ending => "doesn't end in {endings}{also}"
    :dotfile => "starts with a dot{also}"
    :disabled(by) => "disabled by {@path(by)}, a link to /dev/null{also}"
    :hidden(by) => match @survey.fragments[by].kind {
      :file => "hidden by its namesake {@path(by)}{also}"
      else => "hidden by its namesake {@path(by)}, {describe(@survey.fragments[by].kind)}{also}"
    }
    :not_loadable => describe(kind)
  }
}

fn describe(kind: Kind) -> Text {
  match kind {
    :file => "a file"
    :null_link => "a link to /dev/null"
    :broken_link => "a broken link"
    :folder => "a folder, which the loader doesn't enter"
    :special => "a pipe, a socket or a device"
    :unreadable(why) => "unreadable ({why})"
  }
}

// Shows a fragment's value for a key, and where that's written.
fn Report.assignment(self, at: Size, key: Key) -> Text {
  it = @survey.fragments[at].document.settings[key]
  "{show.value(it.value)}  ({@path(at)}:{it.line})"
}

fn Report.setting_lines(self) -> List<Text> {
  var overridden = Map<Key, List<Size>>()
  for at in reverse @survey.order {
    for key in @survey.unmet_keys(at) { overridden.get_or_insert(key, []).push(at) }
  }

  var lines = List<Text>()
  for key in @survey.finals.keys().sorted() {
    lines.push("{show.name(key)} = {@assignment(@survey.finals[key].source, key)}")
    losers = overridden.get(key) else continue
    for at in losers { lines.push("    overrides {@assignment(at, key)}") }
  }

  lines
}

fn Report.warning_line(self, warning: Warning) -> Text {
  match warning {
    :loaded_backup(at) => {
      keys = @survey.fragments[at].document.settings.keys()
      decided = keys.filter(key => @survey.finals[key].source == at).map(key => show.name(key))
      effect = if decided.is_empty() { "no setting" } else { decided.join(", ") }
      "{@path(at)} looks like a backup copy, but it loads, and has the last word on {effect}"
    }
    :misleading_numbers(earlier, later) =>
      "{@path(earlier)} loads before {@path(later)}, since names are compared byte by byte"
    :bad_lines(at) => {
      lines = @survey.fragments[at].document.bad_lines
      others = if lines.size > 1 {
        ", like {(lines.size - 1).with_noun("other", "others")}"
      } else {
        ""
      }

      "{@path(at)}:{lines[0]} isn't a setting, a heading or a comment, so it's ignored{others}"
    }
    :cut_at_nul(at) => "{@path(at)} is only read up to a NUL byte. It may be damaged, or in UTF-16"
  }
}

fn Report.suggestion_lines(self) -> List<Text> {
  var lines = @advice.flat_map(it => @advice_lines(it))
  left_out = @by_name().count(at => not @survey.unmet_keys(at).is_empty()) - @advice.size
  if left_out > 0 {
    lines.push("(--all adds {left_out} more, for what looks like defaults, backups or prose)")
  }

  lines
}

fn Report.advice_lines(self, it: Advice) -> List<Text> {
  refusal = match it.remedy {
    :rename(rename) => return @rename_lines(it.at, rename)
    :is_linked(by) => "the link {@path(by)} depends on its name"
    :uncertain => "the outcome depends on a fragment that couldn't be read"
    :no_name => "no name that's short enough was found"
  }

  ["{@path(it.at)} doesn't take effect, but no rename is suggested: {refusal}"]
}

fn Report.rename_lines(self, at: Size, rename: Rename) -> List<Text> {
  target = @path_in(@survey.fragments[at].layer, rename.name)
  var lines: List<Text> = ["mv -i -- {@path(at)} {target}"]
  if rename.uncovered is some(namesake) {
    lines.push("    (this also lets {@path(namesake)} load, which the old name hides)")
  }

  for change in rename.changes.sorted_by(it => it.key[..]) {
    effect = match (change.before, change.after) {
      (some(before), some(after)) => "changes from {show.value(before)} to {show.value(after)}"
      (none, some(after)) => "is set to {show.value(after)}"
      (_, none) => "is no longer set"
    }

    lines.push("    {show.name(change.key)} {effect}")
  }

  lines
}
