// The commands of a plan so far, and the folders as those would leave them.
import ./fragment { Fragment, Name }
import ./loader { Rules }
import ./survey { Survey }

// A command is about the present path of the fragment at `at`.
pub type Command =
  | rename(at: Size, name: Name)  // The fragment stays in its folder.
  | disable(at: Size)             // A link to /dev/null takes the path that it has left.

pub type Obstacle =
  | is_linked(by: Size)      // A rename would break that link.
  | is_passed(by: List<u8>)  // It's a folder on the way along that path.
  | is_backup                // It would be renamed, and neither option names it.
  | no_name
  | still_accepted(Name)  // The loader would accept this, its retired name.
  | unreadable            // The loader would open it, now or after a command.

// There's no plan, because of the fragment at `at`.
pub data Refusal { at: Size, obstacle: Obstacle }

pub type Draft {
  pub readonly rules: Rules,
  pub readonly fragments: List<Fragment>,  // Each keeps its position, and new links go at the end.
  pub readonly commands: List<Command>,
  pub readonly taken: Set<Name>,  // A name stays here even once it's given up.
}

pub fn Draft.new(survey: Survey, reserved: Set<Name>) -> Draft {
  if survey.find_unread() is some(at) { fail Refusal { at, obstacle: :unreadable } }

  Draft {
    rules: survey.rules,
    fragments: survey.fragments,
    commands: [],
    taken: fragment.names_in_use(survey.fragments).union(reserved),
  }
}

// Renames a fragment. Returns the namesake that the loader then opens in its place, if there's one.
pub fn Draft.rename(edit self, at: Size, name: Name) -> Size? {
  it = @fragments[at]
  if fragment.find_link_to(@fragments, it) is some(link) {
    fail Refusal { at, obstacle: :is_linked(link) }
  }

  @fragments[at].name = name
  @commands.push(:rename(at, name))
  @taken.add(name)

  namesake = try loader.find_opened(@rules, @fragments, it.name)
  if @fragments[namesake].layer >= it.layer { return none }
  if @fragments[namesake].kind is :unreadable(_) {
    fail Refusal { at: namesake, obstacle: :unreadable }
  }

  namesake
}

// Renames a fragment without letting a namesake load.
pub fn Draft.rename_alone(edit self, at: Size, name: Name) {
  it = @fragments[at]
  if @rename(at, name) is some(namesake) and @fragments[namesake].kind is :file {
    @fragments.push(Fragment { layer: it.layer, name: it.name, kind: :null_link })
    @commands.push(:disable(at))
  }
}

pub fn Draft.survey(self) -> Survey { Survey(@rules, @fragments) }
