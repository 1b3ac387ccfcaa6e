import ./advice { Advice }
import ./helpers { entry, file, survey_of }

fn warnings_for(
  take fragments: List<Fragment>,
  backups: [Size] = [],
  suggestions: [Advice] = [],
) -> List<Warning> {
  find_all(survey_of(fragments), Set.of(backups), :suggestions(suggestions))
}

fn about_names(names: [Str]) -> List<Warning> { warnings_for(names.map(name => entry(0, name))) }

expect about_names(["20-a.conf", "100-b.conf"]) == [:misleading_numbers(1, 0)]
expect about_names(["9-a.conf", "10-b.conf"]) == [:misleading_numbers(1, 0)]
expect about_names(["2.conf", "100000000000000000000000.conf"]) == [:misleading_numbers(1, 0)]
expect about_names(["009-a.conf", "10-b.conf", "10-c.conf", "d.conf"]) == []

test "with no rename suggested, only a file that loads gets a warning" {
  fragments = [file(0, "a.conf", "oops\n\0"), file(0, "b.txt", "oops\n\0")]
  expect warnings_for(fragments, backups: [0, 1])
    == [:loaded_backup(0), :bad_lines(0), :cut_at_nul(0)]
}

test "a reason for having no rename brings no warning about the text" {
  refusal = Advice { at: 0, remedy: each(:is_linked(0), :uncertain, :no_name) }
  expect warnings_for([file(0, "a.txt", "x=1\nx=2\noops\n#\r#\0")], suggestions: [refusal]) == []
}

test "a broken link gets a warning only where the loader would open it" {
  link = entry(1, "a.conf", :broken_link)
  expect warnings_for([link, entry(0, "a.conf")]) == [:broken_link(0)]
  expect warnings_for([link, entry(2, "a.conf", each(:file, :null_link))]) == []
  expect warnings_for([entry(0, each("a.txt", ".a.conf"), :broken_link)]) == []

  other = entry(0, "a.conf", each(:null_link, :folder, :special, :unreadable("no")))
  expect warnings_for([other]) == []
}

test "whatever kind of namesake sets nothing, hiding settings with it gets a warning" {
  lower = file(0, "a.conf", "x=1")
  top = each(file(1, "a.conf", "# x=2"), entry(1, "a.conf", each(:folder, :special)))
  expect warnings_for([lower, top]) == [:hidden_by_nothing(0, 1)]
  expect warnings_for([entry(0, "a.conf"), top]) == []
}
