import ./advice { Advice }
import ./helpers { entry, file, survey_of }

fn about_names(names: [Str]) -> List<Warning> {
  find_all(survey_of(names.map(name => entry(0, name))), Set(), :suggestions([]))
}

expect about_names(["20-a.conf", "100-b.conf"]) == [:misleading_numbers(1, 0)]
expect about_names(["9-a.conf", "10-b.conf"]) == [:misleading_numbers(1, 0)]
expect about_names(["2.conf", "100000000000000000000000.conf"]) == [:misleading_numbers(1, 0)]
expect about_names(["009-a.conf", "10-b.conf", "10-c.conf", "d.conf"]) == []

test "with no rename suggested, only a file that loads gets a warning" {
  it = survey_of([file(0, "a.conf", "oops\n\0"), file(0, "b.txt", "oops\n\0")])
  expect find_all(it, Set.of([0, 1]), :suggestions([]))
    == [:loaded_backup(0), :bad_lines(0), :cut_at_nul(0)]
}

test "a reason for having no rename brings no warning about the text" {
  it = survey_of([file(0, "a.txt", "x=1\nx=2\noops\n#\r#\0")])
  refusal = Advice { at: 0, remedy: each(:is_linked(0), :uncertain, :no_name) }
  expect find_all(it, Set(), :suggestions([refusal])) == []
}

test "a broken link gets a warning only where the loader would open it" {
  link = entry(1, "a.conf", :broken_link)
  expect find_all(survey_of([link, entry(0, "a.conf")]), Set(), :suggestions([]))
    == [:broken_link(0)]
  expect find_all(
    survey_of([link, entry(2, "a.conf", each(:file, :null_link))]),
    Set(),
    :suggestions([]),
  ) == []
  expect find_all(
    survey_of([entry(0, each("a.txt", ".a.conf"), :broken_link)]),
    Set(),
    :suggestions([]),
  ) == []

  other = entry(0, "a.conf", each(:null_link, :folder, :special, :unreadable("no")))
  expect find_all(survey_of([other]), Set(), :suggestions([])) == []
}

test "whatever kind of namesake sets nothing, hiding settings with it gets a warning" {
  lower = file(0, "a.conf", "x=1")
  top = each(file(1, "a.conf", "# x=2"), entry(1, "a.conf", each(:folder, :special)))
  expect find_all(survey_of([lower, top]), Set(), :suggestions([])) == [:hidden_by_nothing(0, 1)]
  expect find_all(survey_of([entry(0, "a.conf"), top]), Set(), :suggestions([])) == []
}
