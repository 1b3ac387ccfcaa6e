import ./helpers { entry, file, linked, survey_of }

fn commands_for(
  take fragments: List<Fragment>,
  fixes: [Size] = [],
  retirees: [Size] = [],
) -> List<Text> {
  make(survey_of(fragments), Request { fixes, retirees }).commands.map(command => match command {
    :rename(at, name) => "mv {at} {name.utf8_lossy()}"
    :disable(at) => "ln {at}"
  })
}

expect commands_for([]) == []

test "a fragment is left alone if no rival loads after it" {
  expect commands_for([file(0, "10-a.conf", "x=1"), file(1, "20-b.conf", "x=2")]) == []
  expect commands_for([file(1, "10-a.conf", "x=1"), file(0, "20-b.conf", "x=1")]) == []
}

test "a fragment isn't moved for a key that another decides" {
  fragments = [file(0, "20-a.conf", "x=1"), file(1, "10-b.conf", "x=2"), file(2, "30.conf", "x=3")]
  expect commands_for(fragments) == []
}

test "a rename goes past the new names of its rivals" {
  fragments = [
    file(2, "20-c.conf", "y=3"),
    file(1, "10-b.conf", "x=2\ny=2"),
    file(0, "40-a.conf", "x=1"),
  ]
  expect commands_for(fragments) == ["mv 1 41-b.conf", "mv 0 42-c.conf"]
}

test "a fix that doesn't load is renamed, even if it sets nothing" {
  expect commands_for([entry(0, "a.txt")], fixes: [0]) == ["mv 0 a.conf"]
  expect commands_for([entry(0, "a.conf"), entry(1, "a.conf", each(:file, :null_link))], fixes: [0])
    == ["mv 0 a-2.conf"]
}

test "a name that's given up or given out stays taken" {
  fragments = [file(0, "10-a.conf", "x=2"), file(0, "20-b.conf", "x=1"), entry(1, "10-a.txt")]
  expect commands_for(fragments, fixes: [0, 2]) == ["mv 0 21-a.conf", "mv 2 10-a-2.conf"]
  expect commands_for([entry(0, "a.txt"), entry(1, "a.txt")], fixes: [0, 1])
    == ["mv 0 a.conf", "mv 1 a-2.conf"]
}

// The first of these has to be renamed.
fn loser_with(take others: List<Fragment>) -> List<Fragment> {
  [file(2, "10-a.conf", "x=2"), file(0, "20-b.conf", "x=1")] + others
}

test "a namesake is kept hidden just if it would load" {
  namesake = entry(0, "10-a.conf")
  expect commands_for(loser_with([namesake])) == ["mv 0 21-a.conf", "ln 0"]

  between = entry(1, "10-a.conf", each(:null_link, :broken_link, :folder, :special))
  expect commands_for(loser_with([namesake, between])) == ["mv 0 21-a.conf"]
  expect commands_for(loser_with([namesake]), fixes: [2]) == ["mv 2 10-a-2.conf", "mv 0 21-a.conf"]
}

test "a backup is only renamed if it's a fix" {
  fragments = [file(1, "10-a.old.conf", "x=2"), file(0, "20-b.conf", "x=1")]
  expect commands_for(fragments) fails Refusal { at: 0, obstacle: :is_backup }
  expect commands_for(fragments, fixes: [0]) == ["mv 0 21-a.old.conf"]
  expect commands_for([file(1, "30-a.old.conf", "x=2"), file(0, "20-b.conf", "x=1")]) == []
}

test "a plan neither breaks a link nor brings one to life" {
  link = entry(0, "z.txt", :broken_link)
  expect commands_for(loser_with([linked(link, 2, "10-a.conf")])) fails Refusal {
    at: 0,
    obstacle: :is_linked(2),
  }

  expect commands_for(loser_with([linked(link, 2, "21-a.conf")])) == ["mv 0 21-a-2.conf"]
}

test "there's no plan if no name fits" {
  expect commands_for([
    file(1, "a.conf", "x=1"),
    file(0, "z".repeat(250) + ".conf", "x=2"),
  ]) fails Refusal { at: 0, obstacle: :no_name }
}

test "there's no plan if the loader would open something unreadable, even between two commands" {
  expect commands_for(loser_with([
    entry(0, each("30-c.conf", "10-a.conf"), :unreadable("no")),
  ])) fails Refusal { at: 2, obstacle: :unreadable }
  expect commands_for(loser_with([entry(0, "10-a.txt", :unreadable("no"))])) == ["mv 0 21-a.conf"]
}

test "losses go by the order of the fixes and then by key, and name the decider" {
  it = survey_of([
    file(0, "a.conf", "z=1\ny=1\nx=2"),
    file(0, "b.conf", "x=1"),
    file(1, "c.conf", "x=2\ny=2\nz=2"),
    file(1, "d.conf", "z=2"),
  ])
  losses = make(it, Request { fixes: [1, 0, 2] }).losses
  expect losses.map(loss => "{loss.at} {loss.key.utf8_lossy()} {loss.decider}")
    == ["1 x 2", "0 y 2", "0 z 2"]
}

test "retiring comes first, in the order given, and a name is taken in every folder" {
  fragments = [entry(0, "a.conf"), entry(1, "a.conf"), entry(0, "b.txt"), entry(2, "a.conf.off")]
  expect commands_for(fragments, fixes: [2], retirees: [1, 0])
    == ["mv 1 a.conf.off2", "mv 0 a.conf.off3", "mv 2 b.conf"]
}

test "a fix that retiring uncovers needs no rename" {
  expect commands_for([entry(0, "a.conf"), entry(1, "a.conf")], fixes: [0], retirees: [1])
    == ["mv 1 a.conf.off"]
}

test "the name that a retired entry gives up isn't given to a fix" {
  expect commands_for([entry(0, "a.txt"), entry(0, "a.conf")], fixes: [0], retirees: [1])
    == ["mv 1 a.conf.off", "mv 0 a-2.conf"]
}

test "retiring can't uncover something unreadable, even for one command" {
  fragments = [entry(0, "a.conf", :unreadable("no")), entry(1, "a.conf")]
  expect commands_for(fragments, retirees: [1, 0]) fails Refusal { at: 0, obstacle: :unreadable }
  expect commands_for(fragments, retirees: [0, 1]) == ["mv 0 a.conf.off", "mv 1 a.conf.off2"]
}

test "nothing is retired if a link depends on it, or if its new name is too long" {
  expect commands_for([entry(0, "a.conf"), linked(entry(0, "b.conf"), 0, "a.conf")], retirees: [
    1, 0,
  ]) fails Refusal { at: 0, obstacle: :is_linked(1) }
  expect commands_for([entry(0, "a".repeat(247) + ".conf")], retirees: [0]) fails Refusal {
    at: 0,
    obstacle: :no_name,
  }
}
