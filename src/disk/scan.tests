import file_details
import system { FakeDisk }
import ../document
import ../fragment { Kind }
import ../helpers { conf }

with Fs, Disk, FileInfo, FileControl = FakeDisk.new()

fn kind_named(name: Str) -> Kind {
  found = read_folders(["vessel"], conf()).fragments.first_where(it => it.name == name.bytes)
  found?.kind else panic("the entry is missing from the scan")
}

test "every entry is found, in its layer" {
  Fs.files["factory/a.conf"] = "x=1".bytes
  Fs.files["vessel/.hidden"] = []
  Fs.files["vessel/old/b.conf"] = []
  found = read_folders(["factory", "vessel"], conf()).fragments
  expect found.map(it => "{it.layer} {it.name.utf8_lossy()} {it.kind}")
    == ["0 a.conf file", "1 .hidden file", "1 old folder"]
  expect found[0].document.value == document.parse("x=1")
}

test "links are followed out of the folder" {
  Fs.files["shared/a"] = "x=1".bytes
  io.make_folders("vessel")
  file_details.make_symlink("../shared/a", "vessel/file")
  file_details.make_symlink("/dev/null", "vessel/null")
  file_details.make_symlink("null", "vessel/indirect")
  file_details.make_symlink("nowhere", "vessel/dangling")
  file_details.make_symlink("loop", "vessel/loop")
  expect kind_named("file") == :file
  expect kind_named("null") == :null_link
  expect kind_named("indirect") == :null_link
  expect kind_named("dangling") == :broken_link
  expect kind_named("loop") == :broken_link
}

test "a link notes the surveyed names that it depends on, even missing ones" {
  Fs.files["factory/real.txt"] = []
  io.make_folders("vessel")
  io.make_folders("elsewhere")
  file_details.make_symlink("factory", "alias")
  file_details.make_symlink("../elsewhere/hop", "vessel/a")
  file_details.make_symlink("/here/vessel/b", "elsewhere/hop")
  file_details.make_symlink("../alias/real.txt", "vessel/b")
  file_details.make_symlink("gone.conf", "vessel/c")
  file_details.make_symlink("d/x", "vessel/d")
  found = read_folders(["factory", "vessel"], conf()).fragments
  expect found.map(it => it.leads_to.map(to => "{to.layer} {to.name.utf8_lossy()}"))
    == [[], ["1 b", "0 real.txt"], ["0 real.txt"], ["1 gone.conf"], []]
  expect found[4].kind == :broken_link
}

test "a pipe isn't opened" {
  io.make_folders("vessel")
  file_details.make_pipe("vessel/a.conf", 0o600)
  expect kind_named("a.conf") == :special
}

test "a file that can't be read isn't taken to be empty" {
  Fs.files["vessel/a.conf"] = "x=1".bytes
  file_details.chmod("vessel/a.conf", 0)
  expect kind_named("a.conf") == :unreadable("access is denied")
}

test "a missing folder is empty, and one that can't be listed is a failure" {
  Fs.files["vessel/a.conf"] = []
  expect read_folders(["temporary"], conf()).folders[0].presence == :missing
  expect read_folders(["vessel/a.conf"], conf()) fails io.Error { reason: :not_folder, .. }
  file_details.chmod("vessel", 0)
  expect read_folders(["vessel"], conf()) fails io.Error { reason: :denied, .. }
}

test "a folder that's given twice is read once" {
  Fs.files["vessel/a.conf"] = []
  file_details.make_symlink("vessel", "alias")
  scan = read_folders(["vessel", "vessel/", "alias"], conf())
  expect scan.folders.map(it => it.presence) == [:same_as(2), :same_as(2), :present]
  expect scan.fragments.map(it => it.layer) == [2]
}

test "whichever call fails, the scan is right or says that it isn't" {
  Fs.files["factory/a.conf"] = "x=1".bytes
  Fs.files["vessel/b.conf"] = "x=2".bytes
  file_details.make_symlink("../factory/a.conf", "vessel/c.conf")
  file_details.make_symlink("gone.conf", "vessel/d.conf")
  expected = read_folders(["factory", "vessel"], conf())

  Fs.failing_calls = [each(0..60)]
  scan = read_folders(["factory", "vessel"], conf()) catch io.Error { reason: :other, .. } {
    return
  }

  expect scan.folders == expected.folders and scan.fragments.size == 4
  for at, it in scan.fragments {
    expect it == expected.fragments[at] or it.kind is :unreadable(_)
  }
}

test "a log is read just if it's a fix, however that's spelled" {
  for path in ["factory/a.log", "vessel/a.log", "vessel/b.log"] { Fs.files[path] = "x=1".bytes }
  found = read_folders(["factory", "vessel"], conf(), ["factory/../vessel/a.log"]).fragments
  expect found.map(it => it.log) == [:unread, :given_as_fix, :unread]
  expect found.all(it => it.kind is :file) and found[1].document.value == document.parse("x=1")
}

test "whichever call fails, a log that's a fix isn't taken for an empty file" {
  Fs.files["vessel/a.log"] = "x=1".bytes
  Fs.failing_calls = [each(0..20)]
  scan = read_folders(["vessel"], conf(), ["vessel/a.log"]) catch io.Error { reason: :other, .. } {
    return
  }

  it = scan.fragments[0]
  is_read = it.kind is :file and it.log != :unread
  expect is_read == (it.document.value == document.parse("x=1"))
  if it.log == :unread {
    expect scan.find_fixes() fails io.Error { reason: :other, .. }
  }
}
