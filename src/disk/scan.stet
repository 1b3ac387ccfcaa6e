// Reads the configuration folders from the disk. Only the modules in this folder touch files.
import file_details
import io
import system
import unix
import ../document { Document }
import ../fragment { Folder, Fragment, Kind, Passage, Presence }
import ../loader { Rules }
import ../request { Named }
import ./layers { Layers, Lookup }

const max_fix_bytes = 1_000_000  // A larger file is taken for a log, if its name is ignored.

pub data Scan {
  folders: List<Folder>,
  fragments: List<Fragment>,
  layers: Layers,
  fixes: List<Lookup>,
}

// Reads the folders, which are given with the lowest priority first. It fails if one can't be
// listed, since any name in it could hide another. An entry that can't be read is kept, as such.
// A log is only read if it's among the fixes.
pub fn read_folders(paths: [Path], rules: Rules, fix_paths: [Path] = []) -> Scan {
  claim if succeeds {
    io.list_names never failed and result.folders.size == paths.size
  }

  claim if succeeds { fragment.fit_together(result.folders, result.fragments) }

  // Each folder that's present was read, and none of its entries is left out.
  claim if succeeds {
    every layer, folder in result.folders {
      folder.presence is not :present
        or any read_folder(_, read_layer, path, _, _) returned entries {
          read_layer == layer and path == paths[layer] and has_all(result.fragments, entries)
        }
    }
  }

  // A folder is only called missing if the system says so, and not because it couldn't be reached.
  claim if succeeds {
    every layer, folder in result.folders {
      folder.presence is not :missing
        or any io.stat(path) returned stat { path == paths[layer] and stat is none }
    }
  }

  // A folder is only passed over as a repeat if a later one is the same, and then it adds nothing.
  claim if succeeds {
    every layer, folder in result.folders {
      if folder.presence is :same_as(other) {
        layer < other < paths.size and any io.stat(path) returned own {
          path == paths[layer] and any io.stat(later) returned top {
            later == paths[other] and own is some(a) and top is some(b) and b.is_same_file(a)
          }
        }
      }
    }
  }

  claim if succeeds {
    every it in result.fragments { result.folders[it.layer].presence is :present }
  }

  claim if succeeds {
    every it in result.fragments { is_spared_rightly(rules, it, fix_paths.is_empty()) }
  }

  layers = Layers(paths)
  fixes = fix_paths.map(path => layers.look_up(path))
  var scan = Scan { folders: [], fragments: [], layers, fixes }
  for layer, path in paths {
    // A missing folder had no stat.
    invariant every done, folder in scan.folders {
      folder.presence is not :missing or layers.stats[done] is none
    }

    // The entries of earlier folders are kept.
    invariant every done, folder in scan.folders {
      folder.presence is not :present
        or any read_folder(_, read_layer, from, _, _) returned entries {
          read_layer == done and from == paths[done] and has_all(scan.fragments, entries)
        }
    }

    // A repeat has the stat of a later folder.
    invariant every done, folder in scan.folders {
      if folder.presence is :same_as(other) {
        done < other < layers.stats.size
          and layers.stats[done] is some(a)
          and layers.stats[other] is some(b)
          and b.is_same_file(a)
      }
    }

    // Only a present folder has added entries.
    invariant every it in scan.fragments {
      it.layer < layer and scan.folders[it.layer].presence is :present
    }

    presence = presence_of(layers, layer)
    scan.folders.push(Folder { path: system.raw_name_bytes(path.display()), presence })
    if presence is :present {
      scan.fragments.append(read_folder(layers, layer, path, rules, fixes))
    }
  }

  scan
}

spec fn has_all(fragments: [Fragment], entries: [Fragment]) -> Bool {
  every entry in entries {
    any it in fragments { identical(it, entry) }
  }
}

// Only a log is passed over, and nothing that the loader might open is taken for one. With no
// fixes, no log is read.
pub spec fn is_spared_rightly(rules: Rules, it: Fragment, has_no_fixes: Bool) -> Bool {
  if it.is_log {
    not loader.has_good_name(rules, it.name) and not (has_no_fixes and it.kind is :file)
  } else {
    it.kind is not :passed_over
  }
}

fn read_folder(
  layers: Layers,
  layer: Size,
  path: Path,
  rules: Rules,
  fixes: [Lookup],
) -> List<Fragment> {
  // There's one fragment for each name in the listing.
  claim if succeeds {
    any io.list_names(listed) returned names {
      listed == path and result.size == names.size and every at, name in names {
        result[at].layer == layer and result[at].name == system.raw_name_bytes(name)
      }
    }
  }

  claim if succeeds {
    every it in result { is_spared_rightly(rules, it, fixes.is_empty()) }
  }

  io.list_names(path).map(name => read_entry(layers, layer, path, name, rules, fixes))
}

// A folder that's given twice, perhaps through a link, counts only at its highest priority.
fn presence_of(layers: Layers, layer: Size) -> Presence {
  require layer < layers.stats.size
  claim (result is :missing) == (layers.stats[layer] is none)
  claim if result is :same_as(other) {
    other > layer
      and layers.stats[other] is some(top)
      and layers.stats[layer] is some(own)
      and top.is_same_file(own)
  }

  stat = layers.stats[layer] else return :missing
  if layers.find(stat) is some(top) and top > layer { :same_as(top) } else { :present }
}

fn read_entry(
  layers: Layers,
  layer: Size,
  folder: Path,
  name: Str,
  rules: Rules,
  fixes: [Lookup],
) -> Fragment {
  claim result.layer == layer and result.name == system.raw_name_bytes(name)
  claim is_spared_rightly(rules, result, fixes.is_empty())
  claim if result.kind is :passed_over { read_to_nul never called }

  // A file has what was read from it, and an entry that couldn't be read says so.
  claim if result.kind is :file {
    last read_to_nul returned bytes and identical(result.document.value, document.parse(bytes))
  }

  // It only reads the path that it has found to be a file.
  claim before read_document(opened) { kind_at(opened) returned :file }

  claim if kind_at failed _ or read_document failed _ { result.kind is :unreadable(_) }

  // The loader follows a link wherever it leads, so the survey has to as well.
  // Path.any_links won't do, since it doesn't apply to a name that has `..` beside a backslash.
  path = system.any_path("{folder.display()}/{name}")

  var found = Fragment { layer, name: system.raw_name_bytes(name) }
  {
    found.kind = kind_at(path)
    found.is_log =
      found.kind is :file and not rules.accepts(found.name) and looks_like_log(found.name, path)
    layers.note_link_targets(path, edit found.leads_to) catch e {
      // The way from a broken link may end in a loop.
      if found.kind is not :broken_link or e.reason is not :invalid { fail e }
    }

    if found.is_log and not fixes.any(fix => fix.names(found)) {
      _ = file_details.open_regular_file(path)  // This finds out whether it's unreadable.
      found.kind = :passed_over
    } else if found.kind is :file {
      found.document = Frozen.of(read_document(path))
    }
  } catch e {
    found.kind = :unreadable(reason_of(e))
  }

  found
}

fn looks_like_log(name: [u8], path: Path) -> Bool {
  name.ends_with(".log")
    or (file_details.metadata(path, follow: true) is some(file) and file.size > max_fix_bytes)
}

fn reason_of(e: io.Error) -> Text { "{e.reason}" }

fn kind_at(path: Path) -> Kind {
  own = file_details.metadata(path, follow: false) else fail io.error(path, :missing)
  if own.kind is not :link { return kind_of(own) }

  // A loop of links is reported as :invalid.
  target = file_details.metadata(path, follow: true) catch io.Error { reason: :invalid, .. } {
    none
  }

  if target is some(metadata) { kind_of(metadata) } else { :broken_link }
}

fn kind_of(metadata: unix.Metadata) -> Kind {
  match metadata.kind {
    :file => :file
    :folder => :folder
    // These are Linux's numbers for /dev/null, however the link to it is spelled.
    :char_device if metadata.major == 1 and metadata.minor == 3 => :null_link
    else => :special
  }
}

// Finds the entries that the scan was given as fixes.
pub fn Scan.find_fixes(self) -> List<Named> { @fixes.map(fix => @entry_for(fix)) }

pub fn Scan.find_entry(self, path: Path) -> Named { @entry_for(@layers.look_up(path)) }

fn Scan.entry_for(self, lookup: Lookup) -> Named {
  claim if succeeds and result.at is some(at) { at < @fragments.size }

  if lookup.target is :out_of_reach(error) { fail error }
  Named { path: lookup.typed, at: @fragments.find_where(it => lookup.names(it)) }
}

// Finds what the surveyed folders and their entries are reached through. Only the rename of a
// folder can change that, so the scan itself doesn't look.
pub fn Scan.find_passages(self) -> List<Passage> {
  proved require fragment.fit_together(@folders, @fragments)

  var passages = List<Passage>()
  for folder in @folders {
    above = @layers.places_above(folder.path)
    for place in @layers.places_passed(folder.path_to(".")) + above {
      passages.push(Passage { path: folder.path, place })
    }
  }

  for it in @fragments {
    path = @folders[it.layer].path_to(it.name)
    for place in @layers.places_passed(path) { passages.push(Passage { path, place }) }
  }

  passages
}

fn read_document(path: Path) -> Document {
  document.parse(read_to_nul(file_details.open_regular_file(path)))
}

// Stops at a NUL byte, so that a firmware image or a core dump in the folder isn't read whole.
fn read_to_nul(take file: io.File) -> List<u8> {
  // If the file doesn't change meanwhile, it's read to its end or past a NUL.
  claim never uses files except [files.read]
  claim every contents: List<u8> {
    if succeeds and io.holds(old file.name, contents) {
      result.is_prefix_of(contents) and (result == contents or result.has(0))
    }
  }

  var reader = file.into_reader(), bytes = List<u8>()
  while reader.fill(1) > 0 {
    invariant reader.name == old file.name and reader.end == system.no_limit
    invariant every contents: List<u8> {
      if io.holds(old file.name, contents) {
        reader.position() <= contents.size and bytes == contents[..reader.position()]
      }
    }

    bytes.extend(reader.buffered())
    if reader.buffered().has(0) { break }
    reader.skip(reader.buffered().size)
  }

  bytes
}
