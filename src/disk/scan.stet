// Lists the configuration folders. It's the way in to src/disk/, and no other code touches files.
import io
import system
import ../fragment { Folder, Fragment, Passage, Presence }
import ../loader { Rules }
import ../request { Named }
import ./entries { EntryReader, follows_log_rules }
import ./layers { Layers, Lookup }

pub type Scan {
  pub readonly folders: List<Folder>,
  pub readonly fragments: List<Fragment>,
  reader: EntryReader,
}
  claim every it in @fragments { follows_log_rules(@reader, it) }

// Reads the folders, which are given with the lowest priority first. It fails if one can't be
// listed, since any name in it could hide another. An entry that can't be read is kept, as such.
// A log is only read if it's among the fixes.
pub fn read_folders(paths: [Path], rules: Rules, fix_paths: [Path] = []) -> Scan {
  claim if succeeds {
    io.list_names never failed and result.folders.size == paths.size
  }

  claim if succeeds { fragment.fit_together(result.folders, result.fragments) }

  // Each folder that's present was read, and none of its entries is left out.
  claim if succeeds {
    every layer, folder in result.folders {
      folder.presence is not :present or any read_folder(_, read_layer, path) returned entries {
        read_layer == layer and path == paths[layer] and has_all(result.fragments, entries)
      }
    }
  }

  // A folder is only called missing if the system says so, and not because it couldn't be reached.
  claim if succeeds {
    every layer, folder in result.folders {
      folder.presence is not :missing
        or any io.stat(path) returned stat { path == paths[layer] and stat is none }
    }
  }

  // A folder is only left out as a repeat if a later one is the same, and then it adds nothing.
  claim if succeeds {
    every layer, folder in result.folders {
      if folder.presence is :same_as(other) {
        layer < other < paths.size and any io.stat(path) returned own {
          path == paths[layer] and any io.stat(later) returned top {
            later == paths[other] and own is some(a) and top is some(b) and b.is_same_file(a)
          }
        }
      }
    }
  }

  claim if succeeds {
    every it in result.fragments { result.folders[it.layer].presence is :present }
  }

  // Nothing that the loader might open is taken for a log. With no fixes, no log is read.
  claim if succeeds {
    every it in result.fragments {
      if it.log is some(status) {
        not loader.has_good_name(rules, it.name) and (status is :unread or not fix_paths.is_empty())
      }
    }
  }

  layers = Layers(paths)
  reader = EntryReader { layers, rules, fixes: fix_paths.map(path => layers.look_up(path)) }
  var folders = List<Folder>(), fragments = List<Fragment>()
  for layer, path in paths {
    invariant folders.size == layer
    invariant every it in fragments { follows_log_rules(reader, it) }

    // A missing folder had no stat.
    invariant every done, folder in folders {
      folder.presence is not :missing or layers.stats[done] is none
    }

    // The entries of earlier folders are kept.
    invariant every done, folder in folders {
      folder.presence is not :present or any read_folder(_, read_layer, from) returned entries {
        read_layer == done and from == paths[done] and has_all(fragments, entries)
      }
    }

    // A repeat has the stat of a later folder.
    invariant every done, folder in folders {
      if folder.presence is :same_as(other) {
        done < other < layers.stats.size
          and layers.stats[done] is some(a)
          and layers.stats[other] is some(b)
          and b.is_same_file(a)
      }
    }

    // Only a present folder has added entries.
    invariant every it in fragments { it.layer < layer and folders[it.layer].presence is :present }

    presence = presence_of(layers, layer)
    folders.push(Folder { path: system.raw_name_bytes(path.display()), presence })
    if presence is :present { fragments.append(read_folder(reader, layer, path)) }
  }

  Scan { folders, fragments, reader }
}

spec fn has_all(fragments: [Fragment], entries: [Fragment]) -> Bool {
  every entry in entries {
    any it in fragments { identical(it, entry) }
  }
}

fn read_folder(reader: EntryReader, layer: Size, path: Path) -> List<Fragment> {
  // There's one fragment for each name in the listing.
  claim if succeeds {
    any io.list_names(listed) returned names {
      listed == path and result.size == names.size and every at, name in names {
        result[at].layer == layer and result[at].name == system.raw_name_bytes(name)
      }
    }
  }

  claim if succeeds {
    every it in result { follows_log_rules(reader, it) }
  }

  io.list_names(path).map(name => reader.read_entry(layer, path, name))
}

// A folder that's given twice, perhaps through a link, counts only at its highest priority.
fn presence_of(layers: Layers, layer: Size) -> Presence {
  require layer < layers.stats.size
  claim (result is :missing) == (layers.stats[layer] is none)
  claim if result is :same_as(other) {
    other > layer
      and layers.stats[other] is some(top)
      and layers.stats[layer] is some(own)
      and top.is_same_file(own)
  }

  stat = layers.stats[layer] else return :missing
  if layers.find(stat) is some(top) and top > layer { :same_as(top) } else { :present }
}

// Finds the entries that the scan was given as fixes.
pub fn Scan.find_fixes(self) -> List<Named> {
  claim if succeeds { request.are_read(@fragments, result) }

  @reader.fixes.map(fix => @entry_for(fix))
}

pub fn Scan.find_entry(self, path: Path) -> Named { @entry_for(@reader.layers.look_up(path)) }

fn Scan.entry_for(self, lookup: Lookup) -> Named {
  claim if succeeds and result.at is some(at) {
    at < @fragments.size and lookup.names(@fragments[at])
  }

  if lookup.target is :out_of_reach(error) { fail error }
  Named { path: lookup.typed, at: @fragments.find_where(it => lookup.names(it)) }
}

// Finds what the surveyed folders and their entries are reached through. Only the rename of a
// folder can change that, so the scan itself doesn't look.
pub fn Scan.find_passages(self) -> List<Passage> {
  proved require fragment.fit_together(@folders, @fragments)

  var passages = List<Passage>()
  for folder in @folders {
    above = @reader.layers.places_above(folder.path)
    for place in @reader.layers.places_passed(folder.path_to(".")) + above {
      passages.push(Passage { path: folder.path, place })
    }
  }

  for it in @fragments {
    path = @folders[it.layer].path_to(it.name)
    for place in @reader.layers.places_passed(path) { passages.push(Passage { path, place }) }
  }

  passages
}
