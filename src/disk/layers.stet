// Finds where a path goes among the surveyed folders, so that no rename changes where it leads.
//
// There are three ways to follow one, and none can stand in for another:
// - `note_link_targets` finds the entries that a link points to, which the rename of a file could
//   break. Every survey needs that for every entry, so it leaves the folders on the way to Linux.
// - `places_passed` finds those folders, by going a name at a time. That takes several calls for
//   each name, so it's only done when a plan retires a folder.
// - `places_above` finds the folders that a relative path starts inside. The path doesn't name
//   them, so following it would never come upon them.
import file_details
import io
import system
import ../fragment { Fragment, Name, Place }

const max_link_hops = 40     // Linux gives up after this many.
const max_path_bytes = 4093  // Linux allows 4,095, and a folder may need "/." added.

// Tells the surveyed folders from others, however they're spelled. A missing one has no stat.
internal data Layers { stats: List<system.Stat?> }

internal fn Layers.new(paths: [Path]) -> Layers {
  claim if succeeds { result.stats.size == paths.size }

  var stats = List<system.Stat?>()
  for path in paths {
    invariant every done, seen in stats {
      any io.stat(asked) returned stat { asked == paths[done] and identical(stat, seen) }
    }

    stats.push(io.stat(path))
  }

  Layers { stats }
}

// Returns the highest layer that's this folder.
internal fn Layers.find(self, folder: system.Stat) -> Size? {
  @stats.find_last_where(stat => stat is some(it) and it.is_same_file(folder))
}

// Returns none if the path's last name isn't in a surveyed folder.
internal fn Layers.place_of(self, path: [u8]) -> Place? {
  folder = folder_part(path)
  stat = try io.stat(as_path(concat([folder, "."])))
  Place { layer: try @find(stat), name: path[folder.size..] }
}

// What a PATH on the command line points to. Its last name isn't followed, even if it's a link.
internal type Target =
  | entry(Place)
  // The path ends in a slash, as it does once a shell has completed a folder's name.
  | folder(Place)
  | elsewhere
  | out_of_reach(io.Error)  // This is reported later, since trouble with the folders comes first.

internal data Lookup { typed: List<u8>, target: Target }

internal fn Layers.look_up(self, path: Path) -> Lookup {
  typed = system.raw_name_bytes(path.display())
  bare = typed.strip_suffix("/")
  found = @place_of(bare else typed) catch e {
    return Lookup { typed, target: :out_of_reach(io.error(path, e.reason)) }
  }

  place = found else return Lookup { typed, target: :elsewhere }
  Lookup { target: if bare is none { :entry(place) } else { :folder(place) }, typed }
}

internal fn Lookup.names(self, it: Fragment) -> Bool {
  match @target {
    :entry(place) => place.layer == it.layer and place.name == it.name
    :folder(place) => place.layer == it.layer and place.name == it.name and it.kind is :folder
    :elsewhere | :out_of_reach(_) => false
  }
}

// Follows a chain of links one at a time, and notes each name in a surveyed folder on the way.
// Renaming a fragment from or to such a name would change where the link leads.
internal fn Layers.note_link_targets(self, start: Path, edit places: List<Place>) {
  var path = system.raw_name_bytes(start.display())
  for _ in 0..max_link_hops {
    link = as_path(path)
    if file_details.metadata(link, follow: false)?.kind != :link { return }

    path = join_path(file_details.link_target(link), from: folder_part(path)) else return
    if @place_of(path) is some(place) { places.push_unique(place) }
  }
}

// Follows a path a name at a time, as Linux does, and notes each name in a surveyed folder that's
// used as a folder, even if it's missing.
internal fn Layers.places_passed(self, start: [u8]) -> List<Place> {
  var places = List<Place>(), folder: List<u8> = [], ahead = List<Name>(), hops = 0
  turn_to(start, edit folder, edit ahead)
  while ahead.pop() is some(name) {
    path = join_path(name, from: folder) else break
    own = {
      if not ahead.is_empty() and @place_of(path) is some(place) { places.push(place) }
      file_details.metadata(as_path(path), follow: false)
    } catch io.Error { reason: :denied | :invalid, .. } {
      none  // The way can go no further.
    }

    if own?.kind == :folder {
      folder = concat([path, "/"])
    } else if own?.kind == :link and hops < max_link_hops {
      hops += 1
      turn_to(file_details.link_target(as_path(path)), edit folder, edit ahead)
    } else {
      break
    }
  }

  places
}

// Puts a path's names on the stack of those that are still to be followed from `folder`.
fn turn_to(path: [u8], edit folder: List<u8>, edit ahead: List<Name>) {
  if path.starts_with("/") { folder = ['/'] }
  for name in reverse path.split('/').list() {
    ahead.push(if name.is_empty() { ['.'] } else { name })
  }
}

// Notes each name in a surveyed folder on the way from the root to where `typed` starts.
internal fn Layers.places_above(self, typed: [u8]) -> List<Place> {
  start = starting_folder(typed)
  real = system.raw_name_bytes(io.real_path(as_path(start)))
  var places = List<Place>(), down = real[..], up = copy start
  while down.cut_last('/') is (parent, some(name)) {
    up.extend("../")

    // A folder that's denied may block the way down from the root, or the way up from the start.
    for path in [copy down, concat([up, name])] {
      place = @place_of(path) catch io.Error { reason: :denied | :invalid, .. } { none }
      if place is some(it) { places.push_unique(it) }
    }

    down = parent
  }

  places
}

// Returns where a path has got to by its first name that isn't . or .., with a slash at the end.
fn starting_folder(path: [u8]) -> List<u8> {
  var folder: List<u8> = if path.starts_with("/") { ['/'] } else { ['.', '/'] }
  for name in path.split('/') {
    if name == "..".bytes {
      folder.extend("../")
    } else if not name.is_empty() and name != ".".bytes {
      break
    }
  }

  folder
}

// Returns a path to a link's target. The targets in a chain can add up to more than a path may
// hold, and then the part so far is replaced with its real path. Returns none if that part is
// missing.
fn join_path(target: [u8], from: [u8]) -> List<u8>? {
  claim if succeeds and result is some(path) { path.size <= max_path_bytes }

  var path: List<u8> = if target.starts_with("/") { [] } else { from }
  for index, name in target.split('/').list() {
    if index > 0 { path.push('/') }
    if path.size + name.size > max_path_bytes {
      folder = as_path(path)
      if io.stat(folder) is none { return none }

      // This mustn't fail with :invalid, which would pass for a loop.
      real = io.real_path(folder) catch io.Error { reason: :invalid, .. } {
        fail io.error(folder, :too_large)
      }

      path = concat([system.raw_name_bytes(real), "/"])
      if path.size + name.size > max_path_bytes { fail io.error(folder, :too_large) }
    }

    path.extend(name)
  }

  path
}

// Returns a path up to and including its last slash.
fn folder_part(path: [u8]) -> [u8] {
  if path.find_last('/') is some(slash) { path[..slash + 1] } else { path[..0] }
}

fn as_path(bytes: [u8]) -> Path { system.any_path(system.decode_file_name(bytes)) }
