// Reads the configuration folders from the disk. No other module touches files.
import file_details
import io
import system
import unix
import ./document { Document }
import ./fragment { Folder, Fragment, Kind, Presence }

pub data Scan { folders: List<Folder>, fragments: List<Fragment> }

// Reads the folders, which are given with the lowest priority first. It fails if one can't be
// listed, since any name in it could hide another. An entry that can't be read is kept, as such.
pub fn read_folders(paths: [Path]) -> Scan {
  stats = paths.map(path => io.stat(path))
  var scan = Scan { folders: [], fragments: [] }
  for layer, path in paths {
    presence = presence_of(stats, layer)
    scan.folders.push(Folder { path: system.raw_name_bytes(path.display()), presence })
    if presence is not :present { continue }

    for name in io.list_names(path) { scan.fragments.push(read_entry(layer, path, name)) }
  }

  scan
}

// A folder that's given twice, perhaps through a link, counts only at its highest priority.
fn presence_of(stats: [system.Stat?], layer: Size) -> Presence {
  stat = stats[layer] else return :missing
  for higher in reverse layer + 1..stats.size {
    if stats[higher] is some(other) and other.is_same_file(stat) { return :same_as(higher) }
  }

  :present
}

fn read_entry(layer: Size, folder: Path, name: Str) -> Fragment {
  // The loader follows a link wherever it leads, so the survey has to as well.
  inside: Path = "{folder}/{name}"
  path = inside.any_links()

  var found = Fragment { layer, name: system.raw_name_bytes(name) }
  {
    found.kind = kind_at(path)
    if found.kind is :file { found.document = Frozen.of(read_document(path)) }
  } catch e {
    found.kind = :unreadable(reason_of(e))
  }

  found
}

fn reason_of(e: io.Error) -> Text { "{e.reason}" }

fn kind_at(path: Path) -> Kind {
  own = file_details.metadata(path, follow: false) else fail io.error(path, :missing)
  if own.kind is not :link { return kind_of(own) }

  // A loop of links is reported as :invalid.
  target = file_details.metadata(path, follow: true) catch io.Error { reason: :invalid, .. } {
    none
  }

  if target is some(metadata) { kind_of(metadata) } else { :broken_link }
}

fn kind_of(metadata: unix.Metadata) -> Kind {
  match metadata.kind {
    :file => :file
    :folder => :folder
    // These are Linux's numbers for /dev/null, however the link to it is spelled.
    :char_device if metadata.major == 1 and metadata.minor == 3 => :null_link
    else => :special
  }
}

// Stops at a NUL byte, so that a firmware image or a core dump in the folder isn't read whole.
fn read_document(path: Path) -> Document {
  var reader = file_details.open_regular_file(path).into_reader(), contents = List<u8>()
  while reader.next() is some(chunk) {
    contents.extend(chunk)
    if chunk.has(0) { break }
  }

  document.parse(contents)
}
