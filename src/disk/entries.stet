// Reads one entry of a surveyed folder: what it is, where it leads and what it says.
import file_details
import io
import system
import unix
import ../document { Document }
import ../fragment { Fragment, Kind, LogStatus }
import ../loader { Rules }
import ./layers { Layers, Lookup }

const max_fix_bytes = 1_000_000  // A larger file is taken for a log, if its name is ignored.

// The layers say where a link leads. The rules and the fixes say which files aren't worth reading.
internal data EntryReader { layers: Layers, rules: Rules, fixes: List<Lookup> }

// Nothing that the loader might open is taken for a log, and a log is read just if it's a fix.
internal spec fn follows_log_rules(reader: EntryReader, it: Fragment) -> Bool {
  if it.log is some(status) {
    not loader.has_good_name(reader.rules, it.name)
      and (status is :given_as_fix) == any fix in reader.fixes { fix.names(it) }
  }
}

internal fn EntryReader.read_entry(self, layer: Size, folder: Path, name: Str) -> Fragment {
  claim result.layer == layer and result.name == system.raw_name_bytes(name)
  claim follows_log_rules(self, result)
  claim if result.log == :unread { read_to_nul never called }

  // Any other file has what was read from it, and an entry that couldn't be read says so.
  claim if result.kind is :file and result.log != :unread {
    last read_to_nul returned bytes and identical(result.document.value, document.parse(bytes))
  }

  // It only reads the path that it has found to be a file.
  claim before read_document(opened) { kind_at(opened) returned :file }

  claim if kind_at failed _ or read_document failed _ { result.kind is :unreadable(_) }

  // The loader follows a link wherever it leads, so the survey has to as well.
  // Path.any_links won't do, since it doesn't apply to a name that has `..` beside a backslash.
  path = system.any_path("{folder.display()}/{name}")

  var found = Fragment { layer, name: system.raw_name_bytes(name) }
  {
    found.kind = kind_at(path)
    found.log = @log_status(found, path)
    @layers.note_link_targets(path, edit found.leads_to) catch e {
      // The way from a broken link may end in a loop.
      if found.kind is not :broken_link or e.reason is not :invalid { fail e }
    }

    if found.log == :unread {
      _ = file_details.open_regular_file(path)  // This finds out whether it's unreadable.
    } else if found.kind is :file {
      found.document = Frozen.of(read_document(path))
    }
  } catch e {
    found.kind = :unreadable(reason_of(e))
  }

  found
}

// Returns none if the entry isn't taken for a log.
fn EntryReader.log_status(self, it: Fragment, path: Path) -> LogStatus? {
  if it.kind is not :file or @rules.accepts(it.name) { return none }
  if not looks_like_log(it.name, path) { return none }
  if @fixes.any(fix => fix.names(it)) { :given_as_fix } else { :unread }
}

fn looks_like_log(name: [u8], path: Path) -> Bool {
  name.ends_with(".log")
    or (file_details.metadata(path, follow: true) is some(file) and file.size > max_fix_bytes)
}

fn reason_of(e: io.Error) -> Text { "{e.reason}" }

fn kind_at(path: Path) -> Kind {
  own = file_details.metadata(path, follow: false) else fail io.error(path, :missing)
  if own.kind is not :link { return kind_of(own) }

  // A loop of links is reported as :invalid.
  target = file_details.metadata(path, follow: true) catch io.Error { reason: :invalid, .. } {
    none
  }

  if target is some(metadata) { kind_of(metadata) } else { :broken_link }
}

fn kind_of(metadata: unix.Metadata) -> Kind {
  match metadata.kind {
    :file => :file
    :folder => :folder
    // These are Linux's numbers for /dev/null, however the link to it is spelled.
    :char_device if metadata.major == 1 and metadata.minor == 3 => :null_link
    else => :special
  }
}

fn read_document(path: Path) -> Document {
  document.parse(read_to_nul(file_details.open_regular_file(path)))
}

// Stops at a NUL byte, so that a firmware image or a core dump in the folder isn't read whole.
fn read_to_nul(take file: io.File) -> List<u8> {
  // If the file doesn't change meanwhile, it's read to its end or past a NUL.
  claim never uses files except [files.read]
  claim every contents: List<u8> {
    if succeeds and io.holds(old file.name, contents) {
      result.is_prefix_of(contents) and (result == contents or result.has(0))
    }
  }

  var reader = file.into_reader(), bytes = List<u8>()
  while reader.fill(1) > 0 {
    invariant reader.name == old file.name and reader.end == system.no_limit
    invariant every contents: List<u8> {
      if io.holds(old file.name, contents) {
        reader.position() <= contents.size and bytes == contents[..reader.position()]
      }
    }

    bytes.extend(reader.buffered())
    if reader.buffered().has(0) { break }
    reader.skip(reader.buffered().size)
  }

  bytes
}
