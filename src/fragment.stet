// What the survey knows about the configuration folders and their entries.
import ./document { Document }

// Names are bytes, since that's what the loader compares. They needn't be UTF-8.
pub type Name = List<u8>

pub fn leading_digits(name: [u8]) -> [u8] {
  name[..name.find_where(byte => not byte.is_digit()) else name.size]
}

// What an entry turns out to be, once its links are followed.
pub type Kind =
  | file
  | null_link  // It leads to /dev/null.
  | broken_link
  | folder
  | special  // It's a pipe, a socket or a device.
  | unreadable(why: Text)

// A file with an ignored name may be taken for a log or other data. Its text is then left on the
// disk, unless --fix names it.
pub type LogStatus = unread | given_as_fix

// A name in one of the surveyed folders, which needn't exist.
pub data Place { layer: Size, name: Name }

// Following `path`, which is a link or a surveyed folder, uses `place` as a folder on the way.
pub data Passage { path: List<u8>, place: Place }

pub data Fragment {
  layer: Size,  // The position of its folder. A higher layer has priority.
  name: Name,
  kind: Kind = :file,
  document: Frozen<Document> = Frozen.of(Document {}),
  leads_to: List<Place> = [],  // If it's a link, it depends on what has these names.
  log: LogStatus? = none,
}
  where log is none or kind is :file | :unreadable(_),
    document.settings.is_empty() or (kind is :file and log != :unread)

pub spec fn links_to(link: Fragment, it: Fragment) -> Bool {
  any place in link.leads_to { place.layer == it.layer and place.name == it.name }
}

// Renaming `it` to `name` neither breaks a link nor brings one to life.
pub spec fn is_clear_of_links(fragments: [Fragment], it: Fragment, name: Name) -> Bool {
  every link in fragments {
    not links_to(link, it) and every place in link.leads_to { place.name != name }
  }
}

// Finds a link that renaming `it` would break.
pub fn find_link_to(fragments: [Fragment], it: Fragment) -> Size? {
  claim match result {
    some(link) => link < fragments.size and links_to(fragments[link], it)
    none => every link in fragments { not links_to(link, it) }
  }

  place = Place { layer: it.layer, name: it.name }
  fragments.find_where(other => other.leads_to.has(place))
}

pub spec fn has_every_name(taken: Set<Name>, fragments: [Fragment]) -> Bool {
  every it in fragments {
    taken.has(it.name) and every place in it.leads_to { taken.has(place.name) }
  }
}

// Returns every name that's in use, and every one that a link points to.
pub fn names_in_use(fragments: [Fragment]) -> Set<Name> {
  claim has_every_name(result, fragments)

  var taken = Set<Name>()
  for it in fragments {
    taken.add(it.name)
    for place in it.leads_to { taken.add(place.name) }
  }

  taken
}

// Only a folder that's present has fragments.
pub type Presence = present | missing | same_as(layer: Size)

pub data Folder { path: List<u8>, presence: Presence = :present }

pub fn Folder.path_to(self, name: [u8]) -> List<u8> {
  if @path.ends_with("/") { concat([@path, name]) } else { concat([@path, "/", name]) }
}

// The first folder has the defaults. One that's given again further on doesn't count here.
pub spec fn is_first_folder(folders: [Folder], layer: Size) -> Bool {
  layer < folders.size
    and folders[layer].presence is not :same_as(_)
    and every lower in folders[..layer] { lower.presence is :same_as(_) }
}

pub fn first_layer(folders: [Folder]) -> Size {
  claim every layer, _ in folders { is_first_folder(folders, layer) == (layer == result) }

  folders.find_where(folder => folder.presence is not :same_as(_)) else folders.size
}

// Two or more different folders are given, present or missing.
pub spec fn are_several(folders: [Folder]) -> Bool {
  any layer, folder in folders {
    folder.presence is not :same_as(_) and not is_first_folder(folders, layer)
  }
}

pub fn is_first_of_several(folders: [Folder], layer: Size) -> Bool {
  claim result == (is_first_folder(folders, layer) and are_several(folders))

  layer == first_layer(folders)
    and folders.find_last_where(folder => folder.presence is not :same_as(_)) is some(last)
    and last > layer
}

// Every layer that's mentioned is one of the folders.
pub spec fn fit_together(folders: [Folder], fragments: [Fragment]) -> Bool {
  (every it in fragments { it.layer < folders.size }) and every folder in folders {
    if folder.presence is :same_as(layer) { layer < folders.size }
  }
}
