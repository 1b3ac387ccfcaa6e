// Which settings a report is about.
import ./document { Key }

// With no keys, it's about every setting.
pub data Choice { keys: List<Key> = [] }

// The setting is named `key`, or its name starts with `key` and a dot.
spec fn is_under(setting: Key, key: Key) -> Bool {
  setting == key
    or (setting.size > key.size and setting[..key.size] == key and setting[key.size] == '.')
}

pub spec fn is_chosen(choice: Choice, setting: Key) -> Bool {
  choice.keys.is_empty() or any key in choice.keys { is_under(setting, key) }
}

pub fn Choice.has(self, setting: Key) -> Bool {
  claim result == is_chosen(self, setting)

  @keys.is_empty() or @keys.any(key => {
    setting.strip_prefix(key) is some(rest) and (rest.is_empty() or rest[0] == '.')
  })
}
