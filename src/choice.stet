// Which settings a report is about.
import ./document { Key }
import ./survey { Survey, is_neglected, is_unmet }

// With no keys, it's about every setting.
pub data Choice { keys: List<Key> = [] }

// The setting is named `key`, or its name starts with `key` and a dot.
spec fn is_under(setting: Key, key: Key) -> Bool {
  setting == key
    or (setting.size > key.size and setting[..key.size] == key and setting[key.size] == '.')
}

pub spec fn is_chosen(choice: Choice, setting: Key) -> Bool {
  choice.keys.is_empty() or any key in choice.keys { is_under(setting, key) }
}

pub fn Choice.has(self, setting: Key) -> Bool {
  claim result == is_chosen(self, setting)

  @keys.is_empty() or @keys.any(key => {
    setting.strip_prefix(key) is some(rest) and (rest.is_empty() or rest[0] == '.')
  })
}

// The fragment gives a chosen setting a value that isn't final.
pub spec fn has_unmet_value(choice: Choice, survey: Survey, at: Size) -> Bool {
  any setting: Key { is_chosen(choice, setting) and is_unmet(survey, at, setting) }
}

pub fn Choice.is_unmet_in(self, survey: Survey, at: Size) -> Bool {
  require at < survey.fragments.size
  claim result == has_unmet_value(self, survey, at)
  claim if @keys.is_empty() { result == is_neglected(survey, at) }

  survey.unmet_keys(at).any(setting => @has(setting))
}
