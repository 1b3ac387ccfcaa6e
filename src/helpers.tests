// Short ways to write fragments in tests.
import ./document
import ./fragment { Fragment, Kind, Place }
import ./loader { Rules }
import ./survey { Survey }

pub fn conf() -> Rules { Rules { endings: [copy ".conf".bytes] } }

pub fn entry(layer: Size, name: [u8], take kind: Kind = :file) -> Fragment {
  Fragment { layer, name: copy name, kind }
}

pub fn file(layer: Size, name: [u8], text: [u8]) -> Fragment {
  Fragment { ..entry(layer, name), document: Frozen.of(document.parse(text)) }
}

pub fn linked(take link: Fragment, layer: Size, name: Str) -> Fragment {
  Fragment { ..link, leads_to: [Place { layer, name: name.bytes }] }
}

pub fn survey_of(take fragments: List<Fragment>) -> Survey { Survey(conf(), fragments) }
