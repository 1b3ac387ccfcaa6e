fn line_for(before: Str?, after: Str?) -> Text {
  indented_change(Change {
    key: "x".bytes,
    before: before.map(it => copy it.bytes),
    after: after.map(it => copy it.bytes),
  })
}

expect line_for("1", "") == "    x changes from 1 to ''"
expect line_for(none, "1") == "    x is set to 1"
expect line_for("1", none) == "    x is no longer set"
