import ./samples { item }

fn refusal_of(lines: [Line]) -> (Reason, Text?)? {
  _ = Offer(lines) catch e { return (e.reason, e.line) }
  none
}

test "an offer keeps its lines in order" {
  offer = Offer([
    item("small", 100, group: "digger"),
    item("large", 200, group: "digger"),
    item("narrow", 10, group: "bucket", requires: "small"),
    item("wide", 20, group: "bucket", requires: "large"),
    item("care", 5, optional: true),
  ])

  expect offer.lines.keys() == ["small", "large", "narrow", "wide", "care"]
}

test "each line needs a key of its own, and orderly breaks" {
  expect refusal_of([item("a", 1), item("b", 1), item("a", 2)]) == (:repeated_line, "a")
  expect refusal_of([item("a", 1, 9, [(5, 2)])]) == (:disorderly_breaks, "a")
}

test "an accessory comes after its main item, so no line can require itself" {
  expect refusal_of([item("a", 1, requires: each("a", "b", "c")), item("b", 1, requires: "a")])
    == (:unknown_main_item, "a")
}

test "a line can't need its own alternative, even through another line" {
  (a, b) = (item("a", 1, group: "g"), item("b", 1, requires: "a"))
  expect refusal_of([a, b, item("c", 1, group: "g", requires: each("a", "b"))])
    == (:requires_rival, "c")
}

test "a group is optional or it isn't" {
  expect refusal_of([item("a", 1, group: "g"), item("b", 1, optional: true, group: "g")])
    == (:mixed_group, "b")
}

test "a refusal names its line" {
  told = Refusal { reason: :mixed_group, line: "b" }.to_error()
  expect told.status == 400 and told.client_code() == "mixed_group"
  expect told.public_message().contains("lines.b")
}
