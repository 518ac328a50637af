// What one revision of a quote offers: lines that make sense together.
import ./line { Line }
import ./refusal { Reason, Refusal }

pub const max_lines = 500
pub type Lines = List<Line> where 1 <= it.size <= max_lines

// The lines are by key, in the order that they were listed. So a main item comes before its
// accessories.
pub type Offer { pub readonly lines: Map<Text, Line>, pub readonly expires_at: Moment? }
  claim every key, line in @lines { line.key == key and line.has_orderly_breaks() }

pub fn Offer.new(lines: [Line], expires_at: Moment? = none) -> Offer {
  claim if succeeds {
    every line in lines { result.lines.get(line.key) == some(line) }
  }

  var listed = Map<Text, Line>()
  for line in lines {
    if fault_of(line, listed) is some(reason) { fail Refusal { reason, line: line.key } }
    listed[line.key] = line
  }

  Offer { lines: listed, expires_at }
}

pub fn Offer.has_expired(self, now: Moment) -> Bool { @expires_at is some(end) and now >= end }

// Why `line` can't be listed after the `earlier` ones.
fn fault_of(line: Line, earlier: Map<Text, Line>) -> Reason? {
  if earlier.has(line.key) { return :repeated_line }
  if not line.has_orderly_breaks() { return :disorderly_breaks }
  if line.requires is some(main) and not earlier.has(main) { return :unknown_main_item }
  if line.group is none { return none }
  if needs_own_group(line, earlier) { return :requires_rival }
  if earlier.any((_, other) => other.group == line.group and other.optional != line.optional) {
    return :mixed_group
  }

  none
}

// Whether the line's main item is in its group, or that one's main item is, and so on.
fn needs_own_group(line: Line, earlier: Map<Text, Line>) -> Bool {
  var needed = copy line.requires
  while needed is some(key) {
    main = earlier[key]
    if main.group == line.group { return true }
    needed = main.requires
  }

  false
}
