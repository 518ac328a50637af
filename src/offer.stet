// What one revision of a quote offers: lines that make sense together.
import ./line { Line }
import ./refusal { Reason, Refusal }

pub const max_lines = 500
pub type Lines = List<Line> where 1 <= it.size <= max_lines

// The lines are by key, in the order that they were listed. So a main item comes before its
// accessories.
pub type Offer { pub readonly lines: Map<Text, Line>, pub readonly expires_at: Moment? }
  claim every key, line in @lines { line.key == key and line.has_orderly_breaks() }
  claim are_sound(@lines.values())

pub fn Offer.new(lines: [Line], expires_at: Moment? = none) -> Offer {
  // Just the sound ones are accepted, and they're offered as they were written.
  claim succeeds == are_sound(lines)
  claim if succeeds {
    result.lines.values() == lines and result.expires_at == expires_at
  }

  claim if succeeds {
    every line in lines { result.lines.get(line.key) == some(line) }
  }

  var listed = Map<Text, Line>()
  for at, line in lines {
    invariant listed.values() == lines[..at] and are_sound(lines[..at])

    if fault_of(line, listed) is some(reason) { fail Refusal { reason, line: line.key } }
    listed[line.key] = line
  }

  Offer { lines: listed, expires_at }
}

pub fn Offer.has_expired(self, now: Moment) -> Bool { @expires_at is some(end) and now >= end }

// The lines that an offer may have, as NOTES.md gives them.
pub spec fn are_sound(lines: [Line]) -> Bool {
  every at, line in lines { may_follow(line, lines[..at]) }
}

pub spec fn may_follow(line: Line, earlier: [Line]) -> Bool {
  line.has_orderly_breaks()
    and earlier.all(other => other.key != line.key)
    and (if line.requires is some(main) { earlier.any(other => other.key == main) })
    and (if line.group is some(group) {
      not leads_to(group, line.requires, earlier)
        and earlier.all(other => other.group != line.group or other.optional == line.optional)
    })
}

// Whether the line with the key `needed` is in the group, or its main item is, and so on.
pub spec fn leads_to(group: Text, needed: Text?, lines: [Line]) -> Bool {
  claim if needed is none { not result }

  last = lines.last() else return false
  above = lines[..lines.size - 1]
  if needed != some(last.key) { return leads_to(group, needed, above) }
  last.group == some(group) or leads_to(group, last.requires, above)
}

// Keys are unique and a main item comes first, so a line can be looked up in the whole list.
proof fn leads_by_way_of(group: Text, lines: [Line], at: Int) {
  require are_sound(lines) and 0 <= at < lines.size

  claim leads_to(group, some(lines[at].key), lines)
    == (lines[at].group == some(group) or leads_to(group, lines[at].requires, lines))
}

// Why `line` can't be listed after the `earlier` ones.
fn fault_of(line: Line, earlier: Map<Text, Line>) -> Reason? {
  proved require every key, each in earlier { each.key == key }
  proved require are_sound(earlier.values())
  claim (result is none) == may_follow(line, earlier.values())

  if earlier.has(line.key) { return :repeated_line }
  if not line.has_orderly_breaks() { return :disorderly_breaks }
  if line.requires is some(main) and not earlier.has(main) { return :unknown_main_item }
  if line.group is none { return none }
  if needs_own_group(line, earlier) { return :requires_rival }
  if earlier.any((_, other) => other.group == line.group and other.optional != line.optional) {
    return :mixed_group
  }

  none
}

// Whether the line's main item is in its group, or that one's main item is, and so on.
fn needs_own_group(line: Line, earlier: Map<Text, Line>) -> Bool {
  proved require every key, each in earlier { each.key == key }
  proved require are_sound(earlier.values())
  claim if line.group is some(group) { result == leads_to(group, line.requires, earlier.values()) }

  var needed = copy line.requires
  while needed is some(key) {
    invariant if line.group is some(group) {
      leads_to(group, needed, earlier.values()) == leads_to(group, line.requires, earlier.values())
    }

    main = earlier[key]
    proof if line.group is some(group) and earlier.values().find(main) is some(at) {
      leads_by_way_of(group, earlier.values(), at)
    }

    if main.group == line.group { return true }
    needed = main.requires
  }

  false
}
