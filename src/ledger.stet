// What a quote remembers of each line across its revisions: its group, and how much is ordered.
// A line stays here when a revision drops it, so an ordered alternative goes on excluding the rest.
import ./line { Quantity }
import ./refusal { Refusal }

pub data Entry { group: Text? = none, ordered: Size = 0 }

pub type Ledger {
  pub readonly entries: Map<Text, Entry> = Map(),
  chosen: Map<Text, Text> = Map(),  // The ordered line of each group that has one.
}
  claim every key, entry in @entries {
    if entry.ordered > 0 and entry.group is some(group) { @chosen.get(group) == some(key) }
  }
  claim every group, key in @chosen {
    @entries.get(key) is some(entry) and entry.ordered > 0 and entry.group == some(group)
  }
  claim every method { @keeps_lines_of(old self) }
  claim every method except [cancel] { @follows(old self) }

pub fn Ledger.new() -> Ledger { Ledger {} }

pub fn Ledger.ordered(self, key: Str) -> Size { @entries.get(key)?.ordered else 0 }

pub fn Ledger.group(self, key: Str) -> Text? { (try @entries.get(key)).group }

// Nothing that was ordered is forgotten, and no line has left its group.
pub spec fn Ledger.follows(self, earlier: Ledger) -> Bool {
  every key, was in earlier.entries {
    @entries.get(key) is some(now)
      and now.ordered >= was.ordered
      and (was.group is none or now.group == was.group)
  }
}

// No line is forgotten, or has left its group.
pub spec fn Ledger.keeps_lines_of(self, earlier: Ledger) -> Bool {
  every key, was in earlier.entries {
    @entries.get(key) is some(now) and (was.group is none or now.group == was.group)
  }
}

pub spec fn Ledger.are_alternatives(self, a: Text, b: Text) -> Bool {
  a != b and @group(a) is not none and @group(a) == @group(b)
}

pub proof fn one_alternative_at_most(ledger: Ledger, a: Text, b: Text) {
  require ledger.are_alternatives(a, b)

  claim ledger.ordered(a) == 0 or ledger.ordered(b) == 0
}

// Whether another line of this one's group has been ordered.
pub fn Ledger.is_excluded(self, key: Str) -> Bool {
  claim result == any other, entry in @entries {
    other != key and entry.ordered > 0 and entry.group is not none and entry.group == @group(key)
  }

  @group(key) is some(group) and @chosen.get(group) is some(choice) and choice != key
}

// The line would keep any group that it has, and wouldn't be the second of one to be ordered.
pub spec fn Ledger.may_list(self, key: Text, group: Text?) -> Bool {
  (@group(key) is none or @group(key) == group)
    and if @ordered(key) > 0 and group is not none {
      every other: Text {
        other == key or @ordered(other) == 0 or @group(other) != group
      }
    }
}

// Notes that a revision lists this line. A line may join a group, but can never leave it.
pub fn Ledger.list(edit self, key: Text, group: Text?) {
  claim succeeds == (old self).may_list(key, group)
  claim if succeeds { @entries.has(key) and @group(key) == group }
  claim if succeeds {
    @entries.size == old @entries.size + if (old @entries).has(key) { 0 } else { 1 }
  }

  claim every other: Text {
    other == key or @entries.has(other) == (old @entries).has(other)
  }

  claim every other: Text { @ordered(other) == (old self).ordered(other) }
  claim every other: Text { other == key or @group(other) == (old self).group(other) }

  if @group(key) is not none and @group(key) != group {
    fail Refusal { reason: :left_group, line: key }
  }

  ordered = @ordered(key)
  if ordered > 0 and group is some(joined) {
    if @chosen.get(joined) is some(choice) and choice != key {
      fail Refusal { reason: :both_ordered, line: key }
    }

    @chosen[joined] = key
  }

  @entries[key] = Entry { group, ordered }
}

pub fn Ledger.order(edit self, key: Text, quantity: Quantity) {
  claim fails == (old self).is_excluded(key)
  claim if fails refusal { refusal == Refusal { reason: :excluded, line: key } }
  claim if succeeds { @ordered(key) == (old self).ordered(key) + quantity }
  claim every other: Text { other == key or @ordered(other) == (old self).ordered(other) }
  claim every other: Text { @group(other) == (old self).group(other) }

  if @is_excluded(key) { fail Refusal { reason: :excluded, line: key } }
  entry = Entry { group: @group(key), ordered: @ordered(key) + quantity }
  if entry.group is some(group) { @chosen[group] = key }
  @entries[key] = entry
}

// When none of the line stays, its group is open again.
pub fn Ledger.cancel(edit self, key: Text, quantity: Quantity) {
  require quantity <= @ordered(key)
  claim @ordered(key) == (old self).ordered(key) - quantity
  claim every other: Text { other == key or @ordered(other) == (old self).ordered(other) }
  claim every other: Text { @group(other) == (old self).group(other) }

  entry = Entry { group: @group(key), ordered: Size(@ordered(key) - quantity) }
  if entry.ordered == 0 and entry.group is some(group) { _ = @chosen.swap_remove(group) }
  @entries[key] = entry
}
