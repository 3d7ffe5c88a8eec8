// Which series, boxes and folders are in which.
import ./refusal { Refusal }

pub type Level = collection | series | box | folder

table can_hold(outer: Level, inner: Level) -> Bool {
  :collection or :series | _       => true
  :box                   | :folder => true
  _                      | _       => false
}

// The collection itself, or a series, a box or a folder in it.
type Part { level: Level, parent: Text? = none, children: List<Text> = [] }

// For each part, its own id and those of all the parts around it.
type Ancestry = SpecMap<Text, SpecSet<Text>>

pub type Tree { parts: Map<Text, Part>, ancestry: ProofOnly<Ancestry> }
  claim every id: Text { @parts.has(id) == is_within(@ancestry, id, id) }
  claim every id: Text {
    every outer: Text {
      if is_within(@ancestry, id, outer) { @parts.has(id) and @parts.has(outer) }
    }
  }
  claim every _, part in @parts {
    every child in part.children { @parts.has(child) }
  }
  claim every outer, part in @parts { leads_to_contents(@ancestry, outer, part.children) }
  claim every id, part in @parts { leads_outward(@ancestry, id, part.parent) }

// The ancestry follows from the parts, and code can't compare it.
pub Tree is Equal {
  fn equals(self, other: Tree) -> Bool { @parts == other.parts }
}

spec fn is_within(ancestry: Ancestry, id: Text, outer: Text) -> Bool {
  ancestry.get(id) is some(around) and around.has(outer)
}

// Whatever is below a part is under exactly one of its children, and nothing else is under any.
spec fn leads_to_contents(ancestry: Ancestry, outer: Text, children: [Text]) -> Bool {
  every id: Text {
    children.count(child => is_within(ancestry, id, child))
      == if id != outer and is_within(ancestry, id, outer) { 1 } else { 0 }
  }
}

// A part is in itself and in whatever its parent is in, and in nothing else.
spec fn leads_outward(ancestry: Ancestry, id: Text, parent: Text?) -> Bool {
  if parent is some(parent_id) {
    is_within(ancestry, parent_id, parent_id) and every outer: Text {
      is_within(ancestry, id, outer) == (outer == id or is_within(ancestry, parent_id, outer))
    }
  } else {
    every outer: Text { is_within(ancestry, id, outer) == (outer == id) }
  }
}

// Whether `id` is the part `outer`, or is in it at any depth. `extends` defines this.
pub spec fn Tree.holds(self, outer: Text, id: Text) -> Bool { is_within(@ancestry, id, outer) }

pub fn Tree.has(self, id: Str) -> Bool { @parts.has(id) }

pub fn Tree.new(root: Text) -> Tree {
  claim every id: Text { result.has(id) == (id == root) }

  Tree {
    parts: Map.of_pairs([(root, Part { level: :collection })]),
    ancestry: proof_only(
      SpecMap<Text, SpecSet<Text>>().with_entry(root, SpecSet<Text>().with_key(root)),
    ),
  }
}

// Whether this is `before` with one more part. That part is in itself and in whatever its parent is
// in, and no other part has moved.
pub spec fn Tree.extends(self, before: Tree, added: Text, parent: Text) -> Bool {
  not before.has(added) and every id: Text {
    @has(id) == (id == added or before.has(id)) and every outer: Text {
      @holds(outer, id)
        == if id == added {
          outer == added or before.holds(outer, parent)
        } else {
          before.holds(outer, id)
        }
    }
  }
}

// Fails if `add` would.
pub fn Tree.check_fit(self, id: Str, parent_id: Str, level: Level) {
  if @parts.has(id) { fail Refusal.duplicate_id(id) }
  parent = @parts.get(parent_id) else fail Refusal.unknown_part(parent_id)
  if not can_hold(parent.level, level) { fail Refusal.misplaced(id, parent_id) }
}

pub fn Tree.add(edit self, id: Text, parent_id: Text, level: Level) {
  claim if succeeds { @extends(old self, id, parent_id) } else { identical(self, old self) }

  @check_fit(id, parent_id, level)
  @parts[parent_id].children.push(id)
  @parts[id] = Part { level, parent: parent_id }
  @ancestry = proof_only(@ancestry.with_entry(id, @ancestry[parent_id].with_key(id)))
  prove every outer, part in old @parts {
    leads_to_contents(
      @ancestry,
      outer,
      if outer == parent_id { part.children + [id] } else { part.children },
    )
  } by {
    adding_keeps_contents(old @ancestry, @ancestry, id, parent_id, outer, part.children)
  }
}

proof fn adding_keeps_contents(
  before: Ancestry,
  after: Ancestry,
  added: Text,
  parent: Text,
  outer: Text,
  children: [Text],
) {
  require leads_to_contents(before, outer, children),
    outer != added,
    is_within(before, parent, parent)
  require every child in children { child != added }
  require every id: Text { not is_within(before, id, added) }
  require every id: Text {
    every around: Text {
      is_within(after, id, around)
        == if id == added {
          around == added or is_within(before, parent, around)
        } else {
          is_within(before, id, around)
        }
    }
  }

  claim leads_to_contents(after, outer, if outer == parent { children + [added] } else { children })

  prove every id: Text {
    children.count(child => is_within(after, id, child))
      == children.count(child => is_within(before, if id == added { parent } else { id }, child))
  }
}

// Returns the ids at or below a part, in shelf order: each series and box is a run of its own.
pub fn Tree.contents(self, part_id: Str) -> List<Str> {
  claim succeeds == @has(part_id)
  claim if fails { fails :unknown_part(part_id) }
  claim if succeeds {
    every id: Text {
      result.count(each => each == id) == if @holds(part_id, id) { 1 } else { 0 }
    }
  }

  if not @parts.has(part_id) { fail Refusal.unknown_part(part_id) }

  var found = List<Str>(), pending: List<Str> = [part_id]
  while pending.pop() is some(id) {
    invariant every other: Text {
      found.count(each => each == other) + pending.count(each => is_within(@ancestry, other, each))
        == if @holds(part_id, other) { 1 } else { 0 }
    }

    found.push(id)
    part = @parts.get(id) else panic("every child is a part")
    spec before = pending
    for at, child in reverse part.children {
      invariant every other: Text {
        pending.count(each => is_within(@ancestry, other, each))
          == before.count(each => is_within(@ancestry, other, each))
            + part.children[at..].count(each => is_within(@ancestry, other, each))
      }

      pending.push(child)
    }
  }

  found
}

pub fn Tree.is_in(self, part_id: Str, outer: Str) -> Bool {
  require @has(part_id)

  claim result == @holds(outer, part_id)

  var id: Str = part_id
  while id != outer {
    invariant @has(id) and @holds(outer, id) == @holds(outer, part_id)

    id = @parts[id].parent else return false
  }

  true
}

// Returns the ids of a part and of all the parts that it's in.
pub fn Tree.around(self, part_id: Str) -> Set<Text> {
  require @has(part_id)

  claim every outer: Text { result.has(outer) == @holds(outer, part_id) }

  var found = Set<Text>(), id: Str = part_id
  loop {
    invariant every outer: Text {
      @holds(outer, part_id) == (found.has(outer) or @holds(outer, id))
    }

    found.add(id)
    id = @parts[id].parent else return found
  }
}
