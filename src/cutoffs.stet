// A part's cutoff is the date of the latest work or grant on it, or on any part that it's in. A new
// folder that was received after its parent's cutoff has missed nothing.
import time { Date }
import ./tree { Tree }

type Cutoff = nothing_recorded | on(Date)

// By part. Folders are left out, since nothing is added to one and they're most of the tree.
pub type Cutoffs { by_part: Map<Text, Cutoff> }

pub fn Cutoffs.new(root: Text) -> Cutoffs {
  Cutoffs { by_part: Map.of_pairs([(root, Cutoff.nothing_recorded)]) }
}

// Whether a date is known to be after all the work and grants on a part and around it.
pub fn Cutoffs.is_clear(self, part_id: Str, date: Date) -> Bool {
  cutoff = @by_part.get(part_id) else return false
  match cutoff {
    :nothing_recorded => true
    :on(latest) => latest < date
  }
}

pub spec fn Cutoffs.are_for(self, tree: Tree) -> Bool {
  every id, _ in @by_part { tree.has(id) }
}

// Whether the cutoffs take account of work or a grant of this date on a part.
pub spec fn Cutoffs.allow_for(self, tree: Tree, part_id: Text, date: Date) -> Bool {
  tree.has(part_id) and every id, cutoff in @by_part {
    if tree.holds(part_id, id) { cutoff is :on(latest) and date <= latest }
  }
}

// Notes work or a grant on a part.
pub fn Cutoffs.raise(edit self, tree: Tree, part_id: Str, date: Date) {
  claim @allow_for(tree, part_id, date)

  // No cutoff moves back.
  claim every id, cutoff in @by_part {
    (old @by_part).get(id) is some(before)
      and if before is :on(was) { cutoff is :on(latest) and was <= latest }
  }

  ids = tree.contents(part_id) catch _ { panic("work and grants are on parts of the tree") }
  for at, id in ids {
    invariant every other, cutoff in @by_part {
      if ids[..at].count(done => done == other) > 0 { cutoff is :on(latest) and date <= latest }
    }

    if @is_clear(id, date) { @by_part[id] = :on(date) }
  }
}

// Gives a new series or box its parent's cutoff.
pub fn Cutoffs.inherit(edit self, part_id: Str, parent_id: Str) {
  if @by_part.get(parent_id) is some(cutoff) { @by_part[part_id] = cutoff }
}
