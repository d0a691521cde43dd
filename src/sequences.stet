// Turns the sectors that change, once they're in order, into a plan's steps.
import ./plans { Count, Header, Piece, Plan, Step }
import ./stashing

// A sector that differs between the images.
pub data Change { sector: Count, pieces: List<Piece> }

// The changes in the order that they're made, and what `turns_of` gives for them.
pub data Sequence { changes: List<Change>, turns: List<Size?> }

// Each sector's position among the changes, if it has one.
pub fn turns_of(changes: [Change], sector_count: Size) -> List<Size?> {
  var turns = List<Size?>()
  turns.grow_to(sector_count, none)
  for turn, change in changes { turns[change.sector] = turn }
  turns
}

// Stashes each sector that's read after it's erased. The header gets the count of spares that this
// takes, and it panics if that's more than `usable_spares`.
pub fn Sequence.into_plan(take self, header: Header, usable_spares: Count) -> Plan {
  claim result.header == Header { ..header, spare_count: result.header.spare_count }
  claim result.header.spare_count <= usable_spares
  claim every sector: Count {
    if result.rewrites(sector) {
      any change in old @changes { change.sector == sector }
    }
  }

  Sequence { changes, turns } = take self
  stashes = stashing.assign_spares(last_needs(changes, turns), usable_spares)
  spare_count = min(usable_spares, stashes.count(spare => spare is not none))
  Plan.of(Header { ..header, spare_count }, steps_of(changes, stashes)) catch e {
    panic("the planner made a plan that's unsafe: {e}")
  }
}

// For each turn, the first turn from which its old sector isn't read, and so needs no stash.
fn last_needs(changes: [Change], turns: [Size?]) -> List<Size> {
  var needed_until = List.filled(changes.size, Size(0))
  for turn, change in changes {
    for piece in change.pieces {
      if piece is :reuse(sector, _, _) and turns[sector] is some(source) {
        needed_until[source] = turn + 1
      }
    }
  }

  needed_until
}

fn steps_of(take changes: List<Change>, spares: [Size?]) -> List<Step> {
  claim every step in result {
    if step is :rewrite(sector, _) {
      any change in old changes { change.sector == sector }
    }
  }

  var steps = List<Step>()
  for turn, change in take changes {
    if spares[turn] is some(spare) { steps.push(:stash(change.sector, spare)) }
    steps.push(:rewrite(change.sector, change.pieces))
  }

  steps
}
