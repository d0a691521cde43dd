// Settles the order of the rewrites and their stashes together, for each method of matching.
//
// The nodes are the sectors that change. `reads` has each one's reads, and `sizes` has its size.
import parallel
import ./chip_map { Spares }
import ./ordering { Read }
import ./plans { SectorSize }
import ./stashing

pub data Schedule {
  order: List<Size>,       // the node that's rewritten in each turn
  kept_until: List<Size>,  // for each turn, the first turn at which its old sector can't be read
  lost: Int,               // the upload that's expected for the reads that come too late
}

// When one part of the image moves past the rest, the order of addresses loses only that part, and
// often beats the greedy one.
pub fn for_search(reads: [List<Read>], sizes: [SectorSize], spares: Spares) -> Schedule {
  ascending = List.filled_by(reads.size, node => Size(node))
  starts = [ordering.order(reads), ascending, ascending.reversed()]
  schedules = parallel.map(starts, start => {
    plain = schedule(start, reads, sizes, spares, stashing.stash_cost)
    sifted = schedule(ordering.sifted(start, reads), reads, sizes, spares, stashing.stash_cost)
    if sifted.lost < plain.lost { sifted } else { plain }
  })

  schedules.min_by(candidate => candidate.lost) else panic("there are three schedules")
}

// Everything moves one way, so in one order of addresses a sector is late only in reading itself.
pub fn for_splice(
  shift: Int,
  reads: [List<Read>],
  sizes: [SectorSize],
  spares: Spares,
) -> Schedule {
  var order = List.filled_by(reads.size, node => Size(node))
  if shift < 0 { order.reverse() }
  schedule(order, reads, sizes, spares, splice_stash_cost(spares))
}

// If the shift is nearly a whole sector, each sector reuses just a few of its own bytes, which
// aren't usually worth a stash. But with two spares, the search can keep them when the image is
// random bytes: it goes in the opposite order, where each sector is stashed anyway for its
// neighbor. README.md promises about as small an upload for any image as for random bytes. So with
// two spares or more, a splice stashes for any saving at all.
fn splice_stash_cost(spares: Spares) -> Size {
  if spares.count >= 2 { 0 } else { stashing.stash_cost }
}

fn schedule(
  take order: List<Size>,
  reads: [List<Read>],
  sizes: [SectorSize],
  spares: Spares,
  stash_cost: Size,
) -> Schedule {
  var turns = List.filled(order.size, Size(0))
  for turn, node in order { turns[node] = turn }
  by_turn = order.map(node => reads[node].map(read => Read { ..read, source: turns[read.source] }))
  kept_until = stashing.choose(by_turn, order.map(node => sizes[node]), spares, stash_cost)

  var lost = 0
  for turn, own in by_turn {
    lost += own.filter(read => kept_until[read.source] <= turn).sum(read => read.saving)
  }

  Schedule { order, kept_until, lost }
}
