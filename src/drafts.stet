// What one method of matching would like each sector to reuse, and what it gets under a schedule.
import parallel
import ./chip_map { Spares }
import ./costs
import ./layouts { Layout }
import ./matching { Index, Method }
import ./ordering { Read }
import ./plans { Count }
import ./scheduling { Schedule }
import ./sequences { Change, Sequence, turns_of }

// The sectors that change, each matched as if the whole old image could always be read.
pub data Draft { method: Method, wished: List<Change> }

pub fn Draft.new(method: Method, changed: [Count], index: Index, new_slot: [u8]) -> Draft {
  claim every change in result.wished { changed.has(change.sector) }

  wished = parallel.map(changed, sector => Change {
    sector,
    pieces: method.pieces(index, new_slot, sector, _ => true),
  })

  Draft { method, wished }
}

pub spec fn Draft.has(self, sector: Int) -> Bool {
  any change in @wished { change.sector == sector }
}

// What its upload would take if no read were late, and every number fitted in a byte.
pub fn Draft.least_size(self) -> Int {
  @wished.sum(change => costs.least_rewrite_size(change.pieces))
}

pub fn Draft.schedule(self, layout: Layout, spares: Spares) -> Schedule {
  sizes = @wished.map(change => layout.size_of(change.sector))
  reads = reads_of(@wished, layout.sector_count())
  match @method {
    :search => scheduling.for_search(reads, sizes, spares)
    :splice(shift) => scheduling.for_splice(shift, reads, sizes, spares)
  }
}

// The graph whose nodes are the changes. A sector that doesn't change can be read at any time.
fn reads_of(changes: [Change], sector_count: Size) -> List<List<Read>> {
  turns = turns_of(changes, sector_count)
  changes.map(change => {
    var savings = Map<Size, Size>()
    for piece in change.pieces {
      if piece is :reuse(sector, _, size) and turns[sector] is some(source) {
        savings.get_or_insert(source, 0) += max(size - costs.piece_overhead, 1)
      }
    }

    savings.map((source, saving) => Read { source, saving })
  })
}

// Puts the changes in the schedule's order. One that wanted bytes that will be gone is matched
// again, against those that will be left.
pub fn Draft.sequence(self, schedule: Schedule, index: Index, new_slot: [u8]) -> Sequence {
  claim every change in result.changes { @has(change.sector) }

  Schedule { order, kept_until, .. } = schedule
  var changes = order.map(node => @wished[node])
  turns = turns_of(changes, index.layout.sector_count())
  changes.parallel_each((turn, edit change) => {
    is_late = change.pieces.any(
      piece => piece is :reuse(source, _, _) and not can_read(source, turn, turns, kept_until)
    )
    if not is_late { return }
    change.pieces = @method.pieces(
      index,
      new_slot,
      change.sector,
      source => can_read(source, turn, turns, kept_until),
    )
  })

  Sequence { changes, turns }
}

fn can_read(sector: Int, turn: Int, turns: [Size?], kept_until: [Size]) -> Bool {
  erased_at = turns[sector] else return true
  turn < kept_until[erased_at]
}
