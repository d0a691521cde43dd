// Chooses which old sectors to stash, and for how long, once the order is settled.
//
// Here a sector is known by its turn in that order. A read of a sector whose turn is earlier, or
// the same, is late: it needs a stash, or else its bytes have to be uploaded.
import graph { Network }
import ./chip_map { Spares }
import ./ordering { Read }
import ./plans { Count, SectorSize }

// A stash wears a spare and takes a step, so it has to save more than this many bytes.
pub const stash_cost = 4

// Returns, for each turn, the first turn at which its old sector can't be read. That's the turn
// itself if it isn't stashed. `sizes` has each turn's sector size, and a sector that's larger than
// a spare is never stashed. No choice of stashes for this order saves more, less the `cost` of
// each.
//
// Each spare is a unit of flow from the first turn to the last. It either idles through a turn, or
// takes that turn's sector and holds it through one of its late readers. Costs can't be negative,
// so each turn that's passed has a toll, and what a stash saves comes off that.
pub fn choose(
  reads: [List<Read>],
  sizes: [SectorSize],
  spares: Spares,
  cost: Size = stash_cost,
) -> List<Size> {
  require sizes.size == reads.size

  turns = reads.size
  most_saved = reads.map(own => own.sum(read => read.saving)).max() else return []
  holding = turns + 1  // the node `holding + turn` is a spare that has taken that turn's sector

  var flow = FlowProblem {}, saved = List.filled(turns, 0), choices = List<Choice>()
  var tolls_before: List<Int> = [0]
  for turn, own in reads {
    // A turn can't save more than its size. That keeps the tolls' total within the slot's size, and
    // so within 32 bits, even if a huge sector is among many small ones.
    toll = min(most_saved, sizes[turn])
    tolls_before.push(tolls_before[turn] + toll)
    flow.add(turn, turn + 1, spares.count, toll)
    if sizes[turn] <= spares.size { flow.add(turn, holding + turn, 1, cost) }
    for Read { source, saving } in own {
      if source > turn { continue }
      saved[source] += saving
      choices.push(Choice { source, until: turn + 1, edge: flow.edges.size })
      tolls = tolls_before[turn + 1] - tolls_before[source]
      flow.add(holding + source, turn + 1, 1, tolls - saved[source])
    }
  }

  network = Network.from_edges(holding + turns, flow.edges) else panic("the graph is too large")
  carried = network.min_cost_flow(0, turns, flow.capacities, flow.costs, spares.count).edge_flows

  var kept_until = List.filled_by(turns, turn => Size(turn))
  for choice in choices {
    if carried[choice.edge] > 0 { kept_until[choice.source] = choice.until }
  }

  kept_until
}

data Choice { source: Size, until: Size, edge: Size }
data FlowProblem { edges: List<(Int, Int)> = [], capacities: List<u32> = [], costs: List<u32> = [] }

fn FlowProblem.add(edit self, from: Int, to: Int, capacity: Int, cost: Int) {
  @edges.push((from, to))
  @capacities.push(u32(capacity))
  @costs.push(u32(cost))
}

// Gives a spare to each turn whose sector is kept past it. It takes the one that has been idle
// longest, which spreads the wear. Panics if more are kept at once than there are spares.
pub fn assign_spares(kept_until: [Size], spare_count: Size) -> List<Size?> {
  var idle = Deque<Size>(), freed_at = List.filled(kept_until.size + 1, List<Size>())
  for spare in 0..spare_count { idle.push_back(spare) }

  var spares = List<Size?>()
  for turn, until in kept_until {
    for spare in freed_at[turn] { idle.push_back(spare) }
    if until > turn {
      spare = idle.pop_front() else panic("more sectors are stashed than there are spares")
      freed_at[until].push(spare)
      spares.push(spare)
    } else {
      spares.push(none)
    }
  }

  spares
}
