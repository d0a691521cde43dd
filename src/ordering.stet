// Orders the rewrites so that, as far as cycles allow, a sector is read before it's erased.
//
// The sectors that change are the nodes of a graph, with an edge from each to those that it reads.
import graph { Graph }

// A node's new contents reuse the old contents of `source`, which saves this much upload.
pub data Read { source: Size, saving: Size }

// Returns each node once. A read goes against the order only if it's on a cycle. Finding the order
// that loses the least is NP-hard, so inside a tangle of cycles this one is greedy.
pub fn order(reads: [List<Read>]) -> List<Size> {
  sources = Graph.of(reads, (edit graph, own) => {
    for read in own { graph.add(read.source) }
  })

  components = sources.strongly_connected_components().to_lists()

  // What's lost if a node is erased now, and what's at stake until it's written.
  var demand = List.filled(reads.size, 0), stake = List.filled(reads.size, 0)
  for node, own in reads {
    for read in own {
      if read.source == node { continue }
      demand[read.source] += read.saving
      stake[node] += read.saving
    }
  }

  var ordered = List<Size>(), is_waiting = List.filled(reads.size, false)
  for members in reverse components {
    var queue = Heap<Candidate>()
    for node in members {
      is_waiting[node] = true
      queue.push(Candidate { node, demand: demand[node], stake: stake[node] }, is_sooner)
    }

    // A node is queued again whenever its demand falls, and its best entry comes out first.
    while queue.pop(is_sooner) is some(Candidate { node, .. }) {
      if not is_waiting[node] { continue }
      is_waiting[node] = false
      ordered.push(node)
      for Read { source, saving } in reads[node] {
        demand[source] -= saving
        if is_waiting[source] {
          queue.push(
            Candidate { node: source, demand: demand[source], stake: stake[source] },
            is_sooner,
          )
        }
      }
    }
  }

  ordered
}

data Candidate { node: Size, demand: Int, stake: Int }

// The node whose erasure loses the least goes first. Writing it lowers the demand for its sources,
// so a cycle that has been opened is finished, and its spare freed, before the next.
fn is_sooner(a: Candidate, b: Candidate) -> Bool {
  (a.demand, -a.stake, a.node) < (b.demand, -b.stake, b.node)
}

// These bound the work of `sifted`, which gains little after a few passes.
const max_passes = 8
const max_move = 2048

// Moves each node in turn to wherever the fewest bytes are read against the order. It knows nothing
// of stashes, and may stretch a cycle that a spare was covering, so the result isn't always better.
pub fn sifted(take ordered: List<Size>, reads: [List<Read>]) -> List<Size> {
  var pulls = List.filled(reads.size, Map<Size, Int>())  // what a node gains by following another
  for node, own in reads {
    for Read { source, saving } in own {
      if source == node { continue }
      pulls[node].get_or_insert(source, 0) -= saving
      pulls[source].get_or_insert(node, 0) += saving
    }
  }

  var turns = List.filled(reads.size, 0)
  for turn, node in ordered { turns[node] = turn }
  for _ in 0..max_passes {
    for node in 0..reads.size {
      from = turns[node]
      to = best_turn(from, pulls[node].map((other, gain) => Pull { turn: turns[other], gain }))
      if to > from { ordered[from..to + 1].rotate_left(1) }
      if to < from { ordered[to..from + 1].rotate_right(1) }
      for turn in min(from, to)..=max(from, to) { turns[ordered[turn]] = turn }
    }
  }

  ordered
}

data Pull { turn: Int, gain: Int }

// Tries passing each neighbor, from the nearest outward on both sides.
fn best_turn(from: Int, take pulls: List<Pull>) -> Int {
  pulls.sort_by_int(pull => (pull.turn - from).abs())
  var best = Pull { turn: from, gain: 0 }, later = 0, earlier = 0
  for Pull { turn, gain } in pulls {
    if (turn - from).abs() > max_move { break }
    if turn > from { later += gain } else { earlier -= gain }
    total = if turn > from { later } else { earlier }
    if total > best.gain { best = Pull { turn, gain: total } }
  }

  best.turn
}
