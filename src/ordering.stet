// Orders the rewrites so that, as far as cycles allow, a sector is read before it's erased.
//
// The sectors that change are the nodes of a graph, with an edge from each to those that it reads.
import graph { Graph }

// A node's new contents reuse the old contents of `source`, which saves this much upload.
pub data Read { source: Size, saving: Size }

// Returns each node once. A read goes against the order only if it's on a cycle. Finding the order
// that loses the least is NP-hard, so inside a tangle of cycles this one is greedy.
pub fn order(reads: [List<Read>]) -> List<Size> {
  sources = Graph.of(reads, (edit graph, own) => {
    for read in own { graph.add(read.source) }
  })

  components = sources.strongly_connected_components().to_lists()

  // What's lost if a node is erased now, and what's at stake until it's written.
  var demand = List.filled(reads.size, 0), stake = List.filled(reads.size, 0)
  for node, own in reads {
    for read in own {
      if read.source == node { continue }
      demand[read.source] += read.saving
      stake[node] += read.saving
    }
  }

  var ordered = List<Size>(), is_waiting = List.filled(reads.size, false)
  for members in reverse components {
    var queue = Heap<Candidate>()
    for node in members {
      is_waiting[node] = true
      queue.push(Candidate { node, demand: demand[node], stake: stake[node] }, is_sooner)
    }

    // A node is queued again whenever its demand falls, and its best entry comes out first.
    while queue.pop(is_sooner) is some(Candidate { node, .. }) {
      if not is_waiting[node] { continue }
      is_waiting[node] = false
      ordered.push(node)
      for Read { source, saving } in reads[node] {
        demand[source] -= saving
        if is_waiting[source] {
          queue.push(
            Candidate { node: source, demand: demand[source], stake: stake[source] },
            is_sooner,
          )
        }
      }
    }
  }

  ordered
}

data Candidate { node: Size, demand: Int, stake: Int }

// The node whose erasure loses the least goes first. Writing it lowers the demand for its sources,
// so a cycle that has been opened is finished, and its spare freed, before the next.
fn is_sooner(a: Candidate, b: Candidate) -> Bool {
  (a.demand, -a.stake, a.node) < (b.demand, -b.stake, b.node)
}
