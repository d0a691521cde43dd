import ./samples { graph_of }

test "code that moves up is written from the top, and code that moves down from the bottom" {
  expect order(graph_of(3, [(1, 0, 9), (1, 1, 90), (2, 1, 9), (2, 2, 90)])) == [2, 1, 0]
  expect order(graph_of(3, [(0, 0, 90), (0, 1, 9), (1, 1, 90), (1, 2, 9)])) == [0, 1, 2]
}

test "a cycle is broken at its cheapest read" {
  expect order(graph_of(3, [(0, 1, 90), (1, 2, 9), (2, 0, 90)])) == [2, 0, 1]
}

test "one swap is finished before the next, although small reads tie them together" {
  swaps = [(0, 2, 90), (2, 0, 90), (1, 3, 90), (3, 1, 90), (0, 1, 5), (1, 2, 5), (3, 2, 1)]
  ordered = order(graph_of(4, swaps))
  expect ordered[0] % 2 == ordered[1] % 2
}

type Node = Int where 0 <= it < 7
type Saving = Int where 1 <= it <= 100

test "each node comes once, and only a read on a cycle goes against the order" (
  edges: List<(Node, Node, Saving)>,
) {
  ordered = order(
    graph_of(7, edges.map(((reader, source, saving)) => (Int(reader), Int(source), Int(saving))))
  )
  expect ordered.sorted() == [0, 1, 2, 3, 4, 5, 6]

  for (reader, source, _) in edges {
    if (ordered.find(reader) else 0) <= (ordered.find(source) else 0) { continue }
    var reached = Set.of([source])
    for _ in 0..7 {
      for (from, to, _) in edges {
        if reached.has(from) { reached.add(to) }
      }
    }

    expect reached.has(reader)
  }
}

fn late_savings(ordered: [Size], reads: [List<Read>]) -> Int {
  var total = 0
  for turn, node in ordered {
    total += reads[node].filter(read => ordered[..turn].has(read.source)).sum(read => read.saving)
  }

  total
}

test "sifting moves a node past the neighbors that it should follow or lead" {
  chain = graph_of(4, [(0, 1, 9), (1, 2, 9), (2, 3, 9)])
  expect sifted([3, 0, 1, 2], chain) == [0, 1, 2, 3]
  expect sifted([1, 2, 3, 0], chain) == [0, 1, 2, 3]
}

test "sifting keeps each node, and never makes more reads late" (
  edges: List<(Node, Node, Saving)>,
) {
  reads =
    graph_of(7, edges.map(((reader, source, saving)) => (Int(reader), Int(source), Int(saving))))
  before: List<Size> = [0, 1, 2, 3, 4, 5, 6]
  after = sifted(before, reads)
  expect after.sorted() == before
  expect late_savings(after, reads) <= late_savings(before, reads)
}
