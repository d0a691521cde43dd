import ./samples { graph_of }

// Chooses among sectors of one size, which fit the spares.
fn choose_alike(reads: [List<Read>], count: Count) -> List<Size> {
  choose(reads, List.filled(reads.size, SectorSize(1 << 20)), Spares { count, size: 1 << 20 })
}

test "one spare serves each sector that reuses its own bytes" {
  reads = graph_of(3, [(0, 0, 90), (1, 1, 90), (2, 2, 90)])
  expect choose_alike(reads, 1) == [1, 2, 3]
  expect choose_alike(reads, 0) == [0, 1, 2]
}

test "when two sectors want one spare, the smaller saving is uploaded" {
  expect choose_alike(graph_of(2, [(1, 0, 90), (1, 1, 20)]), 1) == [2, 1]
  expect choose_alike(graph_of(2, [(1, 0, 20), (1, 1, 90)]), 1) == [0, 2]
  expect choose_alike(graph_of(2, [(1, 0, 20), (1, 1, 90)]), 2) == [2, 2]
}

test "a few bytes aren't worth a stash" { expect choose_alike(graph_of(1, [(0, 0, 3)]), 1) == [0] }

test "a sector is stashed only if it's no larger than a spare" {
  reads = graph_of(3, [(0, 0, 90), (1, 1, 90), (2, 2, 90)])
  expect choose(reads, [100, 101, 99], Spares { count: 1, size: 100 }) == [1, 1, 3]
}

test "a huge sector can be stashed while many small ones are written" {
  reads = graph_of(100, [(0, 0, 1 << 29), (99, 0, 10)])
  var sizes = List.filled(100, SectorSize(16))
  sizes[0] = 1 << 29
  expect choose(reads, sizes, Spares { count: 1, size: 1 << 29 })[0] == 100
}

test "the spares take turns" {
  expect assign_spares([1, 2, 2, 4, 5], 2) == [0, 1, none, 0, 1]
  expect assign_spares([4, 2, 3, 4], 2) == [0, 1, 1, 1]
}

// What a choice saves, or none if it needs too many spares.
fn worth(reads: [List<Read>], kept_until: [Size], spare_count: Size) -> Int? {
  var total = 0
  for turn, own in reads {
    if kept_until[..turn + 1].count(until => until > turn) > spare_count { return none }
    if kept_until[turn] > turn { total -= stash_cost }
    for read in own {
      if read.source <= turn < kept_until[read.source] { total += read.saving }
    }
  }

  total
}

fn best_worth(reads: [List<Read>], chosen: [Size], spare_count: Size) -> Int {
  if chosen.size == reads.size { return worth(reads, chosen, spare_count) else 0 }

  var best = 0
  for until in chosen.size..=reads.size {
    var longer = copy chosen
    longer.push(until)
    best = max(best, best_worth(reads, longer, spare_count))
  }

  best
}

type Turn = Int where 0 <= it < 5
type Saving = Int where 1 <= it <= 40
type SpareCount = Int where 0 <= it <= 3

test "it saves as much as the best of all choices" (
  edges: List<(Turn, Turn, Saving)>,
  spare_count: SpareCount,
) {
  reads =
    graph_of(5, edges.map(((reader, source, saving)) => (Int(reader), Int(source), Int(saving))))
  kept_until = choose_alike(reads, spare_count)
  expect worth(reads, kept_until, spare_count) == best_worth(reads, [], spare_count)
  expect assign_spares(kept_until, spare_count).size == 5
}

test "with sectors of several sizes, it saves as much as the best choice among those that fit" (
  edges: List<(Turn, Turn, Saving)>,
  spare_count: SpareCount,
  spare_size: Saving,
) {
  reads =
    graph_of(5, edges.map(((reader, source, saving)) => (Int(reader), Int(source), Int(saving))))

  // Each sector is just large enough for what it saves.
  sizes = reads.map(own => SectorSize(1 + own.sum(read => read.saving)))
  spares = Spares { count: spare_count, size: 3 * spare_size }
  kept_until = choose(reads, sizes, spares)
  for turn, until in kept_until { expect until == turn or sizes[turn] <= spares.size }

  fitting = reads.map(own => own.filter(read => sizes[read.source] <= spares.size))
  expect worth(reads, kept_until, spare_count) == best_worth(fitting, [], spare_count)
}
