import ./layouts { Layout }
import ./plan_file
import ./plans { Header }
import ./samples

// What the file really takes for a rewrite of the first sector.
fn written_size(take pieces: List<Piece>) -> Int {
  layout = Layout.uniform(pieces.sum(piece => piece.length()), 1 << 14)
  header = Header { ..samples.header(), layout }
  plan_file.write(header, [:rewrite(0, pieces)]).size - plan_file.write(header, []).size
}

test "a rewrite whose numbers are small takes its least size" {
  pieces: List<Piece> = [:literal([1, 2, 3]), :fill(7, 32), :reuse(0, 35, 32)]
  expect written_size(pieces) == least_rewrite_size(pieces)
}

test "a tag takes what the file gives it" {
  length = each(1, 32, 33, 4096, 4097)
  expect written_size([:fill(0, length)]) - written_size([:fill(0, 1)]) + 1 == tag_size(length)
}

test "a change of shift takes what the file gives it" {
  shift = each(0, 1, 63, 64, 8191, 8192)
  expect written_size([:reuse(shift, 0, 1)]) - written_size([:reuse(0, 0, 1)])
    == shift_change_size(shift)
}

test "a run is cheaper as a fill just when it's as long as the shortest one" {
  run = each(1..=8)
  filled = written_size([:literal([1]), :fill(0, run), :literal([1])])
  literal = written_size([:literal(concat([[1], List.filled(run, u8(0)), [1]]))])
  expect (filled < literal) == (run >= shortest_fill)
}
