import ./samples

const header = Header {
  layout: Layout.uniform(4, 3),
  spare_count: 2,
  new_size: 12,
  old_digest: [0; 32],
  new_digest: [0; 32],
}

fn move(from: Count, to: Count) -> Step { :rewrite(to, [:reuse(from, 0, 4)]) }

fn refusal(take steps: List<Step>) -> Unsound? {
  _ = Plan.of(header, steps) catch e { return e }
  none
}

test "a sector can be read until it's rewritten" {
  expect refusal([]) is none
  expect refusal([move(1, 0), move(2, 1)]) is none
  expect refusal([move(2, 1), move(1, 0)]) == :erases_needed_sector(1)
}

test "a swap needs a stash" {
  expect refusal([move(1, 0), move(0, 1)]) == :erases_needed_sector(0)

  plan = Plan.of(header, [:stash(0, 1), move(1, 0), move(0, 1)])
  expect [0, 1, 2].map(step => plan.target(step)) == [:spare(1), :sector(0), :sector(1)]
  expect [0, 1, 2].map(step => plan.place_of(0, step)) == [:sector(0), :spare(1), :spare(1)]
}

test "a sector that reuses its own bytes needs a stash, since a reset empties RAM" {
  expect refusal([move(0, 0)]) == :erases_needed_sector(0)
  expect refusal([:stash(0, 0), move(0, 0)]) is none
}

test "a spare can't be used again while its sector is needed" {
  expect refusal([:stash(0, 0), move(0, 0), :stash(1, 0), move(1, 1)]) is none
  expect refusal([:stash(0, 0), move(0, 0), :stash(1, 1), move(0, 1)]) is none
  expect refusal([:stash(0, 0), move(0, 0), :stash(1, 0), move(0, 1)]) == :erases_needed_sector(0)
}

test "impossible steps are refused" {
  steps: List<Step> = each(
    [move(0, 3)],
    [move(3, 0)],
    [move(1, 0), move(2, 0)],
    [:stash(0, 2), move(0, 0)],
    [:stash(0, 0)],
    [:stash(0, 0), move(2, 1)],
    [:rewrite(0, [:reuse(1, 1, 4)])],
    [:rewrite(0, [:fill(0, 3)])],
    [:rewrite(0, [:fill(0, 3), :literal([1, 2])])],
  )

  expect refusal(steps) == :bad_step(0)
}

test "impossible sizes are refused" {
  expect Plan.of(Header { ..header, new_size: 13 }, []) fails :bad_sizes
  expect Plan.of(Header { ..header, spare_count: 4 }, []) fails :bad_sizes
  expect Plan.of(Header { ..header, layout: Layout.uniform(max_slot_size, 3) }, []) fails :bad_sizes
  expect Plan.of(
    Header { ..header, layout: Layout.uniform(4, max_sector_count + 1) },
    [],
  ) fails :bad_sizes
  expect Plan.of(Header { ..header, layout: Layout.uniform(1 << 30, 1 << 30) }, []) fails :bad_sizes
}

test "a step is held to the size of the sector that it writes, and of the one that it reads" {
  mixed = Header { ..header, layout: samples.layout([(4, 1), (8, 1)]) }
  _ = Plan.of(mixed, [:rewrite(0, [:reuse(1, 4, 4)])])
  _ = Plan.of(mixed, [:rewrite(1, [:reuse(0, 0, 4), :fill(0, 4)])])
  step: Step = each(
    :rewrite(0, [:reuse(1, 0, 8)]),
    :rewrite(1, [:reuse(0, 0, 4)]),
    :rewrite(1, [:reuse(0, 0, 8)]),
  )

  expect Plan.of(mixed, [step]) fails :bad_step(0)
}

type Sector = Int where 0 <= it < 3
type Spare = Int where 0 <= it < 2

// The model labels each block with the old sector that it holds.
test "a plan is accepted just when every sector that it reads is still somewhere" (
  moves: List<(Sector, Sector, Spare?)>,
) {
  var steps = List<Step>(), holds: List<Int?> = [0, 1, 2, none, none], is_safe = true
  for (from, to, spare) in moves {
    if holds[to] is none { continue }
    if spare is some(number) {
      steps.push(:stash(to, number))
      holds[3 + number] = to
    }

    steps.push(move(from, to))
    holds[to] = none
    if not holds.has(from) { is_safe = false }
  }

  expect (refusal(steps) is none) == is_safe
}
