import ./samples

fn sealed(take body: List<u8>) -> List<u8> {
  body.put_le32(crc.crc32(0, body))
  body
}

// The sample's header, followed by these steps.
fn with_steps(steps: [u8]) -> List<u8> {
  header = samples.header()
  sealed(concat(["SLP1", [4, 4, 1, 16], header.old_digest, header.new_digest, steps]))
}

test "the format, worked by hand" {
  bytes = with_steps(concat([
    [0, 1, 15, 8],                 // sector 0, in spare 0: 4 bytes with a shift of 4
    [2, 0, 15, 15],                // sector 1: 4 bytes with a shift of -4
    [2, 1, 0, '?', 1, '?', 7, 4],  // sector 2, in spare 0: a literal, a fill, a shift of -2
  ]))

  expect encode(samples.plan()) == bytes
  expect decode(bytes).header == samples.header() and decode(bytes).steps == samples.steps()
}

// The mixed sample's header with these groups, followed by these steps.
fn with_groups(groups: [u8], steps: [u8] = []) -> List<u8> {
  header = samples.header()
  sealed(concat(["SLP2", groups, [2, 16], header.old_digest, header.new_digest, steps]))
}

test "the format for sectors of several sizes, worked by hand" {
  bytes = with_groups([3, 2, 2, 8, 1, 4, 1], concat([
    [4, 1, 7, 7, 6, 5, '?', 7, 4],  // sector 2, in spare 0: twice a shift of -4, a fill, then -2
    [3, 2, 7, 12],                  // sector 0, in spare 1: 2 bytes with a shift of 4
    [2, 0, 6],                      // sector 1: 2 bytes with the same shift
  ]))

  expect encode(samples.mixed_plan()) == bytes
  expect decode(bytes) == samples.mixed_plan()
}

test "groups that aren't a slot's are refused" {
  expect decode(with_groups([2, 8, 1, 4, 2])).steps == []
  expect decode(with_groups([0])) fails :malformed(5)
  expect decode(with_groups([1, 4, 4])) fails :malformed(5)
  expect decode(with_groups([0xff, 0xff, 0xff, 0x7f])) fails :malformed(8)
  expect decode(with_groups([2, 0, 1, 4, 4])) fails :malformed(6)
  expect decode(with_groups([2, 4, 2, 4, 2])) fails :malformed(9)
  expect decode(with_groups([2, 8, 0, 4, 4])) fails :malformed(9)
  expect decode(with_groups([2, 8, 1, 4, 1])) fails :unsound(:bad_sizes)
  expect decode(with_groups([2, 8, 1, 4, 0x80, 0x80, 0x40])) fails :unsound(:bad_sizes)
  expect decode(with_groups([2, 8, 1, 4, 2], [6, 0, 13, 0])) fails :unsound(:bad_step(0))
}

test "a shift carries on into the next sector" {
  steps: List<Step> = [:rewrite(0, [:reuse(1, 0, 4)]), :rewrite(1, [:reuse(2, 0, 4)])]
  bytes = with_steps([0, 0, 15, 8, 2, 0, 14])
  expect encode(Plan.of(samples.header(), steps)) == bytes
  expect decode(bytes).steps == steps
}

test "a plan with any bit flipped, or cut short anywhere, is refused" {
  bytes = encode(each(samples.plan(), samples.mixed_plan()))
  for size in 0..bytes.size {
    expect decode(bytes[..size]) fails :not_a_plan | :bad_checksum
  }

  for bit in 0..8 * bytes.size {
    var damaged = copy bytes
    damaged[bit / 8] ^= u8(1) << (bit % 8)
    expect decode(damaged) fails :not_a_plan | :bad_checksum
  }
}

test "a right checksum doesn't excuse a bad plan" {
  expect decode(with_steps([0, 0, 14])) fails :unsound(:erases_needed_sector(0))
  expect decode(with_steps([8, 0, 13, 0])) fails :unsound(:bad_step(0))
  expect decode(with_steps([0, 2, 14])) fails :unsound(:bad_step(0))
  expect decode(with_steps([1, 0, 13, 0])) fails :malformed(73)
  expect decode(with_steps([0, 0, 17, 0])) fails :malformed(75)
  expect decode(with_steps([0, 0, 15, 1])) fails :malformed(76)
  expect decode(with_steps([0, 0, 12, 1, 2])) fails :malformed(75)
  expect decode(sealed(concat(["SLP1", [0]]))) fails :malformed(5)
}

test "a number that's out of range is refused, and isn't wrapped" {
  too_large: [u8] = [0x82, 0x80, 0x80, 0x80, 0x08]  // 2^31 + 2, or signed, 2^30 + 1
  largest: [u8] = [0xfe, 0xff, 0xff, 0xff, 0xff, 0xff, 0xff, 0xff, 0xff, 0x01]  // signed, 2^63 - 1
  expect decode(sealed(concat(["SLP1", [4], too_large]))) fails :malformed(10)
  expect decode(with_steps(too_large)) fails :malformed(77)
  expect decode(with_steps(concat([[0], too_large]))) fails :malformed(78)
  expect decode(with_steps(concat([[2, 0, 15], largest]))) fails :malformed(85)

  // Sector 1 reads from a shift of -4, which sector 0 then carries on with.
  expect decode(with_steps([2, 0, 15, 7, 1, 0, 14])) fails :malformed(79)
}

test "a plan that holds many stashes at once is read in good time" {
  set_time_limit(30s)

  // It reverses the image's bytes, and keeps each of the first half in a spare of its own.
  count = 1 << 18
  var steps = List<Step>()
  for sector in 0..count {
    if sector < count / 2 { steps.push(:stash(sector, sector)) }
    steps.push(:rewrite(sector, [:reuse(count - 1 - sector, 0, 1)]))
  }

  header = Header {
    ..samples.header(),
    layout: Layout.uniform(1, count),
    spare_count: count / 2,
    new_size: count,
  }

  expect decode(write(header, steps)).steps.size == steps.size
}

// With plans this large, work that grows with the square of any of these sizes runs out of time.
test "a large plan is read in good time, whatever its shape" {
  set_time_limit(30s)
  (sector_count, sector_size) = each((1 << 18, 1), (1 << 9, 1 << 9), (1, 1 << 18))
  spare_count = each(1, sector_count.ceil_div(2), sector_count)

  // Every sector is stashed, and is read a byte at a time just before its spare is used again.
  var steps = List<Step>()
  for sector in 0..sector_count {
    source = max(sector - spare_count + 1, 0)
    steps.push(:stash(sector, sector % spare_count))
    steps.push(:rewrite(sector, List.filled_by(sector_size, at => :reuse(source, at, 1))))
  }

  header = Header {
    ..samples.header(),
    layout: Layout.uniform(sector_size, sector_count),
    spare_count,
  }

  expect decode(write(header, steps)).steps.size == steps.size
}
