fn groups_of(pairs: [(Int, Int)]) -> List<Group> {
  pairs.map(((size, count)) => Group { size, count })
}

test "sectors of several sizes follow one another, and go on past the slot" {
  layout = Layout.of(groups_of([(16, 2), (64, 1), (8, 2)])) else panic("they're groups")
  expect layout.sector_count() == 5 and layout.slot_size() == 112
  expect List.filled_by(7, sector => layout.start_of(sector)) == [0, 16, 32, 96, 104, 112, 120]
  expect List.filled_by(7, sector => layout.size_of(sector)) == [16, 16, 64, 8, 8, 8, 8]
  expect layout.locate(95) == Position { sector: 2, at: 63 }
  expect layout.locate(121) == Position { sector: 6, at: 1 }
}

test "a slot has just one spelling" {
  expect Layout.of(groups_of([(16, 0)])) == Layout.uniform(16, 0)
  expect Layout.of([]) is none
  expect Layout.of(groups_of([(16, 1), (16, 1)])) is none
  expect Layout.of(groups_of([(16, 0), (8, 1)])) is none
  expect Layout.of(groups_of([(16, 1), (8, 0)])) is none
}

test "a few groups can't ask for a huge table" {
  expect Layout.of(groups_of([(1, 1 << 30), (2, 1)])) is none
  expect Layout.of(groups_of([(1 << 30, 2), (2, 1)])) is none
}

type Small = Int where 1 <= it <= 5

test "every byte is found where counting from the start finds it" (pairs: List<(Small, Small)>) {
  var groups = pairs.map(((size, count)) => Group { size, count })
  groups.dedup_by(group => group.size)
  if groups.is_empty() { return }
  layout = Layout.of(groups) else panic("they're groups")

  var sector = 0, offset = 0
  for group in groups {
    for _ in 0..group.count {
      expect layout.start_of(sector) == offset and layout.size_of(sector) == group.size
      for at in 0..group.size { expect layout.locate(offset + at) == Position { sector, at } }
      (sector, offset) = (sector + 1, offset + group.size)
    }
  }

  expect layout.sector_count() == sector and layout.slot_size() == offset
}

test "a shortened layout is the fewest first sectors that hold the bytes" {
  sizes = [3, 3, 8, 1, 1, 1, 3]
  layout = Layout.of(groups_of([(3, 2), (8, 1), (1, 3), (3, 1)])) else panic("they're groups")
  size = each(0..=20)
  var count = 0
  while sizes[..count].sum() < size { count += 1 }

  shortened = layout.shortened_to(size)
  expect shortened.groups.flat_map(group => List.filled(group.count, Int(group.size)))
    == sizes[..count]
}
