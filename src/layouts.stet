// The sizes of a slot's sectors, and where each one begins.
//
// Past the slot's end, the sectors go on at the size of the last one. So every number and offset in
// a plan's file has a meaning, and it's left to `Plan.of` to refuse those that are out of range.
import ./plans { Count, SectorSize, max_sector_count, max_slot_size }

// All the adjacent sectors of one size.
pub data Group { size: SectorSize, count: Count }

// A byte of the slot, by its sector and its offset in that.
pub data Position { sector: Count, at: Count }

// `starts` ends at the last group's first sector, and the rest are worked out. So the usual slot,
// of one size, has no table to search.
pub type Layout { pub readonly groups: List<Group>, starts: List<Count> }
  where groups.size > 0 and starts.size > 0
  claim are_groups(@groups) and @starts == starts_of(@groups)
  claim are_starts(@starts)

// There's just one way to write a slot as groups. Only an empty slot has an empty group.
pub spec fn are_groups(groups: [Group]) -> Bool {
  0 < groups.size <= max_sector_count and every i in 1..groups.size {
    groups[i - 1].size != groups[i].size and groups[i - 1].count > 0 and groups[i].count > 0
  }
}

spec fn are_starts(starts: [Count]) -> Bool {
  0 < starts.size <= max_sector_count and starts[0] == 0 and every j in 0..starts.size {
    every i in 0..j { starts[i] + (j - i) <= starts[j] }
  }
}

pub fn Layout.uniform(size: SectorSize, count: Count) -> Layout {
  claim result.groups == [Group { size, count }]
  claim result.sector_count() == count and result.slot_size() == count * size
  claim every sector: Count { result.size_of(sector) == size }

  Layout { groups: [Group { size, count }], starts: [0] }
}

// Returns none if they aren't proper groups, or if the last begins past the limits on a slot.
pub fn Layout.of(take groups: List<Group>) -> Layout? {
  claim every layout: Layout {
    if layout.groups == old groups { result == layout }
  }

  if not 0 < groups.size <= max_sector_count { return none }
  for i in 1..groups.size {
    (before, group) = (groups[i - 1], groups[i])
    if before.size == group.size or before.count == 0 or group.count == 0 { return none }
  }

  starts = try starts_of(groups)
  Layout { groups, starts }
}

fn starts_of(groups: [Group]) -> List<Count>? {
  claim if result is some(starts) { are_starts(starts) }
  claim if groups.size == 1 { result is some(starts) and starts == [0] }

  var starts: List<Count> = [0]
  for index in 1..groups.size {
    Group { size, count } = groups[index - 1]
    for _ in 0..count {
      end = starts[starts.size - 1] + size
      if end > max_slot_size or starts.size >= max_sector_count { return none }
      starts.push(end)
    }
  }

  starts
}

pub fn Layout.sector_count(self) -> Size { @starts.size - 1 + @last_group().count }

pub fn Layout.slot_size(self) -> Int {
  @starts[@starts.size - 1] + @last_group().count * @last_group().size
}

pub spec fn Layout.is_all(self, size: Int) -> Bool { @groups.size == 1 and @groups[0].size == size }

pub fn Layout.size_of(self, sector: Count) -> SectorSize {
  if sector + 1 < @starts.size { @starts[sector + 1] - @starts[sector] } else { @last_group().size }
}

pub fn Layout.start_of(self, sector: Count) -> Int {
  listed = min(sector, @starts.size - 1)
  @starts[listed] + (sector - listed) * @last_group().size
}

pub fn Layout.end_of(self, sector: Count) -> Int { @start_of(sector) + @size_of(sector) }

pub fn Layout.locate(self, offset: Count) -> Position {
  claim @start_of(result.sector) + result.at == offset and result.at < @size_of(result.sector)
  claim every sector: Count {
    if @start_of(sector) <= offset < @end_of(sector) { result.sector == sector }
  }

  listed = @starts.size - 1
  if offset >= @starts[listed] {
    (rest, size) = (offset - @starts[listed], @last_group().size)
    return Position { sector: listed + rest / size, at: rest % size }
  }

  sector = @starts.partition_point(start => start <= offset) - 1
  Position { sector, at: offset - @starts[sector] }
}

// The fewest sectors from the start that hold this many bytes.
pub fn Layout.shortened_to(self, size: Count) -> Layout {
  require size <= @slot_size()

  var groups = List<Group>(), left: Int = size
  for group in @groups {
    count = min(group.count, left.ceil_div(group.size))
    groups.push(Group { ..group, count })
    left -= count * group.size
    if left <= 0 { break }
  }

  Layout.of(groups) else panic("a layout's first sectors are a layout")
}

// One sector of a slot's bytes.
pub fn Layout.bytes_of(self, slot: [u8], sector: Count) -> [u8] {
  from slot

  slot[@start_of(sector)..@end_of(sector)]
}

fn Layout.last_group(self) -> Group { @groups[@groups.size - 1] }
