// A real chip's sectors, as its map gives them. README.md describes the text.
//
// Each `fits_` function is a spec, for claims. The `can_fit_` function with the same ending is the
// code that works it out, and a `check_` function fails with the room that's lacking.
import system
import ./journal
import ./layouts { Group, Layout }
import ./plans { Count, Plan, SectorSize, max_sector_count, max_slot_size }

pub data Spares { count: Count, size: SectorSize }

pub type ChipMap {
  pub readonly area: Layout,  // the image's sectors
  pub readonly spares: Spares,
  pub readonly journal_size: SectorSize,
  pub readonly reserved: List<SectorSize>,  // the `keep` and `upload` sectors
  pub readonly upload_room: Size?,          // none if it's unlimited
}
  where area.slot_size() <= max_slot_size and area.sector_count() <= max_sector_count,
    reserved.size + spares.count <= max_sector_count,
    (upload_room else 0) + spares.count * spares.size <= max_slot_size

// The chip has the plan's sectors, including its spares, and room for its journal. The upload's
// room is apart, since it depends on the file.
pub spec fn ChipMap.fits_sectors_and_journal(self, plan: Plan) -> Bool {
  layout = plan.header.layout
  layout.sector_count() <= @area.sector_count()
    and every sector in 0..layout.sector_count() { layout.size_of(sector) == @area.size_of(sector) }
    and plan.header.spare_count <= @spares.count
    and every step in plan.steps {
      if step is :stash(sector, _) { @area.size_of(sector) <= @spares.size }
    }
    and 32 + plan.steps.size <= @journal_size
}

pub fn ChipMap.can_fit_sectors_and_journal(self, plan: Plan) -> Bool {
  claim result == @fits_sectors_and_journal(plan)

  header = plan.header
  if header.sector_count() > @area.sector_count() or header.spare_count > @spares.count {
    return false
  }

  for sector in 0..header.sector_count() {
    if header.layout.size_of(sector) != @area.size_of(sector) { return false }
  }

  for step in plan.steps {
    if step is :stash(sector, _) and header.layout.size_of(sector) > @spares.size { return false }
  }

  journal.size_needed(plan) <= @journal_size
}

// The upload fits in the `upload` sectors alone.
pub spec fn ChipMap.fits_upload(self, upload_size: Int) -> Bool {
  if @upload_room is some(room) { upload_size <= room } else { true }
}

pub fn ChipMap.can_fit_upload(self, upload_size: Size) -> Bool {
  claim result == @fits_upload(upload_size)

  if @upload_room is some(room) { upload_size <= room } else { true }
}

// The part of an upload that's past the `upload` sectors, and the spares that it takes.
pub data Spill { size: Size, spare_count: Count }

// Returns none if the upload needn't spill. It takes all the spares if they aren't enough.
pub fn ChipMap.spill_of(self, upload_size: Size) -> Spill? {
  claim (result is none) == @fits_upload(upload_size)
  claim if result is some(spill) {
    @upload_room is some(room)
      and room + spill.size == upload_size
      and spill.spare_count <= @spares.count
      and (spill.spare_count - 1) * @spares.size < spill.size
      and (spill.size <= spill.spare_count * @spares.size or spill.spare_count == @spares.count)
  }

  room = try @upload_room
  if upload_size <= room { return none }
  size = upload_size - room
  Spill { size, spare_count: min(size.ceil_div(@spares.size), @spares.count) }
}

// The chip once the upload has run on into its last spares. Those are now `upload` sectors, so a
// plan that fits this map can't erase itself with a stash.
pub fn ChipMap.spilled(self, upload_size: Size) -> ChipMap {
  claim if @fits_upload(upload_size) { result == self }
  claim result.area == @area and result.journal_size == @journal_size
  claim result.spares.size == @spares.size and result.spares.count <= @spares.count

  // Every spare that the spill takes is still on the chip, and reserved.
  spec taken = @spares.count - result.spares.count
  claim taken == (@spill_of(upload_size)?.spare_count else 0)
  claim result.reserved.size == taken + @reserved.size and result.reserved[taken..] == @reserved
  claim every index in 0..taken { result.reserved[index] == @spares.size }
  claim never panics

  (some(room), some(spill)) = (@upload_room, @spill_of(upload_size)) else return self
  ChipMap {
    ..self,
    spares: Spares { ..@spares, count: @spares.count - spill.spare_count },
    reserved: List.filled(spill.spare_count, @spares.size) + @reserved,
    upload_room: room + spill.spare_count * @spares.size,
  }
}

// The whole upload can be kept in sectors that the plan doesn't ask to stash in.
pub spec fn ChipMap.fits_spill(self, plan: Plan, upload_size: Int) -> Bool {
  @fits_upload(upload_size - (@spares.count - plan.header.spare_count) * @spares.size)
}

pub fn ChipMap.can_fit_spill(self, plan: Plan, upload_size: Size) -> Bool {
  claim result == @fits_spill(plan, upload_size)

  if @spill_room() is some(room) { @spill_need(plan, upload_size) <= room } else { true }
}

// The `upload` sectors and all of the spares, or none if an upload has no limit.
pub fn ChipMap.spill_room(self) -> Size? {
  @upload_room.map(room => room + @spares.count * @spares.size)
}

// How much of that room a plan takes, for its upload and for the spares that it stashes in.
pub fn ChipMap.spill_need(self, plan: Plan, upload_size: Size) -> Int {
  upload_size + plan.header.spare_count * @spares.size
}

// No spare is counted both for a stash and for the upload, and none that's free is overlooked.
pub proof fn spares_are_not_shared(map: ChipMap, plan: Plan, upload_size: Size) {
  spec left = map.spilled(upload_size)
  claim (left.can_fit_sectors_and_journal(plan) and left.can_fit_upload(upload_size))
    == (map.fits_sectors_and_journal(plan) and map.fits_spill(plan, upload_size))
}

pub data NoRoom { role: Role, needed: Size, available: Size }

NoRoom is Shown {
  fn text(self) -> LogLine {
    sizes = "needs {@needed.with_commas()} bytes and has {@available.with_commas()}"
    "no room: {@role.name} {system.unquoted_line(sizes)}"
  }
}

pub fn ChipMap.slot_for(self, image_size: Size) -> Layout fails NoRoom {
  claim fails == (image_size > @area.slot_size())

  check_room(:image, image_size, @area.slot_size())
  @area.shortened_to(image_size)
}

// Checks what can't be known until a plan has been made.
pub fn ChipMap.check_journal_and_upload(self, plan: Plan, upload_size: Size) fails NoRoom {
  claim (fails NoRoom { role: :journal, .. }) == (32 + plan.steps.size > @journal_size)
  claim succeeds == (32 + plan.steps.size <= @journal_size and @fits_upload(upload_size))

  @check_journal(plan)
  if @upload_room is some(room) { check_room(:upload, upload_size, room) }
}

pub fn ChipMap.check_journal(self, plan: Plan) fails NoRoom {
  check_room(:journal, journal.size_needed(plan), @journal_size)
}

fn check_room(role: Role, needed: Size, available: Size) fails NoRoom {
  if needed > available { fail NoRoom { role, needed, available } }
}

pub type Role = keep | journal | image | spare | upload

pub table Mistake  | message: LogLine {
  not_three_words  | "expected a role, a count of sectors and their size"
  unknown_role     | "the role has to be keep, journal, image, spare or upload"
  bad_number       | "the count and the size have to be decimal numbers, from 1"
  too_large        | "a chip can't be over 1 GiB, or 1,048,576 sectors"
  split_image      | "the image's sectors have to be adjacent"
  second_journal   | "there can be only one journal sector"
  other_spare_size | "all spares have to be one size"
}

// Lines are counted from 1.
pub type WrongMap = at_line(Size, Mistake) | missing(Role)

WrongMap is Shown {
  fn text(self) -> LogLine {
    match self {
      :at_line(number, mistake) => "the map is wrong at line {number}: {mistake.message}"
      :missing(role) => "the map has no {role.name} sector"
    }
  }
}

// It takes bytes, since a comment may be in any encoding.
pub fn parse(text: [u8]) -> ChipMap fails WrongMap {
  var partial = PartialMap {}, number = 0
  for line in (text.strip_prefix("\u{feff}") else text).split('\n') {
    number += 1
    partial.add_line(line) catch mistake { fail :at_line(number, mistake) }
  }

  if partial.area.is_empty() { fail :missing(:image) }
  ChipMap {
    area: Layout.of(partial.area) else panic("the area's groups are merged, and within the limits"),
    spares: partial.spares,
    journal_size: partial.journal_size else fail :missing(:journal),
    reserved: partial.reserved,
    upload_room: partial.upload_room,
  }
}

// What the lines so far have given.
data PartialMap {
  area: List<Group> = [],
  spares: Spares = Spares { count: 0, size: 1 },
  journal_size: SectorSize? = none,
  reserved: List<SectorSize> = [],
  upload_room: Size? = none,
  last_role: Role? = none,
  chip_sectors: Count = 0,
  chip_size: Count = 0,
}

fn PartialMap.add_line(edit self, line: [u8]) fails Mistake {
  (role, after_role) = first_word((line.strip_suffix("\r") else line).cut('#').0)
  if role.is_empty() { return }
  (count, after_count) = first_word(after_role)
  (size, rest) = first_word(after_count)
  if size.is_empty() or not first_word(rest).0.is_empty() { fail :not_three_words }

  known = Role.all.first_where(each => each.name.bytes == role) else fail :unknown_role
  @add(known, Group { count: read_number(count), size: read_number(size) })
}

fn PartialMap.add(edit self, role: Role, group: Group) fails Mistake {
  Group { size, count } = group
  if @chip_sectors + count > max_sector_count or @chip_size + count * size > max_slot_size {
    fail :too_large
  }

  match role {
    :keep => @reserved.grow_by(count, size)
    :upload => {
      @reserved.grow_by(count, size)
      @upload_room = (@upload_room else 0) + count * size
    }
    :journal => {
      if count > 1 or @journal_size is not none { fail :second_journal }
      @journal_size = size
    }
    :spare => {
      if @spares.count > 0 and @spares.size != size { fail :other_spare_size }
      @spares = Spares { count: @spares.count + count, size }
    }
    :image => {
      if not @area.is_empty() and @last_role != :image { fail :split_image }
      if edit @area.last() is some(last) and last.size == size {
        last.count += count
      } else {
        @area.push(group)
      }
    }
  }

  @last_role = role
  @chip_sectors += count
  @chip_size += count * size
}

const gap = ascii_set(" \t")

// Returns the word, which is empty if there's none, and what follows it.
fn first_word(text: [u8]) -> ([u8], [u8]) {
  rest = text[text.skip(0, gap)..]
  end = rest.find_in(gap) else rest.size
  (rest[..end], rest[end..])
}

fn read_number(word: [u8]) -> SectorSize fails Mistake {
  if not word.all(byte => byte.is_digit()) or word.all(byte => byte == '0') { fail :bad_number }
  SectorSize.of(word.parse_digits(10) else fail :too_large) else fail :too_large
}
