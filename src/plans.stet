// What a plan is, and the check that it never erases bytes that it still needs.
//
// The image lives in a slot of whole sectors, padded with blank bytes. A plan numbers its sectors
// and its spares separately, since only the chip knows where its spares are.
import sha256 { sha256, sha256_of }
import ./flash { blank, is_blank_from, with_blanks }
import ./layouts { Layout }
import ./plan_file

// Offsets in an image have to fit in 32 bits, with room for their differences.
pub const max_slot_size = 1 << 30

// A plan of a few bytes can name any number of sectors, and checking it takes memory for each.
pub const max_sector_count = 1 << 20

pub type SectorSize = Int where 1 <= it <= max_slot_size, "has to be from 1 to 1073741824"
pub type Count = Int where 0 <= it <= max_slot_size, "has to be from 0 to 1073741824"

// The SHA-256 of a whole slot, or of a plan's file.
pub type Digest = [u8; 32]

pub data Header {
  layout: Layout,
  spare_count: Count,
  new_size: Count,  // the new image's size, without its padding
  old_digest: Digest,
  new_digest: Digest,
}

// A run of a new sector's bytes. `reuse` names a sector of the old image, and reads it from
// wherever it's kept at the time.
pub type Piece =
  | reuse(sector: Count, at: Count, size: Length)
  | literal(LiteralBytes)
  | fill(byte: u8, size: Length)

pub type Length = Int where 1 <= it <= max_slot_size
pub type LiteralBytes = List<u8> where 1 <= it.size <= max_slot_size

// Each step erases one block and programs it. It never reads that block, so a step that was cut
// short can be done again from its start.
pub type Step =
  | stash(sector: Count, spare: Count)  // saves an old sector, which the next step rewrites
  | rewrite(sector: Count, pieces: List<Piece>)

pub type Place = sector(Size) | spare(Size)

// What the steps do with one sector of the old image.
pub data Fate {
  rewritten_at: Size,  // the number of steps, if it's never rewritten
  needed_until: Size,  // one more than the last step that reuses it, or 0
  spare: Count,        // where it's stashed, if it is
}

// Steps that have passed the check in `Plan.of`.
pub type Plan {
  pub readonly header: Header,
  pub readonly steps: List<Step>,
  pub readonly fates: List<Fate>,
  pub readonly digest: Digest,  // of its file, which is how the journal tells it from other plans
}
  claim @fates.size == @header.sector_count() and @fates == trace_fates(@header, @steps)
  claim @header.spare_count <= @header.sector_count() <= max_sector_count
  claim @header.new_size <= @header.slot_size() <= max_slot_size
  claim every index in 0..@steps.size { is_sound_step(@header, @steps, @fates, index) }
  claim every sector in 0..@fates.size { is_sound_fate(@steps, sector, @fates[sector]) }
  claim @digest[..] == sha256_of(plan_file.file_bytes(@header, @steps))

// Steps and sectors are counted from 0.
pub type Unsound = bad_sizes | bad_step(Size) | erases_needed_sector(Size)

Unsound is Shown {
  fn text(self) -> LogLine {
    match self {
      :bad_sizes => "its sizes don't fit together"
      :bad_step(step) => "step {step} is impossible"
      :erases_needed_sector(sector) => "it would erase old sector {sector} while it's still needed"
    }
  }
}

pub fn Header.sector_count(self) -> Size { @layout.sector_count() }

pub fn Header.slot_size(self) -> Int { @layout.slot_size() }

// Whether these are the images that the header names. Only the new one has a size of its own,
// so the old one may end in any number of blank bytes.
pub spec fn Header.is_old_image(self, image: [u8]) -> Bool {
  in_slot = min(image.size, @slot_size())
  sha256_of(with_blanks(image[..in_slot], @slot_size())) == @old_digest[..]
    and is_blank_from(image, in_slot)
}

pub spec fn Header.is_new_image(self, image: [u8]) -> Bool {
  image.size == @new_size and sha256_of(with_blanks(image, @slot_size())) == @new_digest[..]
}

pub fn Piece.length(self) -> Length {
  match self {
    :reuse(_, _, size) | :fill(_, size) => size
    :literal(bytes) => bytes.size
  }
}

// The step is in range, and the fates agree with what it does.
pub spec fn is_sound_step(header: Header, steps: [Step], fates: [Fate], index: Int) -> Bool {
  match steps.get(index) {
    some(:stash(sector, spare)) => sector < fates.size
      and spare < header.spare_count
      and fates[sector].rewritten_at == index + 1 < steps.size
    some(:rewrite(sector, pieces)) => sector < fates.size
      and fates[sector].rewritten_at == index
      and pieces.sum(piece => piece.length()) == header.layout.size_of(sector)
      and every piece in pieces { is_readable(piece, header.layout, fates, index) }
    none => false
  }
}

pub spec fn is_readable(piece: Piece, layout: Layout, fates: [Fate], step: Int) -> Bool {
  :reuse(sector, at, size) = piece else return true
  sector < fates.size and at + size <= layout.size_of(sector) and step < fates[sector].needed_until
}

// A sector that's needed after it's erased was stashed just before, in a spare that's left alone.
pub spec fn is_sound_fate(steps: [Step], sector: Int, fate: Fate) -> Bool {
  if fate.rewritten_at > steps.size or fate.needed_until > steps.size { return false }
  if fate.rewritten_at < steps.size and not rewrites(steps[fate.rewritten_at], sector) {
    return false
  }

  fate.needed_until <= fate.rewritten_at
    or is_saved(steps, sector, fate.spare, fate.rewritten_at, fate.needed_until)
}

pub spec fn rewrites(step: Step, sector: Int) -> Bool {
  step is :rewrite(rewritten, _) and rewritten == sector
}

pub spec fn reuses(step: Step, sector: Int) -> Bool {
  step is :rewrite(_, pieces)
    and any piece in pieces { piece is :reuse(source, _, _) and source == sector }
}

// The step before `from` stashes the sector in the spare, and no step in `from..until` erases that.
pub spec fn is_saved(steps: [Step], sector: Int, spare: Int, from: Int, until: Int) -> Bool {
  0 < from <= until <= steps.size
    and steps[from - 1] is :stash(stashed, into)
    and stashed == sector
    and into == spare
    and every index in from..until { not (steps[index] is :stash(_, erased) and erased == spare) }
}

// No step erases bytes that it or a later step still needs, unless they've been saved elsewhere.
pub proof fn nothing_needed_is_erased(plan: Plan, sector: Count, eraser: Size, reader: Size) {
  require eraser <= reader < plan.steps.size
  require rewrites(plan.steps[eraser], sector), reuses(plan.steps[reader], sector)
  claim any spare in 0..plan.header.spare_count {
    is_saved(plan.steps, sector, spare, eraser, reader + 1)
  }
}

// Refuses steps that are out of range, that don't fill their sectors, or that erase the last copy
// of a sector that's still needed.
pub fn Plan.of(header: Header, take steps: List<Step>) -> Plan fails Unsound {
  claim if succeeds { result.header == header and result.steps == old steps }
  claim every plan: Plan {
    if plan.header == header and plan.steps == old steps { succeeds and result == plan }
  }

  if not header.is_possible() { fail :bad_sizes }
  fates = trace_fates(header, steps)
  for index in 0..steps.size {
    if not is_possible_step(header, steps, fates, index) { fail :bad_step(index) }
  }

  ends = stash_ends(steps, header.spare_count)
  for sector in 0..fates.size {
    if not is_kept(steps, ends, sector, fates[sector]) { fail :erases_needed_sector(sector) }
  }

  digest = sha256(plan_file.write(header, steps))
  Plan { header, steps, fates, digest }
}

// Where an old sector is during the given step, if it's still needed then.
pub fn Plan.place_of(self, sector: Size, step: Size) -> Place {
  require sector < @fates.size

  fate = @fates[sector]
  if step < fate.rewritten_at { :sector(sector) } else { :spare(fate.spare) }
}

// What a step erases.
pub fn Plan.target(self, step: Size) -> Place {
  require step < @steps.size
  claim match result {
    :sector(sector) => sector < @header.sector_count() and rewrites(@steps[step], sector)
    :spare(spare) => spare < @header.spare_count and @steps[step] is :stash(_, _)
  }

  match @steps[step] {
    :stash(_, spare) => :spare(spare)
    :rewrite(sector, _) => :sector(sector)
  }
}

pub spec fn Plan.rewrites(self, sector: Int) -> Bool {
  any step in @steps { rewrites(step, sector) }
}

// The plan erases no sector that's the same in both images.
pub spec fn Plan.erases_only_changes(self, old_image: [u8], new_image: [u8]) -> Bool {
  every sector in 0..@header.sector_count() {
    if @rewrites(sector) { differ_in(old_image, new_image, sector, @header.layout) }
  }
}

pub spec fn differ_in(one: [u8], other: [u8], sector: Count, layout: Layout) -> Bool {
  any at in layout.start_of(sector)..layout.end_of(sector) {
    (one.get(at) else blank) != (other.get(at) else blank)
  }
}

fn Header.is_possible(self) -> Bool {
  @new_size <= @slot_size() <= max_slot_size and @spare_count <= @sector_count() <= max_sector_count
}

// This only proposes the fates, which are then checked against the steps. So it passes over a
// sector that's out of range, whose step is refused afterward.
fn trace_fates(header: Header, steps: [Step]) -> List<Fate> {
  claim result.size == header.sector_count()

  untouched = Fate { rewritten_at: steps.size, needed_until: 0, spare: 0 }
  var fates = List.filled(header.sector_count(), untouched)
  for index, step in steps {
    match step {
      :stash(sector, spare) => if edit fates.get(sector) is some(fate) { fate.spare = spare }
      :rewrite(sector, pieces) => {
        if edit fates.get(sector) is some(fate) { fate.rewritten_at = index }
        for piece in pieces {
          :reuse(source, _, _) = piece else continue
          if edit fates.get(source) is some(fate) { fate.needed_until = index + 1 }
        }
      }
    }
  }

  fates
}

fn is_possible_step(header: Header, steps: [Step], fates: [Fate], index: Size) -> Bool {
  require index < steps.size
  claim result == is_sound_step(header, steps, fates, index)

  match steps[index] {
    :stash(sector, spare) => {
      fate = fates.get(sector) else return false
      spare < header.spare_count and fate.rewritten_at == index + 1 and index + 1 < steps.size
    }
    :rewrite(sector, pieces) => {
      fate = fates.get(sector) else return false
      fate.rewritten_at == index and fills_sector(pieces, sector, header.layout, fates, index)
    }
  }
}

// Whether the pieces add up to one sector, and each reuses bytes that are kept until this step.
fn fills_sector(pieces: [Piece], sector: Count, layout: Layout, fates: [Fate], step: Size) -> Bool {
  claim result
    == (pieces.sum(piece => piece.length()) == layout.size_of(sector)
      and every piece in pieces { is_readable(piece, layout, fates, step) })

  sector_size = layout.size_of(sector)
  var filled = 0
  for piece in pieces {
    if piece is :reuse(source, at, size) {
      fate = fates.get(source) else return false
      if at + size > layout.size_of(source) or step >= fate.needed_until { return false }
    }

    if piece.length() > sector_size - filled { return false }
    filled += piece.length()
  }

  filled == sector_size
}

// For each stash, the next step that erases its spare, or else the number of steps. A search
// from each stash would take minutes on a plan that holds many at once.
fn stash_ends(steps: [Step], spare_count: Count) -> List<Size> {
  proved require every step in steps {
    if step is :stash(_, spare) { spare < spare_count }
  }

  claim are_stash_ends(steps, result, 0)

  var ends = List.filled(steps.size, Size(0)), next_erase = List.filled(spare_count, steps.size)
  for index, step in reverse steps {
    // From `index` on, the ends are right, and `next_erase` has each spare's first stash.
    invariant are_stash_ends(steps, ends, index)
    invariant every spare in 0..spare_count {
      is_next_erase(steps, spare, index, next_erase[spare])
    }

    :stash(_, spare) = step else continue
    ends[index] = next_erase[spare]
    next_erase[spare] = index
  }

  ends
}

spec fn are_stash_ends(steps: [Step], ends: [Size], first: Size) -> Bool {
  ends.size == steps.size and every index in first..steps.size {
    if steps[index] is :stash(_, spare) { is_next_erase(steps, spare, index + 1, ends[index]) }
  }
}

spec fn is_next_erase(steps: [Step], spare: Int, from: Int, end: Int) -> Bool {
  0 <= from <= end <= steps.size
    and (end == steps.size or erases_spare(steps[end], spare))
    and every index in from..end { not erases_spare(steps[index], spare) }
}

spec fn erases_spare(step: Step, spare: Int) -> Bool {
  step is :stash(_, erased) and erased == spare
}

// Whether an old sector is somewhere in flash for as long as it's needed.
fn is_kept(steps: [Step], ends: [Size], sector: Size, fate: Fate) -> Bool {
  proved require are_stash_ends(steps, ends, 0)
  claim result == is_sound_fate(steps, sector, fate)

  if fate.rewritten_at > steps.size or fate.needed_until > steps.size { return false }
  if fate.rewritten_at < steps.size {
    :rewrite(rewritten, _) = steps[fate.rewritten_at] else return false
    if rewritten != sector { return false }
  }

  if fate.needed_until <= fate.rewritten_at { return true }
  some(:stash(stashed, spare)) = steps.get(fate.rewritten_at - 1) else return false
  stashed == sector and spare == fate.spare and fate.needed_until <= ends[fate.rewritten_at - 1]
}
