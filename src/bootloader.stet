// The satellite's side: it carries out a plan on flash, and is run again after each reset.
//
// All that it remembers from one boot to the next is in the journal. Before it erases anything, it
// works out what the slot would hold after the remaining steps, and goes on only if that's the
// target. So it doesn't have to trust the journal, or whatever is in the slot.
part proofs/bootloader

import sha256 { Sha256, sha256_of }
import ./flash {
  Chip, PowerLost, differs_only_in, has_same_reserved, has_same_roles, is_blank, is_blank_from,
}
import ./journal
import ./plans { Count, Digest, Piece, Place, Plan }

pub table Refusal | message: LogLine {
  wrong_chip      | "the plan doesn't fit this flash"
  wrong_image     | "the starting image isn't the one that the plan was made for"
  wrong_result    | "the plan's steps wouldn't make the image that it names"
}

// One boot. It returns when the new image is in place.
pub fn install(edit chip: Chip, plan: Plan) fails Refusal | PowerLost {
  // It refuses just the flash that's neither the right start nor an update under way.
  claim (fails Refusal(_)) == not is_accepted(old chip, plan)
  claim if fails Refusal(_) { identical(chip, old chip) }
  claim before Chip.erase(_, _) { is_accepted(old chip, plan) }

  // A wrong starting image is refused, unless the journal says that this very plan has begun.
  claim if sha256_of(slot(old chip, plan)) != plan.header.old_digest[..] {
    fails Refusal(_) or journal.names(old chip.blocks, plan.digest)
  }

  claim if journal.names(chip.blocks, plan.digest) {
    journal.names(old chip.blocks, plan.digest) or is_right_start(old chip, plan)
  }

  // However short the plan's slot is, the rest of the image's area is blank, before and after.
  claim if not is_blank_past_slot(old chip, plan) { fails Refusal(_) }
  claim if succeeds { is_blank_past_slot(chip, plan) }

  // Each refusal gives the true reason.
  claim (fails Refusal(:wrong_chip)) == not fits_blocks_and_journal(old chip, plan)
  claim if fails Refusal(_) and fits_blocks_and_journal(old chip, plan) {
    (fails Refusal(:wrong_image))
      == (sha256_of(slot(old chip, plan)) != plan.header.old_digest[..]
        or not is_blank_past_slot(old chip, plan))
  }

  // Wherever the power fails, the next boot is accepted too, and no step that's done is lost.
  claim if is_accepted(old chip, plan) { is_accepted(chip, plan) }
  claim every done: Int {
    if is_under_way(old chip, plan, done) {
      any later in done..=plan.steps.size { is_under_way(chip, plan, later) }
    }
  }

  // It erases only its journal and what the steps name, and leaves every other block as it was.
  claim before Chip.erase(_, block) {
    block == (old chip.blocks).size - 1 or erases_from(old chip, plan, 0, block)
  }

  claim keeps_the_rest(old chip, chip, plan)

  // Whatever the plan, and wherever the power fails, the reserved sectors are never touched.
  claim has_same_reserved(old chip, chip)
  claim before Chip.erase(_, block) { not (old chip).is_reserved(block) }
  claim before Chip.program(_, block, _, _) { not (old chip).is_reserved(block) }

  // A stash never lands in the image's area.
  claim before Chip.erase(_, block) {
    if block < (old chip).image_sectors { plan.rewrites(block) }
  }

  // A boot that carries on doesn't begin the journal again, or go back to a step that's done.
  claim before Chip.erase(_, block) {
    every done: Size {
      if is_under_way(old chip, plan, done) { erases_from(old chip, plan, done, block) }
    }
  }

  // A boot whose power holds finishes, and a boot that finishes leaves the target in the slot.
  claim if old chip.has_steady_power() { never fails PowerLost(_) }
  claim if succeeds { is_new_slot(slot(chip, plan), plan) }

  claim never panics
  claim terminates

  if not can_fit_blocks_and_journal(chip, plan) { fail Refusal.wrong_chip }
  if not holds_nothing_more(chip, plan) { fail Refusal.wrong_image }
  if resume_point(chip, plan) is some(done) { return finish(edit chip, plan, done) }

  if image_digest(chip, plan) != plan.header.old_digest { fail Refusal.wrong_image }
  if not makes_target(chip, plan, 0) { fail Refusal.wrong_result }
  begin(edit chip, plan)
  finish(edit chip, plan, 0)
}

// A boot with none of the checks, for a simulation that has proved that they'd pass. A satellite
// can't know that about its flash, so it always runs `install`.
pub fn resume(edit chip: Chip, plan: Plan) fails Refusal | PowerLost {
  proved require is_resumable(chip, plan)
  claim same as install
  claim is_resumable(chip, plan)
  claim never panics

  done = journal.steps_done(chip, plan) else panic("the journal doesn't name this plan")
  finish(edit chip, plan, done)
}

// Makes the checks that `resume` leaves out.
pub fn can_resume(chip: Chip, plan: Plan) -> Bool {
  claim result == is_resumable(chip, plan)

  can_fit_blocks_and_journal(chip, plan)
    and holds_nothing_more(chip, plan)
    and resume_point(chip, plan) is not none
}

// The next boot would pass every check, and go on from the journal.
pub spec fn is_resumable(chip: Chip, plan: Plan) -> Bool {
  is_blank_past_slot(chip, plan)
    and any done in 0..=plan.steps.size { is_under_way(chip, plan, done) }
}

pub spec fn is_accepted(chip: Chip, plan: Plan) -> Bool {
  fits_blocks_and_journal(chip, plan)
    and is_blank_past_slot(chip, plan)
    and (is_right_start(chip, plan)
      or any done in 0..=plan.steps.size { is_under_way(chip, plan, done) })
}

// Finished or part way, one plan's update never excuses another plan from the check on its start.
pub proof fn another_plan_starts_afresh(chip: Chip, first: Plan, done: Int, second: Plan) {
  require is_under_way(chip, first, done), first.digest != second.digest
  claim is_accepted(chip, second)
    == (fits_blocks_and_journal(chip, second)
      and is_blank_past_slot(chip, second)
      and is_right_start(chip, second))
}

// The plan's sectors are the first ones of the image's area, and the chip has enough spares, room
// for each stash in its spare, and a long enough journal. The bootloader never checks the upload's
// room.
pub spec fn fits_blocks_and_journal(chip: Chip, plan: Plan) -> Bool {
  plan.header.sector_count() <= chip.image_sectors
    and plan.header.spare_count <= chip.spare_sectors
    and chip.image_sectors + chip.spare_sectors < chip.blocks.size
    and every sector in 0..plan.header.sector_count() {
      chip.blocks[sector].size == plan.header.layout.size_of(sector)
    }
    and every step in plan.steps {
      if step is :stash(sector, spare) {
        chip.blocks[sector].size <= chip.blocks[chip.image_sectors + spare].size
      }
    }
    and chip.blocks[chip.blocks.size - 1].size >= journal.size_needed(plan)
}

pub spec fn is_right_start(chip: Chip, plan: Plan) -> Bool {
  sha256_of(slot(chip, plan)) == plan.header.old_digest[..]
    and is_new_slot(final_slot(chip, plan, 0), plan)
}

pub spec fn is_under_way(chip: Chip, plan: Plan, done: Int) -> Bool {
  fits_blocks_and_journal(chip, plan)
    and journal.records(chip.blocks, plan, done)
    and is_new_slot(final_slot(chip, plan, done), plan)
}

// Whether any step from `first` on erases the block.
spec fn erases_from(chip: Chip, plan: Plan, first: Size, block: Int) -> Bool {
  any step in first..plan.steps.size { block_at(chip, plan.target(step)) == block }
}

spec fn keeps_the_rest(before: Chip, after: Chip, plan: Plan) -> Bool {
  has_same_roles(before, after) and every block in 0..before.blocks.size - 1 {
    erases_from(before, plan, 0, block) or after.blocks[block] == before.blocks[block]
  }
}

// The digest is of the whole slot, so only the blank bytes show that the image's size leaves none
// of it out.
pub spec fn is_new_slot(bytes: [u8], plan: Plan) -> Bool {
  sha256_of(bytes) == plan.header.new_digest[..] and is_blank_from(bytes, plan.header.new_size)
}

pub spec fn is_blank_past_slot(chip: Chip, plan: Plan) -> Bool {
  every block in plan.header.sector_count()..min(chip.image_sectors, chip.blocks.size) {
    is_blank_from(chip.blocks[block], 0)
  }
}

pub spec fn slot(chip: Chip, plan: Plan) -> [u8] {
  chip.blocks[..min(plan.header.sector_count(), chip.blocks.size)].flat_map(block => block)
}

// What the slot would hold after the steps from `first` on.
pub spec fn final_slot(chip: Chip, plan: Plan, first: Int) -> [u8] {
  opaque
  range_list(0, plan.fates.size).flat_map(sector => final_sector(chip, plan, first, sector))
}

spec fn final_sector(chip: Chip, plan: Plan, first: Int, sector: Int) -> [u8] {
  fate = plan.fates.get(sector) else return []
  if fate.rewritten_at >= first and plan.steps.get(fate.rewritten_at) is some(:rewrite(_, pieces)) {
    return assembled(chip, plan, first, pieces)
  }

  chip.blocks.get(sector) else []
}

spec fn assembled(chip: Chip, plan: Plan, step: Int, pieces: [Piece]) -> [u8] {
  pieces.flat_map(piece => piece_bytes(chip, plan, step, piece))
}

spec fn piece_bytes(chip: Chip, plan: Plan, step: Int, piece: Piece) -> [u8] {
  match piece {
    :reuse(sector, at, size) => {
      source = old_sector(chip, plan, step, sector)
      if at + size <= source.size { source[at..at + size] } else { [] }
    }
    :literal(bytes) => bytes
    :fill(byte, size) => repeated_byte(byte, size)
  }
}

// A spare may be larger than the sector that it holds.
spec fn old_sector(chip: Chip, plan: Plan, step: Int, sector: Count) -> [u8] {
  fate = plan.fates.get(sector) else return []
  block = if step < fate.rewritten_at { sector } else { chip.image_sectors + fate.spare }
  bytes = chip.blocks.get(block) else return []
  bytes[..min(plan.header.layout.size_of(sector), bytes.size)]
}

fn can_fit_blocks_and_journal(chip: Chip, plan: Plan) -> Bool {
  claim result == fits_blocks_and_journal(chip, plan)

  plan.header.sector_count() <= chip.image_sectors
    and plan.header.spare_count <= chip.spare_sectors
    and chip.image_sectors + chip.spare_sectors < chip.blocks.size
    and every sector in 0..plan.header.sector_count() {
      chip.blocks[sector].size == plan.header.layout.size_of(sector)
    }
    and plan.steps.all(step => match step {
      :stash(sector, spare) =>
        chip.blocks[sector].size <= chip.blocks[block_at(chip, :spare(spare))].size
      :rewrite(_, _) => true
    })
    and journal.is_long_enough(chip, plan)
}

// The digests cover only the plan's slot, and a longer image may begin with the same bytes.
fn holds_nothing_more(chip: Chip, plan: Plan) -> Bool {
  proved require fits_blocks_and_journal(chip, plan)
  claim result == is_blank_past_slot(chip, plan)

  chip.blocks[plan.header.sector_count()..chip.image_sectors].all(block => is_blank(block))
}

fn block_at(chip: Chip, place: Place) -> Int {
  match place {
    :sector(sector) => sector
    :spare(spare) => chip.image_sectors + spare
  }
}

// The step to go on from, if this plan has begun and the flash is still as it left it.
fn resume_point(chip: Chip, plan: Plan) -> Size? {
  proved require fits_blocks_and_journal(chip, plan)
  claim every done: Int { is_under_way(chip, plan, done) == (result == done) }

  done = try journal.steps_done(chip, plan)
  if makes_target(chip, plan, done) { done } else { none }
}

fn image_digest(chip: Chip, plan: Plan) -> Digest {
  proved require fits_blocks_and_journal(chip, plan)
  claim result[..] == sha256_of(slot(chip, plan))

  proof nothing_is_left_to_do(chip, plan)
  preview(chip, plan, plan.steps.size).digest
}

fn makes_target(chip: Chip, plan: Plan, first: Size) -> Bool {
  proved require fits_blocks_and_journal(chip, plan)
  claim result == is_new_slot(final_slot(chip, plan, first), plan)

  Preview { digest, is_padded } = preview(chip, plan, first)
  digest == plan.header.new_digest and is_padded
}

// `is_padded` is whether all the bytes past the new image's end are blank.
data Preview { digest: Digest, is_padded: Bool }

// What the slot would be like after the steps from `first` on. It only reads.
fn preview(chip: Chip, plan: Plan, first: Size) -> Preview {
  proved require fits_blocks_and_journal(chip, plan)
  claim result.digest[..] == sha256_of(final_slot(chip, plan, first))
  claim result.is_padded == is_blank_from(final_slot(chip, plan, first), plan.header.new_size)

  var hash = Sha256.new(), is_padded = true, buffer = List<u8>()
  spec var input: List<u8> = []
  for sector in 0..plan.fates.size {
    invariant hash.has_input(input) and input.size == plan.header.layout.start_of(sector)
    invariant input == range_list(0, sector).flat_map(each => final_sector(chip, plan, first, each))
    invariant is_padded == is_blank_from(input, plan.header.new_size)

    step = plan.fates[sector].rewritten_at
    bytes = if step >= first and plan.steps.get(step) is some(:rewrite(_, pieces)) {
      assemble(chip, plan, first, pieces, edit buffer)
      buffer[..]
    } else {
      chip.blocks[sector][..]
    }

    hash.add(bytes)
    image_end = (plan.header.new_size - plan.header.layout.start_of(sector)).clamp(0, bytes.size)
    if not is_blank(bytes[image_end..]) { is_padded = false }

    prove bytes == final_sector(chip, plan, first, sector)
    spec input = input + bytes
  }

  Preview { digest: hash.digest(), is_padded }
}

fn begin(edit chip: Chip, plan: Plan) fails PowerLost {
  proved require fits_blocks_and_journal(chip, plan) and is_right_start(chip, plan)
  claim fits_blocks_and_journal(chip, plan) and is_right_start(chip, plan)
  claim if succeeds { is_under_way(chip, plan, 0) }
  claim differs_only_in(old chip, chip, chip.blocks.size - 1)
  claim if old chip.has_steady_power() { succeeds and chip.has_steady_power() }

  proof the_journal_is_apart(chip, plan, 0)
  journal.begin(edit chip, plan)
}

fn finish(edit chip: Chip, plan: Plan, first: Size) fails PowerLost {
  proved require is_under_way(chip, plan, first)
  claim any later in first..=plan.steps.size { is_under_way(chip, plan, later) }
  claim if succeeds { is_new_slot(slot(chip, plan), plan) }

  claim if old chip.has_steady_power() { succeeds }
  claim before Chip.erase(_, block) { erases_from(old chip, plan, first, block) }
  claim keeps_the_rest(old chip, chip, plan)

  for step in first..plan.steps.size {
    // This is just what the next boot checks, if the power fails here.
    invariant is_under_way(chip, plan, step)
    invariant if old chip.has_steady_power() { chip.has_steady_power() }

    carry_out(edit chip, plan, step)
  }

  proof nothing_is_left_to_do(chip, plan)
}

fn carry_out(edit chip: Chip, plan: Plan, step: Size) fails PowerLost {
  proved require step < plan.steps.size and is_under_way(chip, plan, step)
  claim is_under_way(chip, plan, step + 1) or (fails and is_under_way(chip, plan, step))
  claim if old chip.has_steady_power() { succeeds and chip.has_steady_power() }
  claim before Chip.erase(_, block) { block == block_at(old chip, plan.target(step)) }
  claim keeps_the_rest(old chip, chip, plan)

  var buffer = List<u8>()
  match plan.steps[step] {
    :stash(sector, _) => buffer.extend(chip.blocks[sector])
    :rewrite(_, pieces) => assemble(chip, plan, step, pieces, edit buffer)
  }

  proof the_target_is_not_needed(chip, plan, step)
  chip.replace(block_at(chip, plan.target(step)), buffer)

  proof a_step_keeps_the_course(chip, plan, step)
  proof the_journal_is_apart(chip, plan, step)
  proof the_journal_is_apart(chip, plan, step + 1)
  journal.mark_done(edit chip, plan, step)
}

// Puts a new sector in the buffer, reading each old sector from where it is during `step`.
fn assemble(chip: Chip, plan: Plan, step: Size, pieces: [Piece], edit buffer: List<u8>) {
  proved require fits_blocks_and_journal(chip, plan)
  proved require every piece in pieces {
    plans.is_readable(piece, plan.header.layout, plan.fates, step)
  }

  claim buffer == assembled(chip, plan, step, pieces)
  claim buffer.size == pieces.sum(piece => piece.length())

  buffer.clear()
  for piece in pieces {
    match piece {
      :reuse(sector, at, size) => {
        buffer.extend(chip.blocks[block_at(chip, plan.place_of(sector, step))][at..at + size])
      }
      :literal(bytes) => buffer.extend(bytes)
      :fill(byte, size) => buffer.grow_by(size, byte)
    }
  }
}
