// The satellite's side: it carries out a plan on flash, and is run again after each reset.
//
// All that it remembers from one boot to the next is in the journal. Before it erases anything, it
// works out the digest that the image would have after the remaining steps, and goes on only if
// that's the target's. So it doesn't have to trust the journal, or whatever is in the slot.
import sha256 { Sha256 }
import ./flash { Chip, PowerLost }
import ./journal
import ./plans { Digest, Piece, Plan }

pub table Refusal | message: LogLine {
  wrong_chip      | "the plan doesn't fit this flash"
  wrong_image     | "the starting image isn't the one that the plan was made for"
  wrong_result    | "the plan's steps wouldn't make the image that it names"
}

// One boot. It returns when the new image is in place.
pub fn install(edit chip: Chip, plan: Plan) fails Refusal | PowerLost {
  if not fits(chip, plan) { fail Refusal.wrong_chip }

  var first = 0
  if resume_point(chip, plan) is some(done) {
    first = done
  } else {
    if image_digest(chip, plan) != plan.header.old_digest { fail Refusal.wrong_image }
    if final_digest(chip, plan, 0) != plan.header.new_digest { fail Refusal.wrong_result }
    journal.begin(edit chip, plan)
  }

  for step in first..plan.steps.size {
    carry_out(edit chip, plan, step)
    journal.mark_done(edit chip, plan, step)
  }
}

// Whether the chip has the plan's sectors and spares, and then a journal that's long enough.
fn fits(chip: Chip, plan: Plan) -> Bool {
  used = plan.header.sector_count + plan.header.spare_count
  used < chip.blocks.size
    and chip.blocks[..used].all(block => block.size == plan.header.sector_size)
    and journal.fits(chip, plan)
}

// The step to go on from, if an update has begun and the flash is still as that update left it.
fn resume_point(chip: Chip, plan: Plan) -> Size? {
  done = try journal.steps_done(chip, plan)
  if final_digest(chip, plan, done) == plan.header.new_digest { done } else { none }
}

fn image_digest(chip: Chip, plan: Plan) -> Digest { final_digest(chip, plan, plan.steps.size) }

// The digest that the slot would have after the steps from `first` on. It only reads.
fn final_digest(chip: Chip, plan: Plan, first: Size) -> Digest {
  var hash = Sha256.new(), buffer = List<u8>()
  for sector, fate in plan.fates {
    if fate.rewritten_at >= first
        and plan.steps.get(fate.rewritten_at) is some(:rewrite(_, pieces)) {
      assemble(chip, plan, first, pieces, edit buffer)
      hash.add(buffer)
    } else {
      hash.add(chip.blocks[sector])
    }
  }

  hash.digest()
}

fn carry_out(edit chip: Chip, plan: Plan, step: Size) {
  var buffer = List<u8>()
  match plan.steps[step] {
    :stash(sector, _) => buffer.extend(chip.blocks[sector])
    :rewrite(_, pieces) => assemble(chip, plan, step, pieces, edit buffer)
  }

  chip.replace(plan.target(step), buffer)
}

// Puts a new sector in the buffer, reading each old sector from where it is during `step`.
fn assemble(chip: Chip, plan: Plan, step: Size, pieces: [Piece], edit buffer: List<u8>) {
  buffer.clear()
  for piece in pieces {
    match piece {
      :reuse(sector, at, size) => {
        buffer.extend(chip.blocks[plan.block_of(sector, step)][at..at + size])
      }
      :literal(bytes) => buffer.extend(bytes)
      :fill(byte, size) => buffer.grow_by(size, byte)
    }
  }
}
