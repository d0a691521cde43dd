// The bootloader's record of how far an update has got. It's the chip's last block:
//
//   32 bytes  the digest of the image that the update began from, written once that was checked
//   the rest  one byte for each step, which is programmed when the step is done
//
// A byte that's partly programmed counts as a mark, since it's only begun after its step is done.
// So no byte is ever programmed twice.
import ./flash { Chip, blank }
import ./plans { Plan }

const digest_size = 32

pub fn size_needed(plan: Plan) -> Size { digest_size + plan.steps.size }

pub fn fits(chip: Chip, plan: Plan) -> Bool {
  chip.blocks.size > 0 and chip.blocks[chip.blocks.size - 1].size >= size_needed(plan)
}

// Returns none unless an update has begun from this plan's old image.
pub fn steps_done(chip: Chip, plan: Plan) -> Size? {
  require fits(chip, plan)

  record = chip.blocks[chip.blocks.size - 1]
  if record[..digest_size] != plan.header.old_digest[..] { return none }
  var done = plan.steps.size
  while done > 0 and record[digest_size + done - 1] == blank { done -= 1 }
  done
}

pub fn begin(edit chip: Chip, plan: Plan) {
  require fits(chip, plan)

  chip.replace(chip.blocks.size - 1, plan.header.old_digest)
}

pub fn mark_done(edit chip: Chip, plan: Plan, step: Size) {
  require fits(chip, plan), step < plan.steps.size

  chip.program(chip.blocks.size - 1, digest_size + step, [0])
}
