// The bootloader's record of how far an update has got. It's the chip's last block:
//
//   32 bytes  the digest of the plan, written once its starting image was checked
//   the rest  one byte for each step, which is programmed when the step is done
//
// A byte that's partly programmed counts as a mark, since it's only begun after its step is done.
// So no byte is ever programmed twice.
import ./flash { Chip, blank, differs_only_in }
import ./plans { Digest, Plan }

const digest_size = 32

pub fn size_needed(plan: Plan) -> Size { digest_size + plan.steps.size }

pub fn is_long_enough(chip: Chip, plan: Plan) -> Bool {
  chip.blocks.size > 0 and chip.blocks[chip.blocks.size - 1].size >= size_needed(plan)
}

pub spec fn names(blocks: [List<u8>], digest: Digest) -> Bool {
  blocks.last() is some(record)
    and record.size >= digest_size
    and record[..digest_size] == digest[..]
}

// The journal says that this very plan has begun, and has done this many steps.
pub spec fn records(blocks: [List<u8>], plan: Plan, done: Int) -> Bool {
  record = blocks.last() else return false
  0 <= done <= plan.steps.size
    and digest_size + plan.steps.size <= record.size
    and names(blocks, plan.digest)
    and (done == 0 or record[digest_size + done - 1] != blank)
    and every i in digest_size + done..digest_size + plan.steps.size { record[i] == blank }
}

// Returns none unless this plan has begun. Another plan's marks say nothing about this one's steps.
pub fn steps_done(chip: Chip, plan: Plan) -> Size? {
  require is_long_enough(chip, plan)
  claim every done: Int { records(chip.blocks, plan, done) == (result == done) }

  record = chip.blocks[chip.blocks.size - 1]
  if record[..digest_size] != plan.digest[..] { return none }
  var done = plan.steps.size
  while done > 0 and record[digest_size + done - 1] == blank { done -= 1 }
  done
}

pub fn begin(edit chip: Chip, plan: Plan) {
  require is_long_enough(chip, plan)
  claim differs_only_in(old chip, chip, chip.blocks.size - 1)
  claim if succeeds { records(chip.blocks, plan, 0) }
  claim if old chip.has_steady_power() { succeeds and chip.has_steady_power() }

  chip.replace(chip.blocks.size - 1, plan.digest)
}

pub fn mark_done(edit chip: Chip, plan: Plan, step: Size) {
  require is_long_enough(chip, plan), step < plan.steps.size
  proved require records(chip.blocks, plan, step)
  claim differs_only_in(old chip, chip, chip.blocks.size - 1)
  claim records(chip.blocks, plan, step + 1) or (fails and records(chip.blocks, plan, step))
  claim if old chip.has_steady_power() { succeeds and chip.has_steady_power() }

  chip.program(chip.blocks.size - 1, digest_size + step, [0])
}
