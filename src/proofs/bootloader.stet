// Why an update survives any reset: no operation changes what the slot would hold in the end.
part of bootloader

spec fn written_by(chip: Chip, plan: Plan, step: Int) -> [u8] {
  match plan.steps.get(step) {
    some(:stash(sector, _)) => chip.blocks.get(sector) else []
    some(:rewrite(_, pieces)) => assembled(chip, plan, step, pieces)
    none => []
  }
}

// Each old sector that's needed at step `j` or later reads the same there as at step `i`.
spec fn has_same_sources(a: Chip, i: Int, b: Chip, j: Int, plan: Plan) -> Bool {
  every sector in 0..plan.fates.size {
    if j < plan.fates[sector].needed_until {
      old_sector(a, plan, i, sector) == old_sector(b, plan, j, sector)
    }
  }
}

proof fn same_pieces(a: Chip, i: Int, b: Chip, j: Int, plan: Plan, step: Int) {
  require has_same_sources(a, i, b, j, plan), j <= step
  claim if plan.steps.get(step) is some(:rewrite(_, pieces)) {
    assembled(a, plan, i, pieces) == assembled(b, plan, j, pieces)
  }
}

proof fn nothing_is_left_to_do(chip: Chip, plan: Plan) {
  require fits_blocks_and_journal(chip, plan)
  claim final_slot(chip, plan, plan.steps.size) == slot(chip, plan)

  flat_map_same(
    range_list(0, plan.fates.size),
    sector => final_sector(chip, plan, plan.steps.size, sector),
    chip.blocks[..plan.fates.size],
    block => block,
  )
}

proof fn the_journal_is_apart(before: Chip, plan: Plan, step: Size) {
  require fits_blocks_and_journal(before, plan)
  claim every after: Chip {
    if differs_only_in(before, after, before.blocks.size - 1) {
      slot(after, plan) == slot(before, plan)
        and final_slot(after, plan, step) == final_slot(before, plan, step)
    }
  } by {
    one_journal_write(before, after, plan, step)
  }
}

proof fn one_journal_write(before: Chip, after: Chip, plan: Plan, step: Size) {
  require fits_blocks_and_journal(before, plan),
    differs_only_in(before, after, before.blocks.size - 1)
  claim slot(after, plan) == slot(before, plan)
  claim final_slot(after, plan, step) == final_slot(before, plan, step)

  prove after.blocks[..plan.fates.size] == before.blocks[..plan.fates.size]

  prove every sector in 0..plan.fates.size {
    final_sector(before, plan, step, sector) == final_sector(after, plan, step, sector)
  } by {
    same_pieces(before, step, after, step, plan, plan.fates[sector].rewritten_at)
  }
}

// Whatever a torn step leaves in its block, the update can go on from that step.
proof fn the_target_is_not_needed(before: Chip, plan: Plan, step: Size) {
  require fits_blocks_and_journal(before, plan), step < plan.steps.size
  claim every after: Chip {
    if differs_only_in(before, after, block_at(before, plan.target(step))) {
      final_slot(after, plan, step) == final_slot(before, plan, step)
        and written_by(after, plan, step) == written_by(before, plan, step)
    }
  } by {
    one_target_write(before, after, plan, step)
  }
}

proof fn one_target_write(before: Chip, after: Chip, plan: Plan, step: Size) {
  require fits_blocks_and_journal(before, plan), step < plan.steps.size
  require differs_only_in(before, after, block_at(before, plan.target(step)))
  claim final_slot(after, plan, step) == final_slot(before, plan, step)
  claim written_by(after, plan, step) == written_by(before, plan, step)

  // The plan's check is what matters here: no sector that's needed is in the block being erased.
  prove every sector in 0..plan.fates.size {
    if step < plan.fates[sector].needed_until { plan.place_of(sector, step) != plan.target(step) }
  }

  prove every sector in 0..plan.fates.size {
    final_sector(before, plan, step, sector) == final_sector(after, plan, step, sector)
  } by {
    same_pieces(before, step, after, step, plan, plan.fates[sector].rewritten_at)
  }
}

// Once a step's block is written, the update can go on from the next step.
proof fn a_step_keeps_the_course(chip: Chip, plan: Plan, step: Size) {
  require fits_blocks_and_journal(chip, plan), step < plan.steps.size
  require written_by(chip, plan, step).is_prefix_of(chip.blocks[block_at(chip, plan.target(step))])
  claim final_slot(chip, plan, step + 1) == final_slot(chip, plan, step)

  // A rewrite fills its whole sector, so only a stash can be shorter than its block.
  prove if plan.steps[step] is :rewrite(sector, pieces) {
    chip.blocks[sector] == assembled(chip, plan, step, pieces)
  } by {
    if plan.steps[step] is :rewrite(_, own) { pieces_add_up(chip, plan, step, own) }
  }

  prove every sector in 0..plan.fates.size {
    final_sector(chip, plan, step, sector) == final_sector(chip, plan, step + 1, sector)
  } by {
    if plan.fates[sector].rewritten_at > step {
      same_pieces(chip, step, chip, step + 1, plan, plan.fates[sector].rewritten_at)
    }
  }
}

proof fn pieces_add_up(chip: Chip, plan: Plan, step: Size, pieces: [Piece]) {
  require fits_blocks_and_journal(chip, plan)
  require every piece in pieces {
    plans.is_readable(piece, plan.header.layout, plan.fates, step)
  }

  claim assembled(chip, plan, step, pieces).size == pieces.sum(piece => piece.length())
}
