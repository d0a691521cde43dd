// The trial that a new plan has to pass before it's saved, since the planner isn't proved right.
import ./bootloader { Refusal }
import ./chip_map { ChipMap }
import ./plan_file
import ./plans { Plan }
import ./satellites { Satellite }
import ./simulation { Outcome, PageSize }

// What can be wrong with a plan that has just been made. Each would be a bug in the planner.
pub type Flaw = unreadable(plan_file.Damaged) | refused(Refusal) | wrong_image

Flaw is Shown {
  fn text(self) -> LogLine {
    match self {
      :unreadable(reason) => "can't be read back: {reason}"
      :refused(reason) => "was refused: {reason.message}"
      :wrong_image => "makes the wrong image"
    }
  }
}

// Reads the upload as the satellite will, and fails unless it makes the new image, byte for byte.
pub fn try_upload(
  upload: [u8],
  old_image: [u8],
  new_image: [u8],
  satellite: Satellite,
  page_size: PageSize,
  no_resets: Bool,
) -> Outcome fails Flaw {
  claim if succeeds {
    plan_file.decode(upload) returns plan
      and satellite.fits_whole_update(plan, upload.size)
      and makes(plan, old_image, new_image, satellite.after_upload(upload.size), page_size)
      and result.image == new_image
  }

  claim if succeeds { simulation.run_with_resets called == not no_resets }

  plan = plan_file.decode(upload) catch e { fail :unreadable(e) }
  delivery = satellite.receive(plan, upload.size) catch e { fail :refused(e) }
  outcome = delivery.carry_out(old_image, page_size, no_resets) catch e { fail :refused(e) }
  if outcome.image != new_image { fail :wrong_image }
  outcome
}

// On this chip, the plan turns the one image into the other.
pub spec fn makes(
  plan: Plan,
  old_image: [u8],
  new_image: [u8],
  chip: ChipMap?,
  page_size: PageSize,
) -> Bool {
  simulation.is_runnable(chip, plan)
    and plan.header.is_old_image(old_image)
    and plan.header.is_new_image(new_image)
    and simulation.run_once(plan, old_image, page_size, chip) returns outcome
    and outcome.image == new_image
}
