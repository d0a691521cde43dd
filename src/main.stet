// The command line. This is the only module that touches files.
part outputs

import cli
import io
import system
import ./bootloader { Refusal }
import ./chip_map
import ./flash
import ./plan_file
import ./planner
import ./plans { Count, Plan, SectorSize }
import ./report
import ./satellites { Delivery, Satellite }
import ./simulation { PageSize }
import ./spilling
import ./trial

// Plans a firmware update that rewrites the only image in place, and survives any reset.
type Command =
  // make a plan, try it on simulated flash, and save it
  | plan(old_image: cli.File, new_image: cli.File, plan: cli.File, PlanOptions)
  // carry out a saved plan on simulated flash that holds the image
  | run(image: cli.File, plan: cli.File, RunOptions)
  // list a saved plan's steps
  | show(plan: cli.File)

Command is cli.Cli

data PlanOptions {
  chip: cli.File?,            // a map of the chip's sectors
  spill: Bool,                // let a large upload run on into the spares
  sector_size: SectorSize?,   // the bytes that one erase clears (4096 by default)
  spares: Count?,             // how many spare sectors the satellite has (1 by default)
  page_size: PageSize = 256,  // the most bytes that one write programs
  no_resets: Bool,            // simulate just one run, with no resets
}
  where chip is none or (sector_size is none and spares is none),
    "--chip can't be given with --sector-size or --spares",
    chip is not none or not spill, "--spill needs --chip"

const default_sector_size = 4096
const default_spares = 1

PlanOptions is cli.Cli {
  chip as "--chip MAP",
  sector_size as "--sector-size BYTES",
  spares as "--spares N",
  page_size as "--page-size BYTES"
}

data RunOptions {
  out: cli.File?,             // where to save the finished image
  chip: cli.File?,            // a map of the chip's sectors
  spill: Bool,                // let a large upload run on into the spares
  page_size: PageSize = 256,  // the most bytes that one write programs
  no_resets: Bool,            // simulate just one run, with no resets
} where chip is not none or not spill, "--spill needs --chip"

RunOptions is cli.Cli {
  out as "-o --out FILE", chip as "--chip MAP", page_size as "--page-size BYTES"
}

const max_file_size = 2 << 30

data BlankImage {}

// The claims on `make_plan` and `run_plan` cover every file that's written.
claim never uses files except [io.read, io.is_same_file, io.save]
claim never uses io.save except [make_plan, run_plan]

// No file is read into memory without a limit of at most 2 GiB.
claim before io.read(_, max_bytes) { max_bytes <= 2_147_483_648 }

fn main() -> u8 {
  command = cli.read<Command>("slotless") catch e { return cli.report(e) }
  match command {
    :plan(old_image, new_image, plan, options) =>
      make_plan(old_image.path(), new_image.path(), plan.path(), options)
    :run(image, plan, options) => run_plan(image.path(), plan.path(), options)
    :show(plan) => show_plan(plan.path())
  } catch e {
    return match e {
      Refusal(reason) => io.report(1, "slotless: refused before any erase: {reason.message}")
      plan_file.Damaged(reason) => io.report(1, "slotless: refused before any erase: {reason}")
      chip_map.NoRoom(reason) => io.report(1, "slotless: {reason}")
      planner.TooLarge(reason) => io.report(2, "slotless: {reason}")
      chip_map.WrongMap(reason) => io.report(2, "slotless: {reason}")
      BlankImage(_) => io.report(2, "slotless: the new image is empty or blank")
      OutputIsInput(_) => io.report(2, "slotless: the output would overwrite an input")
      OutputIsStdout(_) => io.report(2, "slotless: the output can't be standard output")
      io.Error(reason) => io.report(2, "slotless: {reason}")
    }
  }

  0
}

fn make_plan(old_path: Path, new_path: Path, plan_path: Path, options: PlanOptions) {
  // What's saved is an upload that has been tried against these two images.
  claim before io.save(_, saved, _) { trial.try_upload(upload: saved) returned _ }
  claim before io.save(_, saved, _) {
    any io.read(first, _) returned old_image {
      first == old_path and any io.read(second, _) returned new_image {
        second == new_path and any read_satellite(_, _) returned satellite {
          is_the_satellite(satellite, options.chip, options.spill)
            and is_the_patch(saved, old_image, new_image, options, satellite)
        }
      }
    }
  }

  // Whatever the files held, what's saved doesn't wipe the firmware.
  claim before io.save(_, saved, _) {
    any io.read(path, _) returned old_image {
      path == old_path and any read_satellite(_, _) returned satellite {
        is_the_satellite(satellite, options.chip, options.spill)
          and leaves_firmware(saved, old_image, satellite, options.page_size)
      }
    }
  }

  // One byte that isn't blank is enough for a new image.
  claim if fails BlankImage(_) {
    any io.read(path, _) returned image { path == new_path and flash.is_blank_from(image, 0) }
  }

  claim before io.save(path, _, _) {
    path == plan_path and is_apart(path, old_path) and is_apart(path, new_path)
  }

  claim before io.save(path, _, _) { is_apart_from_map(path, options.chip) }
  claim before io.save(path, _, _) { is_apart_from_report(path) }
  claim before io.write_stdout(_) { io.save returned _ }
  claim if succeeds { io.write_stdout returned _ }

  check_output(plan_path, inputs: [old_path, new_path], options.chip)
  satellite = read_satellite(options.chip, options.spill)
  old_image = read_image(old_path)
  new_image = read_image(new_path)
  if flash.is_blank(new_image) { fail BlankImage {} }

  plan = plan_for(satellite, old_image, new_image, options)
  upload = plan_file.encode(plan)
  satellite.check_journal_and_upload(plan, upload.size)
  outcome = trial.try_upload(
    upload, old_image, new_image, satellite, options.page_size, options.no_resets,
  ) catch e {
    panic("a new plan {e}")
  }

  io.save(plan_path, upload)
  summary = report.summary(plan, upload.size, satellite.spill_of(upload.size))
  io.write_stdout(summary + report.verdict(outcome))
}

fn plan_for(satellite: Satellite, old_image: [u8], new_image: [u8], options: PlanOptions) -> Plan {
  claim if succeeds { result.erases_only_changes(old_image, new_image) }
  claim if succeeds and satellite is :unmapped {
    result.header.layout.is_all(options.sector_size else 4096)
      and result.header.spare_count <= (options.spares else 1)
  }

  longer = max(old_image.size, new_image.size)
  match satellite {
    :unmapped => {
      sector_size = options.sector_size else default_sector_size
      planner.plan_for_sector_size(
        old_image,
        new_image,
        sector_size,
        options.spares else default_spares,
      )
    }
    :mapped(map) => planner.plan_for_slot(old_image, new_image, map.slot_for(longer), map.spares)
    :spilling(map) => spilling.plan_around_spill(old_image, new_image, map.slot_for(longer), map)
  }
}

// The upload reads back as a plan for this satellite, which turns the one image into the other.
spec fn is_the_patch(
  upload: [u8],
  old_image: [u8],
  new_image: [u8],
  options: PlanOptions,
  satellite: Satellite,
) -> Bool {
  plan_file.decode(upload) returns plan
    and satellite.fits_whole_update(plan, upload.size)
    and (satellite is not :unmapped or plan.header.layout.is_all(options.sector_size else 4096))
    and (satellite is not :unmapped or plan.header.spare_count <= (options.spares else 1))
    and plan.erases_only_changes(old_image, new_image)
    and trial.makes(
      plan,
      old_image,
      new_image,
      satellite.after_upload(upload.size),
      options.page_size,
    )
}

spec fn leaves_firmware(
  upload: [u8],
  old_image: [u8],
  satellite: Satellite,
  page_size: PageSize,
) -> Bool {
  chip = satellite.after_upload(upload.size)
  plan_file.decode(upload) returns plan
    and simulation.is_runnable(chip, plan)
    and simulation.run_once(plan, old_image, page_size, chip) returns outcome
    and any byte in outcome.image { byte != 0xff }
}

fn run_plan(image_path: Path, plan_path: Path, options: RunOptions) {
  claim before io.save(_, saved, _) { is_the_target(saved, image_path, plan_path) }
  claim before io.save(path, _, _) { options.out is some(out) and path == out.path() }
  claim before io.save(path, _, _) { is_apart(path, image_path) and is_apart(path, plan_path) }
  claim before io.save(path, _, _) { is_apart_from_map(path, options.chip) }
  claim before io.save(path, _, _) { is_apart_from_report(path) }

  // Nothing is erased unless the plan fits the map, and that's the chip which is simulated.
  claim never uses flash.Chip.erase except [Delivery.carry_out]
  claim before Delivery.carry_out(delivery, _, _, _) {
    any read_satellite(_, _) returned satellite {
      is_the_satellite(satellite, options.chip, options.spill)
        and any io.read(path, _) returned upload {
          path == plan_path
            and plan_file.decode(upload) returns plan
            and delivery.plan == plan
            and satellite.fits_whole_update(plan, upload.size)
            and delivery.chip == satellite.after_upload(upload.size)
        }
    }
  }

  // It never calls a plan that fits a misfit.
  claim if fails Refusal(:wrong_chip) {
    any read_satellite(_, _) returned satellite {
      is_the_satellite(satellite, options.chip, options.spill)
        and any plan_file.decode(upload) returned plan {
          not satellite.fits_whole_update(plan, upload.size)
        }
    }
  }

  // The verdict is about the target too, and comes only after that's saved, if it was asked for.
  claim before io.write_stdout(text) {
    any Delivery.carry_out(_, _, _, no_resets) returned outcome {
      text == report.verdict(outcome).bytes
        and no_resets == options.no_resets
        and is_the_target(outcome.image, image_path, plan_path)
        and (options.out is none or any io.save(_, saved, _) returned _ { saved == outcome.image })
    }
  }

  claim if succeeds { io.write_stdout returned _ }

  // It never calls the right starting image wrong.
  claim if fails Refusal(:wrong_image) {
    any plan_file.decode(_) returned plan {
      any io.read(path, _) returned image {
        path == image_path and not plan.header.is_old_image(image)
      }
    }
  }

  out_path = options.out?.path()
  if out_path is some(path) {
    check_output(path, inputs: [image_path, plan_path], options.chip)
  }

  satellite = read_satellite(options.chip, options.spill)
  upload = read_upload(plan_path)
  delivery = satellite.receive(plan_file.decode(upload), upload.size)
  outcome = delivery.carry_out(read_image(image_path), options.page_size, options.no_resets)
  if out_path is some(path) { io.save(path, outcome.image) }
  io.write_stdout(report.verdict(outcome))
}

// The files held a sound plan and the image that it starts from, and `made` is the one that it
// names.
spec fn is_the_target(made: [u8], image_path: Path, plan_path: Path) -> Bool {
  any io.read(first, _) returned upload {
    first == plan_path
      and plan_file.decode(upload) returns plan
      and plan.header.is_new_image(made)
      and any io.read(second, _) returned image {
        second == image_path and plan.header.is_old_image(image)
      }
  }
}

// The satellite has the map that the file held, if one was given, and spills only if it may.
spec fn is_the_satellite(satellite: Satellite, map_file: cli.File?, may_spill: Bool) -> Bool {
  if map_file is some(given) {
    any io.read(path, _) returned text {
      path == given.path()
        and chip_map.parse(text) returns map
        and satellite == if may_spill { :spilling(map) } else { :mapped(map) }
    }
  } else {
    satellite is :unmapped
  }
}

fn show_plan(plan_path: Path) {
  upload = read_upload(plan_path)
  plan = plan_file.decode(upload)
  io.write_stdout(report.summary(plan, upload.size) + report.listing(plan))
}

fn read_image(path: Path) -> List<u8> { io.read(path, max_bytes: plans.max_slot_size) }

fn read_upload(path: Path) -> List<u8> { io.read(path, max_bytes: max_file_size) }

fn read_satellite(map_file: cli.File?, may_spill: Bool) -> Satellite {
  given = map_file else return :unmapped
  map = chip_map.parse(io.read(given.path(), max_bytes: max_file_size))
  if may_spill { :spilling(map) } else { :mapped(map) }
}
