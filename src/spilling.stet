// Plans for --spill, where the stashes and the upload have to share the spares.
import ./chip_map { ChipMap, NoRoom, Spares }
import ./layouts { Layout }
import ./plan_file
import ./planner { Job, plan_for_slot }
import ./plans { Plan }

// Makes a plan that leaves alone the spares that its own upload spills into. With fewer spares the
// upload may grow and take more of them, so this goes on until they're enough for both, or even
// the plan with no spares is too large.
pub fn plan_around_spill(old_image: [u8], new_image: [u8], layout: Layout, map: ChipMap) -> Plan
    fails NoRoom {
  require max(old_image.size, new_image.size) <= layout.slot_size() <= plans.max_slot_size
  require layout.sector_count() <= plans.max_sector_count
  claim if succeeds {
    result.header.layout == layout and result.erases_only_changes(old_image, new_image)
  }

  claim if succeeds { fits_own_spill(map, result) }

  // It gives up only if neither the plan with all of the spares nor the one with none has room.
  spec usual = plan_for_slot(old_image, new_image, layout, map.spares)
  spec plain = plan_for_slot(old_image, new_image, layout, Spares { ..map.spares, count: 0 })
  claim if fails {
    not fits_own_spill(map, usual) and not fits_own_spill(map, plain)
  }

  claim if fails NoRoom { role: :upload, needed, available } {
    needed == min(need_of(usual, map.spares), need_of(plain, map.spares))
      and map.upload_room == available - map.spares.count * map.spares.size
  }

  // So it wouldn't give up if the `upload` sectors were larger by what it says they lack.
  claim if fails NoRoom { role: :upload, needed, available } {
    needed > available and every roomier: ChipMap {
      if is_roomier_by(needed - available, map, roomier) {
        fits_own_spill(roomier, usual) or fits_own_spill(roomier, plain)
      }
    }
  }

  job = Job.new(old_image, new_image, layout)
  var spares = map.spares, upload = job.best_upload(spares)
  room = map.spill_room() else return upload.plan
  usual_need = map.spill_need(upload.plan, upload.size)

  while spares.count > 0 and not map.can_fit_spill(upload.plan, upload.size) {
    decreases spares.count
    invariant spares.size == map.spares.size and spares.count <= map.spares.count
    invariant upload.plan == plan_for_slot(old_image, new_image, layout, spares)
    invariant spares == map.spares or not fits_own_spill(map, usual)

    spares = map.spilled(upload.size).spares
    _ = take upload  // It can be as large as the image, so it's freed before the next is made.
    upload = job.best_upload(spares)
  }

  if map.can_fit_spill(upload.plan, upload.size) { return upload.plan }
  prove spares == Spares { ..map.spares, count: 0 }
  prove upload.plan == plain

  // A short journal is named before a lack of upload room. The caller checks the journal of a plan
  // that's returned, but will never see this one.
  map.check_journal(upload.plan)
  needed = min(usual_need, map.spill_need(upload.plan, upload.size))
  fail NoRoom { role: :upload, needed, available: room }
}

spec fn fits_own_spill(map: ChipMap, plan: Plan) -> Bool {
  map.fits_spill(plan, plan_file.file_bytes(plan.header, plan.steps).size)
}

spec fn is_roomier_by(added: Int, map: ChipMap, roomier: ChipMap) -> Bool {
  roomier.spares == map.spares
    and map.upload_room is some(room)
    and roomier.upload_room == room + added
}

spec fn need_of(plan: Plan, spares: Spares) -> Int {
  plan_file.file_bytes(plan.header, plan.steps).size + plan.header.spare_count * spares.size
}
