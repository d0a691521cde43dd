// The ground's side: makes a plan that turns one image into another in place.
import sha256 { sha256 }
import ./chip_map { Spares }
import ./drafts { Draft }
import ./flash
import ./layouts { Layout }
import ./matching { Index }
import ./plan_file
import ./plans { Count, Header, Plan, SectorSize }

pub data TooLarge {}

TooLarge is Shown {
  fn text(self) -> LogLine {
    "an image can't be over 1 GiB, or {plans.max_sector_count} sectors"
  }
}

// Makes a plan for a chip with no map, whose sectors and spares all have one size.
pub fn plan_for_sector_size(
  old_image: [u8],
  new_image: [u8],
  sector_size: SectorSize,
  spare_count: Count,
) -> Plan fails TooLarge {
  // It gives up only on images that are over the limits in README.md.
  spec sectors = max(old_image.size, new_image.size).ceil_div(sector_size)
  claim fails == (sectors > 1_048_576 or sectors * sector_size > 1_073_741_824)

  claim if succeeds { result.header.spare_count <= spare_count }
  claim if succeeds { result.header.layout.is_all(sector_size) }
  claim if succeeds { result.erases_only_changes(old_image, new_image) }
  claim if succeeds {
    result.header.is_old_image(old_image) and result.header.is_new_image(new_image)
  }

  sector_count = max(old_image.size, new_image.size).ceil_div(sector_size)
  slot_size = sector_count * sector_size
  if slot_size > plans.max_slot_size or sector_count > plans.max_sector_count { fail TooLarge {} }
  spares = Spares { count: spare_count, size: sector_size }
  plan_for_slot(old_image, new_image, Layout.uniform(sector_size, sector_count), spares)
}

// Makes a plan for a slot that holds both images. It's the smaller of the one that a search finds,
// and one which assumes that just one range was inserted or deleted.
pub fn plan_for_slot(old_image: [u8], new_image: [u8], layout: Layout, spares: Spares) -> Plan {
  require max(old_image.size, new_image.size) <= layout.slot_size() <= plans.max_slot_size
  require layout.sector_count() <= plans.max_sector_count
  claim result.header.layout == layout and result.header.spare_count <= spares.count
  claim result.erases_only_changes(old_image, new_image)
  claim result.header.is_old_image(old_image) and result.header.is_new_image(new_image)

  Job.new(old_image, new_image, layout).best_upload(spares).plan
}

// The work that doesn't depend on the spares. Each plan sets its header's count of those.
pub type Job {
  pub readonly header: Header,
  index: Index,
  new_slot: List<u8>,
  search: Draft,
  splices: List<Draft>,
}

pub type Upload { pub readonly plan: Plan, pub readonly size: Size }
  claim @size == plan_file.file_bytes(@plan.header, @plan.steps).size

pub fn Job.new(old_image: [u8], new_image: [u8], layout: Layout) -> Job {
  require max(old_image.size, new_image.size) <= layout.slot_size() <= plans.max_slot_size
  require layout.sector_count() <= plans.max_sector_count
  claim result.header.layout == layout
  claim result.header.is_old_image(old_image) and result.header.is_new_image(new_image)
  claim every sector: Count {
    if result.may_rewrite(sector) { plans.differ_in(old_image, new_image, sector, layout) }
  }

  old_slot = flash.padded(old_image, layout.slot_size())
  new_slot = flash.padded(new_image, layout.slot_size())
  header = Header {
    layout,
    spare_count: 0,
    new_size: new_image.size,
    old_digest: sha256(old_slot),
    new_digest: sha256(new_slot),
  }

  changed = changed_sectors(old_slot, new_slot, layout)
  index = Index.new(old_slot, layout)
  search = Draft.new(:search, changed, index, new_slot)
  splices = matching.splice_shifts(old_image, new_image)
    .map(shift => Draft.new(:splice(shift), changed, index, new_slot))
  Job { header, index, new_slot, search, splices }
}

pub spec fn Job.may_rewrite(self, sector: Int) -> Bool {
  @search.has(sector) or any splice in @splices { splice.has(sector) }
}

pub fn Job.best_upload(self, spares: Spares) -> Upload {
  claim result.plan.header == Header { ..@header, spare_count: result.plan.header.spare_count }
  claim result.plan.header.spare_count <= spares.count
  claim every sector: Count {
    if result.plan.rewrites(sector) { @may_rewrite(sector) }
  }

  var best = @upload_of(@search, spares)
  for splice in @splices {
    // One that's nearly all literals is slow to finish, so that's skipped unless it may save 1%.
    if splice.least_size() > best.size - best.size / 100 { continue }
    rival = @upload_of(splice, spares)
    if rival.size < best.size { best = rival }
  }

  best
}

fn Job.upload_of(self, draft: Draft, spares: Spares) -> Upload {
  claim result.plan.header == Header { ..@header, spare_count: result.plan.header.spare_count }
  claim result.plan.header.spare_count <= spares.count
  claim every sector: Count {
    if result.plan.rewrites(sector) { draft.has(sector) }
  }

  usable = Spares { ..spares, count: min(spares.count, draft.wished.size) }
  schedule = draft.schedule(@header.layout, usable)
  plan = draft.sequence(schedule, @index, @new_slot).into_plan(@header, usable.count)
  Upload { size: plan_file.encode(plan).size, plan }
}

fn changed_sectors(old_slot: [u8], new_slot: [u8], layout: Layout) -> List<Count> {
  require old_slot.size == new_slot.size == layout.slot_size()
  require layout.sector_count() <= plans.max_sector_count
  claim every sector in result { plans.differ_in(old_slot, new_slot, sector, layout) }

  List
    .filled_by(layout.sector_count(), sector => Count(sector))
    .filter(sector => layout.bytes_of(old_slot, sector) != layout.bytes_of(new_slot, sector))
}
