import ./plans { Count }
import ./samples { noise }

const sector = 256

// Swaps each pair of eight old sectors, which makes four cycles, and adds bytes to be uploaded.
fn swapped_image(added: Size) -> List<u8> {
  var image = noise(8 * sector)
  for pair in 0..4 { image.chunk(pair, 2 * sector).rotate_left(sector) }
  image + noise(added, seed: 2)
}

fn spill_map(spare_count: Int, upload_room: Int) -> ChipMap {
  chip_map.parse("image 12 256\njournal 1 99\nspare {spare_count} 256\nupload 1 {upload_room}")
}

const spill_slot = Layout.uniform(sector, 12)

fn with_spares(image: [u8], count: Count) -> Plan {
  plan_for_slot(noise(8 * sector), image, spill_slot, Spares { count, size: sector })
}

fn spill_plan(image: [u8], map: ChipMap) -> Plan {
  plan_around_spill(noise(8 * sector), image, spill_slot, map)
}

test "a spill takes a spare from the stashes, and the rest are still used in turn" {
  image = swapped_image(added: 300)
  usual = with_spares(image, 3)
  size = plan_file.encode(usual).size
  expect usual.header.spare_count == 3

  expect spill_plan(image, spill_map(3, size)) == usual
  expect spill_plan(image, spill_map(3, size - each(1, 256))) == with_spares(image, 2)
  expect spill_plan(image, spill_map(3, size - 257)) == with_spares(image, 1)
}

test "a plan is kept if the spill takes only spares that it doesn't use" {
  image = swapped_image(added: 600)
  usual = with_spares(image, 6)
  expect usual.header.spare_count == 4
  expect spill_plan(image, spill_map(6, plan_file.encode(usual).size - 512)) == usual
}

test "an upload that grows for the lack of one spare may take another" {
  // Each sector has a quarter of each of four old ones, so several are kept at once.
  old_image = noise(8 * sector)
  var image = copy old_image
  for part in 0..16 {
    from = (part % 4 * 4 + part / 4) * 64
    image[part * 64..part * 64 + 64].copy_from(old_image[from..from + 64])
  }

  image.extend(noise(300, seed: 2))
  sizes = List.filled_by(5, count => plan_file.encode(with_spares(image, count)).size)
  expect sizes[3] > sizes[4] and sizes[2] > sizes[3]
  expect spill_plan(image, spill_map(4, sizes[4] - 256)) == with_spares(image, 2)
}

test "an upload that's too large for all of the spares needs the lesser room of two plans" {
  image = swapped_image(added: 600)
  needed = plan_file.encode(with_spares(image, 1)).size + sector
  expect needed < plan_file.encode(with_spares(image, 0)).size

  upload_room = each(100, 600)
  expect spill_plan(image, spill_map(1, upload_room)) fails NoRoom {
    role: :upload,
    needed,
    available: upload_room + sector,
  }
}
