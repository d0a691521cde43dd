import ./chip_map
import ./command_tests/scenes { exact_map, new_image, old_image, upload_for }

// Tries an upload that should make the new image.
fn try_from(
  image: [u8],
  upload: [u8],
  no_resets: Bool,
  satellite: Satellite = :unmapped,
) -> Outcome {
  try_upload(upload, image, new_image(), satellite, page_size: 256, no_resets)
}

test "a new plan's trial notices an image that's wrong by one byte, or by its length" {
  no_resets = each(false, true)
  expect try_from(old_image(), upload_for(new_image()), no_resets).image == new_image()

  // The plan is sound and matches its own digests, so only the comparison can refuse it.
  var other = new_image()
  match each(0..4) {
    0 => other[0] ^= 1
    1 => other[other.size - 1] ^= 1
    2 => other.truncate(other.size - 1)
    else => other.push(0xff)
  }

  expect try_from(old_image(), upload_for(other), no_resets) fails :wrong_image
}

test "a new plan's trial notices one that can't be read, or that starts from another image" {
  no_resets = each(false, true)
  upload = upload_for(new_image())
  expect try_from(old_image(), upload[..upload.size - 1], no_resets) fails :unreadable(
    :bad_checksum
  )
  expect try_from(new_image(), upload, no_resets) fails :refused(:wrong_image)
}

test "a new plan's trial notices one that doesn't fit the map" {
  map = chip_map.parse(exact_map.replace("spare", "keep"))
  upload = upload_for(new_image())
  expect try_from(old_image(), upload, no_resets: true, :mapped(map)) fails :refused(:wrong_chip)
}
