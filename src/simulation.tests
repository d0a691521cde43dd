import ./samples

test "with and without resets, it makes the new image" {
  page_size: PageSize = each(1, 3, 256)
  expect run_once(samples.plan(), samples.old_image, page_size)
    == Outcome { image: copy samples.new_image.bytes, resets: 0 }
  expect run_with_resets(samples.plan(), samples.old_image, page_size).image
    == samples.new_image.bytes
}

test "every operation is torn" {
  // Beginning the journal is an erase and 16 pages. A step is an erase, two pages and a mark.
  var chip = load(samples.plan(), samples.old_image, 2)
  expect reset_every_operation(edit chip, samples.plan(), :all_done) == 17 + 5 * 4

  // If a mark isn't begun, the boot that makes it goes on, and is reset in the next step's erase.
  chip = load(samples.plan(), samples.old_image, 2)
  expect reset_every_operation(edit chip, samples.plan(), :not_begun) == 17 + 5 * (4 + 1)
}

test "a wrong, short or long image is refused" {
  image = each("Abcdefghijklmnop", "abcdefghijklmno", "abcdefghijklmnopq", "", samples.new_image)
  expect run_with_resets(samples.plan(), image, 256) fails :wrong_image
}

test "any number of blanks may follow the image, and nothing else" {
  var dump = flash.padded(samples.old_image, 16 + each(1..=9))
  expect run_with_resets(samples.plan(), dump, 256).image == samples.new_image.bytes
  dump[dump.size - 1] = 0xfe
  expect run_with_resets(samples.plan(), dump, 256) fails :wrong_image
}
