fn used_chip() -> Chip {
  Chip.new(
    [List.filled(64, u8(0)), List.filled(64, u8(7))],
    image_sectors: 2,
    spare_sectors: 0,
    page_size: 64,
  )
}

test "erasing and programming change only their own bytes" {
  var chip = used_chip()
  chip.erase(0)
  chip.program(0, 1, [1, 2])
  expect chip.blocks[0] == [blank, 1, 2] + List.filled(61, blank)
  expect chip.blocks[1] == used_chip().blocks[1]
}

test "the power fails during the chosen operation, and then comes back" {
  var chip = used_chip()
  chip.schedule(Cut { after: 1, tear: :not_begun })
  chip.erase(0)
  expect chip.erase(1) fails PowerLost {}
  expect chip.blocks[1] == used_chip().blocks[1]
  chip.erase(1)
  expect chip.blocks[1] == List.filled(64, blank)
}

test "a torn erase leaves a block neither old nor blank" {
  var chip = used_chip()
  chip.schedule(Cut { after: 0, tear: each(:first_bytes, :some_bits) })
  expect chip.erase(0) fails PowerLost {}
  expect chip.blocks[0].any(byte => byte != 0) and chip.blocks[0].any(byte => byte != blank)
}

test "a torn program clears only bits that it was asked to" {
  var chip = used_chip()
  chip.erase(0)
  chip.schedule(Cut { after: 0, tear: each(Tear.all) })
  expect chip.program(0, 0, List.filled(64, u8(0x0f))) fails PowerLost {}
  expect chip.blocks[0].all(byte => byte & 0x0f == 0x0f)
}

test "an operation can be done although the power failed" {
  var chip = used_chip()
  chip.schedule(Cut { after: 0, tear: :all_done })
  expect chip.erase(0) fails PowerLost {}
  expect chip.blocks[0] == List.filled(64, blank)
}
