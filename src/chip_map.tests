import ./samples

test "it reads the map of an STM32F405" {
  map = parse(samples.stm32_map)
  expect map.area == samples.layout([(65536, 1), (131072, 5)])
  expect map.spares == Spares { count: 1, size: 131072 }
  expect map.journal_size == 16384 and map.upload_room == 131072
  expect map.reserved == [16384, 16384, 16384, 131072]
}

test "a role may have many lines, and the image's make one group if they have one size" {
  map = parse(
    "upload 2 5\nspare 1 8\nimage 1 4\n\n#\nimage 2 4\nspare 2 8\njournal 1 9\nupload 1 7"
  )
  expect map.area == Layout.uniform(4, 3)
  expect map.spares == Spares { count: 3, size: 8 } and map.upload_room == 17
}

test "only the image and the journal are needed" {
  map = parse("journal 1 9\nimage 1 4\n")
  expect map.spares.count == 0 and map.reserved == [] and map.upload_room is none

  expect parse("") fails :missing(:image)
  expect parse("journal 1 9\n# image 1 4") fails :missing(:image)
  expect parse("image 1 4\nkeep 1 9") fails :missing(:journal)
}

test "gaps, comments and line endings don't matter" {
  plain = parse("journal 1 9\nimage 2 40")
  expect parse(" \tjournal\t1  9 \n \t\nimage 02 40#keep 1 1 # x\n\n") == plain
  expect parse("\u{feff}journal 1 9\r\n\r\nimage 2 40 # x\r\n") == plain
  expect parse(concat(["journal 1 9 # ", [0xb5, 0], "\nimage 2 40"])) == plain
}

fn mistake_in(text: [u8]) -> WrongMap? {
  _ = parse(text) catch e { return e }
  none
}

test "the first line that breaks a rule is named, and blank ones are counted" {
  (line, mistake): (Text, Mistake) = each(
    ("keep", :not_three_words),
    ("keep 1", :not_three_words),
    ("keep 1 # 16", :not_three_words),
    ("keep 1 16 16", :not_three_words),
    ("keep 1\r16", :not_three_words),
    ("Keep 1 16", :unknown_role),
    ("1 16 keep", :unknown_role),
    ("keep 0 16", :bad_number),
    ("keep 1 00", :bad_number),
    ("keep +1 16", :bad_number),
    ("keep 1 -16", :bad_number),
    ("keep 1 0x10", :bad_number),
    ("keep 1 16K", :bad_number),
    ("keep 1 1,024", :bad_number),
    ("keep 1 18446744073709551617", :too_large),
    ("keep 4294967296 4294967296", :too_large),
    ("keep 1073741824 1073741824", :too_large),
    ("image 1 16", :split_image),
    ("journal 1 64", :second_journal),
    ("spare 1 32", :other_spare_size),
  )

  expect mistake_in("image 1 16\n\n# a comment\njournal 1 64\nspare 1 16\n{line}\nwrong\n")
    == :at_line(6, mistake)
}

test "a wrong line comes before a missing role" {
  expect mistake_in("journal 2 64") == :at_line(1, :second_journal)
}

test "a chip may reach its limits, and not pass them" {
  for full in ["image 1048575 1\njournal 1 1", "image 1 1073741823\njournal 1 1"] {
    expect mistake_in(full) is none
    expect mistake_in("{full}\nkeep 1 1") == :at_line(3, :too_large)
  }
}

type Small = Int where 1 <= it <= 3
data Line { role: Role, count: Small, size: Small }

// The slow model lists every sector.
fn sizes_of(lines: [Line], roles: [Role]) -> List<Int> {
  lines
    .filter(line => roles.has(line.role))
    .flat_map(line => List.filled(line.count, Int(line.size)))
}

fn breaks_a_rule(lines: [Line]) -> Bool {
  lines.chunks_by(line => line.role).count(run => run[0].role == :image) > 1
    or sizes_of(lines, [:journal]).size > 1
    or Set.of(sizes_of(lines, [:spare])).size > 1
}

test "it agrees with a model, on any lines around an image and a journal" (
  others: List<Line>,
  at: [u8; 2],
) {
  var lines = copy others.first_items(5)
  lines.insert(Int(at[0]) % (lines.size + 1), Line { role: :image, count: 2, size: 1 })
  lines.insert(Int(at[1]) % (lines.size + 1), Line { role: :journal, count: 1, size: 3 })
  text = lines.map(line => "{line.role.name} {line.count} {line.size}").join("\n")
  for number in 1..=lines.size {
    if breaks_a_rule(lines[..number]) {
      expect parse(text) fails :at_line(given, _) and given == number
      return
    }
  }

  map = parse(text)
  expect List.filled_by(map.area.sector_count(), sector => Int(map.area.size_of(sector)))
    == sizes_of(lines, [:image])
  expect List.filled(map.spares.count, Int(map.spares.size)) == sizes_of(lines, [:spare])
  expect map.reserved.map(size => Int(size)) == sizes_of(lines, [:keep, :upload])
  expect (map.upload_room else 0) == sizes_of(lines, [:upload]).sum()
}

fn ChipMap.takes_mixed_plan(self, upload_size: Size) -> Bool {
  @can_fit_sectors_and_journal(samples.mixed_plan()) and @can_fit_upload(upload_size)
}

test "a plan fits a chip that has just what it needs, and not one with any less" {
  exact = "image 2 2\nimage 1 8\nimage 1 4\nspare 2 8\njournal 1 37\nupload 2 50\nkeep 1 8\n"
  expect parse(exact).takes_mixed_plan(100)
  expect not parse(exact).takes_mixed_plan(101)
  expect parse(exact.replace("upload", "keep")).takes_mixed_plan(101)
  expect parse(exact.replace("image 1 4", "image 2 4\nimage 1 9")).takes_mixed_plan(100)

  (line, changed): (Text, Text) = each(
    ("image 2 2", "image 1 4"),
    ("image 2 2", "image 1 1\nimage 2 2"),
    ("image 1 4", "image 1 5"),
    ("image 1 4", "keep 1 4"),
    ("spare 2 8", "spare 1 8"),
    ("spare 2 8", "spare 2 7"),
    ("journal 1 37", "journal 1 36"),
  )

  expect not parse(exact.replace(line, changed)).takes_mixed_plan(100)
}

test "an upload spills into as few spares as will hold the rest" {
  map = parse("image 1 4\njournal 1 9\nspare 1 64\nupload 2 50\nspare 2 64")
  expect map.spill_of(100) is none
  (size, spare_count): (Size, Count) = each((1, 1), (64, 1), (65, 2), (192, 3), (193, 3))
  expect map.spill_of(100 + size) == Spill { size, spare_count }
}

test "the spares that an upload takes become upload sectors" {
  rest = "image 1 4\njournal 1 9\nkeep 1 7\nupload 2 50"
  map = parse("spare 3 64\n{rest}")
  expect map.spilled(101) == parse("spare 2 64\nupload 1 64\n{rest}")
  expect map.spilled(228) == parse("spare 1 64\nupload 2 64\n{rest}")
  expect map.spilled(999).upload_room == 292 and map.spilled(999).spares.count == 0
}

test "nothing changes if the upload fits, has no limit or has no spares to take" {
  lines = each("spare 3 64\nupload 1 999", "spare 3 64", "upload 1 5")
  map = parse("image 1 4\njournal 1 9\n{lines}")
  expect map.spilled(999) == map
}

test "an upload can spill only into the spares that its plan doesn't stash in" {
  // The plan stashes in two spares.
  free = each(0, 1, 3)
  map = parse("image 2 2\nimage 1 8\nimage 1 4\nspare {2 + free} 8\njournal 1 37\nupload 2 50")
  most = 100 + 8 * free
  expect map.spilled(most).takes_mixed_plan(most)
  expect not map.spilled(most + 1).takes_mixed_plan(most + 1)
}
