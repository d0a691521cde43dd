// Inputs that the tests of several modules share.
import random
import sha256
import ./layouts { Group, Layout }
import ./ordering { Read }
import ./plans { Header, Plan, Step }

// Random bytes, which are the same for the same seed.
pub fn noise(size: Size, seed: Int = 1) -> List<u8> {
  var rng = random.new(seed)
  rng.bytes(size)
}

// Each edge is a reader, its source, and what the read saves.
pub fn graph_of(count: Size, edges: [(Int, Int, Int)]) -> List<List<Read>> {
  var reads = List.filled(count, List<Read>())
  for (reader, source, saving) in edges { reads[reader].push(Read { source, saving }) }
  reads
}

// A small update that's worked out by hand.
pub const old_image = "abcdefghijklmnop"
pub const new_image = "efghabcd??ijmnop"

pub fn header() -> Header {
  Header {
    layout: Layout.uniform(4, 4),
    spare_count: 1,
    new_size: 16,
    old_digest: sha256.sha256(old_image),
    new_digest: sha256.sha256(new_image),
  }
}

// The first two sectors swap, the third reuses its own bytes, and the last is left alone.
pub fn steps() -> List<Step> {
  [
    :stash(0, 0),
    :rewrite(0, [:reuse(1, 0, 4)]),
    :rewrite(1, [:reuse(0, 0, 4)]),
    :stash(2, 0),
    :rewrite(2, [:literal(['?']), :fill('?', 1), :reuse(2, 0, 2)]),
  ]
}

pub fn plan() -> Plan { Plan.of(header(), steps()) }

// Takes the size and the count of each group.
pub fn layout(groups: [(Int, Int)]) -> Layout {
  Layout.of(groups.map(((size, count)) => Group { size, count })) else panic("they aren't groups")
}

// The same update on sectors of 2, 2, 8 and 4 bytes, which stashes a small one and the large one.
pub fn mixed_plan() -> Plan {
  Plan.of(Header { ..header(), layout: layout([(2, 2), (8, 1), (4, 1)]), spare_count: 2 }, [
    :stash(2, 0),
    :rewrite(2, [:reuse(0, 0, 2), :reuse(1, 0, 2), :fill('?', 2), :reuse(2, 4, 2)]),
    :stash(0, 1),
    :rewrite(0, [:reuse(2, 0, 2)]),
    :rewrite(1, [:reuse(2, 2, 2)]),
  ])
}

pub const stm32_map = """
  keep    2 16384   # bootloader
  journal 1 16384
  keep    1 16384   # settings
  image   1 65536
  image   5 131072
  spare   1 131072
  upload  1 131072

  """
