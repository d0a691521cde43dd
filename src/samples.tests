// A small update that's worked out by hand, for the tests of several modules.
import sha256
import ./plans { Header, Plan, Step }

pub const old_image = "abcdefghijklmnop"
pub const new_image = "efghabcd??ijmnop"

pub fn header() -> Header {
  Header {
    sector_size: 4,
    sector_count: 4,
    spare_count: 1,
    new_size: 16,
    old_digest: sha256.sha256(old_image),
    new_digest: sha256.sha256(new_image),
  }
}

// The first two sectors swap, the third reuses its own bytes, and the last is left alone.
pub fn steps() -> List<Step> {
  [
    :stash(0, 0),
    :rewrite(0, [:reuse(1, 0, 4)]),
    :rewrite(1, [:reuse(0, 0, 4)]),
    :stash(2, 0),
    :rewrite(2, [:literal(['?']), :fill('?', 1), :reuse(2, 0, 2)]),
  ]
}

pub fn plan() -> Plan { Plan.of(header(), steps()) }
