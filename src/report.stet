// What the commands print.
import codec
import ./chip_map { Spill }
import ./journal
import ./plans { Piece, Plan }
import ./simulation { Outcome }

// How many of a sector's or an image's bytes come from each kind of piece.
data Origins { reused: Int = 0, literal: Int = 0, filled: Int = 0 }

fn Origins.add(edit self, pieces: [Piece]) {
  for piece in pieces {
    match piece {
      :reuse(_, _, size) => @reused += size
      :literal(literal) => @literal += literal.size
      :fill(_, size) => @filled += size
    }
  }
}

Origins is Shown {
  fn text(self) -> Text {
    "{@reused.with_commas()} reused, {@literal.with_commas()} literal, "
      + "{@filled.with_commas()} filled"
  }
}

pub fn summary(plan: Plan, upload_size: Size, spill: Spill? = none) -> Text {
  header = plan.header
  var origins = Origins {}, stashes = 0
  for step in plan.steps {
    match step {
      :stash(_, _) => stashes += 1
      :rewrite(_, pieces) => origins.add(pieces)
    }
  }

  var upload = bytes(upload_size)
  if header.new_size > 0 {
    percent = 100.0 * F64(upload_size) / F64(header.new_size)
    upload.add(", {percent.to_fixed(1)}% of the new image")
  }

  groups = header.layout.groups
    .map(group => "{group.count.with_noun("sector", "sectors")} of {bytes(group.size)}")
    .join(", ")
  spares = header.spare_count.with_noun("spare", "spares")
  rewrites = (plan.steps.size - stashes).with_noun("rewrite", "rewrites")

  var text = "upload     {upload}\n"
  text.add("flash      {groups}, {spares}, and a journal of {bytes(journal.size_needed(plan))}\n")
  if spill is some(Spill { size, spare_count }) {
    text.add("spill      {bytes(size)} in {spare_count.with_noun("spare", "spares")}\n")
  }

  text.add("steps      {rewrites} and {stashes.with_noun("stash", "stashes")}\n")
  text.add("bytes      {origins}\n")
  text
}

pub fn listing(plan: Plan) -> Text {
  var text = "old slot   {codec.hex(plan.header.old_digest)}\n"
  text.add("new slot   {codec.hex(plan.header.new_digest)}\n")
  for index, step in plan.steps {
    text.add("{"step {index}".pad_end(10)} ")
    match step {
      :stash(sector, spare) => text.add("stash sector {sector} in spare {spare}\n")
      :rewrite(sector, pieces) => {
        var origins = Origins {}
        origins.add(pieces)
        text.add("rewrite sector {sector}: {origins}{sources(plan, index, pieces)}\n")
      }
    }
  }

  text
}

// The old sectors that a step reads, and where it finds those that have been erased.
fn sources(plan: Plan, step: Size, pieces: [Piece]) -> Text {
  var sectors = Set<Size>()
  for piece in pieces {
    if piece is :reuse(sector, _, _) { sectors.add(sector) }
  }

  names = sectors.keys().sorted().map(sector => match plan.place_of(sector, step) {
    :sector(_) => "{sector}"
    :spare(spare) => "{sector} (in spare {spare})"
  })

  if names.is_empty() { "" } else { "; reads {names.join(", ")}" }
}

pub fn verdict(outcome: Outcome) -> Text {
  resets = if outcome.resets == 0 {
    "no resets"
  } else {
    outcome.resets.with_noun("reset", "resets")
  }

  "simulated  the image matches the target after {resets}\n"
}

fn bytes(count: Int) -> Text { count.with_noun("byte", "bytes") }
