// The scrap box: every offcut that the jeweler keeps, each with its job, and which is on the bench.
import json { Json }
import unicode
import ../common/refusal { Refusal }
import ../job/job { Job }

pub const most_offcuts = 24

pub type Name = Text
  where 1 <= it.char_count() <= 40 and unicode.trim(it) == it,
    "A name has to be 1 to 40 characters, with no space at either end."

// No id is ever used again, so what's kept under one, such as a photo, can't pass to a stranger.
pub type OffcutId = Text

pub data Offcut is Json { key id: OffcutId, name: Name, job: Job }

pub type ScrapBox { pub readonly offcuts: List<Offcut>, pub readonly bench: Int }
  where 1 <= offcuts.size <= most_offcuts, 0 <= bench < offcuts.size, are_distinct(offcuts)

// Boxes were saved under the older name.
pub ScrapBox is Json { offcuts as "scraps" }

pub fn are_alike(one: Str, other: Str) -> Bool { unicode.name_key(one) == unicode.name_key(other) }

fn are_distinct(offcuts: [Offcut]) -> Bool {
  every i, one in offcuts {
    every j, other in offcuts {
      i == j or (one.id != other.id and not are_alike(one.name, other.name))
    }
  }
}

pub fn ScrapBox.new(job: Job) -> ScrapBox {
  ScrapBox { offcuts: [Offcut { id: "first", name: "Offcut 1", job }], bench: 0 }
}

// A box from outside the page, which is refused if it breaks a rule.
pub fn ScrapBox.holding(offcuts: [Offcut], bench: Int) -> ScrapBox {
  proved require every i, one in offcuts {
    every j, other in offcuts { i == j or one.id != other.id }
  }

  spec are_unlike = every i, one in offcuts {
    every j, other in offcuts { i == j or not are_alike(one.name, other.name) }
  }

  claim succeeds == (1 <= offcuts.size <= 24 and are_unlike and 0 <= bench < offcuts.size)
  claim if succeeds { identical(result.offcuts, offcuts) and result.bench == bench }

  if not (1 <= offcuts.size <= most_offcuts) {
    fail Refusal { reason: "A box holds 1 to {most_offcuts} offcuts, and it has {offcuts.size}." }
  }

  for i, offcut in offcuts {
    if offcuts[..i].any(other => are_alike(other.name, offcut.name)) {
      fail Refusal { reason: "Two offcuts are called “{offcut.name}”." }
    }
  }

  if not (0 <= bench < offcuts.size) {
    fail Refusal { reason: "The offcut that it puts on the bench isn't in it." }
  }

  ScrapBox { offcuts, bench }
}

pub fn ScrapBox.benched(self) -> read Offcut { @offcuts[@bench] }
pub fn ScrapBox.is_full(self) -> Bool { @offcuts.size == most_offcuts }

pub fn ScrapBox.with_bench(self, bench: Int) -> ScrapBox {
  require 0 <= bench < @offcuts.size
  claim identical(result.offcuts, @offcuts) and result.bench == bench

  ScrapBox { ..self, bench }
}

// Whether the same offcuts are in the same order, and only the one on the bench may differ.
spec fn changes_only_the_benched(after: ScrapBox, before: ScrapBox) -> Bool {
  after.bench == before.bench
    and after.offcuts.size == before.offcuts.size
    and every i, offcut in before.offcuts {
      after.offcuts[i].id == offcut.id
        and (i == before.bench or identical(after.offcuts[i], offcut))
    }
}

pub fn ScrapBox.with_job(self, job: Job) -> ScrapBox {
  claim changes_only_the_benched(result, self)
  claim identical(result.benched().job, job) and result.benched().name == @benched().name

  var offcuts = @offcuts
  offcuts[@bench].job = job
  ScrapBox { ..self, offcuts }
}

pub fn ScrapBox.renamed(self, typed: Str) -> ScrapBox {
  spec trimmed = unicode.trim(typed)
  spec is_taken = any i, offcut in @offcuts { i != @bench and are_alike(offcut.name, trimmed) }
  claim succeeds == (1 <= trimmed.char_count() <= 40 and not is_taken)
  claim if succeeds {
    changes_only_the_benched(result, self)
      and result.benched().name == trimmed
      and identical(result.benched().job, @benched().job)
  }

  name = Name.of(unicode.trim(typed))
    else fail Refusal { reason: "A name has to be 1 to 40 characters." }
  for i, other in @offcuts {
    if i != @bench and are_alike(other.name, name) {
      fail Refusal { reason: "Another offcut is already called “{other.name}”." }
    }
  }

  var offcuts = @offcuts
  offcuts[@bench].name = name
  ScrapBox { ..self, offcuts }
}

fn ScrapBox.free_name(self) -> Name {
  claim every offcut in @offcuts { not are_alike(offcut.name, result) }

  var number = 1
  while @offcuts.any(offcut => are_alike(offcut.name, "Offcut {number}")) { number += 1 }
  "Offcut {number}"
}

// The new offcut comes last, and is on the bench.
pub fn ScrapBox.with_offcut(self, id: OffcutId, job: Job) -> ScrapBox {
  require not @is_full(), @offcuts.all(offcut => offcut.id != id)
  claim result.offcuts.size == @offcuts.size + 1 and result.bench == @offcuts.size
  claim every i, offcut in @offcuts { identical(result.offcuts[i], offcut) }
  claim identical(result.benched().job, job)

  ScrapBox { offcuts: @offcuts + [Offcut { id, name: @free_name(), job }], bench: @offcuts.size }
}

pub fn ScrapBox.without_benched(self) -> ScrapBox {
  require @offcuts.size > 1
  claim result.offcuts.size == @offcuts.size - 1 and result.bench == 0
  claim every i, offcut in result.offcuts {
    identical(offcut, @offcuts[if i < @bench { i } else { i + 1 }])
  }

  var offcuts = @offcuts
  offcuts.remove(@bench)
  ScrapBox { offcuts, bench: 0 }
}
