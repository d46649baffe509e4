// The scrap box: every offcut that the jeweler keeps, each with its job, and which is on the bench.
import json { Json }
import unicode
import ../common/refusal { Refusal }
import ../job/job { Job }

pub const most_scraps = 24

pub type Name = Text
  where 1 <= it.char_count() <= 40 and unicode.trim(it) == it,
    "A name has to be 1 to 40 characters, with no space at either end."

// No id is ever used again, so what's kept under one, such as a photo, can't pass to a stranger.
pub type ScrapId = Text

pub data Scrap is Json { key id: ScrapId, name: Name, job: Job }

pub type ScrapBox { pub readonly scraps: List<Scrap>, pub readonly bench: Int }
  where 1 <= scraps.size <= most_scraps, 0 <= bench < scraps.size, are_distinct(scraps)

pub ScrapBox is Json

pub fn are_alike(one: Str, other: Str) -> Bool { unicode.name_key(one) == unicode.name_key(other) }

fn are_distinct(scraps: [Scrap]) -> Bool {
  every i, one in scraps {
    every j, other in scraps {
      i == j or (one.id != other.id and not are_alike(one.name, other.name))
    }
  }
}

pub fn ScrapBox.new(job: Job) -> ScrapBox {
  ScrapBox { scraps: [Scrap { id: "first", name: "Offcut 1", job }], bench: 0 }
}

// A box from outside the page, which is refused if it breaks a rule.
pub fn ScrapBox.holding(scraps: [Scrap], bench: Int) -> ScrapBox {
  proved require every i, one in scraps {
    every j, other in scraps { i == j or one.id != other.id }
  }

  spec are_unlike = every i, one in scraps {
    every j, other in scraps { i == j or not are_alike(one.name, other.name) }
  }

  claim succeeds == (1 <= scraps.size <= 24 and are_unlike and 0 <= bench < scraps.size)
  claim if succeeds { identical(result.scraps, scraps) and result.bench == bench }

  if not (1 <= scraps.size <= most_scraps) {
    fail Refusal { reason: "A box holds 1 to {most_scraps} offcuts, and it has {scraps.size}." }
  }

  for i, scrap in scraps {
    if scraps[..i].any(other => are_alike(other.name, scrap.name)) {
      fail Refusal { reason: "Two offcuts are called “{scrap.name}”." }
    }
  }

  if not (0 <= bench < scraps.size) {
    fail Refusal { reason: "The offcut that it puts on the bench isn't in it." }
  }

  ScrapBox { scraps, bench }
}

pub fn ScrapBox.benched(self) -> read Scrap { @scraps[@bench] }
pub fn ScrapBox.is_full(self) -> Bool { @scraps.size == most_scraps }

pub fn ScrapBox.with_bench(self, bench: Int) -> ScrapBox {
  require 0 <= bench < @scraps.size
  claim identical(result.scraps, @scraps) and result.bench == bench

  ScrapBox { ..self, bench }
}

// Whether the same offcuts are in the same order, and only the one on the bench may differ.
spec fn changes_only_the_benched(after: ScrapBox, before: ScrapBox) -> Bool {
  after.bench == before.bench
    and after.scraps.size == before.scraps.size
    and every i, scrap in before.scraps {
      after.scraps[i].id == scrap.id and (i == before.bench or identical(after.scraps[i], scrap))
    }
}

pub fn ScrapBox.with_job(self, job: Job) -> ScrapBox {
  claim changes_only_the_benched(result, self)
  claim identical(result.benched().job, job) and result.benched().name == @benched().name

  var scraps = @scraps
  scraps[@bench].job = job
  ScrapBox { ..self, scraps }
}

pub fn ScrapBox.renamed(self, typed: Str) -> ScrapBox {
  spec trimmed = unicode.trim(typed)
  spec is_taken = any i, scrap in @scraps { i != @bench and are_alike(scrap.name, trimmed) }
  claim succeeds == (1 <= trimmed.char_count() <= 40 and not is_taken)
  claim if succeeds {
    changes_only_the_benched(result, self)
      and result.benched().name == trimmed
      and identical(result.benched().job, @benched().job)
  }

  name = Name.of(unicode.trim(typed))
    else fail Refusal { reason: "A name has to be 1 to 40 characters." }
  for i, other in @scraps {
    if i != @bench and are_alike(other.name, name) {
      fail Refusal { reason: "Another offcut is already called “{other.name}”." }
    }
  }

  var scraps = @scraps
  scraps[@bench].name = name
  ScrapBox { ..self, scraps }
}

fn ScrapBox.free_name(self) -> Name {
  claim every scrap in @scraps { not are_alike(scrap.name, result) }

  var number = 1
  while @scraps.any(scrap => are_alike(scrap.name, "Offcut {number}")) { number += 1 }
  "Offcut {number}"
}

// The new offcut comes last, and is on the bench.
pub fn ScrapBox.with_scrap(self, id: ScrapId, job: Job) -> ScrapBox {
  require not @is_full(), @scraps.all(scrap => scrap.id != id)
  claim result.scraps.size == @scraps.size + 1 and result.bench == @scraps.size
  claim every i, scrap in @scraps { identical(result.scraps[i], scrap) }
  claim identical(result.benched().job, job)

  ScrapBox { scraps: @scraps + [Scrap { id, name: @free_name(), job }], bench: @scraps.size }
}

pub fn ScrapBox.without_benched(self) -> ScrapBox {
  require @scraps.size > 1
  claim result.scraps.size == @scraps.size - 1 and result.bench == 0
  claim every i, scrap in result.scraps {
    identical(scrap, @scraps[if i < @bench { i } else { i + 1 }])
  }

  var scraps = @scraps
  scraps.remove(@bench)
  ScrapBox { scraps, bench: 0 }
}
