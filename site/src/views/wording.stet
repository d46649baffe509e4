// What the page says about pieces, and how they fit.
import math
import ../common/numbers { brief }
import ../job/job { Job, Sheet }
import ../job/layout { Trouble, Verdict }
import ../job/units { Grams }
import ../patterns/design { Design }
import ../state/weight_unit

pub fn stock(sheet: Sheet) -> Text { "{sheet.alloy.title}, {brief(sheet.thickness)} mm" }

pub fn weight_text(weight: Grams) -> Text {
  weight_unit.chosen.text(weight_unit.chosen.reading(weight))
}

// The size of an outline that stands this far out from the stone.
pub fn stone_size(design: Design, clearance: F64) -> Text {
  (length, width) =
    (design.stone_size().0 + 2.0 * clearance, design.stone_size().1 + 2.0 * clearance)
  match design.cut {
    :round => "{brief(length)} mm"
    :oval | :cushion => "{brief(length)} × {brief(width)} mm"
    :freeform => "{brief(length * math.pi)} mm girth"
  }
}

pub fn wrist_size(design: Design) -> Text {
  "{brief(design.size(:wrist_width))} × {brief(design.size(:wrist_depth))} mm"
}

pub fn made_for(design: Design) -> Text {
  match design.kind {
    :collet | :bezel => "stone, {stone_size(design, 0.0)}"
    :band => "finger, {brief(design.size(:finger))} mm"
    :cuff => "wrist, {wrist_size(design)}"
  }
}

pub fn fit_of(trouble: Trouble?, job: Job) -> Text {
  match trouble {
    none => "fits"
    some(:off_the_metal) => "runs off the metal"
    some(:over_a_hole) => "runs into an old hole"
    some(:crowds(neighbor)) => "is too close to {job.pieces[neighbor].letter()}"
  }
}

pub fn headline(verdict: Verdict) -> Text {
  if verdict.troubles.is_empty() { return "Nothing to saw yet" }
  if verdict.is_ready() { "Ready to saw" } else { "Not ready" }
}

pub fn explanation(verdict: Verdict, job: Job) -> Text {
  if job.pieces.is_empty() { return "Add a piece in step 1." }
  first = verdict.troubles.find_where(trouble => trouble is not none)
    else return "Every piece and its margin lies wholly on metal, clear of the others."
  others = verdict.misfits() - 1
  rest = if others == 0 {
    ""
  } else {
    ", and {others.with_noun("other piece needs", "other pieces need")} room"
  }

  "With its margin, {job.pieces[first].letter()} {fit_of(verdict.troubles[first], job)}{rest}."
}
