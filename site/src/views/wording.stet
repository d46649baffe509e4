// What the page says about how pieces fit.
import ../job/job { Job }
import ../job/layout { Trouble, Verdict }

pub fn fit_of(trouble: Trouble?, job: Job) -> Text {
  match trouble {
    none => "fits"
    some(:off_the_metal) => "runs off the metal"
    some(:over_a_hole) => "runs into an old hole"
    some(:crowds(neighbor)) => "is too close to {job.pieces[neighbor].letter()}"
  }
}

pub fn headline(verdict: Verdict) -> Text {
  if verdict.troubles.is_empty() { return "Nothing to saw yet" }
  if verdict.is_ready() { "Ready to saw" } else { "Not ready" }
}

pub fn explanation(verdict: Verdict, job: Job) -> Text {
  if job.pieces.is_empty() { return "Add a piece in step 1." }
  first = verdict.troubles.find_where(trouble => trouble is not none)
    else return "Every piece and its margin lies wholly on metal, clear of the others."
  others = verdict.troubles.count(trouble => trouble is not none) - 1
  rest = if others == 0 {
    ""
  } else {
    ", and {others.with_noun("other piece needs", "other pieces need")} room"
  }

  "With its margin, {job.pieces[first].letter()} {fit_of(verdict.troubles[first], job)}{rest}."
}
