// The sawing plan of the job on the bench: its patterns, where they lie, and whether they fit.
import ../job/job { Job }
import ../patterns/pattern { unroll }
import ./studio

// Follows a job as it changes. Each card in the scrap box has one of these too.
pub helper plan_for(job: Job) {
  // These two stay the same while a piece is moved, so nothing is unrolled again.
  live designs = job.pieces.map(piece => piece.design)
  live thickness = job.sheet.thickness

  pub live patterns = @designs.map(design => unroll(design, @thickness))
  pub live layout = job.layout(@patterns)
  pub live verdict = @layout.verdict()
}

live benched = plan_for(studio.job)
pub live patterns = @benched.patterns
pub live layout = @benched.layout
pub live verdict = @benched.verdict
pub live can_saw = @verdict.can_be_sawn()

// What's kept between changes is what the job would give afresh.
tested claim @patterns == studio.job.patterns()
tested claim @can_saw == studio.job.can_be_sawn()
