// What the silver weighs, in grams. Nothing is measured again unless it changes.
import ../box/totals { Weighed, weigh_all }
import ../job/weights { weigh }
import ./plan
import ./studio

// Each offcut in the box, as it's saved.
var weighed_earlier = List<Weighed>()
pub live weighed = weigh_all(studio.box, @weighed_earlier)

task remember_weights {
  restart on @weighed

  @weighed_earlier = @weighed
}

// The job on the bench, even during a drag. Only the pieces that fit are sawn.
live area = studio.silhouette.area()
live sheet = studio.job.sheet
live sawn = List.filled_by(plan.patterns.size, i => i).filter(i => plan.verdict.troubles[i] is none)
pub live weights = weigh(@area, @sawn.map(i => plan.patterns[i]), @sheet)
