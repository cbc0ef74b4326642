// The spares to load for the jobs on the road.

part of departure

// What the jobs on the road use in all, by name and in order of first need.
pub fn Plan.spares(self) -> Map<Text, Int> {
  claim every name: Text { (result.get(name) else 0) == used_by(@on_the_road, name) }
  claim every _, total in result { total > 0 }

  var totals = Map<Text, Int>()
  for at, job in @on_the_road {
    invariant every name: Text {
      (totals.get(name) else 0) == used_by(@on_the_road[..at], name)
    }

    invariant every _, total in totals { total > 0 }

    for i, spare in job.task.spares {
      invariant every name: Text {
        (totals.get(name) else 0)
          == used_by(@on_the_road[..at], name) + count_in(job.task.spares[..i], name)
      }

      invariant every _, total in totals { total > 0 }

      totals.get_or_insert(spare.name, 0) += spare.count
    }
  }

  totals
}

spec fn used_by(jobs: [RoadJob], name: Text) -> Int {
  jobs.sum(job => count_in(job.task.spares, name))
}

spec fn count_in(spares: [Spare], name: Text) -> Int {
  spares.sum(spare => if spare.name == name { spare.count } else { 0 })
}
