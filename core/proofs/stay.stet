// Lemmas for stay.stet, and the terms that only its proofs use.
part of stay

spec fn is_before(moment: Moment, steps: [Step], at: Int) -> Bool {
  step = steps.get(at) else return true
  moment < step.date
}

spec fn is_covered(ended: [Stay], since: Moment?, moment: Moment) -> Bool {
  ended.any(stay => stay.covers(moment)) or (since is some(start) and start <= moment)
}

proof fn counts_the_first(steps: [Step], count: Int, moment: Moment) {
  require 1 <= count <= steps.size, steps[count - 1].date <= moment, is_before(moment, steps, count)
  require every j in 0..steps.size {
    every i in 0..j { steps[i].date <= steps[j].date }
  }

  claim count_at(steps, moment) == steps[..count].sum(step => step.amount)
}
