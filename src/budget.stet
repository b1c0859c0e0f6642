// A limit on a search's work. It counts steps and not time, so that every run reports the same.
// What each piece of work costs is in charges.stet.

pub type Budget { steps_left: Size }
pub data OutOfSteps {}

pub fn Budget.new(steps: Size) -> Budget { Budget { steps_left: steps } }

pub fn Budget.spend(edit self, steps: Size) {
  if steps > @steps_left { fail OutOfSteps {} }
  @steps_left -= steps
}
