// The reference machine reaches its start, and whatever follows a state that it reaches.

import ../../reference { Run, State, Steps }

pub proof fn reaches_its_start(run: Run) { claim run.reaches(run.start()) }

pub proof fn reaches_the_next(run: Run, state: State) {
  require run.reaches(state)
  claim run.reaches(run.next(state))

  prove every steps: Steps {
    if steps.count >= 0 and run.after(steps.count) == state { run.reaches(run.next(state)) }
  } by {
    is_reached(run, Steps { count: steps.count + 1 })
  }
}

proof fn is_reached(run: Run, steps: Steps) {
  require steps.count >= 0
  claim run.reaches(run.after(steps.count))
}
