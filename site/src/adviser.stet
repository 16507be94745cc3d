// The advice that the page is showing.
import ./rules/advice { Advice }
import ./session

pub var suggestion: Advice? = none

// It would flicker if it were worked out for every frame.
task advise {
  restart on session.current.hand, session.current.job.order, session.current.is_standing()

  loop {
    @suggestion = advice.on(session.current)
    await sleep(1s)
  }
}
