// What a stretch of turning does to a bowl, and to its count and streaks. It's only for claims.
import ./bowl { Bowl }
import ./orders { Job, Order, is_steady }
import ./town { Tick, longest_tick }

fn after_tick(take bowl: Bowl, tick: Tick) -> Bowl {
  bowl.run(tick)
  bowl
}

// No order comes into it.
pub spec fn bowl_after(bowl: Bowl, duration: Int) -> Bowl {
  if duration <= 0 or bowl.has_flopped() { return bowl }
  tick = min(duration, longest_tick)
  bowl_after(after_tick(bowl, tick), duration - tick)
}

// A tick adds its turning if the bowl is steady at both ends of it, and otherwise leaves nothing.
pub spec fn count_after(bowl: Bowl, order: Order, count: Int, duration: Int) -> Int {
  if duration <= 0 or bowl.has_flopped() { return count }
  tick = min(duration, longest_tick)
  next = after_tick(bowl, tick)
  has_counted = is_steady(order, bowl) and is_steady(order, next)
  count_after(next, order, if has_counted { count + bowl.speed * tick } else { 0 }, duration - tick)
}

// A job's count, and the streak of each order. orders.stet says how the two differ.
pub spec data Tally { count: Int, streaks: [Int] }

pub spec fn tally_of(job: Job) -> Tally {
  Tally { count: job.turning, streaks: Order.all.map(order => job.streak(order)) }
}

// Turning treats the count and every streak by that one rule.
pub spec fn tally_after(bowl: Bowl, job: Job, duration: Int) -> Tally {
  Tally {
    count: count_after(bowl, job.order, job.turning, duration),
    streaks: Order.all.map(order => count_after(bowl, order, job.streak(order), duration)),
  }
}

pub spec fn is_cleared(job: Job) -> Bool {
  job.turning == 0 and every order: Order { job.streak(order) == 0 }
}
