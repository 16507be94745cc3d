// The order in hand, how the bowl is doing at it, and the others that could be picked.
import ../rules/bulletin
import ../rules/orders { Order, in_turns }
import ../session

pub view Docket() {
  live order = session.current.job.order
  live tenths = session.current.job.tenths()
  live remark = bulletin.on_the_count(session.current, session.is_paused)

  <div class="docket">
    <p class="count"><b>{in_turns(@tenths)}</b><i>"steady turns"</i></p>
    <p class="needs"><b>"{@order.title}:"</b>" {@order.needs()}."</p>
    <p class="remark" role="status">{@remark}</p>
    <button class="fire" aria-disabled={not session.current.can_fire()} on.click={session.fire()}>
      "Fire it"
    </button>
  </div>
}

// They're buttons and not radios, where a stray arrow key could lose the count.
pub view Orders() {
  <section class="orders">
    <h2>"Orders"</h2>
    <div role="group" aria-label="Orders">
      for order in Order.all {
        <button
          aria-pressed={session.current.job.order == order}
          aria-disabled={not session.current.is_standing()}
          on.click={session.pick(order)}
        >
          {order.title}
        </button>
      }
    </div>
  </section>
}
