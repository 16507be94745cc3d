// The best pot that has been fired for each order.
import json { Json }
import ./orders { Order, Pot }

pub type Shelf { pub readonly pots: Map<Order, Pot> = Map() }
  claim every order, pot in @pots { pot.order == order }

pub Shelf is Json

pub fn Shelf.new() -> Shelf { Shelf {} }

pub fn Shelf.offer(edit self, pot: Pot) {
  // The pot takes its order's place just if that's empty, or holds one with fewer steady turns.
  claim if old @pots.get(pot.order) is some(older) and older.tenths >= pot.tenths {
    identical(self, old self)
  } else {
    @pots.get(pot.order) is some(kept) and identical(kept, pot)
  }

  claim every order: Order {
    order == pot.order or identical(@pots.get(order), old @pots.get(order))
  }

  // No pot is ever lost, except to a better one.
  claim every order, older in old @pots {
    @pots.get(order) is some(kept) and (identical(kept, older) or kept.tenths > older.tenths)
  }

  if @pots.get(pot.order) is some(best) and best.tenths >= pot.tenths { return }
  @pots[pot.order] = pot
}
