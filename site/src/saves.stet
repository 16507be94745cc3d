// What the browser keeps between visits: the order, the back issues and the shelf.
import storage
import ./rules/archive { Archive }
import ./rules/bowl { Bowl }
import ./rules/editor { Charge }
import ./rules/orders { Order }
import ./rules/shelf { Shelf }
import ./rules/show { Ending }
import ./rules/story

live saved_order = storage.slot("order", Order.porridge_bowl)
pub live last_order = @saved_order.value

live saved_issues = storage.slot("back-issues", Archive {})
pub live back_issues = @saved_issues.value

// It's saved apart from the back issues, so that neither can take the other with it.
live saved_shelf = storage.slot("shelf", Shelf())
pub live best_pots = @saved_shelf.value.pots

// The number of this tab's latest front page. Another tab may have filed later ones.
pub var issue_number = 0

pub fn keep_order(order: Order) { @saved_order.set(order) }

pub fn file_issue(bowl: Bowl, charge: Charge, ending: Ending) {
  (headline, accused) = (story.of(bowl, charge, ending).headline, charge.accused.person.name)
  @saved_issues.change(it => it.file(headline, accused, bowl.turns, is_fired: ending is :firing(_)))
  @issue_number = @back_issues.latest_number()
  :firing(pot) = ending else return
  @saved_shelf.change(it => it.offer(pot))
  keep_order(pot.order.next())
}
