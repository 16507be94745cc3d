// The shelf, with a place for each order.
import browser
import ../press/shop
import ../rules/orders { Order, Pot, in_turns }
import ../scene/camera
import ../saves

// A pot is printed small and cut from the middle of the picture, so that its dots stay coarse.
const pot_scale = 0.46
const width = 460.0
const height = 320.0

pub view Pots() {
  <section class="shelf">
    <h2>"The shelf"</h2>
    <ul>
      for order in Order.all {
        <li>
          if saves.best_pots.get(order) is some(pot) {
            <canvas
              key={(pot.tenths, shop.restorations)}
              width={2.0 * width}
              height={2.0 * height}
              role="img"
              aria-label={if pot.clay.has_spout() { "A pot with a spout" } else { "A pot" }}
              on.mount={develop(element, pot)}
            ></canvas>
            <h3>{order.title}</h3>
            <p><b>{in_turns(pot.tenths)}</b>" steady turns"</p>
          } else {
            <div class="dust"></div>
            <h3>{order.title}</h3>
            <p><i>"None fired yet"</i></p>
          }
        </li>
      }
    </ul>
  </section>
}

fn develop(canvas: HTMLCanvasElement, pot: Pot) {
  pen = canvas.get_context("2d") else return
  pen.set_transform(2, 0, 0, 2, width - camera.width, height - camera.height)
  shop.printer.print_pot(pen, pot, pot_scale)
}
