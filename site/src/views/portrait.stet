import ../rules/census { Trade }
import ../scene/wardrobe

pub view Portrait(trade: Trade) {
  <svg class="portrait" viewBox="-25 -45 50 50" aria-hidden="true">
    for index, shape in wardrobe.drawing(trade, :standing) key index {
      <path class="fill-{shape.fill.name}" d={shape.path}/>
    }
  </svg>
}
