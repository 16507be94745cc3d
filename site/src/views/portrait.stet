import ../scene/wardrobe { Shape }

pub view Portrait(shapes: List<Shape>) {
  <svg class="portrait" viewBox="-25 -45 50 50" aria-hidden="true">
    for index, shape in shapes key index {
      <path class="fill-{shape.fill.name}" d={shape.path}/>
    }
  </svg>
}
