// The goods and the traders, drawn in markup from the same shapes as on the canvas.
import ./look { Shape, figure, shapes }
import ./rules/goods { Good }
import ./rules/traders { Trader }

pub view GoodPicture(good: Good) {
  <svg class="good" viewBox="0 0 24 24" role="img" aria-label={good.label}>
    <Shapes shapes={shapes(good)}/>
  </svg>
}

pub view Portrait(trader: Trader) {
  <svg class="portrait" viewBox="-17 -53 34 34" aria-hidden="true">
    <Shapes shapes={figure(trader)}/>
  </svg>
}

view Shapes(shapes: List<Shape>) {
  for at, shape in shapes key at { <path d={shape.path} fill={shape.color}/> }
}
