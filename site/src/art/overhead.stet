// Draws a plant from above, for the plan, in centimeters from its middle.
import math { tau }
import ./sketch { Ink, Layer, Sketch }
import ./sprite { Sprite }

pub fn overhead_layers(sprite: Sprite) -> List<Layer> {
  var sketch = Sketch(sprite.seed)
  radius = F64(sprite.clump.radius)
  is_grassy = sprite.form is :grass | :cup | :globe or sprite.condition == :dry
  (leaves, plumpness) = if is_grassy { (16, 0.16) } else { (11, 0.5) }
  sketch.dot(:body, 0.0, 0.0, radius * if is_grassy { 0.5 } else { 0.8 })
  for (ink, reach) in [(Ink.deep, 1.0), (:leaf, 0.8), (:light, 0.48)] {
    turn = sketch.between(0.0, tau)
    for i in 0..leaves {
      (angle, length) =
        (turn + tau * F64(i) / F64(leaves), radius * reach * sketch.between(0.9, 1.05))
      sketch.leaf(ink, 0.0, 0.0, angle.cos() * length, angle.sin() * length, plumpness)
    }
  }

  // Turning by the golden angle spreads the flowers evenly, as in a sunflower's head.
  for i in 0..sprite.blooms.size {
    reach = radius * 0.8 * ((F64(i) + 0.3) / F64(sprite.blooms.size)).sqrt()
    (x, y) = ((F64(i) * 2.4).cos() * reach, (F64(i) * 2.4).sin() * reach)
    sketch.dot(:shade, x, y, 2.6 + radius / 16.0)
    sketch.dot(:petal, x, y, 2.0 + radius / 18.0)
  }

  sketch.layers()
}
