// A drawing of one plant from the side, in centimeters from its foot.
import ../rules/figure { Bloom, Figure, scatter_blooms }
import ../rules/month { Month }
import ../rules/species { Color, Foliage, Form, Height, Species }
import ./flowers { draw_flower }
import ./foliage { Clump, Condition, condition_of, draw_foliage }
import ./sketch { Layer, Sketch }

// All that a drawing depends on. It leaves out where the plant stands, so that a plant that only
// moves isn't drawn again.
pub data Sprite {
  form: Form,
  color: Color,
  foliage: Foliage,
  condition: Condition,
  clump: Clump,
  height: Height,
  blooms: List<Bloom>,
  seed: u8,
}

pub fn Sprite.new(figure: Figure, species: Species, month: Month) -> Sprite {
  Sprite {
    form: species.form,
    color: species.color,
    foliage: species.foliage,
    condition: condition_of(species, month),
    clump: Clump { height: figure.leafy, radius: figure.radius },
    height: figure.height,
    blooms: figure.blooms,
    seed: figure.plant.seed,
  }
}

pub fn Sprite.full_grown(species: Species, month: Month) -> Sprite {
  (height, radius) = (species.heights[Int(month)], species.spread / 2)
  Sprite {
    form: species.form,
    color: species.color,
    foliage: species.foliage,
    condition: condition_of(species, month),
    clump: Clump { height: height * species.form.dense / 100, radius },
    height,
    blooms: if species.is_blooming(month) {
      scatter_blooms(species.form, height, radius, 1)
    } else {
      []
    },
    seed: 1,
  }
}

pub fn Sprite.layers(self) -> List<Layer> {
  var sketch = Sketch(@seed)
  draw_foliage(edit sketch, @clump, @form, @condition)
  for bloom in @blooms { draw_flower(edit sketch, @form, bloom, F64(@height)) }
  if @blooms.is_empty() { @draw_bare_stems(edit sketch) }
  sketch.layers()
}

// Out of flower, a plant still reaches its full height, with buds or seed heads.
fn Sprite.draw_bare_stems(self, edit sketch: Sketch) {
  if @form is :mound | :bush | :cup { return }
  for _ in 0..min(1 + @clump.radius / 5, 8) {
    x = sketch.between(-0.75, 0.75) * F64(@clump.radius)
    y = sketch.between(-1.0, -0.85) * F64(@height)
    sketch.blade(:stem, x * 0.45, x, y, 0.5)
    sketch.leaf(:light, x, y + 4.0, x / 20.0, -5.0, 0.4)
  }
}
