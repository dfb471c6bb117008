// One plant, seen from the side.
import ../art/sprite { Sprite }

pub view Drawing(sprite: Sprite) {
  live layers = sprite.layers()

  <g
    class="drawing"
    data-foliage={sprite.foliage.name}
    data-condition={sprite.condition.name}
    data-form={sprite.form.name}
    style.--petal={sprite.color.petal}
    style.--shade={sprite.color.shade}
  >
    for layer in @layers { <path class="ink-{layer.ink.name}" d={layer.path}/> }
  </g>
}
