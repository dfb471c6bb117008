// One plant, seen from the side or from above.
import ../art/overhead { overhead_layers }
import ../art/sprite { Sprite }

pub view Drawing(sprite: Sprite, is_from_above: Bool = false) {
  live layers = if is_from_above { overhead_layers(sprite) } else { sprite.layers() }

  <g
    class="drawing"
    data-foliage={sprite.foliage.name}
    data-condition={sprite.condition.name}
    data-form={sprite.form.name}
    style.--petal={sprite.color.petal}
    style.--shade={sprite.color.shade}
  >
    for layer in @layers { <path class="ink-{layer.ink.name}" d={layer.path}/> }
  </g>
}
