// A small picture of a full-grown plant.
import ../art/sprite { Sprite }
import ../rules/month { Month }
import ../rules/species { Species }
import ./drawing { Drawing }

// It's shown at its tallest in flower, or else just at its tallest.
fn best_month(species: Species) -> Month {
  Month.all.max_by(month => (species.is_blooming(month), species.heights[Int(month)])) else :june
}

pub view Portrait(species: Species, ...svg) {
  live size = F64(max(species.tallest() * 11 / 10, species.spread) + 12)

  <svg
    class="portrait"
    viewBox="{-@size / 2.0} {-@size * 0.9} {@size} {@size}"
    aria-hidden="true"
    ...
  >
    <Drawing sprite={Sprite.full_grown(species, best_month(species))}/>
  </svg>
}
