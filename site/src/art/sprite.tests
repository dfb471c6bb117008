import ../rules/catalog { catalog }
import ../rules/samples { bed_with, group_of, pink }
import ../rules/sight { Viewer, look }
import ../rules/species { Year }
import ./overhead { overhead_layers }
import ./sketch { Ink }

fn figure_for(species: Species, month: Month, year: Year) -> Figure {
  var garden = bed_with([group_of(1, pink, 200, 100)])
  garden.set_species(pink, species)
  copy look(garden, Viewer(garden, garden.spots[0]), month, year)[0].figure
}

fn path_in(layers: [Layer], inks: [Ink]) -> Text {
  layers.filter(layer => inks.has(layer.ink)).map(layer => layer.path).join("")
}

fn shapes_in(path: Str) -> Int { path.bytes.count(byte => byte == 'M') }

// How far a path reaches, with `top` and `bottom` measured up from the ground.
data Extent { left: F64, right: F64, bottom: F64, top: F64 }

// Each of a path's commands ends with the point that it goes to, which is relative in lower case.
fn extent_of(path: Str) -> Extent {
  var marked = path.replace("z", "")
  for letter in ["M", "L", "Q", "q", "a"] { marked = marked.replace(letter, "|{letter} ") }
  var xs = List<F64>(), ys = List<F64>(), x = 0.0, y = 0.0
  for command in marked.split('|') {
    words = command.words().list()
    if words.is_empty() { continue }
    if words[0] is not ("q" | "a") { (x, y) = (0.0, 0.0) }
    x += words[words.size - 2].to_float() else panic("a command ends with a point")
    y -= words[words.size - 1].to_float() else panic("a command ends with a point")
    xs.push(x)
    ys.push(y)
  }

  (xs, ys) = (xs.sorted_by(it => it), ys.sorted_by(it => it))
  Extent { left: xs[0], right: xs[xs.size - 1], bottom: ys[0], top: ys[ys.size - 1] }
}

test "a flower of any form is drawn round the point that's tested" (seed: u8) {
  for form in Form.all {
    var sketch = Sketch(seed)
    draw_flower(edit sketch, form, Bloom { across: 40, up: 90 }, 100.0)
    drawn = extent_of(path_in(sketch.layers(), [:shade, :petal]))
    expect 20.0 < drawn.left < 40.0 < drawn.right < 60.0
    expect 60.0 < drawn.bottom < 90.0 < drawn.top < 120.0
  }
}

test "every flower that's counted is drawn once, from the side and from above" {
  for _, species in catalog() {
    var one = Sketch(1)
    draw_flower(edit one, species.form, Bloom { across: 0, up: 50 }, 60.0)
    for month in Month.all.filter(month => not species.is_dormant(month)) {
      figure = figure_for(species, month, 2)
      sprite = Sprite(figure, species, month)
      expect shapes_in(path_in(overhead_layers(sprite), [:petal])) == figure.blooms.size
      expect shapes_in(path_in(sprite.layers(), [:shade]))
        == figure.blooms.size * shapes_in(path_in(one.layers(), [:shade]))
    }
  }
}

// Leaves are scattered at random, so a drawing's edge is only roughly the shape's.
test "a plant's leaves are drawn about as wide and as high as the shape that hides things" {
  for _, species in catalog() {
    for year in [1, 10] {
      month = species.flowering[0]
      figure = figure_for(species, month, year)
      drawn = extent_of(path_in(Sprite(figure, species, month).layers(), [:deep, :leaf, :light]))
      (width, leafy) = (F64(2 * figure.radius), F64(figure.leafy))
      expect (drawn.right - drawn.left - width).abs() <= 3.0 + 0.25 * width
      expect (drawn.top - leafy).abs() <= 3.0 + 0.2 * leafy
    }
  }
}
