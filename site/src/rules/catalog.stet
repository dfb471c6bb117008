// The plants that a new plan starts with. The figures are typical of a temperate garden in the
// northern hemisphere, and each plan has its own copy to change.
import ./month { Month }
import ./species { Color, Foliage, Form, Height, Species, Spread, Year }

pub table Stock | label: Str         | latin: Str                     | form: Form | color: Color | foliage: Foliage {
  snowdrop      | "Snowdrop"         | "Galanthus nivalis"            | :cup       | :white       | :silver
  crocus        | "Crocus"           | "Crocus tommasinianus"         | :cup       | :lilac       | :green
  hellebore     | "Hellebore"        | "Helleborus × hybridus"        | :bush      | :wine        | :dark
  heather       | "Winter heather"   | "Erica carnea"                 | :mound     | :magenta     | :dark
  daffodil      | "Daffodil"         | "Narcissus ‘Carlton’"          | :cup       | :yellow      | :silver
  tulip         | "Tulip"            | "Tulipa ‘Apeldoorn’"           | :cup       | :red         | :silver
  brunnera      | "Brunnera"         | "Brunnera ‘Jack Frost’"        | :mound     | :blue        | :silver
  spurge        | "Spurge"           | "Euphorbia characias"          | :plate     | :lime        | :silver
  choisya       | "Mexican orange"   | "Choisya ternata"              | :mound     | :white       | :dark
  allium        | "Allium"           | "Allium ‘Purple Sensation’"    | :globe     | :purple      | :silver
  lupine        | "Lupine"           | "Lupinus ‘The Chatelaine’"     | :spire     | :pink        | :green
  peony         | "Peony"            | "Paeonia ‘Sarah Bernhardt’"    | :bush      | :pink        | :dark
  catmint       | "Catmint"          | "Nepeta racemosa"              | :spire     | :lilac       | :silver
  cranesbill    | "Cranesbill"       | "Geranium ‘Rozanne’"           | :mound     | :blue        | :green
  ladys_mantle  | "Lady’s mantle"    | "Alchemilla mollis"            | :mound     | :lime        | :green
  salvia        | "Salvia"           | "Salvia ‘Caradonna’"           | :spire     | :purple      | :green
  astrantia     | "Masterwort"       | "Astrantia ‘Roma’"             | :daisy     | :pink        | :green
  foxglove      | "Foxglove"         | "Digitalis purpurea ‘Alba’"    | :spire     | :white       | :green
  delphinium    | "Delphinium"       | "Delphinium elatum"            | :spire     | :blue        | :green
  rose          | "Shrub rose"       | "Rosa ‘Gertrude Jekyll’"       | :bush      | :magenta     | :dark
  lavender      | "Lavender"         | "Lavandula ‘Hidcote’"          | :spire     | :purple      | :silver
  yarrow        | "Yarrow"           | "Achillea ‘Terracotta’"        | :plate     | :orange      | :silver
  shasta        | "Shasta daisy"     | "Leucanthemum × superbum"      | :daisy     | :white       | :dark
  phlox         | "Phlox"            | "Phlox paniculata ‘David’"     | :bush      | :white       | :green
  coneflower    | "Coneflower"       | "Echinacea purpurea"           | :daisy     | :magenta     | :green
  helenium      | "Sneezeweed"       | "Helenium ‘Moerheim Beauty’"   | :daisy     | :red         | :green
  rudbeckia     | "Black-eyed Susan" | "Rudbeckia ‘Goldsturm’"        | :daisy     | :yellow      | :dark
  dahlia        | "Dahlia"           | "Dahlia ‘Bishop of Llandaff’"  | :bush      | :red         | :bronze
  verbena       | "Tall verbena"     | "Verbena bonariensis"          | :airy      | :purple      | :green
  anemone       | "Japanese anemone" | "Anemone ‘Honorine Jobert’"    | :daisy     | :white       | :dark
  stonecrop     | "Stonecrop"        | "Hylotelephium ‘Herbstfreude’" | :plate     | :wine        | :silver
  aster         | "Aster"            | "Aster × frikartii ‘Mönch’"    | :daisy     | :lilac       | :green
  silver_grass  | "Silver grass"     | "Miscanthus sinensis"          | :grass     | :cream       | :green
  feather_grass | "Feather grass"    | "Stipa tenuissima"             | :grass     | :cream       | :green
  nerine        | "Nerine"           | "Nerine bowdenii"              | :globe     | :pink        | :green
  cyclamen      | "Cyclamen"         | "Cyclamen hederifolium"        | :cup       | :pink        | :dark
  mahonia       | "Mahonia"          | "Mahonia ‘Winter Sun’"         | :spire     | :yellow      | :dark
}

// The spread, the years to reach it, and the first and last months in flower.
table growth(stock: Stock) -> (Spread, Year, Month, Month) {
  :snowdrop      => (14, 1, :january, :february)
  :crocus        => (14, 1, :february, :march)
  :hellebore     => (50, 3, :january, :april)
  :heather       => (45, 3, :december, :march)
  :daffodil      => (18, 1, :march, :april)
  :tulip         => (18, 1, :april, :may)
  :brunnera      => (50, 2, :april, :may)
  :spurge        => (100, 3, :march, :may)
  :choisya       => (150, 7, :april, :may)
  :allium        => (22, 1, :may, :june)
  :lupine        => (55, 2, :may, :july)
  :peony         => (85, 4, :may, :june)
  :catmint       => (55, 2, :may, :september)
  :cranesbill    => (65, 2, :june, :october)
  :ladys_mantle  => (50, 2, :june, :august)
  :salvia        => (42, 2, :june, :september)
  :astrantia     => (45, 2, :june, :august)
  :foxglove      => (42, 1, :june, :july)
  :delphinium    => (62, 2, :june, :july)
  :rose          => (105, 4, :june, :september)
  :lavender      => (60, 3, :july, :august)
  :yarrow        => (50, 2, :june, :august)
  :shasta        => (55, 2, :june, :august)
  :phlox         => (60, 3, :july, :september)
  :coneflower    => (48, 2, :july, :september)
  :helenium      => (55, 2, :july, :september)
  :rudbeckia     => (50, 2, :august, :october)
  :dahlia        => (60, 1, :july, :october)
  :verbena       => (45, 1, :july, :october)
  :anemone       => (75, 4, :august, :october)
  :stonecrop     => (52, 3, :september, :november)
  :aster         => (52, 2, :august, :october)
  :silver_grass  => (100, 4, :september, :october)
  :feather_grass => (42, 2, :june, :august)
  :nerine        => (18, 1, :october, :november)
  :cyclamen      => (20, 2, :september, :november)
  :mahonia       => (130, 8, :november, :january)
}

table heights(stock: Stock) -> [Height; 12] {
  :snowdrop      => [12, 16, 14, 8, 0, 0, 0, 0, 0, 0, 0, 0]
  :crocus        => [0, 12, 14, 10, 0, 0, 0, 0, 0, 0, 0, 0]
  :hellebore     => [35, 42, 45, 45, 40, 38, 38, 38, 38, 35, 32, 32]
  :heather       => [22, 22, 22, 20, 20, 20, 20, 20, 20, 22, 22, 22]
  :daffodil      => [0, 12, 40, 45, 30, 0, 0, 0, 0, 0, 0, 0]
  :tulip         => [0, 0, 18, 52, 58, 0, 0, 0, 0, 0, 0, 0]
  :brunnera      => [0, 0, 15, 35, 42, 35, 35, 35, 32, 25, 0, 0]
  :spurge        => [85, 95, 115, 120, 120, 95, 85, 85, 85, 85, 85, 85]
  :choisya       => [160, 160, 160, 165, 170, 170, 170, 170, 170, 165, 160, 160]
  :allium        => [0, 0, 15, 45, 90, 95, 0, 0, 0, 0, 0, 0]
  :lupine        => [0, 0, 15, 45, 90, 105, 95, 55, 45, 30, 0, 0]
  :peony         => [0, 0, 12, 50, 85, 90, 80, 80, 75, 55, 0, 0]
  :catmint       => [0, 0, 10, 22, 42, 50, 45, 45, 42, 30, 0, 0]
  :cranesbill    => [0, 0, 8, 20, 35, 45, 50, 50, 48, 40, 0, 0]
  :ladys_mantle  => [0, 0, 10, 20, 32, 42, 42, 38, 30, 25, 12, 0]
  :salvia        => [0, 0, 8, 22, 42, 60, 62, 58, 52, 35, 0, 0]
  :astrantia     => [0, 0, 10, 25, 45, 60, 62, 58, 45, 25, 0, 0]
  :foxglove      => [15, 15, 20, 40, 95, 150, 150, 45, 20, 20, 15, 15]
  :delphinium    => [0, 0, 15, 55, 115, 175, 180, 70, 60, 35, 0, 0]
  :rose          => [70, 55, 60, 80, 110, 130, 135, 135, 130, 120, 95, 80]
  :lavender      => [35, 35, 35, 38, 45, 55, 62, 62, 38, 35, 35, 35]
  :yarrow        => [0, 0, 10, 25, 55, 85, 92, 90, 80, 60, 0, 0]
  :shasta        => [0, 0, 10, 25, 50, 80, 88, 85, 55, 25, 0, 0]
  :phlox         => [0, 0, 12, 35, 70, 100, 115, 115, 110, 80, 0, 0]
  :coneflower    => [0, 0, 0, 15, 40, 75, 100, 105, 100, 90, 80, 0]
  :helenium      => [0, 0, 10, 30, 60, 95, 115, 118, 115, 90, 0, 0]
  :rudbeckia     => [0, 0, 0, 15, 30, 48, 62, 70, 70, 68, 60, 0]
  :dahlia        => [0, 0, 0, 0, 20, 60, 95, 110, 112, 110, 0, 0]
  :verbena       => [0, 0, 0, 20, 60, 115, 155, 165, 165, 160, 140, 0]
  :anemone       => [0, 0, 0, 20, 45, 65, 90, 125, 130, 125, 60, 0]
  :stonecrop     => [45, 0, 8, 18, 30, 42, 50, 55, 58, 58, 55, 50]
  :aster         => [0, 0, 8, 22, 42, 62, 78, 85, 85, 80, 0, 0]
  :silver_grass  => [160, 150, 0, 30, 75, 120, 150, 170, 185, 185, 180, 170]
  :feather_grass => [40, 35, 20, 30, 45, 58, 60, 60, 55, 50, 45, 42]
  :nerine        => [0, 0, 0, 15, 25, 25, 20, 0, 25, 50, 50, 0]
  :cyclamen      => [10, 10, 10, 8, 0, 0, 0, 0, 12, 14, 14, 10]
  :mahonia       => [200, 195, 190, 190, 195, 200, 200, 200, 200, 200, 205, 205]
}

const evergreens: List<Stock> = [
  :hellebore, :heather, :spurge, :choisya, :foxglove, :lavender, :cyclamen, :mahonia,
]

pub fn Stock.number(self) -> Int { Int(self) + 1 }

fn Stock.species(self) -> Species {
  (spread, years_to_mature, first, last) = growth(self)
  Species {
    name: @label,
    latin: @latin,
    form: @form,
    color: @color,
    foliage: @foliage,
    is_evergreen: evergreens.has(self),
    spread,
    heights: heights(self),
    flowering: Month.all.filter(month => first.through(last).has(month)),
    years_to_mature,
  }
}

pub fn catalog() -> Map<Int, Species> {
  Map.of(Stock.all, stock => (stock.number(), stock.species()))
}

test "every plant is above ground when it flowers" {
  for _, species in catalog() {
    expect species.flowering.all(month => species.is_blooming(month))
  }
}

test "every month has a choice of plants" {
  for month in Month.all {
    expect catalog().count((_, species) => species.is_blooming(month)) >= 2
  }
}
