// Finds places for the plants that a group lacks. Nearly every change to a plan ends with this.
part of garden

// Gives each group that's short of plants any room that has come free.
fn Garden.fill_every_group(edit self) {
  claim @only_adds_to(old self)
  claim @is_filled()

  @fill_groups(@groups.keys())
}

// Fills some groups in turn, so the first has first call on the room that there is.
fn Garden.fill_groups(edit self, numbers: [Int]) {
  claim @only_adds_to(old self)
  claim every number in numbers { @has_filled(number) }

  for number in numbers { @fill_group(number) }
}

// Adds the plants that a group lacks, from its center outward. A plant in the middle can leave too
// little room on either side, so if that falls short, they're packed from whichever side fits most.
fn Garden.fill_group(edit self, number: Int) {
  claim @only_adds_to(old self)
  claim @has_filled(number)
  claim every other: Int {
    if (old self).has_filled(other) { @has_filled(other) }
  }

  wanted = @groups.get(number)?.count else return
  if @bed.count_of(number) >= wanted { return }

  before = copy self
  @fill_in_order(number, :outward)

  // If no site was free, the order makes no difference.
  if @bed.count_of(number) == before.bed.count_of(number) { return }
  for sweep in [Sweep.from_left, :from_right, :from_back, :from_front] {
    if @bed.count_of(number) >= wanted { return }
    var packed = before
    packed.fill_in_order(number, sweep)
    if packed.bed.count_of(number) > @bed.count_of(number) { self = packed }
  }
}

// Adds plants to a group, in one order. Places with room to grow are used up before tighter ones.
fn Garden.fill_in_order(edit self, number: Int, sweep: Sweep) {
  claim @only_adds_to(old self)
  claim @has_filled(number)
  claim every other: Int {
    if (old self).has_filled(other) { @has_filled(other) }
  }

  group = @groups.get(number) else return
  species = copy @species_for(group.species)
  sites = sweep.order(group.sites(species.spread))
  neighbors = @bed.plants
    .filter(plant => plant.group != number)
    .map(plant => (plant.at, @species_for(plant.species).spread))
  @fill_sites(number, group, species, sites, neighbors)
  @fill_sites(number, group, species, sites, [])
}

// Puts a plant on each free site in turn, until the group is full. It passes over a site where the
// plant would crowd one of `neighbors`, which are places with their plants' spreads.
fn Garden.fill_sites(
  edit self,
  number: Int,
  group: Group,
  species: Species,
  sites: [Point],
  neighbors: [(Point, Spread)],
) {
  proved require @groups.get(number) == group and @species.get(group.species) == species
  proved require every at in sites { group.sites(species.spread).has(at) }
  claim @only_adds_to(old self)
  claim if neighbors.is_empty() and @bed.count_of(number) < group.count {
    every at in sites { is_blocked(@bed, number, group, species, at) }
  }

  (ground, pitch) = (species.ground(), group.pitch(species.spread))
  var placed = @bed.plants_of(number)
  for tried, at in sites {
    invariant @only_adds_to(old self)
    invariant placed == @bed.plants_of(number) and placed.size == @bed.count_of(number)
    invariant not neighbors.is_empty()
      or every site in sites[..tried] { is_blocked(@bed, number, group, species, site) }

    if placed.size >= group.count { return }
    seed = u8.wrap(number *% 37 +% placed.size)
    plant = Plant { group: number, species: group.species, at, ground, seed }
    if plant.breaks_spacing(pitch, placed) { continue }
    if neighbors.any(((other, spread)) => are_crowded(at, species.spread, other, spread)) {
      continue
    }

    if @add_spaced(plant) { placed.push(plant) }
  }
}

pub spec fn Garden.is_filled(self) -> Bool {
  every number, _ in @groups { @has_filled(number) }
}

// A group has all its plants, or else none of its sites has room for another.
spec fn Garden.has_filled(self, number: Int) -> Bool {
  group = @groups.get(number) else return true
  species = @species.get(group.species) else return true
  @bed.plants.count(plant => plant.group == number) >= group.count
    or every at in group.sites(species.spread) { is_blocked(@bed, number, group, species, at) }
}

// Whether a plant of this group can't go at a place: its ground would cross the bed's edge or
// another plant's, or it would be closer to one of its own group than their spacing.
spec fn is_blocked(bed: Bed, number: Int, group: Group, species: Species, at: Point) -> Bool {
  not bed.outline.holds(at, species.ground()) or any other in bed.plants {
    at.is_within(species.ground() + other.ground, other.at)
      or (other.group == number and at.is_within(group.pitch(species.spread), other.at))
  }
}

// Whether this plan is `before` with some plants added, each on one of its group's sites.
spec fn Garden.only_adds_to(self, before: Garden) -> Bool {
  @is_same_but_for_groups(before)
    and identical(@groups, before.groups)
    and every plant in before.bed.plants { @bed.plants.has(plant) }
    and every plant in @bed.plants { before.bed.plants.has(plant) or @is_on_a_site(plant) }
    and every group: Int { @bed.count_of(group) >= before.bed.count_of(group) }
}

// A plant is at one of the places round its group's center.
spec fn Garden.is_on_a_site(self, plant: Plant) -> Bool {
  @groups.get(plant.group) is some(group)
    and @species.get(group.species) is some(species)
    and group.sites(species.spread).has(plant.at)
}
