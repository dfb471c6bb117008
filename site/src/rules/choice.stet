// Keeps track of the chosen spot while the plan's spots change.
import ./garden { Spot }

// One of a plan's spots. The others help to tell which it is in another version of the plan.
pub data Choice { spots: List<Spot>, index: Size } where index < spots.size

// Whether no spot has changed, other than perhaps the chosen one.
fn Choice.keeps_the_others(self, spots: [Spot]) -> Bool {
  spots.size == @spots.size and every i in 0..spots.size { i == @index or spots[i] == @spots[i] }
}

// Where the chosen spot is, once a step has left these spots. If it's gone, this gives another.
pub fn Choice.index_in(self, spots: [Spot]) -> Size {
  require not spots.is_empty()
  claim result < spots.size

  // It stays chosen if it's moved or renamed, and wherever it ends up in the list.
  claim if @keeps_the_others(spots) {
    result == @index
  } else {
    not spots.has(@spots[@index]) or spots[result] == @spots[@index]
  }

  if @keeps_the_others(spots) { return @index }

  // If a spot before it has come or gone, it's as far from the end as it was.
  rest = @spots[@index..]
  if rest.size <= spots.size and spots[spots.size - rest.size..] == rest {
    return spots.size - rest.size
  }

  // A whole new plan may have it under the same name, or in the same place.
  chosen = @spots[@index]
  likest = List
    .filled_by(spots.size, i => i)
    .min_by(
      i => (
        spots[i] != chosen,
        spots[i].name != chosen.name,
        spots[i].at != chosen.at,
        (i - @index).abs(),
      )
    )
  likest else panic("a plan has a spot")
}
