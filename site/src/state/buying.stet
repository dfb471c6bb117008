// What the plan needs, in the order of the plants' names.
import locale
import ../rules/shopping { Need, needs_of, shopping_list }
import ./plan

pub fn needs() -> List<Need> { by_name(needs_of(plan.shown)) }
pub fn to_buy() -> List<Need> { by_name(shopping_list(plan.shown)) }

fn by_name(take unsorted: List<Need>) -> List<Need> {
  locale.sort_by(edit unsorted, need => need.name)
  unsorted
}
