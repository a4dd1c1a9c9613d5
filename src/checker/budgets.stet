// Limits how many calls are looked into beneath one that's previewed.
part of checker

// A method's name may stand for many methods, so previews multiply with each level. Those below
// this depth are counted apart, as callbacks are, so that they can't use up the calls of the
// others.
const near_depth = 3

// How many calls are looked into beneath one, while no list has an order to lose.
const max_idle_calls = 8

// A preview counts its calls in `Calls.beneath`, along with those that it follows. It's far if it's
// among those that are counted apart. One that isn't passes their count along in `far_calls`.
data Budget { is_far: Bool = false, far_calls: Size = 0 }

// The count and the budget that a preview of this call starts with. Returns none if there's no room
// for it.
fn Checker.budget_for(self, visit: Visit, is_idle: Bool) -> (Size, Budget)? {
  // With no order to lose, all that matters is what the function puts and returns.
  start = if is_idle { max_calls_beneath - max_idle_calls } else { 0 }
  :preview(Preview { functions, budget, .. }) =
    @purpose else return (start + 1, Budget { far_calls: start })

  goes_far = not budget.is_far and (functions.size == near_depth or visit.is_indirect)
  calls = if functions.is_empty() {
    start
  } else if goes_far {
    budget.far_calls
  } else {
    @calls.beneath
  }

  if calls >= max_calls_beneath { return none }
  (calls + 1, Budget { ..budget, is_far: budget.is_far or goes_far })
}

// A preview has ended with this count and this budget, so the one around it goes on from those.
fn Checker.charge(edit self, calls: Size, inner: Budget) {
  :preview(preview) = edit @purpose else return
  if inner.is_far and not preview.budget.is_far {
    preview.budget.far_calls = calls
  } else {
    preview.budget.far_calls = inner.far_calls
    @calls.beneath = calls
  }
}
