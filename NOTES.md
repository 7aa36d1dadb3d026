# Notes

## Open questions
- **When does a build "need" the space of a helper that's dropped?** Here, at its own place in the
  list. A later drop may free enough that the earlier victim would have fitted after all.
- **When is credit "given"?** Here, when a build is recommended. Until then, two helpers that
  duplicate each other both show the savings that they missed. The first to be built is credited
  with them, and the other keeps only what it would save on top. Splitting each saving as it comes
  in would make ten equal alternatives wait ten times as long as one.
- **Is a "build" one helper?** Here it's a set of helpers, whose savings cover their costs together.
- **Does pinning a helper ask for it to be built?** Here it doesn't, since a build needs evidence.
- **How fast should the past be forgotten?** The spec doesn't say, so the caller gives a half-life.

## Rules that must always hold
1. My built and pending helpers never take more space than my budget.
2. A helper that I pinned is never dropped.
3. I'm only told to build when the savings credited to the build, less its upkeep, cover its cost.
4. A request is never credited with more than it could have saved, however many builds draw on it.
5. I only lose helpers to a build that's in the list, is worth more than they are, and needs their
   space.
6. A call that's refused changes nothing.
7. Every build in a list repays its whole cost beside the rest of that list, and each of its helpers
   repays its own.

## Other rules
- Advice counts as followed once it's returned, and isn't taken back, even if a later list makes it
  useless. A pending helper is never dropped for another. Asking again at once returns nothing.
- A build needs some net savings, even if it's free. Savings that equal its cost are enough, but a
  tie with the helpers that it would displace goes to them. At the end of the list, a free helper
  only has to save something, and as much as its upkeep.
- The build that gains the most goes first, and the smaller one if two gain the same. But a helper
  that failed to repay its cost in a draft of the list waits until nothing else can be built, and so
  does any that wouldn't pay beside the rest of that draft. Partners that only fail together all wait.
- If a helper fails even after waiting, the next build in the draft that needs a drop is left out,
  or else the helper itself is. Either stays out until another request is recorded.
- Credit is never given back, so a canceled build or a dropped helper has to be earned again.
  Adopting a helper uses up its missed savings, as a build does.
- A pending build can be canceled even if it's pinned, since there's nothing to drop yet.
- Savings that a pending helper will bring don't count as missed.
- A helper is only dropped for upkeep once its upkeep since it was built has reached its build cost,
  and not while it stands in for a pending duplicate or waits for a pending partner.
- An idle helper with no upkeep stays until its space is needed.
- A plan that's no cheaper than using no helpers is ignored. A name repeated in a plan counts once,
  and one repeated in a request's upkeep is charged each time.
- `adopt` never drops anything, and is refused if the helper doesn't fit. `set_budget` and `revise`
  are refused if dropping every other built, unpinned helper wouldn't be enough.
- Halving evidence rounds down.
