# Notes

## Open questions
- **When is credit "given"?** Here, when a build is recommended. Until then, two helpers that
  duplicate each other both show the savings that they missed. The first to be built is credited
  with them, and the other keeps only what it would save on top. Splitting each saving as it comes
  in would make ten equal alternatives wait ten times as long as one.
- **Is a "build" one helper?** Here it's a set of helpers, whose savings cover their costs together.
- **Does pinning a helper ask for it to be built?** Here it doesn't, since a build needs evidence.
- **How fast should the past be forgotten?** The spec doesn't say, so the caller gives a half-life.

## Rules that must always hold
1. My built and pending helpers never take more space than my budget.
2. A helper that I pinned is never dropped.
3. I'm only told to build when the savings credited to the build, less its upkeep, cover its cost.
4. A request is never credited with more than it could have saved, however many builds draw on it.
5. I only lose helpers to a build that's worth more than they are, and that needs their space.
6. A call that's refused changes nothing.
