# Notes

README.md explains the terms. There are no open questions.

## Rules that must always hold
1. My built and pending helpers never take more space than my budget, even once I've reconciled, or
   restored from bytes that anyone made.
2. A helper that I pinned is never dropped or removed.
3. I'm only told to build when the build's credit, less its helpers' upkeep since they last became
   absent, covers its cost. Beside the rest of its list, it also repays its whole cost on all the
   recorded savings and upkeep, and each of its helpers repays its own.
4. A request is never credited with more than it could have saved, however many builds draw on it.
   Nothing but a request adds credit, and when I ask for advice, only the builds that I'm given use
   it up.
5. When I ask for advice, I only lose helpers for space to builds that are in the same list, and are
   worth more than they are. No call drops one for space if there's room for it afterward. That
   holds even if the room comes from a trade, and the helper loses more than the trade gained.
6. After a call that drops for space, no trade would gain. A trade gives up one helper that stayed,
   and that the call could have dropped, to get back one of its victims, or all of them, if that
   fits. It gains if savings less upkeep rise on the whole record, so a tie makes no trade. It's
   made even if it leaves room for a burden, which then stays until `advise` drops it.
7. I never lose a helper for upkeep if it would fit and earn its keep once the list has been
   followed.
8. No list tells me both to drop a helper and to build it.
9. A limited list never has more builds than my limit. A limit of 1 or more gives me a build
   whenever one of the ordinary list's could be given by itself, within these rules, in free space
   or in the place of one of that list's drops. But a build waits if a trade would take away the
   partner that earned its credit.
10. No helper is kept in a build's place for savings that it could only bring together with that
    build, even if the build needs another built helper. But here too, a build waits if a trade
    would take away its credit. And the search doesn't try every set of victims, so it may miss a
    rare case.
11. Saving and restoring, at any point and however often, changes no later answer.
12. No bytes crash a restore. A save that's empty, cut short, lengthened, changed in one byte or of
    an unknown version is refused.
13. A call that's refused changes nothing.
14. A helper that I removed leaves nothing behind that makes saves or memory grow.

## Other rules
**Evidence and credit**
- A plan that's no cheaper than using no helpers is ignored. A name repeated in a plan counts once,
  and one repeated in a request's upkeep is charged each time.
- Halving evidence rounds down.
- Savings that a pending helper will bring don't count as missed.
- Adopting a helper uses up its missed savings, as a build does. A canceled build or a dropped
  helper has to be earned again.
- A helper that has never been built or pending is charged all its upkeep. A canceled build has
  become absent, and a helper that a list spares hasn't.

**Builds**
- A build needs some net savings, even if it's free or pinned. Savings that equal its cost are
  enough, but a tie with its victims goes to them, unless it saves all that they do. At the end of
  the list, a free helper only has to save something, and as much as its upkeep.
- A plan that needs both a build and one of its victims counts for neither.
- A rebuild has to outweigh its victims both by its credit and on the whole record.
- The build that gains the most goes first, counting its victims' savings and upkeep. If two gain
  the same, the smaller one does.
- Advice isn't taken back, even if a later list makes it useless, so a pending helper is never
  dropped. I can cancel one even if it's pinned.
- Asking again at once returns nothing, unless a limit held something back.

**Drops**
- A helper is only dropped for upkeep once its own upkeep since it was built has reached its build
  cost, and not while it stands in for a pending duplicate or waits for a pending partner.
- A burden stays for now if dropping it would bring back a victim that loses more.
- An idle helper with no upkeep stays until its space is needed.
- `adopt` never drops anything, and is refused if the helper doesn't fit. `set_budget` and `revise`
  are refused if dropping every other built, unpinned helper wouldn't be enough.
- An excess that's too large for `:over_budget` to hold is given as the largest Int.

**Limited lists**
- A list that's within my limit is just the ordinary one.
- Any other only builds and drops helpers that the ordinary one does. So its victims are only traded
  for those, whichever reason the ordinary list gives for dropping them.
- If none of the first builds can be given, I get the ordinary list's next ones, up to the limit.
  Failing those, I get its first build that can be given by itself.
- A build is held back whole. The rest keep their order, unless a build needs the space of a later
  drop, and then the drops come first. The savings and reasons are those of the list that I get.
- A limited list that drops for space also weighs its builds together against what it drops.
- It doesn't hold back a drop for upkeep just so that the helper can stand in for a pending
  duplicate, unless it's being repaired for another reason.

**Restoring, reconciling and removing**
- A save with a sound checksum is still refused as damaged if its contents contradict each other, or
  its evidence adds up to more than 2^62 of the largest costs, which later sums could overflow on.
- Of several unknown names, reconciling reports the one that sorts first. Of several helpers with
  the wrong status or a pin, it reports the one that was added first. Its drops are in that order.
- A pinned, pending helper that I don't name when reconciling is canceled, and keeps its pin.
- Reconciling drops what `set_budget` would, and does so before it adopts. So a helper that's found
  and dropped in one call still owes its upkeep, and a plan that needs any of the dropped helpers
  uses up no credit.
- Removing a helper also forgets the requests whose other plans have all faded to nothing.
