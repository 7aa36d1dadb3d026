# Notes

## Rules that must always hold
1. My built and pending helpers never take more space than my budget, even once I've reconciled, or
   restored from bytes that anyone made.
2. A helper that I pinned is never dropped or removed.
3. I'm only told to build when the savings credited to the build, less the upkeep that it's charged,
   cover its cost. It's never charged upkeep from before a helper last became absent.
4. A request is never credited with more than it could have saved, however many builds draw on it.
5. When I ask for advice, I only lose helpers for space to builds that are in the same list, and are
   worth more than they are. No call drops one for space if there's room for it afterward. That holds
   even if the room comes from a trade under rule 17, and the helper loses more than that gained.
6. A call that's refused changes nothing.
7. Every build in a list repays its whole cost beside the rest of that list, and each of its helpers
   repays its own, on all the recorded savings and upkeep.
8. No list tells me both to drop a helper and to build it.
9. I never lose a helper for upkeep if it would fit and earn its keep once the list has been
   followed.
10. No helper is kept in a build's place for savings that it could only bring together with that
    build, even if the build needs another built helper. The search doesn't try every set of
    victims, so it may miss a rare case of this.
11. Saving and restoring, at any point and however often, changes no later answer.
12. No bytes crash a restore. A save that's empty, cut short, lengthened, changed in one byte or of
    an unknown version is refused.
13. Restoring, reconciling and removing never add credit to give.
14. A helper that I removed leaves nothing behind that makes saves or memory grow.
15. A limited list never has more builds than my limit.
16. Only the builds that I'm given use up credit when I ask for advice.
17. After a call that drops for space, I wouldn't be better off giving up one helper that stayed,
    and that the call could have dropped, to get back one of its victims, or all of them, if that
    fits. The trade is made even if rule 5 then keeps a helper that leaves me worse off.
18. A limit of 1 or more gives me a build whenever one of the ordinary list's could be given by
    itself, within these rules, in free space or in the place of one of that list's drops. Despite
    this and rule 10, a build waits if a trade would take away the partner that earned its credit.

## Other rules
- A helper that has never been built or pending is charged all its upkeep. A canceled build has
  become absent, and a helper that a list spares hasn't.
- A rebuild has to outweigh its victims both by its credit and on the whole record.
- A build first tries to keep its built partners. If none can be advised that way, builds and
  victims are chosen again as if no plan paired a build with a helper that could be dropped. If it's
  turned down again, those victims are traded, and then each plan that they break is kept whole.
- Credit is given when a build is recommended. Until then, duplicates all show the savings that they
  missed.
- A build is a set of helpers, whose savings cover their costs together.
- Pinning a helper doesn't ask for it to be built, since a build needs evidence.
- The caller says how fast the past is forgotten, by giving a half-life.
- Advice counts as followed once it's returned, and isn't taken back, even if a later list makes it
  useless. A pending helper is never dropped for another. Asking again at once returns nothing,
  unless a limit held something back.
- A build needs some net savings, even if it's free. Savings that equal its cost are enough, but a
  tie with the helpers that it would displace goes to them, unless it saves all that they do. At the
  end of the list, a free helper only has to save something, and as much as its upkeep.
- The build that gains the most goes first, and the smaller one if two gain the same. That goes by
  its credit, what it's charged, and what its victims save and cost in upkeep. It gains nothing from
  a burden that would be dropped anyway, and loses the upkeep of one that it keeps.
- A draft's faults are corrected one at a time. Of the builds and helpers that don't repay their
  cost, the one that falls the furthest short is left out first.
- At the end of a list, each build is weighed against any of the list's dropped helpers that could
  have its space, whichever build they were dropped for. The weakest build is weighed first.
- For rule 17, victims are the drops for space, and better off means more savings less upkeep, on
  the whole record. A tie makes no trade.
- When a list is corrected or cut short, a helper of a build may count the savings that it takes
  over from a victim toward its own cost. They're no part of the build's credit.
- A corrected list starts with its drops, and its builds are credited with what they save after
  those. Builds that no longer pay at their place are tried as one build at the end.
- The search goes on from a corrected list, up to six times in a call. What it adds is kept unless
  the list would then save less.
- A build that was left out is tried again by itself, if it fits or if the list builds nothing else.
- In a corrected list, a burden that there's room for is dropped for upkeep, and a helper that
  wouldn't be a burden is dropped for space.
- A burden stays for now if dropping it would bring back a victim that loses more.
- Credit is never given back, so a canceled build or a dropped helper has to be earned again.
  Adopting a helper uses up its missed savings, as a build does.
- A pending build can be canceled even if it's pinned, since there's nothing to drop yet.
- Savings that a pending helper will bring don't count as missed.
- A helper is only dropped for upkeep once its own upkeep since it was built has reached its build
  cost, and not while it stands in for a pending duplicate or waits for a pending partner.
- If no helper is a burden alone or with those that depend on it, the rest are taken away in
  thought, the weakest first. Those that share requests are dropped as soon as they add up to a
  loss.
- An idle helper with no upkeep stays until its space is needed.
- A plan that's no cheaper than using no helpers is ignored. A name repeated in a plan counts once,
  and one repeated in a request's upkeep is charged each time.
- `adopt` never drops anything, and is refused if the helper doesn't fit. `set_budget` and `revise`
  are refused if dropping every other built, unpinned helper wouldn't be enough.
- Halving evidence rounds down.
- A save with a sound checksum is still refused as damaged if its contents contradict each other, or
  its evidence adds up to more than 2^62 of the largest costs, which later sums could overflow on.
- Of several unknown names, reconciling reports the one that sorts first. Of several helpers with
  the wrong status or a pin, it reports the one that was added first. Its drops are in that order.
- A pinned, pending helper that I don't name when reconciling is canceled, and keeps its pin.
- A helper that's found and dropped in one call hasn't become absent, so it owes the upkeep it did.
- Removing a helper also forgets the requests whose other plans have all faded to nothing.
- A limited list only builds and drops helpers that the ordinary one does, so rule 17 only compares
  its victims with those, whichever reason the ordinary list gives.
- If the start of the ordinary list would break a rule, the steps that break it are held back too.
  If that leaves no build, I get the list's next builds instead, up to the limit. Failing those, I
  get its first build that can be given by itself, with the drops for upkeep if it can bear them.
- When a limited list would break a rule, it gives up drops before builds, and holds a build back
  whole. The rest keep their order, unless a build needs the space of a later drop, and then the
  drops come first. Its builds' savings and its drops' reasons are those of the list that I get.
- A limited list that drops for space also weighs its builds together against what it drops.
- A limited list doesn't hold back a drop for upkeep just so that the helper can stand in for a
  pending duplicate, unless it's being mended for another reason.
- Reconciling drops before it adopts, so a found helper's plan with a partner that's dropped in the
  same call uses up no credit.
- An excess that's too large for `:over_budget` to hold is given as the largest Int.
