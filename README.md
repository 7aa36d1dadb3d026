# adviser

A Stet package that decides which indexes or precomputed results (*helpers*) to build and drop as a
workload shifts. You report what each request would cost with the sets of helpers that could serve
it. It adds up the savings that you missed, recommends a build once they repay its cost, and drops
weaker helpers if it needs their space. It does no I/O. It keeps its state in memory, and gives you
that as bytes to store.

## Start here

Add it with `stet add PATH/TO/THIS/FOLDER local/adviser`, and then:

```stet
import local/adviser { Adviser, Helper, Plan, Request }

fn main() {
  var shop = Adviser.new(budget: 100, half_life: 10_000)
  shop.add(Helper { name: "by_customer", size: 30, build_cost: 3000 })

  for _ in 0..20 {
    // This request costs 200 with no helpers, and 10 with the index.
    shop.record(Request { cost: 200, plans: [Plan { helpers: ["by_customer"], cost: 10 }] })
  }

  for advice in shop.advise() {
    Console.print("{advice}")  // build by_customer
    match advice {
      :drop(_name, _reason) => {}  // Drop it here, before you start the builds that follow.
      :build(build) => for name in build.helpers {
        shop.finish_build(name)  // Call this once it's built, or `cancel_build` if that fails.
      }
    }
  }
}
```

demo/main.stet is a longer example. `stet build demo/main.stet -o tmp/demo` builds it.

- Costs and sizes are whole numbers from 0 up. Use one unit for all costs, and one for all sizes.
- Report plans for built helpers too, or they'll seem useless.
- Report what a write costs each helper, built or not, in the request's `upkeep`.
- Evidence halves after every `half_life` requests, so a helper has to repay its build within about
  twice that many. Choose one that spans at least a whole cycle of your workload.
- One cycle is too short if writes and reads come in turns. With a half-life of one or two cycles, a
  helper that earned its keep was dropped and rebuilt in each of 200 cycles. With five, that
  happened 7 times.

| Call | What it does |
|-|-|
| `add(helper)` | Makes a helper known. It starts out absent. |
| `remove(name)` | Forgets an absent, unpinned helper, with its upkeep and every plan that needs it. |
| `record(request)` | Adds a request to the evidence. |
| `advise()` | Returns drops and builds, in order. Dropped helpers become absent, and new ones pending. |
| `advise(max_builds: 2)` | The same, with no more builds than that. The rest is held back for a later call. |
| `finish_build(name)`, `cancel_build(name)` | Ends a pending build. |
| `adopt(name)`, `discard(name)` | Adds or drops a built helper by your own choice. |
| `pin(name)`, `unpin(name)` | Protects a helper from being dropped, or stops protecting it. |
| `set_budget(space)`, `revise(helper)` | Changes the budget or a helper's figures, and returns any drops that it takes. |
| `missed_savings(names)` | Says what a build of those helpers would be credited with now. |
| `status(name)`, `helpers()`, `space_used()`, `budget()` | Reads the current state. |
| `save()`, `Adviser.restore(bytes)` | Gives all that the adviser knows as bytes, or makes an adviser from them. |
| `reconcile(existing, building)` | Reports which helpers are really there, and returns any drops that it takes to fit. |

A call that can't be done fails with a `Refusal`, such as `:unknown_helper(name)`. `restore` fails
with a `BadSave`, which is `:damaged` or `:unknown_version(number)`.

## A few builds at a time

`advise(max_builds: n)` takes any limit from 0 up. A build of several helpers counts as one, and
drops don't count. If the ordinary list is within the limit, the call is just the ordinary one.
Otherwise you get that list up to its nth build, and then its remaining drops for upkeep. The other
steps are held back: their helpers keep their statuses and the upkeep that they owe, and no credit
is used for them. Your next call, of either kind, searches afresh.

A step may only have been right beside one that's held back. Then it's held back too:
- a drop for space that your builds don't need, which is common in a long list;
- a drop for upkeep of a helper that fits and earns its keep after all;
- a build that no longer repays its cost, or no longer outweighs its victims.

So you may get fewer builds than your limit. If that leaves none, you get the list's next builds
instead. A limit of 1 or more gives you a build whenever one of the ordinary list's could be given
by itself, in free space or in the place of one of that list's victims.

A limited list only drops helpers that the ordinary one does. It trades its victims among those, and
not for any other helper that's weaker without the builds that are held back.

**An empty limited list doesn't mean that nothing is due.** Builds may only be worth a victim
together, and then wait until your limit allows them all. To tell, call `advise()` on a copy.

## After a restart

Store `shop.save()` now and then, and before you stop. When you start again:

```stet
var shop = Adviser.restore(io.read("adviser.save"))

// Ask your database for these names, and first `add` any helper that the adviser doesn't know.
for advice in shop.reconcile(existing: ["by_customer"], building: []) {
  Console.print("{advice}")  // Each of these is a drop for space.
}
```

- A restored adviser answers just as the saved one would have. A save has its format's version, and
  a checksum that catches damage but not tampering.
- `reconcile` makes what exists built, leaves what's still being built pending, and makes the rest
  absent. If that's over the budget, it drops the weakest unpinned helpers that exist, as
  `set_budget` would. One that's found and dropped at once is never adopted, and uses up no credit.
- It's refused for an unknown name, for a helper in `building` that isn't pending, for a built,
  pinned helper that you don't name, or if the pinned and pending helpers alone don't fit. So if a
  pinned helper is really gone, `unpin` it first.
- When a table goes, reconcile without its helpers, and then `remove` them.

## How it decides

- **Helpers that work only together** are credited, built and weighed against their upkeep as a set.
  Each has to add at least its own cost.
- **Duplicates** all show the savings that they missed, until one is built. That one is given the
  credit, and the others keep only what they'd save on top of it.
- **A build is charged** each helper's upkeep since it last became absent, and reports that figure.
  So a helper that you lost can come back as fast as it was first built. All else goes by the whole
  record, so a burden isn't rebuilt until it has made up its losses and its build cost.
- **A list is judged as a whole.** Once it has been followed, each helper that it builds saves
  something that the other built and pending helpers wouldn't, and enough to cover all its recorded
  upkeep and its build cost. A build of several helpers also covers their upkeep and their costs
  together. One that wouldn't is left out: it's given no credit, and nothing is dropped for it.
- **When space is short,** a build has to repay its own cost and outweigh what it displaces, both at
  its place in the list and at the end. A built helper is worth what nothing else could save, less
  its upkeep. A plan that needs both a build and a helper that's dropped for it counts for neither.
  The build that gains the most goes first, counting the upkeep that you'd stop paying.
- **Victims are traded.** After any call that drops for space, you wouldn't be better off giving up
  one helper that stayed, and that the call could have dropped, to get back one of its victims, or
  all of them, if that fits.
- **A drop is judged by the whole list too.** A helper that there's room for in the end is spared,
  and stays built with its evidence. No list drops a helper and builds it again. Follow a list in
  order, and you never go over the budget.
- **When upkeep exceeds savings,** a helper is dropped even if there's room for it, unless it would
  earn its keep once the list has been followed. So are partners, even if their plans overlap.

An ordinary list gives all the advice that's due, within these limits:
- The search is greedy, so it can miss the best combination. It doesn't trade one helper for just
  some of the victims, or two helpers for one.
- Builds are chosen one at a time, and a list doesn't look ahead to the next. So once you've
  finished a build, the next list may drop it for one that needs its space. In small, crowded shops
  that were drawn at random, that followed 1 list in 100 that had builds.
- Partners are judged by taking the weakest away one by one. That can miss a group which loses a
  little, if it shares requests with a weak helper that pays: in 1 of 8,000 drawn shops of partners.
- A build is tried with all its built partners, with none, and with those of one plan at a time. In
  about 1 of 200,000 drawn shops, a plan with one of its victims still hid a build that was due.
- A better helper only replaces a built one if its lead covers all its own upkeep, as well as its
  build cost. So a duplicate with less upkeep never does. Discard the built one yourself.
- Builds are weighed against their victims one at a time. Rarely, several builds together are worth
  less than a victim, or one is worth less than some mix of victims.
- Rarely, a burden or a helper that pays waits for a later call. A list of hundreds of steps often
  leaves a few. A burden waits if dropping it would bring back a victim that loses more.
- A list doesn't look ahead to the rebuilds that its own drops make due. A dropped helper's upkeep
  stops being charged only once its list is final, so the very next call may advise rebuilding it
  with a new partner.

In bench/main.stet, with 1,000 helpers and 10,000 kinds of request, `record` takes 0.6 µs, `advise`
0.6 s, and the program 31 MB. With ten times as many of both, expect `advise` to take a hundred
times as long. So on a large workload, call it only now and then. It works on copies of the
evidence, and corrects its list if that has a useless build or a needless drop in it. With 1,000
helpers and a full budget, a list of 300 steps takes 1 to 4 s, and the next, with its rebuilds, up
to 6 s (bench/long_list.stet). Memory grows with the number of different rankings of a request's
plans that haven't faded away, so noisy costs take more.

**Advice is much slower when requests share helpers widely.** In those benchmarks, each request
keeps to a group of ten helpers. With 1,000 helpers, a full budget, and 10,000 requests of 12 plans
drawn from all of them, it took 104 s.

A limited call works out the whole list first. On those long lists, cutting it short adds up to a
tenth to the time. Passing over builds that can't be given adds more: about 1 s for 500 of them.

At the same size, a save is about 0.5 MB, and `save`, `restore` and `remove` each take 4 to 15 ms.
`reconcile` takes up to 50 ms, even to drop hundreds of helpers (bench/restart.stet). Choosing drops
is slower when requests have more plans, as it is for `set_budget`: with 12 plans each, drawn from
1,000 helpers of one size, dropping half of them takes 1.4 s.

## What's proved

These cover every call that returns or is refused. A program that imports the package proves some of
them again, which adds about 40 s to its first `stet prove`.

What's said of a list holds with or without a limit on builds. The proofs say what a list mustn't
do, so an empty one would meet them. That a build which is due gets advised, and that the helpers
dropped for it are worth less than it, are only tested. So is the rule on trading victims, for every
call, and that a limit gives you a build whenever one could be given.

**Space and pins**
- Built and pending helpers never take more space than the budget. The drops always free enough
  space before a build, a smaller budget or a larger size takes effect. A list from `advise` is
  within the budget after each step, in the order given.
- Advice only drops built, unpinned helpers, and a built, pinned one stays built until you unpin it.
- `set_budget` and `revise` drop nothing that there's room for afterward. Given a known helper,
  they're refused only if the pinned and pending helpers leave too little room.
- What a list builds is pending, what it drops is absent, and no other helper's status changes.

**Credit** is the missed savings that a build can draw on. Requests with the same plans in the same
ranking are added up in one *tally*, so the rules on savings are proved of totals, and not of each
request.
- The savings that a build reports, less the upkeep that it's charged, cover its build costs. The
  upkeep is exactly what its helpers owe.
- Only the builds that you're given use up credit: the total falls by exactly the savings that they
  report. That a held-back helper keeps its own missed savings, less any that it shares with those
  builds, is only tested.
- A request adds its upkeep in full to what a helper owes. Fading halves that, and it's only cleared
  when the helper becomes absent. The record of all its upkeep is never cleared until you remove it.
- Only a request adds credit, and no more than its best plan would have saved it. A tally never
  gives more credit than its requests could have saved. After a restore, the bound is what it had
  left in the save, plus what later requests could have saved.
- Fading halves savings and upkeep, rounding down, and only forgets a tally that has nothing left.

**Calls**
- A call that's refused changes nothing. `add`, `finish_build`, `cancel_build`, `adopt` and
  `discard` are accepted whenever the helper's name, status, pin and size allow, and change no other
  helper.
- `record`, `pin`, `unpin` and `status` are refused only for an unknown name. `record` changes no
  helper, `pin` and `unpin` change just that pin, and `advise` changes no size, cost or pin.
- A limited list never has more builds than its limit. A helper that it doesn't name keeps its
  status and the upkeep that it owes.
- After a call for advice with no limit, asking again at once returns nothing. That call doesn't
  search, so it doesn't show that nothing more is due.
- `advise`, `set_budget`, `revise` and `reconcile` never loop forever. That says nothing of how long
  they take.

**Restarts**
- No bytes make `restore` panic, or give an adviser that's over its budget.
- If `restore` accepts what `save` wrote, the new adviser has the same budget, helpers, tallies and
  upkeep in the same order, is as far from its next fade, and knows whether it has just advised.
  That every such save is accepted, that later answers are the same, and that a damaged save is
  refused are only tested.
- `reconcile` is refused in just the four cases above. Otherwise each helper has the status that you
  reported, unless it's dropped. Only unpinned helpers that exist are dropped, and none that there's
  room for afterward. No pin, size, cost or budget changes.
- `remove` is accepted just for an absent, unpinned helper. The others keep their order, statuses,
  pins and upkeep, and the count toward the next fade is the same.

## What's checked at run time

`advise` checks these rules on every list, limited or not, and corrects the list until it passes. If
it can't, you get a shorter list or an empty one, with no warning. It's proved that any list which
you get keeps them, on the recorded totals.
- Once the list has been followed, each build repays its whole cost beside the other built and
  pending helpers, and each of its helpers repays its own, on all the recorded savings and upkeep.
- No helper that it dropped for space fits in the space that's left, and it has built no helper that
  it dropped.
- Any other helper that it dropped, and that fits, would cost more in upkeep than it saved there.

Only `restore` is proved never to panic. The proofs rule out a lack of room for a build, or of a
victim to pick. Indexes, overflow, the names in a list, and a helper's status as it's built or
dropped are checked as the code runs.

## What's only tested

An adviser that recorded nothing or advised nothing would meet the proofs. So random sessions are
audited against a model that keeps every request and its credit separately (tests/audit.tests). That
tests that savings are recorded in full, that evidence fades on time, that each single request's
credit is within what it could have saved, that a list with builds leaves you no worse off, that
each build outweighs each helper that could have had its space, that no trade of a helper for one
victim or all of them would gain, that a helper's upkeep reaches its build cost before it's dropped
for that, and that a helper which is left out keeps its missed savings. A second model has costs
that are small enough to round and fade away (core/ledger.tests). Which sets are chosen, and which
partners are spared, are tested by examples, and a script times long lists.

Drawn shops test that:
- a build isn't held back by helpers that have nothing to do with it (tests/bystanders.tests);
- where there's no upkeep, a helper replaces one of any size whenever the workload would gain more
  than it costs (tests/trading.tests), and plans that pair a build with its victims don't leave you
  with no build, even if it needs other built helpers (tests/replacing.tests);
- of two builds that rule each other out, you get the better one (tests/space.tests);
- overlapping partners that stay don't cost more than they save (tests/upkeep.tests);
- a limit gives you a build whenever one could be given by itself (tests/clashes.tests);
- a second search after a list finds nothing, but for a few lists that were corrected, that left a
  burden to wait, or whose dropped helper comes back (adviser.tests).

Other audited sessions reconcile, remove helpers and restart after every step. They test which
refusal `reconcile` gives, that it drops what a smaller budget would, and what each helper has
missed afterward. A shop that keeps restarting is compared with one that never does, and every
one-byte change to a save is tried (tests/restarts.tests). So are forged saves and a kept one of
version 1 (tests/forgeries.tests). That a removal keeps the other plans' figures, merges tallies and
leaves nothing in a save is tested in tests/removing.tests.

Which steps a limited list has, and that the next call searches afresh, are only tested. The audit
tries every limit on crowded shops, and mixes both calls in sessions. It tests that a list within
the limit is the ordinary one and leaves the same save, that any other is the ordinary one cut short
unless that would break a rule, and that keeping some of its dropped helpers in place of some of its
builds would be no better. tests/clashes.tests has an example of each step that's held back.

The audit also tests that no single helper that pays and fits is overlooked. That has rare
exceptions, which its draws don't reach, where building the helper would break a rule for the rest
of the list. A later call usually advises it.
