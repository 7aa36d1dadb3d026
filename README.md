# adviser

This Stet package decides which indexes or precomputed results to build and drop as a workload
shifts. It calls them *helpers*. You report what each request would cost with the helpers that could
serve it. The adviser adds up the savings that you missed, recommends a build once they repay its
cost, and drops weaker helpers if it needs their space. It does no I/O, and keeps its state in
memory.

## An example

Make a project with `stet new example tool empty`. In its folder, run
`stet add PATH/TO/THIS/FOLDER local/adviser`, and put this in src/main.stet:

```stet
import local/adviser { Adviser, BuildLimit, Helper, Plan, Request }

fn read_limit() -> BuildLimit? {
  number = try Env.args().first()?.to_int()
  BuildLimit.of(number)  // This is none if the number is negative.
}

fn main() -> u8 {
  // Don't pass none on to `advise`, which would take it to mean that there's no limit.
  limit = read_limit() else {
    Log.line("give the most builds to start, from 0 up")
    return 2
  }

  var adviser = Adviser.new(budget: 100, half_life: 10_000)
  adviser.add(Helper { name: "by_date", size: 80, build_cost: 3000 })
  adviser.add(Helper { name: "by_customer", size: 30, build_cost: 3000 })
  adviser.adopt("by_date")  // This one is already built.

  for _ in 0..20 {
    // This request costs 200 with no helpers, and would cost 10 with by_customer.
    adviser.record(Request { cost: 200, plans: [Plan { helpers: ["by_customer"], cost: 10 }] })
  }

  for step in adviser.advise(max_builds: limit) {
    Console.print("{step}")  // A real program would drop or build the helpers here.
    if step is :build(build) {
      for name in build.helpers { adviser.finish_build(name) }
    }
  }

  0
}
```

Then `stet run src/main.stet -- 1` prints:

```text
drop by_date for space
build by_customer
```

demo/main.stet is a longer example, with writes and a workload that changes.

## How it decides

A *plan* is a set of helpers that could serve a request, with what the request would then cost.
*Upkeep* is what a write costs a helper, and goes in the request's `upkeep`. Report both for every
helper, whether it's built or not. Costs and sizes are whole numbers from 0 up, in units that you
choose. All this evidence is halved after every `half_life` requests, so a helper has to repay its
build within about twice that many.

A helper is *absent*, *pending* while it's being built, or *built*. Advice counts as followed once
it's returned, so take its steps in order.

- A build's *credit* is the savings that you missed for lack of it. That has to cover its build
  cost, and its helpers' upkeep since they last became absent.
- Helpers that only work together are *partners*, and are built as a set. Duplicates all show the
  same missed savings until one is recommended. Then the rest keep only what they'd add to it.
- A *victim* is a helper that's dropped for space. A helper is worth the savings that no other could
  bring, less its upkeep, and a build has to outweigh its victims.
- A *burden* is a helper, or a group of partners, whose upkeep is more than it saves. It's dropped
  even if there's room for it, once its upkeep has cost as much as a rebuild would.

NOTES.md has the exact rules.

## The calls

| Call | What it does |
|-|-|
| `add(helper)` | Makes a helper known. It starts out absent. |
| `remove(name)` | Forgets an absent, unpinned helper, with its upkeep and every plan that needs it. |
| `record(request)` | Adds a request to the evidence. |
| `advise()` | Returns the *ordinary list*, which has all the drops and builds that are due. |
| `advise(max_builds: n)` | Returns a *limited list*, which has at most n builds. |
| `finish_build(name)`, `cancel_build(name)` | Ends a pending build. |
| `adopt(name)`, `discard(name)` | Reports a helper that you built or dropped by your own choice. |
| `pin(name)`, `unpin(name)` | Protects a helper from being dropped, or stops protecting it. |
| `set_budget(space)`, `revise(helper)` | Changes the budget or a helper's figures, and returns any drops that it takes. |
| `missed_savings(names)` | Says what a build of those helpers would be credited with now. |
| `status(name)`, `helpers()`, `space_used()`, `budget()` | Reads the current state. |
| `save()`, `Adviser.restore(bytes)` | Gives all that the adviser knows as bytes, or makes an adviser from them. |
| `reconcile(existing, building)` | Reports which helpers are really there, and returns any drops that it takes to fit. |

A call that can't be done fails with a `Refusal`, such as `:unknown_helper(name)`. `restore` fails
with a `BadSave`, which is `:damaged` or `:unknown_version(number)`.

**With a limit,** a build of several helpers counts as one. If the ordinary list is over the limit,
you get it up to its nth build, and then its remaining drops for upkeep. The rest is held back, and
so is any step that was only right beside those. Your next call searches afresh.

**After a restart,** restore your last save, `add` any new helpers, and call `reconcile`. It makes
what exists built, leaves what's still being built pending, and makes the rest absent. It's refused
for an unknown name, for a helper in `building` that isn't pending, for a built, pinned helper that
you don't name, or if the pinned and pending helpers alone don't fit. So if a pinned helper is
really gone, `unpin` it first.

## Warnings and known limits

**Limited lists**
- An empty limited list doesn't mean that nothing is due. Builds may only be worth a victim
  together, and then wait until your limit allows them all. To tell, call `advise()` on a copy.
- A limited list may drop a far better helper than it needs to, since it keeps to the helpers that
  the ordinary list drops.
- A limit of 0 keeps a burden that the ordinary list drops for space.

**Drops**
- A helper may go before its replacement is ready, though an idle one would have made room. Its
  savings are lost meanwhile, and canceling the build doesn't bring it back.
- `revise` never drops the helper that grew, even if it's idle and a far better one has to go.
- A better helper only replaces a built one if its lead covers its build cost and all its own
  upkeep. So a duplicate that just has less upkeep never does. Discard the built one yourself.
- The half-life should span a whole cycle of your workload, or five if writes and reads come in
  turns. With one or two, a helper that earns its keep can be dropped and rebuilt in every cycle.

**The search is greedy,** so it can miss the best combination. These rates are from small, random
workloads.
- A list doesn't look ahead. The next may drop a helper that you've just built, as it did after 1
  list in 100 that had builds, or rebuild one that you've just dropped.
- A burden or a helper that pays sometimes waits for a later call, most often after a long list.
- A group of partners that loses a little stayed in 1 of 8,000 workloads of partners.
- A plan that pairs a build with its victim hid that build in 1 of 200,000 workloads.
- Rarely, several builds together are worth less than a victim, or one is worth less than some mix
  of victims. No helper is traded for just some of the victims, nor two helpers for one.

**A save's checksum** catches damage, but not tampering.

**Advice is slow on a large workload,** so ask only now and then. A limit makes it no faster. These
times were measured on one machine, with 1,000 helpers and 10,000 kinds of request.

| Work | Time |
|-|-|
| `record` (bench/main.stet) | 1.3 µs |
| `advise` after every 10,000 requests (bench/main.stet) | 1.8 s |
| `advise` with hundreds of steps due (bench/long_list.stet) | 2 to 11 s |
| `save`, `restore` or `remove` (bench/restart.stet) | 5 to 25 ms |
| `reconcile`, with hundreds of drops (bench/restart.stet) | About 0.1 s |

Those programs used up to 63 MB, and a save was 0.5 MB. Noisy costs take more, since each different
ranking of a request's plans is kept.

**Advice is far slower when requests share helpers widely.** In those programs, each request keeps
to a group of ten helpers. With a full budget, and 12 plans for each request drawn from all 1,000
helpers, `advise` took 174 s.

## What's proved

These hold for every call that returns or is refused, with or without a limit on builds. The rules
on credit are proved of the adviser's running totals, and not of each request.

- Built and pending helpers never take more space than the budget, even partway through a list.
- Only unpinned helpers that exist are dropped, and no victim would fit in the space that's left.
- What a list builds becomes pending, what it drops becomes absent, and no other helper changes.
- A build's credit, less exactly the upkeep that its helpers owe, covers its cost.
- Only a request adds credit, and no more than its best plan would have saved. A list uses up
  exactly the credit that its builds report.
- Upkeep is recorded in full. What a helper owes only falls by fading, or when it becomes absent.
- A limited list never has more builds than its limit.
- A refused call changes nothing. A change is only refused for a helper's name, status or pin, or
  for lack of room.
- `advise`, `set_budget`, `revise` and `reconcile` never loop forever.
- No bytes make `restore` panic, or give an adviser that's over its budget. If it accepts what
  `save` wrote, the new adviser has the same helpers and evidence.

`advise` checks every list, and repairs it until it passes. If it can't, you get a shorter list or
an empty one, with no warning. It's proved that those checks ensure the rule on a victim's space,
and these:
- Once the list has been followed, each build repays its cost beside the other helpers, and each of
  its helpers repays its own.
- It builds no helper that it drops, and any dropped helper that would fit would cost more in upkeep
  than it saved.

## What's only tested

An adviser that never advised anything would meet the proofs. So examples and random workloads test
the rest, many of them against a slow model that keeps every request. They test that:
- builds and drops that are due get advised, in the right order, within the limits above;
- builds outweigh their victims, and no helper that stayed would have been a better victim;
- a limit gives the right steps, including a build whenever one could be given by itself;
- savings are recorded in full and fade on time, and no single request is given too much credit;
- every save can be restored and gives the same later answers, and a damaged one is refused;
- a removed helper leaves nothing behind.

Only `restore` is proved never to panic. Elsewhere, indexes and sums are checked as the code runs.

## Working on the package

adviser.stet has the public calls and their claims, and parts/ has the rest of that module. To
follow `advise`, read search.stet, repair.stet and limiting.stet there. In core/, the catalog keeps
the helpers, the ledger keeps the evidence, and most other modules each make one kind of decision.
The tests call an adviser a *shop*, and make one with `shop_of` in tests/setup.tests.

To check a change, run `stet prove --thorough`, and then `stet test --thorough --scripts`.
