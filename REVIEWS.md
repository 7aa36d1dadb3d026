# Reviews

## 2027-01-08, at 3288f55

### What I tried
All of it went through the public calls, from a caller that isn't committed.
- 667,000 drawn shops of 4 to 30 helpers, with no limit and with limits up to 4, against a plain
  model of the workload's cost. No list was over its limit, left me worse off, or dropped a helper
  that fitted and earned its keep.
- 157,000 sessions of every call, half of them with figures up to the largest Int, each beside a
  copy that restarted after every call. None panicked, and the two never differed.
- 19,000 shops of 30 to 100 helpers, asked for 1 to 3 builds at a time until nothing came.
- Shops of about 1,000 helpers, drawn or made by hand: hubs, chains, duplicates, ties and pairs.

### Bugs
Both use this shop. It has G groups, a budget of 11 × G and a half-life of 1,000. For each i from 0
to G - 1, add `p{i}` (size 10), `n{i}` (size 1) and `x{i}` (size 10), each costing 100 to build, and
adopt `p{i}` and `n{i}`. Then for each i, record a request on which `p{i}` and `n{i}` together save
400, a write with 200 of upkeep for `n{i}`, and a request on which `x{i}` saves S. So each built
pair is worth 200, and any one `x` fits in the place of any one pair.

**1. A limited call gives nothing, call after call, though every build of the ordinary list could
be given by itself.**
- Input: G = 34 and S = 900, and then `advise(max_builds: 3)`. The ordinary list has 34 builds.
- Right answer: three builds, with the drops that they need. Each `x` gains 800 and displaces 200,
  so that breaks no rule. The ticket asks for the first three, and README.md only lets a build wait
  if it doesn't repay its cost or outweigh its victims without those that are held back.
- It did: returned an empty list, as it did for limits of 1 and 2. That looks just like having
  nothing to do. Recording the same requests 200 more times, and asking after each, gave no step.
- Smaller: with G = 12, a limit of 1 gives nothing. A limit of 2 gives only one build, as "drop p0
  for space, drop n0 for upkeep, build x1", which a limit of 1 would have allowed.
- Larger: with G = 333, a limit of 10 gives nothing. A limit of 1 takes 0.38 s to give nothing,
  where the ordinary call takes 0.07 s.

**2. A limited list drops ten helpers that earn their keep, where one would do.**
- Input: G = 12 and S = 5,000, and then `advise(max_builds: 1)`.
- Right answer: drop `p0` for space and build `x0`, with or without dropping `n0` for upkeep. That
  loses 200 or 400. The ordinary list drops `p0` to `p10` and `n0` to `n10`, and NOTES.md says that
  of those victims, "the weakest that make enough room are dropped".
- It did: dropped `n0` to `n9` for space, and built `x0`. That ruins ten pairs and loses 2,000, and
  `p0` to `p9` stay built, with 100 of the budget and nothing to save. Limits of 2 and 3 likewise
  ruin ten pairs.

### For the owner to decide
These are known gaps or follow from the ticket, but could hurt a user. Each helper costs 100 to
build, and each saving is on a request of its own.
1. **Should a limited list be free to choose other victims?** It keeps to the ordinary list's, which
   has two costs.
   - It can drop a far better helper than it needs to. The budget is 21, and `weak` and `old` are
     built, with a size of 10 each. `weak` saves 50, `x` (size 10) saves 6,000, and on one request
     `old` saves 5,000 or `y` (size 1) 5,500. A limit of 1 drops `old` for `x`, and keeps `weak`.
   - It can give nothing. The budget is 4, and `big` (size 3) and `idle` (size 1) are built. `x` and
     `y` have a size of 1. `big` saves 400, `big` or `x` 500, `big` or `y` 500, `x` 600 and `y` 600.
     A limit of 1 gives nothing, though `x` would gain 500 in `idle`'s place. Of the 19,000 shops,
     29 came to an empty limited list with builds still due, and one had 26 of them.
2. **Should a limited call say that it held something back?** An empty list may mean that nothing is
   due, or that nothing could be given. Only an ordinary call on a copy tells them apart.
3. **Should a limit of 0 drop a burden that the ordinary list drops for space?** The budget is 10,
   and `drain` (size 10) is built, saves nothing and has 100,000 of upkeep. `x` (size 10) saves 600.
   The ordinary list drops `drain` for space, so a limit of 0 gives nothing, and the drain goes on.
4. **Should a duplicate with less upkeep replace a built helper?** `old` is built, and has 4,900 of
   upkeep. It saves 5,000 on a request where `lean`, which fits and has no upkeep, would too. There
   is no advice, as README.md says.
5. **Is over a minute too long for `advise`?** README.md gives up to 5 s for 1,000 helpers and
   10,000 kinds of request, but its benchmarks' requests each keep to ten helpers. I drew each plan
   of 1 to 3 helpers from all 1,000, of one size, with 400 built and the budget full. With 4 plans a
   request it took about 11 s, and with 12 it took 76 s. A limited call works out that list too.

## 2027-01-08, a second review, at 5a2d3d2

### What I tried
The first review was mostly of limited lists. This one is of the ordinary call over time, and of the
victims that `set_budget`, `revise` and `reconcile` choose. My caller isn't committed.
- 200,000 drawn shops of 3 to 7 helpers, each repeating its requests for 200 rounds. I looked for
  churn, burdens that stay and builds that never come, in a fifth of them for each of five checks.
- 40,000 cuts in the budget, 60,000 shops with and without their plans that can't fit, and 20,000
  shops of overlapping pairs. In 300,000 more, no ordinary list left me worse off.
- 10,000 sessions that adopt, discard, reconcile and remove, with empty, tied and repeated plans.
  `missed_savings` always matched a model that keeps each request.
- A save of a million kinds of request (78 MB), with a 3 MB name and one with a NUL and an emoji. It
  restored to the same bytes. Removing all of 1,000 helpers left a save of 33 bytes.
- 13 shops of 1,000 helpers, such as with hundreds of burdens, a helper that every request shares,
  or sizes from 10^4 to 10^10. The slowest `advise` took 10 s.

### Bugs
The half-life is 1,000, and each helper costs 100 to build. Helpers are added in the order that
they're named, and "built" means adopted before any request. A round records each request once, and
then calls `advise()`. README.md allows that the search can miss the best combination, but each of
these also goes against a rule that it or NOTES.md gives.

**1. A useful helper is dropped, where dropping just a redundant one would lose nothing.**
- Input: the budget is 60, and `narrow` (size 10), `wide` (30) and `other` (20) are built. On one
  request, `narrow` or `wide` saves 900. On another, `other` saves 800. Then `set_budget(30)`.
- Right answer: drop `wide`. It frees exactly enough and is worth 0, since a helper "is worth what
  nothing else could save", and the weakest are to go. That's the answer if `wide` is added first.
- It did: dropped `narrow` and `other`, losing 800 a round, and 20,000 more rounds gave no advice to
  put that right. `reconcile` picks the same two. If `wide` saves 901, both orders go wrong.
- With `advise`: keep the budget at 60, and add `fresh` (size 30), with a request of its own. If it
  saves 1,000, `narrow` and `other` are dropped for it. If it saves 700, there's no advice in 20,000
  rounds, though it would gain all that in `wide`'s place. README.md says that "a helper replaces
  one of its size whenever the workload would gain more than it costs".

**2. A plan that can never fit blocks a build for good, if the build also needs a built partner.**
- Input: the budget is 30. `mate`, `a` and `b` (size 10 each) are built, and `fresh` (20) is absent.
  On one request, `fresh` with `mate` saves 600, or `fresh` with `a` and `b` saves 900.
- Right answer: drop `a` and `b`, which save nothing, and build `fresh`. That's the answer if the
  second plan isn't reported. Rule 10 says that no helper is kept in a build's place for savings
  that it could only bring together with that build.
- It did: gave no advice, then or in 20,000 more rounds.
- Likewise with one victim: `mate` (10) and `old` (20) are built, and `p` and `q` (10 each) are
  absent. `mate`, `p` and `q` save 600, or `mate`, `old` and `p` save 900.

**3. A useful helper is dropped, and the same call keeps a larger one that it has made useless.**
- Input: the budget is 80, and `p` (size 30), `q` (30) and `solo` (20) are built. On one request,
  `p` and `q` together save 900. On another, `solo` saves 500. Then `set_budget(40)`.
- Right answer: drop `p` and `q`. They can't both stay, and either one alone is the weakest of all.
- It did: dropped `p` and `solo`, and kept `q`, so nothing saves anything. A round later it advised
  dropping `q` and paying to build `solo` again. `reconcile`, `revise` and `advise` pick the same
  two when they need 40 of space. In 210 of the 40,000 drawn cuts, a helper that saved nothing
  stayed where a useful victim would have fitted.

**4. Partners whose upkeep exceeds their savings are never dropped, if their plans overlap.**
- Input: the budget is 30, and `a`, `b` and `c` (size 10 each) are built. Each of their three pairs
  saves 500 on a request of its own. A write has 900 of upkeep for `a`, and 480 each for the others.
- Right answer: drop all three for upkeep. They save 1,500 and cost 1,860, and any one or two of
  them lose too. README.md says that helpers which work only together are "weighed against their
  upkeep as a set". That's the answer if the same upkeep is split evenly.
- It did: gave no advice, then or in 20,000 more rounds, each 360 worse than having no helpers.

### For the owner to decide
Each helper here has a size of 10.
1. **Should a better helper replace one with the same upkeep?** `old` is built. On each request it
   saves 500 or `new` 750, and each has 300 of upkeep. There's no advice in 20,000 rounds, though
   the swap would gain 250 in each. `new` is credited only with the 250, and charged the whole 300.
   That follows from rule 3, but README.md only warns of a duplicate that misses no savings.
2. **Is a half-life of one cycle enough, as README.md suggests?** `a` is built. A cycle is 50 writes
   with 80 of upkeep for it, and then 50 requests on which it saves 100. I ask after each half. With
   a half-life of 100 or 200, it's dropped after the writes and rebuilt after the reads, in all of
   1,000 cycles. So it loses 4,100 a cycle, where keeping it would gain 1,000. That happened 349
   times with a half-life of 300, and 7 times with 500.
3. **Should `revise` be able to drop the helper that grew?** The budget is 20, and `idle` and `best`
   are built. `best` has saved 90,000, and `idle` nothing. Revising `idle` to size 11 drops `best`.
4. **Should an idle helper go before one that a build replaces?** The budget is 20, and `old` and
   `idle` are built. `old` saves 800, or `new` 950. `old` is dropped for `new`, so its savings are
   lost while `new` is being built, and still lost if that's canceled. `idle` would have made room.
