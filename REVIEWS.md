# Reviews

## 2027-01-08, at 3288f55

### What I tried
All of it went through the public calls, from a caller that isn't committed.
- 667,000 drawn shops of 4 to 30 helpers, with no limit and with limits up to 4, against a plain
  model of the workload's cost. No list was over its limit, left me worse off, or dropped a helper
  that fitted and earned its keep.
- 157,000 sessions of every call, half of them with figures up to the largest Int, each beside a
  copy that restarted after every call. None panicked, and the two never differed.
- 19,000 shops of 30 to 100 helpers, asked for 1 to 3 builds at a time until nothing came.
- Shops of about 1,000 helpers, drawn or made by hand: hubs, chains, duplicates, ties and pairs.

### Bugs
Both use this shop. It has G groups, a budget of 11 × G and a half-life of 1,000. For each i from 0
to G - 1, add `p{i}` (size 10), `n{i}` (size 1) and `x{i}` (size 10), each costing 100 to build, and
adopt `p{i}` and `n{i}`. Then for each i, record a request on which `p{i}` and `n{i}` together save
400, a write with 200 of upkeep for `n{i}`, and a request on which `x{i}` saves S. So each built
pair is worth 200, and any one `x` fits in the place of any one pair.

**1. A limited call gives nothing, call after call, though every build of the ordinary list could
be given by itself.**
- Input: G = 34 and S = 900, and then `advise(max_builds: 3)`. The ordinary list has 34 builds.
- Right answer: three builds, with the drops that they need. Each `x` gains 800 and displaces 200,
  so that breaks no rule. The ticket asks for the first three, and README.md only lets a build wait
  if it doesn't repay its cost or outweigh its victims without those that are held back.
- It did: returned an empty list, as it did for limits of 1 and 2. That looks just like having
  nothing to do. Recording the same requests 200 more times, and asking after each, gave no step.
- Smaller: with G = 12, a limit of 1 gives nothing. A limit of 2 gives only one build, as "drop p0
  for space, drop n0 for upkeep, build x1", which a limit of 1 would have allowed.
- Larger: with G = 333, a limit of 10 gives nothing. A limit of 1 takes 0.38 s to give nothing,
  where the ordinary call takes 0.07 s.

**2. A limited list drops ten helpers that earn their keep, where one would do.**
- Input: G = 12 and S = 5,000, and then `advise(max_builds: 1)`.
- Right answer: drop `p0` for space and build `x0`, with or without dropping `n0` for upkeep. That
  loses 200 or 400. The ordinary list drops `p0` to `p10` and `n0` to `n10`, and NOTES.md says that
  of those victims, "the weakest that make enough room are dropped".
- It did: dropped `n0` to `n9` for space, and built `x0`. That ruins ten pairs and loses 2,000, and
  `p0` to `p9` stay built, with 100 of the budget and nothing to save. Limits of 2 and 3 likewise
  ruin ten pairs.

### For the owner to decide
These are known gaps or follow from the ticket, but could hurt a user. Each helper costs 100 to
build, and each saving is on a request of its own.
1. **Should a limited list be free to choose other victims?** It keeps to the ordinary list's, which
   has two costs.
   - It can drop a far better helper than it needs to. The budget is 21, and `weak` and `old` are
     built, with a size of 10 each. `weak` saves 50, `x` (size 10) saves 6,000, and on one request
     `old` saves 5,000 or `y` (size 1) 5,500. A limit of 1 drops `old` for `x`, and keeps `weak`.
   - It can give nothing. The budget is 4, and `big` (size 3) and `idle` (size 1) are built. `x` and
     `y` have a size of 1. `big` saves 400, `big` or `x` 500, `big` or `y` 500, `x` 600 and `y` 600.
     A limit of 1 gives nothing, though `x` would gain 500 in `idle`'s place. Of the 19,000 shops,
     29 came to an empty limited list with builds still due, and one had 26 of them.
2. **Should a limited call say that it held something back?** An empty list may mean that nothing is
   due, or that nothing could be given. Only an ordinary call on a copy tells them apart.
3. **Should a limit of 0 drop a burden that the ordinary list drops for space?** The budget is 10,
   and `drain` (size 10) is built, saves nothing and has 100,000 of upkeep. `x` (size 10) saves 600.
   The ordinary list drops `drain` for space, so a limit of 0 gives nothing, and the drain goes on.
4. **Should a duplicate with less upkeep replace a built helper?** `old` is built, and has 4,900 of
   upkeep. It saves 5,000 on a request where `lean`, which fits and has no upkeep, would too. There
   is no advice, as README.md says.
5. **Is over a minute too long for `advise`?** README.md gives up to 5 s for 1,000 helpers and
   10,000 kinds of request, but its benchmarks' requests each keep to ten helpers. I drew each plan
   of 1 to 3 helpers from all 1,000, of one size, with 400 built and the budget full. With 4 plans a
   request it took about 11 s, and with 12 it took 76 s. A limited call works out that list too.
