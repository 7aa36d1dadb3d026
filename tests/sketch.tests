// A small shop with one round of requests, written out so that tests can weigh any lineup by hand.

import adviser { Advice, Adviser, BuildLimit, Helper }
import random { Rng }
import ./setup { pick, query, shop_of, write }

pub data Part { helper: Helper, upkeep: Int = 0, is_built: Bool }

// One request's plans, each as its helpers' names and what it saves.
pub type Plans = List<(List<Text>, Int)>

pub data Sketch { budget: Int, parts: List<Part>, requests: List<Plans> = [] }

// The built helpers take the whole budget. Each helper costs 100 to build.
pub fn full_sketch(edit rng: Rng, built: Int, absent: Int, most_size: Int) -> Sketch {
  parts = List.filled_by(built + absent, number => {
    helper = Helper { name: "h{number}", size: 1 + rng.below(most_size), build_cost: 100 }
    Part { helper, is_built: number < built }
  })

  Sketch { budget: parts[..built].sum(part => part.helper.size), parts }
}

pub fn draw_plan(edit rng: Rng, names: [Text], most_helpers: Int) -> (List<Text>, Int) {
  (List.filled_by(1 + rng.below(most_helpers), _ => pick(edit rng, names)), rng.below(1000))
}

// Each request has up to three plans, of up to `most_helpers` each.
pub fn Sketch.draw_requests(edit self, edit rng: Rng, count: Int, most_helpers: Int) {
  names = @built() + @absent()
  for _ in 0..count {
    @requests.push(List.filled_by(1 + rng.below(3), _ => draw_plan(edit rng, names, most_helpers)))
  }
}

pub fn Sketch.built(self) -> List<Text> {
  @parts.filter(part => part.is_built).map(part => part.helper.name)
}

pub fn Sketch.absent(self) -> List<Text> {
  @parts.filter(part => not part.is_built).map(part => part.helper.name)
}

pub fn Sketch.shop(self) -> Adviser {
  var shop = shop_of(@budget, [])
  for part in @parts { shop.add(part.helper) }
  for name in @built() { shop.adopt(name) }
  for part in @parts { shop.record(write(part.helper.name, part.upkeep)) }
  for plans in @requests {
    spelled = plans.map(((names, saving)) => (names.join(" "), saving))
    shop.record(query(spelled.map(((names, saving)) => (names[..], saving))))
  }

  shop
}

pub fn Sketch.advice(self, max_builds: BuildLimit? = none) -> List<Advice> {
  var shop = @shop()
  shop.advise(max_builds)
}

fn Sketch.total(self, names: [Text], amount: fn(Part) -> Int) -> Int {
  @parts.filter(part => names.has(part.helper.name)).sum(amount)
}

pub fn Sketch.fits(self, present: [Text]) -> Bool {
  @total(present, part => part.helper.size) <= @budget
}

pub fn Sketch.cost_of(self, names: [Text]) -> Int { @total(names, part => part.helper.build_cost) }

pub fn Sketch.upkeep_of(self, names: [Text]) -> Int { @total(names, part => part.upkeep) }

fn saving_with(present: [Text], plans: Plans) -> Int {
  usable = plans.filter(((names, _)) => names.all(name => present.has(name)))
  usable.map(((_, saving)) => saving).max() else 0
}

// What these helpers save, less their upkeep.
pub fn Sketch.net(self, present: [Text]) -> Int {
  @requests.sum(plans => saving_with(present, plans)) - @upkeep_of(present)
}

// What these helpers save that the built ones didn't.
pub fn Sketch.missed(self, present: [Text]) -> Int {
  built = @built()
  @requests.sum(plans => max(saving_with(present, plans) - saving_with(built, plans), 0))
}

pub fn without(names: [Text], removed: [Text]) -> List<Text> {
  names.filter(name => not removed.has(name))
}

pub fn subsets(items: [Text]) -> List<Set<Text>> {
  var found: List<Set<Text>> = [Set()]
  for item in items {
    found += found.map(subset => subset.union(Set.of([copy item])))
  }

  found
}
