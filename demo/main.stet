// A shop's database has room for only some of its helpers, and its workload keeps changing.

import adviser { Adviser, Helper, Plan, Request, Upkeep }

const helpers: List<Helper> = [
  Helper { name: "primary_key", size: 10, build_cost: 1000 },
  Helper { name: "by_customer", size: 30, build_cost: 3000 },
  Helper { name: "by_customer_and_date", size: 50, build_cost: 5000 },
  Helper { name: "daily_sales", size: 45, build_cost: 8000 },
  Helper { name: "by_region", size: 25, build_cost: 2000 },
]

// Either index serves a lookup, so one is enough.
const lookup = Request {
  cost: 200,
  plans: [
    Plan { helpers: ["by_customer"], cost: 12 },
    Plan { helpers: ["by_customer_and_date"], cost: 10 },
  ],
}

// A report needs both of its helpers.
const report = Request {
  cost: 900,
  plans: [Plan { helpers: ["daily_sales", "by_region"], cost: 50 }],
}

const insert = Request {
  cost: 20,
  upkeep: [
    Upkeep { helper: "primary_key", cost: 10 },
    Upkeep { helper: "by_customer", cost: 15 },
    Upkeep { helper: "by_customer_and_date", cost: 20 },
    Upkeep { helper: "daily_sales", cost: 300 },
    Upkeep { helper: "by_region", cost: 25 },
  ],
}

fn serve(edit shop: Adviser, title: Str, request: Request) {
  Console.print(title)
  for count in 1..=200 {
    shop.record(request)
    for advice in shop.advise() {
      Console.print("  after {count}: {advice}")
      if advice is :build(build) {
        Console.print(
          "    would have saved {build.savings - build.upkeep}, costs {build.build_cost}"
        )

        // A real program would start the work here, and report later that it's finished.
        for name in build.helpers { shop.finish_build(name) }
      }
    }
  }

  Console.print("  space used: {shop.space_used()} of {shop.budget()}")
}

fn main() {
  var shop = Adviser.new(budget: 100, half_life: 100)
  for helper in helpers { shop.add(helper) }
  shop.adopt("primary_key")
  shop.pin("primary_key")

  serve(edit shop, "Customers look up their orders", lookup)
  serve(edit shop, "Managers run reports", report)
  serve(edit shop, "New orders pour in", insert)
}
