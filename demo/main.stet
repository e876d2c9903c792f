// Splits a small site's code among its pages, first with no duplication and then with a price.
import homes { Item, Node, Plan, Price }

fn print_plan(plan: Plan) {
  for item, copies in plan.homes {
    for home in copies {
      users = home.forced_by.map(user => "{user}").join(", ")
      Console.print("  {item} is at {home.node}, for {users}")
    }
  }

  for page, load in plan.loads {
    Console.print("  {page} inherits {load.inherited} kB and adds {load.own} kB")
  }
}

fn main() {
  pages = [
    Node { name: "app" },
    Node { name: "shop", parent: "app" },
    Node { name: "cart", parent: "shop", needs: ["prices", "dates"] },
    Node { name: "orders", parent: "shop", needs: ["prices", "charts"] },
    Node { name: "blog", parent: "app", needs: ["dates", "charts"] },
    Node { name: "about", parent: "app" },
  ]

  modules = [
    Item { name: "charts", size: 90 },
    Item { name: "dates", size: 4 },
    Item { name: "prices", size: 12, needs: ["decimals"] },
    Item { name: "decimals", size: 8 },
  ]

  Console.print("With no duplication:")
  print_plan(homes.place(pages, modules, :forbidden))

  Console.print("When burdening a page costs as much as copying 10 kB:")
  price = Price { per_unit_copied: 1, per_leaf_burdened: 10 }
  print_plan(homes.place(pages, modules, :priced(price)))
}
