// A small catalog that uses the package. Two boxes turn up after its finding aid was numbered.
import findingaid { Key, insert, pack }

data Component { key: Key, title: Text }

fn add(edit catalog: List<Component>, parent: Key?, at: Int, title: Str) {
  siblings = catalog.map(component => component.key).filter(key => key.parent() == parent).sorted()
  match insert(parent, siblings, at) {
    :fits(key) => {
      catalog.push(Component { key, title })
      Console.print("{title} fits as it is.")
    }
    :needs_renumbering(key, renumbering) => {
      // All the new keys are worked out first, so that a failure leaves the catalog as it was.
      catalog = catalog.map(each => Component { ..each, key: renumbering.new_key(each.key) })
      catalog.push(Component { key, title })
      Console.print("{title} fits once {renumbering.moves.size} siblings are renumbered.")
    }
  }
}

fn print_finding_aid(catalog: [Component]) {
  for component in catalog.sorted_by(component => component.key) {
    indent = "  ".repeat(component.key.level().depth)
    Console.print("{component.key}{indent}{component.title}")
  }
}

fn main() {
  family = pack([1, 1, 1])
  var catalog: List<Component> = [
    Component { key: pack([1, 1, 1, 2, 1]), title: "Letters from Lisbon" },
    Component { key: pack([1, 1, 1, 2]), title: "Box 2" },
    Component { key: pack([1, 2]), title: "Photographs" },
    Component { key: pack([1]), title: "Ada Marsh papers" },
    Component { key: pack([1, 1, 1, 1, 1]), title: "Letters from school" },
    Component { key: family, title: "Family" },
    Component { key: pack([1, 1, 1, 1]), title: "Box 1" },
    Component { key: pack([1, 1]), title: "Correspondence" },
  ]

  add(edit catalog, family, 1, "Box 1a")
  add(edit catalog, family, 2, "Box 1b")
  print_finding_aid(catalog)
}
