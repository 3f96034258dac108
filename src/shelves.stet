// One firing, as each of the kiln's shelves had it.
part proofs/shelves

import ./firing { Firing, is_same_firing, most_hidden_in }
import ./kiln_log { Interval }
import ./maturity { MaturityTable, hotter_has_no_lower_mean, hotter_is_never_slower }
import ./measures { heat_shown_in }
import ./shelf { Shelf }
import ./tolerances { Tolerances }
import ./units { Offset }

pub type Shelves { pub readonly firings: List<Firing> }

pub const no_shelves = Shelves { firings: [] }

// `shelf` counts from 0.
pub data RepeatedShelf { shelf: Size }

pub fn Shelves.new(shelves: [Shelf], firing: Firing) -> Shelves fails RepeatedShelf {
  claim fails == any at in 0..shelves.size {
    any earlier in 0..at { shelves[earlier].name == shelves[at].name }
  }

  claim if succeeds {
    result.firings.size == shelves.size and every at, on_shelf in result.firings {
      on_shelf.shelf == shelves[at] and is_same_firing(on_shelf, firing)
    }
  }

  var names = Set<Text>()
  for at, shelf in shelves {
    invariant every name: Text {
      names.has(name) == any earlier in 0..at { shelves[earlier].name == name }
    }

    if names.has(shelf.name) { fail RepeatedShelf { shelf: at } }
    names.add(shelf.name)
  }

  Shelves { firings: shelves.map(shelf => firing.on(shelf)) }
}

pub fn Shelves.find(self, name: Str) -> read Firing? {
  claim (result is none) == @firings.all(firing => firing.shelf.name != name)
  claim if result is some(found) {
    found.shelf.name == name and @firings.any(firing => identical(firing, found))
  }

  @firings.first_where(firing => firing.shelf.name == name)
}

// A hotter offset never gives a shelf less heat, recorded or allowed for gaps.
pub proof fn hotter_shelf_has_no_less_heat(cooler: Firing, hotter: Firing) {
  require is_same_firing(cooler, hotter) and cooler.shelf.offset <= hotter.shelf.offset
  claim cooler.heat <= hotter.heat and cooler.gap_heat <= hotter.gap_heat

  no_less_heat_over(
    cooler.log.intervals, cooler.rates, cooler.tolerances, cooler.shelf.offset, hotter.shelf.offset,
  )
}

// The piece names a shelf that wasn't supplied.
pub data NoSuchShelf { piece: Text, shelf: Text }

pub NoSuchShelf is Shown {
  fn text(self) -> Text {
    "{@piece} is on the shelf \"{@shelf}\", which wasn't supplied"
  }
}
