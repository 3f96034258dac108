// One firing, as each of the kiln's shelves had it.
import ./firing { Firing }
import ./shelf { Shelf }

pub type Shelves { pub readonly firings: List<Firing> }

pub const no_shelves = Shelves { firings: [] }

// `shelf` counts from 0.
pub data RepeatedShelf { shelf: Size }

pub fn Shelves.new(shelves: [Shelf], firing: Firing) -> Shelves fails RepeatedShelf {
  var names = Set<Text>()
  for at, shelf in shelves {
    if names.has(shelf.name) { fail RepeatedShelf { shelf: at } }
    names.add(shelf.name)
  }

  Shelves { firings: shelves.map(shelf => firing.on(shelf)) }
}

pub fn Shelves.find(self, name: Str) -> read Firing? {
  @firings.first_where(firing => firing.shelf.name == name)
}

// The piece names a shelf that wasn't supplied.
pub data NoSuchShelf { piece: Text, shelf: Text }

pub NoSuchShelf is Shown {
  fn text(self) -> Text {
    "{@piece} is on the shelf \"{@shelf}\", which wasn't supplied"
  }
}
