// Helpers for the tests of several modules.
import ./shelf { Shelf }

pub fn shelf_of(files: [(Str, Str)]) -> Shelf {
  var folder = Shelf()
  for (name, text) in files { folder.add(name, copy text.bytes) }
  folder
}
