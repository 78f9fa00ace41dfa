// Helpers for the tests of several modules.
import ./job
import ./lathe { Lathe }
import ./ledger { Ledger }
import ./loading
import ./shelf { Shelf }
import ./tape { Place }

pub fn shelf_of(files: [(Str, Str)], place: Place = :home) -> Shelf {
  var folder = Shelf(place)
  for (name, text) in files { folder.add(name, copy text.bytes) }
  folder
}

// A lathe with no jobs loaded, and these files in its transfer folder.
pub fn lathe_with(files: [(Str, Str)]) -> Lathe {
  Lathe { ledger: Ledger(), transfer: shelf_of(files, :transfer) }
}

// Loads a job whose folder has one file, named all.nc.
pub fn load_text(edit lathe: Lathe, name: Str, text: [u8]) {
  var folder = Shelf(:home)
  folder.add("all.nc", text)
  _ = loading.load(edit lathe, job.gather(name, folder, [], lathe.ledger.reserved_numbers()))
}

// Plays the operator, who replaces a file in the transfer folder, or removes it.
pub fn send(edit lathe: Lathe, name: Str, text: [u8]?) {
  var transfer = Shelf(:transfer)
  for other, file in lathe.transfer.files {
    if other != name { transfer.add(other, file.bytes) }
  }

  if text is some(sent) { transfer.add(name, sent) }
  lathe.transfer = transfer
}
