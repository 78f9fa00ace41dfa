// Helpers for the tests of several modules.
import ./job
import ./lathe { Lathe }
import ./ledger { Ledger }
import ./loading
import ./shelf { Shelf }

pub fn shelf_of(files: [(Str, Str)]) -> Shelf {
  var folder = Shelf()
  for (name, text) in files { folder.add(name, copy text.bytes) }
  folder
}

// A lathe with no jobs loaded, and these files in its transfer folder.
pub fn lathe_with(files: [(Str, Str)]) -> Lathe {
  Lathe { ledger: Ledger(), transfer: shelf_of(files) }
}

// Loads a job whose folder has one file, named all.nc.
pub fn load_text(edit lathe: Lathe, name: Str, text: [u8]) {
  var folder = Shelf()
  folder.add("all.nc", text)
  _ = loading.load(edit lathe, job.gather(name, folder, [], lathe.ledger.reserved_numbers()))
}

// Plays the operator, who replaces a file in the transfer folder, or removes it.
pub fn send(edit lathe: Lathe, name: Str, text: [u8]?) {
  var transfer = Shelf()
  for other, file in lathe.transfer.files {
    if other != name { transfer.add(other, file.bytes) }
  }

  if text is some(sent) { transfer.add(name, sent) }
  lathe.transfer = transfer
}
