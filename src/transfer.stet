// The transfer folder on disk, and the ledger that's kept in it.
//
// Saving the ledger is the one step that loads or unloads a job. It's saved together with a list of
// leftovers: files that we wrote, and that no slot accounts for. Every run begins by sweeping those
// away, which undoes a load that was cut short, or finishes an unload. A refresh lists the files
// that it's replacing too, and those are put back.
import bytes { Bytes }
import crc
import file_changes
import io
import ./folders
import ./lathe { Lathe, Write, file_name }
import ./ledger { Ledger }
import ./numbers { Number }
import ./refusal { refusal }

// It's only removed while it still has these bytes.
data Leftover { slot: Number, contents: List<u8> }

// It only gets its `earlier` bytes back while it still has these `contents`.
data Replaced { slot: Number, contents: List<u8>, earlier: List<u8> }

data Saved { ledger: Ledger, leftovers: List<Leftover> = [], replaced: List<Replaced> = [] }

Saved is Bytes { is_saved = true }

// No other run can use the folder while this exists.
pub type Transfer { folder: Path, lock: io.Lock }

pub fn Transfer.open(folder: Path) -> Transfer {
  lock = io.lock("{folder}/", wait: 10s) catch io.Error { reason: :busy, .. } {
    fail refusal("another run is using the transfer folder")
  }

  transfer = Transfer { folder, lock }
  saved = transfer.read_saved()
  if not saved.leftovers.is_empty() or not saved.replaced.is_empty() { transfer.recover(saved) }
  transfer
}

pub fn Transfer.read(self, left_out: [Text] = []) -> Lathe {
  Lathe { ledger: @read_saved().ledger, transfer: folders.read(@folder, :transfer, left_out) }
}

// The name that each file has here, if it's directly in the folder, however its path is spelled.
pub fn Transfer.names_of(self, files: [Path]) -> List<Text?> {
  var names = Map<(Int, Int), List<Text>>()
  for entry in io.list(@folder) {
    if entry.stat.kind != :file { continue }
    names.get_or_insert((entry.stat.device, entry.stat.inode), []).push(entry.name)
  }

  files.map(file => {
    stat = try io.stat(file)
    copy try (try names.get((stat.device, stat.inode))).first_where(name => @leads_to(file, name))
  })
}

// A hard link is another file. A memory card takes all-prog.txt for ALL-PROG.TXT.
fn Transfer.leads_to(self, file: Path, name: Str) -> Bool {
  if io.is_within(file, "{@folder}/{name}") { return true }
  given = file.name()?.bytes.utf8() else return false
  given.equals_no_case_ascii(name) and io.is_within(file, "{@folder}/{given}")
}

// `written` lists the slots that `after` has filled.
pub fn Transfer.load(self, before: Ledger, after: Lathe, written: [Number]) {
  // No file is replaced but the ledger, since `save_new` refuses a name that's in use.
  claim never uses files except [io.save_new, Transfer.save, Transfer.sweep]

  leftovers = leftovers_of(after, written)
  @save(Saved { ledger: before, leftovers })
  for file in leftovers {
    io.save_new(@path_of(file.slot), file.contents) catch failure {
      // A card that's full shouldn't be left with half a job. If this fails too, the next run
      // tries.
      _ = @sweep(Saved { ledger: before, leftovers }) catch _ {}
      fail failure
    }
  }

  @save(Saved { ledger: after.ledger })
}

// Makes all of the writes or none, or a new text could pass for the operator's edit.
pub fn Transfer.refresh(self, before: Ledger, after: Ledger, writes: [Write]) {
  claim before Transfer.put(_, write) { writes.has(write) }
  claim if succeeds {
    every write in writes { Transfer.put(write: write) returned _ }
  }

  var begun = Saved { ledger: before }
  for write in writes {
    if write.was is some(earlier) {
      begun.replaced.push(Replaced { slot: write.number, contents: write.now, earlier })
    } else {
      begun.leftovers.push(Leftover { slot: write.number, contents: write.now })
    }
  }

  @save(begun)
  @finish_refresh(after, writes) catch failure {
    @undo_refresh(begun) catch _ {}  // If this fails too, the next run tries.
    fail failure
  }
}

fn Transfer.finish_refresh(self, after: Ledger, writes: [Write]) {
  for write in writes { @put(write) }
  @save(Saved { ledger: after })
}

// A new ledger whose sync has failed may not last, and the next run would take it for up to date.
fn Transfer.undo_refresh(self, begun: Saved) {
  if @read_saved() != begun { @save(begun) }
  @recover(begun)
}

// A run that was killed may have saved the ledger without syncing its name.
pub fn Transfer.sync_ledger(self) { io.sync_parent(@ledger_path()) }

fn Transfer.recover(self, saved: Saved) {
  for file in reverse saved.replaced {
    if is_unchanged(@path_of(file.slot), file.contents) {
      @replace(file.slot, file.contents, file.earlier)
    }
  }

  _ = @sweep(saved)
}

// For a change that fills and releases no slots.
pub fn Transfer.save_ledger(self, ledger: Ledger) { @save(Saved { ledger }) }

// Refuses if these slots' files are still being written, or anything has changed since `lathe` was
// read.
pub fn Transfer.require_settled(self, lathe: Lathe, slots: [Number], left_out: [Text] = []) {
  for slot in slots { require_finished(@path_of(slot), file_name(slot)) }
  if folders.read(@folder, :transfer, left_out).files != lathe.transfer.files {
    fail refusal("the transfer folder has just changed. Try again")
  }
}

pub fn require_finished(file: Path, name: Str) {
  if io.is_open_for_writing(file) == true {
    fail refusal("{name} is still being written. Try again when the lathe has finished")
  }
}

// Writes a number's file in one step, and fails if that isn't as the plan found it.
pub fn Transfer.put(self, write: Write) {
  was = write.was else return create(@path_of(write.number), write.now)
  @replace(write.number, was, write.now)
}

// The lathe takes no lock, and could send an edit between a look and a replacement. So the earlier
// file is swapped out of its reach, and the look that counts comes after that.
fn Transfer.replace(self, number: Number, was: [u8], now: [u8]) {
  path = @path_of(number)

  // What a run that was cut short has left here may be such an edit, so it's never reused.
  spare = free_path("{@folder}/.slots/swapped", file_name(number))
  io.stage(path, now, at: spare)
  if is_unchanged(path, was) {
    // Some disks can't swap, and there the first look has to do.
    if not swap_in(spare, path, now) { return io.rename(spare, path) }
    if is_unchanged(spare, was) { return io.remove(spare) }
    _ = io.swap(spare, path)
  }

  if is_unchanged(spare, now) { io.remove(spare) }
  fail io.error(path, :changed)
}

// A change whose sync has failed may not last, and the next run would take it for unchanged. So
// these two undo it.
fn create(path: Path, contents: [u8]) {
  io.save_new(path, contents) catch failure {
    if failure.reason is not :exists and is_unchanged(path, contents) { io.remove(path) }
    fail failure
  }
}

fn swap_in(spare: Path, path: Path, contents: [u8]) -> Bool {
  io.swap(spare, path) catch failure {
    if is_unchanged(path, contents) { _ = io.swap(spare, path) }
    fail failure
  }
}

// A run that was killed may have written a file without syncing its name.
pub fn Transfer.sync(self) { io.sync(@folder) }

// Moves a file that has been received, and returns its new path. One that no longer has these
// contents is left, so that what's new in it can be received too.
pub fn Transfer.put_away(self, name: Str, contents: [u8]) -> Text? {
  // Nothing is removed or replaced, since `rename_new` refuses a name that's in use.
  claim never uses files except [files.read, io.make_folders, io.rename_new]

  path: Path = "{@folder}/{name}"
  if not is_unchanged(path, contents) { return none }
  kept = free_path("{@folder}/.slots/received", name)
  io.rename_new(path, kept)
  if is_unchanged(kept, contents) { return kept.display() }

  // If the lathe has sent yet another, that one is left, and this one stays where it's been moved.
  io.rename_new(kept, path) catch io.Error { reason: :exists, .. } {}
  none
}

// Keeps a copy of a slot's file, and returns its path. Doing it again makes no second copy.
pub fn Transfer.set_aside(self, lathe: Lathe, slot: Number) -> Text {
  contents = lathe.transfer.files[file_name(slot)].bytes
  path = free_path("{@folder}/.slots/set-aside", file_name(slot), reusable: contents)
  io.save(path, contents)
  path.display()
}

// Makes the folder, and returns the path of a `free_name` there.
fn free_path(folder: Path, name: Str, reusable: [u8]? = none) -> Path {
  io.make_folders(folder)
  "{folder}/{folders.free_name(folder, name, reusable: reusable)}"
}

// Returns the released slots whose files were left, because they changed at the last moment.
pub fn Transfer.unload(self, before: Lathe, after: Ledger, released: [Number]) -> List<Number> {
  // Only released slots' ordinary files are swept away, and only with the bytes that the plan was
  // made from.
  claim before Transfer.remove_if_unchanged(_, leftover) {
    released.has(leftover.slot)
      and before.has_ordinary_file(leftover.slot)
      and before.transfer.files.get(file_name(leftover.slot))?.bytes == some(leftover.contents)
  }

  present = released.filter(slot => before.has_ordinary_file(slot))
  saved = Saved { ledger: after, leftovers: leftovers_of(before, present) }
  @save(saved)
  @sweep(saved)
}

fn leftovers_of(lathe: Lathe, slots: [Number]) -> List<Leftover> {
  slots.map(slot => Leftover { slot, contents: lathe.transfer.files[file_name(slot)].bytes })
}

// Returns the slots whose files were left, because somebody has changed them.
fn Transfer.sweep(self, saved: Saved) -> List<Number> {
  var changed = List<Number>()
  for leftover in reverse saved.leftovers {
    if not @remove_if_unchanged(leftover) { changed.push(leftover.slot) }
  }

  _ = file_changes.remove_temps(@folder)
  io.sync(@folder)  // A run that was killed may have removed a file without syncing.
  @save(Saved { ledger: saved.ledger })
  changed
}

// Returns whether the file is gone. The lathe takes no lock, and could send an edit between a look
// and a removal. So the file is moved out of its reach, and the look that counts comes after that.
fn Transfer.remove_if_unchanged(self, leftover: Leftover) -> Bool {
  path = @path_of(leftover.slot)
  leaving: Path = "{@folder}/.slots/{file_name(leftover.slot)}.leaving"

  // An earlier run stopped halfway. If its sync failed, only making the move again makes it last.
  if io.exists(leaving) { put_back(leaving, path) }

  if is_unchanged(path, leftover.contents) {
    io.rename_new(path, leaving)
    if is_unchanged(leaving, leftover.contents) {
      io.remove(leaving)
    } else {
      put_back(leaving, path)
    }
  }

  not io.exists(path)
}

// If the name is taken, the lathe has sent a later version, which replaces this one as usual.
fn put_back(leaving: Path, path: Path) {
  io.rename_new(leaving, path) catch io.Error { reason: :exists, .. } { io.remove(leaving) }
}

fn is_unchanged(path: Path, contents: [u8]) -> Bool {
  io.stat_no_follow(path)?.kind == :file
    and io.is_open_for_writing(path) != true
    and io.read(path) == contents
}

fn Transfer.path_of(self, slot: Number) -> Path { "{@folder}/{file_name(slot)}" }

fn Transfer.ledger_path(self) -> Path { "{@folder}/.slots/ledger" }

fn Transfer.read_saved(self) -> Saved {
  contents = io.read(@ledger_path()) catch io.Error { reason: :missing, .. } {
    return Saved { ledger: Ledger() }
  }

  decode(contents)
    else fail refusal("{@ledger_path().display()} is damaged, or is from a newer version")
}

fn Transfer.save(self, saved: Saved) {
  io.make_folders("{@folder}/.slots")
  io.save(@ledger_path(), encode(saved))
}

// A memory card can change a byte, which could send an edit to the wrong program.
fn encode(saved: Saved) -> List<u8> {
  body = bytes.encode(saved)
  concat([crc.crc32(0, body).be_bytes(), body])
}

fn decode(contents: [u8]) -> Saved? {
  checksum = try contents.be32(0)
  body = contents[4..]
  if crc.crc32(0, body) == checksum { bytes.try_decode<Saved>(body) } else { none }
}
