// Folders of programs on the disk.
import file_changes
import file_details
import io
import ./homecoming { HomeFile }
import ./numbers
import ./refusal { refusal }
import ./shelf { Shelf }
import ./tape { Place }
import ./traces { Traces }

// A job's folder may have scans and videos too, so a file's start is tried before the rest is read.
const sample_bytes = 65_536

// Links aren't followed, since an edit that went home through one could reach other jobs too.
pub fn read(folder: Path, place: Place, left_out: [Text] = []) -> Shelf {
  skipped = Set.of(left_out)
  var found = Shelf(place)
  for entry in io.list(folder) {
    if shelf.is_ignored(entry.name) or skipped.has(entry.name) { continue }
    path: Path = "{folder}/{entry.name}"
    is_ordinary = entry.stat.kind == :file
    is_wanted = is_ordinary
      and (entry.stat.size <= sample_bytes
        or is_named_for_a_number(entry.name)
        or has_program(path, place))
    found.add(entry.name, if is_wanted { io.read(path) } else { [] }, is_ordinary)
  }

  found
}

// Such a file may be a slot's, which has to be set aside whole however damaged it is.
fn is_named_for_a_number(name: Str) -> Bool { numbers.parse(name) is not none }

fn has_program(path: Path, place: Place) -> Bool {
  sample = io.open(path).read_exact(0, sample_bytes) else fail io.error(path, :changed)
  contents = tape.read(sample, place)
  not contents.programs.is_empty()
    or contents.bad_header_line is not none
    or traces.of(sample) != Traces {}
}

// Reads a job's programs to send them, and refuses if any may have been only half saved.
pub fn read_saved(folder: Path, job: Str) -> Shelf {
  home = read(folder, :home)
  for name, file in home.files {
    if file.tape.programs.is_empty() { continue }
    path: Path = "{folder}/{name}"

    // The save may have ended since the file was read.
    if io.is_open_for_writing(path) == true or io.read(path) != file.bytes {
      fail refusal("{job}/{name} is still being written. Try again when it has been saved")
    }
  }

  home
}

// The names of a file that was replaced, and of the copy that has its earlier bytes.
pub data Backup { original: Text, name: Text }

// Replaces each file whole, in order, and stops at one that has changed since it was read.
pub fn save_at_home(folder: Path, files: [HomeFile]) -> List<Backup> {
  claim before file_changes.Snapshot.replace_if_unchanged(seen, path, contents, _) {
    any file in files {
      path == path_of(folder, file) and seen.bytes == file.was and contents == file.now
    }
  }

  // No bytes are replaced until a new copy of that file is on the disk, and has read back as them.
  claim before file_changes.Snapshot.replace_if_unchanged(seen, path, contents, _) {
    if seen.bytes is some(earlier) and earlier != contents {
      last file_details.copy_new(from, to, durable) returned _
        and from == path
        and durable
        and last io.read(checked) returned kept
        and checked == to
        and kept == earlier
    }
  }

  claim if succeeds {
    every file in files {
      file_changes.Snapshot.replace_if_unchanged(
        path: path_of(folder, file),
        data: file.now,
      ) returned _
    }
  }

  claim never uses files except [
    files.read,
    file_details.copy_new,
    file_changes.Snapshot.replace_if_unchanged,
  ]

  var backups = List<Backup>()
  for file in files {
    path = path_of(folder, file)
    if io.is_open_for_writing(path) == true { fail io.error(path, :busy) }
    snapshot = file_changes.snapshot(path)
    if snapshot.bytes != file.was { fail io.error(path, :changed) }
    if file.was is some(earlier) and earlier != file.now {
      backups.push(back_up(folder, file, earlier))
    }

    // An unchanged file is saved too, since the run that brought its edit may have failed to sync.
    snapshot.replace_if_unchanged(path, file.now)
  }

  backups
}

// The copy has the file's permissions and date. It's read back, since an editor takes no lock.
fn back_up(folder: Path, file: HomeFile, earlier: [u8]) -> Backup {
  name = free_name(folder, file.name, ending: ".bak")
  path: Path = "{folder}/{name}"
  file_details.copy_new(path_of(folder, file), path)
  if io.read(path) != earlier { fail io.error(path_of(folder, file), :changed) }
  Backup { original: file.name, name }
}

// Returns STEM.N and the ending, with the lowest number that's free in the folder. A name whose
// file has the `reusable` bytes counts as free.
pub fn free_name(folder: Path, stem: Str, ending: Str = "", reusable: [u8]? = none) -> Text {
  var version = 1
  loop {
    name = "{stem}.{version}{ending}"
    path: Path = "{folder}/{name}"
    if not io.exists(path) or (reusable is some(bytes) and io.read(path) == bytes) { return name }
    version += 1
  }
}

fn path_of(folder: Path, file: HomeFile) -> Path { "{folder}/{file.name}" }
