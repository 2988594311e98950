// Keeps a ledger in a file, which one game holds at a time.
//
// The lock is on the ledger itself, so it holds under any other name for that file, leaves nothing
// beside it, and ends when the game does. A save puts a new file in the old one's place, so it
// locks the new one first, and there's no moment at which another game could take it. A hard link
// stays with the old file, and so becomes a separate copy.
import backoff
import file_details
import io
import json
import system { Disk, OpenFile, Overwrite }
import unix { FileInfo }
import ./ledger { Ledger }

pub type LedgerFile {
  path: Path,
  locked: io.File,
  contents: List<u8>,  // This is what this game last read or saved.
  pub readonly ledger: Ledger,
}

// Fails if the file plainly can't be saved, and with the reason :busy if another game has it.
pub fn LedgerFile.open(path: Path, if_missing: Ledger) -> LedgerFile {
  locked = io.open_to_write(path, create: false) catch io.Error { reason: :missing, .. } {
    return LedgerFile.create(path, if_missing)
  }

  // Reading a pipe, such as /dev/stdout, might never end.
  if file_details.metadata_of(locked).kind is not :file { fail io.error(path, :not_file) }

  // Another game may have saved since this file was opened, and so let go of it.
  locked.lock(wait: 0s)
  if look_for(locked, at: path) is not :same_file { fail io.error(path, :busy) }

  contents = locked.read_all(json.max_size)
  ledger = json.decode_saved<Ledger>(contents)
  check_can_save(path, locked)

  // The last game may have ended before its save was safe from a power cut.
  io.sync_parent(file_details.resolve_link(path))
  LedgerFile { path, locked, contents, ledger }
}

fn LedgerFile.create(path: Path, ledger: Ledger) -> LedgerFile {
  contents = json.encode(ledger).into_bytes()
  locked = Draft(path, :nothing).publish(contents, last_check: () => {}) catch e {
    // The name was free a moment ago, so another game has probably just created this ledger.
    fail if e.reason is :exists { io.error(path, :busy) } else { e }
  }

  LedgerFile { path, locked, contents, ledger }
}

// Begins a save and abandons it, which leaves the file and its folder as they were.
fn check_can_save(path: Path, file: io.File) {
  draft = retry_if_busy(() => Draft(path, :writable))
  draft.discard()
  if not draft.may_replace(file) { fail io.error(path, :denied) }
}

// Fails with the reason :changed if something else has written the file, or taken its place.
pub fn LedgerFile.save(edit self, ledger: Ledger) {
  if ledger == @ledger { return }

  contents = json.encode(ledger).into_bytes()
  @locked = retry_if_busy(() => @write_replacement(contents))
  @contents = contents
  @ledger = ledger
}

// Returns the file that has taken the ledger's place.
fn LedgerFile.write_replacement(self, contents: [u8]) -> io.File {
  overwrite: Overwrite = match @condition() {
    :unchanged => :writable
    :deleted => :nothing
    :changed => fail io.error(@path, :changed)
  }

  Draft(@path, overwrite).publish(contents, last_check: () => {
    // Syncing the draft is slow, and something may have been written meanwhile.
    if @condition() is :changed { fail io.error(@path, :changed) }
  }) catch io.Error { reason: :exists, .. } {
    // The ledger was deleted, and another file has been given its name since we looked.
    fail io.error(@path, :changed)
  }
}

// What has become of the file since this game last read or saved it.
type Condition = unchanged | deleted | changed

// This goes by the file's bytes, since a copy may have the same size and date.
fn LedgerFile.condition(self) -> Condition {
  match look_for(@locked, at: @path) {
    :nothing => :deleted
    :other_file => :changed
    :same_file => {
      found = @locked.read_all(@contents.size) catch io.Error { reason: :too_large, .. } {
        return :changed
      }

      if found == @contents { :unchanged } else { :changed }
    }
  }
}

type Found = same_file | other_file | nothing

// Says whether a path still leads to a file that's open.
fn look_for(file: io.File, at: Path) -> Found {
  named = file_details.metadata(at, follow: true) else return :nothing
  if named.is_same_file(file_details.metadata_of(file)) { :same_file } else { :other_file }
}

// A game that has lost the race to create this ledger can be in the way until it finds that out.
fn retry_if_busy<T: Owned>(attempt: fn() -> T fails io.Error) -> T {
  var retries = backoff.Backoff.new(max_attempts: 10, first_delay: 10ms)
  loop {
    return attempt() catch e {
      if e.reason is :busy and retries.wait() { continue }
      fail e
    }
  }
}

// A new file that's meant to take another's place. It follows the steps of `io.save`, which has no
// way to lock its new file or to keep it open.
type Draft {
  file: io.File,
  folder: OpenFile,  // This has to stay open as long as the draft does.
  path: Path,        // Failures name this, as the player gave it.
  target: Path,      // This is where `path` leads, if it's a link.
}

fn Draft.new(path: Path, overwrite: Overwrite) -> Draft {
  target = file_details.resolve_link(path)

  // A path that ends in a slash can only name a folder, but `Path.name` ignores the slash. Without
  // this, "saves/" would create a plain file "saves", which "saves/" could never open or save.
  if target.display().ends_with("/") { fail io.error(path, :not_folder) }

  name = target.name() else fail io.error(path, :invalid)
  folder = match FileInfo.open_parent(target, :manage) {
    :ok(opened) => opened
    :failed(reason) => fail io.error(path, reason)
  }

  file = match Disk.draft(folder, name.bytes, overwrite, none) {
    :ok(opened) => io.File.of(opened, path.display())
    :failed(reason) => fail io.error(path, reason)
  }

  Draft { file, folder, path, target }
}

// Fills the draft, renames it to its target and returns it, locked. `last_check` runs just before
// the rename. If that fails, or anything else stops the rename, the draft is discarded.
fn Draft.publish(take self, contents: [u8], last_check: fn() fails io.Error) -> io.File {
  {
    @file.lock(wait: 0s)
    @file.add(contents)
    @file.sync()
    last_check()
    match Disk.publish(@file.handle, even_if_canceled: false, stays_open: true) {
      :done => {}
      :failed(reason) => fail io.error(@path, reason)
      else => fail io.error(@path, :other)
    }
  } catch e {
    @discard() catch _ {}  // If this fails too, the next save removes the draft.
    fail e
  }

  io.sync_parent(@target)
  @file
}

// Removes the draft from its folder, and leaves it open.
fn Draft.discard(self) {
  if Disk.unlink(@file.handle) is :failed(reason) { fail io.error(@path, reason) }
}

// In a sticky folder, such as /tmp, the rename fails unless we own the file or the folder, or are
// root. A draft is ours, but root's has the file's owner.
fn Draft.may_replace(self, file: io.File) -> Bool {
  folder = file_details.metadata_of(@folder)
  user = file_details.metadata_of(@file).user
  is_sticky = folder.mode & 0o1000 != 0
  not is_sticky or user == folder.user or user == file_details.metadata_of(file).user
}
