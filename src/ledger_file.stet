// Keeps a ledger in a file, which one game holds at a time.
//
// The lock is on the ledger itself, so it holds under any other name for that file, leaves nothing
// beside it, and ends when the game does. A save puts a new file in the old one's place, so it
// locks the new one first, and there's no moment at which another game could take it. A hard link
// stays with the old file, and so becomes a separate copy.
import backoff
import file_details
import io
import json
import system { Disk, OpenFile, Overwrite }
import unix { FileInfo }
import ./ledger { Ledger }

pub type LedgerFile {
  locked: io.File,
  contents: List<u8>,  // This is what this game last read or saved.
  pub readonly ledger: Ledger,
}

// Fails if the file plainly can't be saved, and with the reason :busy if another game has it.
pub fn LedgerFile.open(path: Path, if_missing: Ledger) -> LedgerFile {
  locked = io.open_to_write(path, create: false) catch io.Error { reason: :missing, .. } {
    first = json.encode(if_missing).into_bytes()
    created = save_locked(path, first, over: none) catch io.Error { reason: :exists, .. } {
      fail io.error(path, :busy)
    }

    return LedgerFile { locked: created, contents: first, ledger: if_missing }
  }

  // Reading a pipe, such as /dev/stdout, might never end.
  if file_details.metadata_of(locked).kind is not :file { fail io.error(path, :not_file) }

  // Another game may have saved since this file was opened, and so let go of it.
  locked.lock(wait: 0s)
  if not is_at(path, locked) { fail io.error(path, :busy) }

  contents = locked.read_all(json.max_size)
  ledger = json.decode_saved<Ledger>(contents)
  check_can_save(path, locked)

  // The last game may have ended before its save was safe from a power cut.
  io.sync_parent(file_details.resolve_link(path))
  LedgerFile { locked, contents, ledger }
}

// Fails with the reason :changed if something else has written the file, or taken its place.
pub fn LedgerFile.save(edit self, path: Path, ledger: Ledger) {
  if ledger == @ledger { return }

  contents = json.encode(ledger).into_bytes()
  @locked = retry_if_busy(() => save_locked(path, contents, over: self)) catch e {
    fail if e.reason is :exists { io.error(path, :changed) } else { e }
  }

  @contents = contents
  @ledger = ledger
}

// A game that has lost the race to create this ledger can be in the way until it finds that out.
fn retry_if_busy<T: Owned>(attempt: fn() -> T fails io.Error) -> T {
  var retries = backoff.Backoff.new(max_attempts: 10, first_delay: 10ms)
  loop {
    return attempt() catch e {
      if e.reason is :busy and retries.wait() { continue }
      fail e
    }
  }
}

// Begins a save and abandons it, which leaves the file and its folder as they were.
fn check_can_save(path: Path, file: io.File) {
  draft = retry_if_busy(() => Draft(path, :writable))
  if Disk.unlink(draft.file.handle) is :failed(reason) { fail io.error(path, reason) }

  // In a sticky folder, such as /tmp, the rename fails unless we own the file or the folder, or are
  // root. A draft is ours, but root's has the file's owner.
  folder = file_details.metadata_of(draft.folder)
  user = file_details.metadata_of(draft.file).user
  is_sticky = folder.mode & 0o1000 != 0
  if is_sticky and user != folder.user and user != file_details.metadata_of(file).user {
    fail io.error(path, :denied)
  }
}

// Says what a save may replace: nothing, if the ledger was deleted. It goes by the file's bytes,
// since a copy may have the same size and date.
fn LedgerFile.check_unchanged(self, path: Path) -> Overwrite {
  named = file_details.metadata(path, follow: true) else return :nothing
  if not named.is_same_file(file_details.metadata_of(@locked)) { fail io.error(path, :changed) }
  found = @locked.read_all(@contents.size) catch io.Error { reason: :too_large, .. } {
    fail io.error(path, :changed)
  }

  if found != @contents { fail io.error(path, :changed) }
  :writable
}

fn is_at(path: Path, file: io.File) -> Bool {
  named = file_details.metadata(path, follow: true) else return false
  named.is_same_file(file_details.metadata_of(file))
}

// A new file, beside the one that a path leads to. Its folder has to stay open meanwhile.
type Draft { file: io.File, folder: OpenFile, target: Path }

fn Draft.new(path: Path, overwrite: Overwrite) -> Draft {
  target = file_details.resolve_link(path)
  if target.display().ends_with("/") { fail io.error(path, :not_folder) }  // `name` would drop it.
  name = target.name() else fail io.error(path, :invalid)
  folder = match FileInfo.open_parent(target, :manage) {
    :ok(opened) => opened
    :failed(reason) => fail io.error(path, reason)
  }

  file = match Disk.draft(folder, name.bytes, overwrite, none) {
    :ok(opened) => io.File.of(opened, path.display())
    :failed(reason) => fail io.error(path, reason)
  }

  Draft { file, folder, target }
}

// These are the steps of `io.save`, which has no way to lock its new file or to keep it open.
fn save_locked(path: Path, contents: [u8], over: read LedgerFile?) -> io.File {
  draft = Draft(path, if over is some(held) { held.check_unchanged(path) } else { :nothing })

  {
    draft.file.lock(wait: 0s)
    draft.file.add(contents)
    draft.file.sync()

    // The sync is slow, and something may have been written meanwhile.
    if over is some(held) { _ = held.check_unchanged(path) }
    match Disk.publish(draft.file.handle, even_if_canceled: false, stays_open: true) {
      :done => {}
      :failed(reason) => fail io.error(path, reason)
      else => fail io.error(path, :other)
    }
  } catch e {
    _ = Disk.unlink(draft.file.handle)  // If this fails too, the next save removes the draft.
    fail e
  }

  io.sync_parent(draft.target)
  draft.file
}
