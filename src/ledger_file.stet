// Keeps a ledger in a file, which one game holds at a time.
//
// The lock is on the ledger itself, so it holds under any other name for that file, leaves nothing
// beside it, and ends when the game does. A save puts a new file in the old one's place, so it
// locks the new one first, and there's no moment at which another game could take it.
import backoff
import file_details
import io
import json
import system { Disk, Overwrite }
import unix { FileInfo }
import ./ledger { Ledger }

pub type LedgerFile { locked: io.File, pub readonly ledger: Ledger }

// Fails with the reason :busy if another game has the file.
pub fn LedgerFile.open(path: Path, if_missing: Ledger) -> LedgerFile {
  locked = io.open_to_write(path, create: false) catch io.Error { reason: :missing, .. } {
    created = save_locked(path, if_missing, :nothing) catch io.Error { reason: :exists, .. } {
      fail io.error(path, :busy)
    }

    return LedgerFile { locked: created, ledger: if_missing }
  }

  // Another game may have saved since this file was opened, and so let go of it.
  locked.lock(wait: 0s)
  if not is_at(path, locked) { fail io.error(path, :busy) }

  ledger = json.decode_saved<Ledger>(locked.read_all(json.max_size))

  // The last game may have ended before its save was safe from a power cut.
  io.sync_parent(file_details.resolve_link(path))
  LedgerFile { locked, ledger }
}

pub fn LedgerFile.save(edit self, path: Path, ledger: Ledger) {
  if ledger == @ledger { return }

  // If some other file has taken this one's place, it isn't ours to replace.
  overwrite: Overwrite = if is_at(path, @locked) { :writable } else { :nothing }

  // A game that has lost the race to create this ledger can be in the way until it finds that out.
  var retries = backoff.Backoff.new(max_attempts: 10, first_delay: 10ms)
  loop {
    @locked = save_locked(path, ledger, overwrite) catch e {
      if e.reason is :busy and retries.wait() { continue }
      fail e
    }

    @ledger = ledger
    return
  }
}

fn is_at(path: Path, file: io.File) -> Bool {
  named = file_details.metadata(path, follow: true) else return false
  named.is_same_file(file_details.metadata_of(file))
}

// These are the steps of `io.save`, which has no way to lock its new file or to keep it open.
fn save_locked(path: Path, ledger: Ledger, overwrite: Overwrite) -> io.File {
  target = file_details.resolve_link(path)
  name = target.name() else fail io.error(path, :invalid)
  folder = match FileInfo.open_parent(target, :manage) {
    :ok(opened) => opened
    :failed(reason) => fail io.error(path, reason)
  }

  draft = match Disk.draft(folder, name.bytes, overwrite, none) {
    :ok(opened) => io.File.of(opened, path.display())
    :failed(reason) => fail io.error(path, reason)
  }

  {
    draft.lock(wait: 0s)
    draft.add(json.encode(ledger))
    draft.sync()
    match Disk.publish(draft.handle, even_if_canceled: false, stays_open: true) {
      :done => {}
      :failed(reason) => fail io.error(path, reason)
      else => fail io.error(path, :other)
    }
  } catch e {
    _ = Disk.unlink(draft.handle)  // If this fails too, the next save removes the draft.
    fail e
  }

  io.sync_parent(target)
  draft
}
