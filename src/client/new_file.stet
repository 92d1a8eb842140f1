// Saves a file that's too large for `io.save_new`, under a name that has to be free.
import io
import system

// The file appears whole or not at all. If anything has its name by then, this fails with :exists.
pub fn save_with<E>(path: Path, fill: fn(io.File) fails E | io.Error) {
  folder = match Disk.open_to_change(:path(path)) {
    :ok(handle) => handle
    :failed(reason) => fail io.error(path, reason)
  }

  name = path.name() else fail io.error(path, :invalid)
  draft = match Disk.draft(folder, name.bytes, overwrite: :nothing, mode: 0o666) {
    :ok(handle) => io.File.of(handle, path.display())
    :failed(reason) => fail io.error(path, reason)
  }

  {
    fill(draft)
    draft.sync()
    publish(draft)
  } catch e {
    _ = Disk.unlink(draft.handle)
    fail e
  }

  io.sync_parent(path)
}

fn publish(draft: io.File) {
  match Disk.publish(draft.handle, even_if_canceled: false, stays_open: true) {
    :done => {}
    :failed(reason) => fail draft.error(reason)
    :canceled => fail draft.error(:canceled)
    :timed_out | :malformed => fail draft.error(:busy)
  }
}
