// Saves a sound whose samples are written in any order, from any core. As with `io.save`, the file
// has all of its new contents or all of its old, even after a power cut.

import file_changes { SaveOptions }
import io
import system { FileId }
import tasks
import ./outcome { Trouble, from_io }

pub type Draft { file: FileId, path: Path, header_size: Size, sample_size: Size }

type Ending<T> = finished(T) | failed(Trouble)

// The file is replaced only if `fill` succeeds.
pub fn save<T: Owned>(
  folder: Path,
  name: Str,
  header: [u8],
  sample_size: Size,
  fill: fn(Draft) -> T fails Trouble,
) -> T fails Trouble {
  path: Path = "{folder}/{name}"
  options = SaveOptions { mode: 0o666 }
  file_changes.with_uncommitted_file_in(io.Folder.open_to_edit(folder), name, options, pending => {
    draft = Draft { file: pending.file, path, header_size: header.size, sample_size }
    draft.write_at(0, header)
    filled = draft.syncing_meanwhile(fill)
    pending.commit()
    filled
  }) catch io.Error(e) {
    fail from_io(e)
  }
}

// Writes the bytes of the samples from `position` on.
pub fn Draft.write(self, position: Size, bytes: [u8]) fails Trouble {
  claim before Disk.write_at(file, at, written) {
    file == @file and at == @header_size + @sample_size * position and written == bytes
  }

  @write_at(@header_size + @sample_size * position, bytes)
  _ = tasks.yield_now()  // This lets the next sync start.
}

fn Draft.write_at(self, at: Size, bytes: [u8]) fails Trouble {
  if Disk.write_at(@file, at, bytes) is :failed(reason) { fail from_io(io.error(@path, reason)) }
}

// Keeps the disk busy while `fill` runs, so that the commit has little left to wait for. If one of
// these syncs fails, so does the commit.
fn Draft.syncing_meanwhile<T: Owned>(self, fill: fn(Draft) -> T fails Trouble) -> T fails Trouble {
  (ending, _) = tasks.race(
    () => Ending<T>.finished(fill(self)) catch e { Ending<T>.failed(e) },
    () => while tasks.sleep(10ms) is :woke { _ = Disk.sync_yielding(@file, false) },
  )

  match take ending {
    :finished(filled) => filled
    :failed(trouble) => fail trouble
  }
}
