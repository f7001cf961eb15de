// Reads files of taps, and names the commands' outputs.

import cli
import file_changes { SaveOptions }
import file_details
import io
import unicode
import ./outcome { Trouble, about, from_io }
import ./packing { Reduced }

pub fn read_taps(file: cli.File) -> Reduced fails Trouble {
  // If the file is as `pack` made it, nothing comes back but what was packed.
  claim if succeeds {
    any io.read(path, _) returned bytes {
      path.display() == file.path().display() and packing.is_read_from(result, bytes)
    }
  }

  bytes = io.read(file.path()) catch e { fail from_io(e) }
  packing.unpack(bytes) catch problem { fail about(file.text(), problem.message) }
}

// Returns the name of an input's output, which has no folder and a new extension.
pub fn output_name(input: Str, extension: Str) -> Text {
  (whole, last) = input.cut_last('/')
  (stem, _) = (last else whole).cut_last('.')
  "{stem}.{extension}"
}

// Makes the folder, once it's sure that no output would replace an input or another output.
pub fn prepare_outputs(folder: Path, names: [Text], inputs: [cli.File]) fails Trouble {
  // Many laptops' disks ignore case, and how an accent is encoded.
  var seen = Set<Text>()
  for name in names {
    if not seen.add(unicode.fold_full(unicode.nfd(name))) {
      fail about(name, "two inputs would both be saved as this")
    }
  }

  {
    io.make_folders(folder)

    // A save or a removal never follows a link in an output's place.
    replaced = Set.of(names.filter_map(name => identity("{folder}/{name}", follow: false)))
    for input in inputs {
      for follow in [true, false] {
        if identity(input.path(), follow) is some(file) and replaced.has(file) {
          fail about(input.text(), "an output would replace this input")
        }
      }
    }
  } catch io.Error(e) {
    fail from_io(e)
  }
}

// What a file is known by, under any name.
type Identity { device: Int, inode: Int }

// Returns none if the path can't lead to a file. That's reported once it's read or saved.
fn identity(path: Path, follow: Bool) -> Identity? {
  found = file_details.metadata(path, follow) catch e {
    if e.reason is :invalid | :denied | :link { return none }
    fail e
  }

  found.map(file => Identity { device: file.device, inode: file.inode })
}

pub data Output { name: Text, bytes: List<u8> }

// Saves files durably, with syncs that they share. Returns the trouble with each that wasn't saved.
pub fn save_all(folder: Path, outputs: [Output]) -> Map<Text, Trouble> {
  claim never uses files except [save_together, save_alone]
  claim before save_together(_, given) { given == outputs }
  claim before save_alone(_, output) { outputs.has(output) }

  // Each one is saved, or else has its trouble reported.
  claim save_together returned _ or every output in outputs {
    result.has(output.name) or save_alone(output: output) returned _
  }

  var unsaved = Map<Text, Trouble>()
  save_together(folder, outputs) catch _ {
    // That doesn't say which files failed, and trouble with one mustn't stop the others.
    for output in outputs {
      save_alone(folder, output) catch e { unsaved[output.name] = from_io(e) }
    }
  }

  unsaved
}

fn save_alone(folder: Path, output: Output) { io.save("{folder}/{output.name}", output.bytes) }

fn save_together(folder: Path, outputs: [Output]) {
  opened = io.Folder.open_to_edit(folder)
  file_changes.save_many(
    (edit batch) => for output in outputs {
      batch.stage(opened, output.name, SaveOptions { mode: 0o666 }, add => add(output.bytes))
    }
  )
}

expect output_name("north/house.1.wav", "taps") == "house.1.taps"
expect output_name("v1.0/house", "taps") == "house.taps"
