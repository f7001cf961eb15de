// echotaps compare: ranks designs by how much quieter they make traffic at a street's houses.

import cli
import cores
import io
import printf
import system
import ./houses { File, House }
import ./outcome { Outcome, Trouble, about, from_io }
import ./packing
import ./ranking { Goal }
import ./verdict { Tolerance }

pub data Options {
  tolerance: Tolerance = 1,  // leave a house out if a band or the traffic is off by more
  goal: Goal = 5,            // the reduction that each house should get
}

pub Options is cli.Cli { tolerance as "--tolerance DB", goal as "--goal DB" }

// The first folder is the baseline's.
pub fn run(folders: [cli.File], options: Options) -> Outcome fails Trouble {
  claim never uses files except [files.read]
  claim before House.new(_, _, tolerance) { tolerance == options.tolerance }

  designs = open_designs(folders)
  names = designs.map(design => design.name)
  house_names = Set.of(designs.flat_map(design => design.houses.keys()))
    .keys()
    .sorted_by(name => system.raw_name_bytes(name))
  street = cores.map(house_names, name => {
    House.new(name, designs.map(design => design.read(name)), options.tolerance)
  })

  var worst = Outcome.fine
  for house in street {
    for entry in house.entries { worst = worst.or_worse(entry.report()) }
    print(house.line(names))
  }

  print("houses ranked: {street.count(house => house.is_ranked())} of {street.size}")
  for line in ranking.lines(ranking.rank(street, names.size, options.goal), names) { print(line) }
  worst
}

fn print(line: Str) { Console.print(printf.replace_control_chars(line)) }

type Design { name: Text, folder: Path, houses: Set<Text> }

fn open_designs(folders: [cli.File]) -> List<Design> fails Trouble {
  var designs = List<Design>(), seen = Set<Text>()
  for folder in folders {
    name = folder.text().trim_end_chars("/")
    if not seen.add(name) { continue }
    files = io.list_names(folder.path()) catch e { fail from_io(e) }
    found = Set.of(files.filter_map(file => house_of(file)))
    if found.is_empty() { fail about(folder.text(), "it has no files of taps") }
    designs.push(Design { name, folder: folder.path(), houses: found })
  }

  if designs.size < 2 {
    fail Trouble { message: "it takes two different designs to compare" }
  }

  designs
}

fn house_of(file_name: Str) -> Text? {
  if file_name.starts_with(".") { none } else { file_name.strip_suffix(".taps") }
}

// Trouble names the file by way of the design's name, which has no trailing slashes.
fn Design.read(self, house: Str) -> File {
  name = "{@name}/{house}.taps"

  // A disk that ignores case would open A.taps for a.taps, and that house would count twice.
  if not @houses.has(house) {
    return :failed(from_io(io.Error { path: name, reason: :missing }))
  }

  bytes = io.read("{@folder}/{house}.taps") catch e {
    return :failed(from_io(io.Error { ..e, path: name }))
  }

  reduced = packing.unpack(bytes) catch problem { return :failed(about(name, problem.message)) }
  :found(name, reduced)
}
