// The command line, the files and the exit codes. Only intake.stet reads a file for itself.
import cli
import io
import system
import unicode
import ./cells
import ./compare { Listing }
import ./cutting { Kerf }
import ./intake
import ./layout { Step }
import ./loads
import ./plan
import ./relay
import ./report
import ./rooms { Room }
import ./search
import ./shortlist { Shortlist }
import ./spacings { Spacings }
import ./stock { Timber }
import ./units { Depth }

// Tests timber sizes, grades and spacings against a planned floor. Lengths are in millimeters.
data Options {
  spacings: Spacings = Spacings.usual(),  // spacings to try, where 300-600 is every millimeter
  kerf: Kerf = 3,  // the width of a saw cut
  loads: List<cli.File>,  // walls, baths, stoves and whatever else stands in one place
  command: Command,
}

type Command =
  | plan(rooms: cli.File, stock: cli.File, PlanOptions)        // propose layouts and a cutting list
  | compare(rooms: cli.File, stock: cli.File, CompareOptions)  // list every combination

data PlanOptions {
  depth: Depth?,    // use this floor depth, even if another is cheaper
  round: Step = 1,  // round the marks to multiples of this, in unloaded rooms whose limits allow it
}

data CompareOptions {
  room: Text?,  // list only this room's
}

Options is cli.Cli {
  spacings as "--spacings LIST", kerf as "--kerf MM", loads as "--loads FILE", command as "COMMAND"
}

PlanOptions is cli.Cli { depth as "--depth MM", round as "--round MM" }
CompareOptions is cli.Cli { room as "--room NAME" }

type Failure = no_layout | bad_input(Text) | write_failed(Text)

fn read_text(file: cli.File) -> Text {
  io.read_text(file.path()) catch e { fail Failure.bad_input(e.unquoted()) }
}

fn read_rooms(file: cli.File) -> List<Room> { parse_rooms(file, read_text(file)) }

fn parse_rooms(file: cli.File, text: Str) -> List<Room> {
  rooms.read(text) catch e { fail Failure.bad_input("{file.text()}: {e}") }
}

fn read_stock(file: cli.File) -> List<Timber> {
  text = read_text(file)
  stock.read(text) catch e { fail Failure.bad_input("{file.text()}: {e}") }
}

fn with_loads(take floor: List<Room>, loads_files: [cli.File]) -> List<Room> {
  for file in loads_files {
    text = read_text(file)
    loads.add(edit floor, text) catch e { fail Failure.bad_input("{file.text()}: {e}") }
  }

  floor
}

// Reads both files at once if it can. Otherwise it reads them in turn, and reports the first
// mistake.
fn read_for_plan(rooms_file: cli.File, stock_file: cli.File) -> (List<Room>, Shortlist) {
  text = read_text(rooms_file)
  match take intake.read(stock_file.path(), () => rooms.read(text) catch _ { none }) {
    some((list, some(floor))) => (floor, list)
    else => (parse_rooms(rooms_file, text), Shortlist.of(read_stock(stock_file)))
  }
}

fn run_plan(options: Options, floor: [Room], take list: Shortlist, only: Depth?, step: Step) {
  // It reports if there's any timber to use, and succeeds only once the whole report is out.
  claim every line in (old list).lines {
    if line.has_every_value() and line.depth_mm == (only else line.depth_mm) { report.write called }
  }

  claim if succeeds { report.write returned _ and io.with_stdout returned _ }
  claim before report.write(survey, named, _, rounded_to, _) {
    lines = (old list).lines
    named == floor and rounded_to == step and survey.answers(search.Question {
      rooms: floor,
      lines: if only is some(depth) { lines.filter(line => line.depth_mm == depth) } else { lines },
      spacings: options.spacings.ascending,
      kerf: options.kerf,
    })
  }

  if only is some(depth) {
    list.keep_depth(depth)
    if list.is_empty() { fail Failure.bad_input("no timber is {depth} mm deep") }
  }

  lines_left_out = list.left_out.values().sum()
  findings = search.cheapest(floor, list, options.spacings, options.kerf)
  survey = plan.survey(floor, findings, options.kerf)
  io.with_stdout(add => report.write(survey, floor, lines_left_out, step, add)) catch e {
    fail Failure.write_failed("{e}")
  }

  if survey.plans.is_empty() { fail Failure.no_layout }
}

fn run_compare(options: Options, take floor: List<Room>, timbers: [Timber], only: Text?) {
  if only is some(name) {
    floor.retain(room => unicode.name_key(room.name) == unicode.name_key(name))
    if floor.is_empty() { fail Failure.bad_input("there's no room called {name}") }
  }

  labels = timbers.map(timber => cells.joist(timber))

  // Rooms with loads and those without share the cores in different ways.
  var is_first = true
  for alike in floor.chunks_by(room => room.loads.is_empty()) {
    if not replace(edit is_first, false) { print("\n") }
    listing = Listing.of(alike, timbers, labels, options.spacings.ascending, options.kerf)
    relay.run(listing, block => print(block))
  }
}

// Any core may call this, which isn't so of io.with_stdout.
fn print(block: [u8]) {
  Stdout.write(block)
  if Stdout.flush() is :failed(reason) {
    fail Failure.write_failed("{io.Error { path: "standard output", reason }}")
  }
}

fn run(options: Options) {
  match options.command {
    :plan(rooms_file, stock_file, chosen) => {
      (floor, list) = read_for_plan(rooms_file, stock_file)
      run_plan(options, with_loads(floor, options.loads), list, chosen.depth, chosen.round)
    }
    :compare(rooms_file, stock_file, chosen) => {
      (floor, timbers) = (read_rooms(rooms_file), read_stock(stock_file))
      run_compare(options, with_loads(floor, options.loads), timbers, chosen.room)
    }
  }
}

fn report_error(exit_code: u8, message: Str) -> u8 {
  io.report(exit_code, "joists: {system.unquoted_line(message)}")
}

fn main() -> u8 {
  options = cli.read<Options>("joists") catch e { return cli.report(e) }
  run(options) catch failure {
    return match failure {
      :no_layout => report_error(1, "no depth suits every room, and `joists compare` shows why")
      :bad_input(message) => report_error(2, message)
      :write_failed(message) => report_error(3, "the output is incomplete: {message}")
    }
  }

  0
}
