// Reads a supplier's list into a shortlist on every core, a piece at a time, so that the list is
// never all in memory.
//
// It gives up if the list has a mistake, isn't an ordinary file, or has a cell that runs from one
// piece into the next. The caller then reads it whole with stock.read, which says what's wrong.
import cores
import io
import ./grid { Format, Grid, Values }
import ./kind { Kind }
import ./shortlist { Entry, Shortlist }
import ./stock { Breadth, Density, Length, Price, Stiffness, Strength, Timber }
import ./units { Depth, Hundredths }

const usual_piece_size = 64 * 1024

// It isn't worth starting a core for fewer pieces than this.
const pieces_per_core = 4

// Room is made at once for this many kinds of board, if the file could hold them.
const usual_kinds = 10_000

// The columns of numbers, in the order of Timber's fields and with their ranges.
const formats: List<(Text, Format)> = [
  ("breadth_mm", Format { low: 1, high: 1000 }),
  ("depth_mm", Format { low: 1, high: 2000 }),
  ("length_mm", Format { low: 1, high: 100_000 }),
  ("price", Format { low: 0, high: 4_000_000_000, places: 2 }),  // A higher one is for the library.
  ("bending_mpa", Format { low: 1, high: 20_000, places: 2, may_be_blank: true }),
  ("shear_mpa", Format { low: 1, high: 20_000, places: 2, may_be_blank: true }),
  ("stiffness_mpa", Format { low: 1, high: 100_000, may_be_blank: true }),
  ("density_kg_m3", Format { low: 1, high: 2000, may_be_blank: true }),
]

// Those ranges are the fields' own, so one can't be changed without the other.
pub proof fn formats_match_the_fields(n: u32) {
  spec hundredths = Hundredths.units(n)
  claim formats[0].1.takes(n, 0) == (Breadth.of(n) is not none)
  claim formats[1].1.takes(n, 0) == (Depth.of(n) is not none)
  claim formats[2].1.takes(n, 0) == (Length.of(n) is not none)
  claim formats[3].1.takes(n, Hundredths.places)
    == (Price.of(hundredths) is not none and n <= 4_000_000_000)
  claim formats[4].1.takes(n, Hundredths.places) == (Strength.of(hundredths) is not none)
  claim formats[5].1.takes(n, Hundredths.places) == (Strength.of(hundredths) is not none)
  claim formats[6].1.takes(n, 0) == (Stiffness.of(n) is not none)
  claim formats[7].1.takes(n, 0) == (Density.of(n) is not none)
}

type GaveUp {}

// Hands out the pieces' numbers, so that a core that starts late takes fewer.
type Dealer { dealt: Size = 0 }

fn Dealer.next(edit self) -> Size { replace(edit @dealt, @dealt + 1) }

locked port Pieces = Dealer { next }

// The file, where a piece is the lines that start in one stretch of `piece_size` bytes.
data Source { file: read io.File, size: Size, header: Text, piece_size: Size }

// One core does `other_job` before it joins the rest, and that job's result is returned too.
pub fn read<T: Copy + Owned>(
  path: Path,
  other_job: pure fn() -> T,
  piece_size: Size = usual_piece_size,
) -> (Shortlist, T)? {
  read_pieces(path, other_job, piece_size) catch _ { none }
}

fn read_pieces<T: Copy + Owned>(
  path: Path,
  other_job: pure fn() -> T,
  piece_size: Size,
) -> (Shortlist, T)? {
  // A pipe mustn't be opened, since it couldn't be read again.
  if (try io.stat(path)).kind is not :file { return none }

  file = io.open(path)
  file.fail_if_changed(() => {
    size = file.size()
    start = file.read_exact(0, min(size, 4096)) else fail GaveUp {}
    header = try start[..1 + try start.find('\n')].utf8()
    source = Source { file, size, header, piece_size }
    workers = (size / (piece_size * pieces_per_core)).clamp(1, cores.count())
    var parts = with Pieces = Dealer {} {
      cores.map(List.filled_by(workers, worker => worker), worker => {
        done = if worker == 0 { some(other_job()) } else { none }
        (read_some(source), done)
      })
    }

    var (list, done) = parts.swap_remove(0)
    for (part, _) in take parts { list.merge(part) }
    if list.is_empty() { none } else { (list, try done) }
  })
}

// Reads pieces until there are no more.
fn read_some(source: Source) -> Shortlist {
  var sorter = Sorter.of(source.header, min(source.size / 40, usual_kinds)) else fail GaveUp {}
  var buffer = List<u8>()
  loop {
    offset = source.header.size + Pieces.next() * source.piece_size
    if offset >= source.size { return take sorter.list }

    (start, end) = source.load(offset, edit buffer)
    _ = buffer[start..end].utf8() else fail GaveUp {}

    // A piece has no more lines than bytes, so numbering them from its offset keeps them in order.
    sorter.add_piece(source.header, buffer, start, end, offset)
  }
}

// Loads the piece at an offset, and returns where its lines are in the buffer.
fn Source.load(self, offset: Size, edit buffer: List<u8>) -> (Size, Size) {
  // The byte before the stretch says whether a line starts there.
  stretch = min(@piece_size, @size - offset)
  var overrun = 256
  loop {
    count = min(1 + stretch + overrun, @size - (offset - 1))
    buffer.grow_to(grid.lead + count + 1 + grid.trail, 0)
    var end = grid.lead + count
    if @file.read_at(offset - 1, edit buffer[grid.lead..end]) < count { fail GaveUp {} }

    if offset - 1 + count == @size and buffer[end - 1] != '\n' {
      if buffer[end - 1] == '\r' { fail GaveUp {} }  // A newline would hide that mistake.
      buffer[end] = '\n'
      end += 1
    }

    last = grid.lead + stretch
    first = buffer[grid.lead..last].find('\n') else return (last, last)
    if buffer[last..end].find('\n') is some(rest) {
      return (grid.lead + first + 1, last + rest + 1)
    }

    overrun *= 4
  }
}

// Takes the lines of one core's pieces.
type Sorter {
  cells: Grid,
  grade_column: Size,
  columns: List<Size>,  // For each of the formats.
  values: [Values; 8] = [[0; grid.batch]; 8],
  grades: [u64; grid.batch] = [0; grid.batch],
  list: Shortlist,
}

fn Sorter.of(header: Str, kinds: Size) -> Sorter? {
  cells = try Grid.of(header)
  var columns = List<Size>()
  for (name, _) in formats { columns.push(try cells.find(name)) }
  Sorter { grade_column: try cells.find("grade"), cells, columns, list: Shortlist.new(kinds) }
}

fn Sorter.add_piece(edit self, header: Str, text: [u8], start: Size, end: Size, first_line: Size) {
  var at = start, line = first_line
  while at < end {
    if @split(text, at, end) is some(next) {
      @add_batch(line)
      (at, line) = (next, line + @cells.rows)
    } else {
      rest = text[at..end].utf8() else fail GaveUp {}
      @list.add_all(stock.read_lines(header + rest) catch _ { fail GaveUp {} }, line)
      return
    }
  }
}

// Reads the next batch and returns where it ends, or none if it isn't simple.
fn Sorter.split(edit self, text: [u8], start: Size, end: Size) -> Size? {
  claim @list.lines == old @list.lines
  claim if result is not none { @is_read() }

  next = try @cells.split(text, start, end)
  for field, (_, format) in formats {
    invariant every done in 0..field {
      every row in 0..@cells.rows { is_allowed(done, @values[done][row]) }
    }

    if not @cells.numbers(@columns[field], format, edit @values[field]) { return none }
  }

  @cells.column(@grade_column).short_names(edit @grades)
  if @grades[..@cells.rows].has(0) {
    for row in 0..@cells.rows {
      if @grades[row] == 0 {
        @grades[row] = @list.grade(try @cells.name(text, @grade_column, row))
      }
    }
  }

  next
}

// Each cell of the batch has been read, and is in its range or may be blank.
spec fn Sorter.is_read(self) -> Bool {
  every row in 0..@cells.rows {
    @list.names.know(@grades[row])
      and every field in 0..8 { is_allowed(field, @values[field][row]) }
  }
}

spec fn is_allowed(field: Int, value: u32) -> Bool {
  formats.get(field) is some((_, format))
    and (format.low <= value <= format.high or format.may_be_blank and value == grid.blank)
}

// The line of the supplier's list that a row of the batch has.
spec fn Sorter.line(self, row: Int) -> Timber {
  require @is_read(), 0 <= row < @cells.rows

  (bending, shear) = (@values[4][row], @values[5][row])
  (stiffness, density) = (@values[6][row], @values[7][row])
  Timber {
    grade: @list.names.name_of(@grades[row]),
    breadth_mm: Int(@values[0][row]),
    depth_mm: Int(@values[1][row]),
    length_mm: Int(@values[2][row]),
    price: Hundredths.units(Int(@values[3][row])),
    bending_mpa: if bending == grid.blank { none } else { Hundredths.units(Int(bending)) },
    shear_mpa: if shear == grid.blank { none } else { Hundredths.units(Int(shear)) },
    stiffness_mpa: if stiffness == grid.blank { none } else { Int(stiffness) },
    density_kg_m3: if density == grid.blank { none } else { Int(density) },
  }
}

spec fn Sorter.lines(self) -> [Timber] {
  require @is_read()

  range_list(0, @cells.rows).map(row => @line(row))
}

simd fn Sorter.add_batch(edit self, first_line: Size) {
  proved require @is_read()
  claim @list.lines == old @list.lines + (old self).lines()

  [breadth, depth, length, price, bending, shear, stiffness, density] = @values

  var offers = List<Entry>()
  offers.reserve(grid.batch)
  for row in 0..@cells.rows {
    invariant offers.size == row and every i in 0..row {
      offers[i].source == @line(i) and (offers[i].is_blank() or offers[i].is_true(@list.names))
    }

    var kind = Kind.packed(
      breadth[row],
      depth[row],
      length[row],
      bending[row],
      shear[row],
      stiffness[row],
      density[row],
    )
    if not is_whole(bending[row], shear[row], stiffness[row], density[row]) {
      kind.strengths = shortlist.no_strengths
    }

    source: ProofOnly<Timber> = proof_only(@line(row))
    offers.push(Entry {
      kind,
      price: price[row],
      line: first_line + row,
      grade: @grades[row],
      source,
    })
  }

  @list.add_batch(offers)
}

// No number that's read has its top bit set.
inline fn is_whole(a: u32, b: u32, c: u32, d: u32) -> Bool {
  claim if result {
    a != grid.blank and b != grid.blank and c != grid.blank and d != grid.blank
  }

  claim if a < 1 << 31 and b < 1 << 31 and c < 1 << 31 and d < 1 << 31 { result }

  (a | b | c | d) != grid.blank
}
