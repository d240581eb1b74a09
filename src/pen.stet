// Writes a table as unicode.format_table would, with no text made for each cell. Its rows are gone
// through twice: once by a pen that only measures, and then by one that writes.
import ./cells { Label, gap }
import ./gauge { Share }
import ./sheet { Sheet }
import ./stock { Timber }

const max_columns = 9

pub type Pen {
  widths: [Size; max_columns] = [0; max_columns],
  column: Size = 0,
  rows: Size = 0,
  is_writing: Bool = false,
  out: Sheet = Sheet.new(),
}

pub fn Pen.measuring() -> Pen { Pen {} }

// Makes room for another part of the same table.
pub fn Pen.widen(edit self, other: Pen) {
  for column in 0..max_columns { @widths[column] = max(@widths[column], other.widths[column]) }
}

// Puts the rows that this pen has measured on an empty sheet.
pub fn Pen.write(self, edit out: Sheet, rows: fn(edit Pen)) {
  var pen = Pen { widths: @widths, is_writing: true }
  swap(edit pen.out, edit out)
  pen.out.reserve(@rows * (@widths.sum() + 100))  // What isn't used costs nothing.
  rows(edit pen)
  swap(edit pen.out, edit out)
}

// Goes on to the next column. If the pen writes, `fill` gets the cell's blanks and where they end.
inline fn Pen.cell(edit self, width: Size, extra_bytes: Int, fill: fn(edit [u8], Int)) {
  if @is_writing {
    end = @widths[@column] + extra_bytes
    fill(edit @out.add_blanks(end + gap), end)
  } else {
    @widths[@column] = max(@widths[@column], width)
  }

  @column += 1
}

pub fn Pen.left(edit self, text: Str) {
  if not cells.is_plain(text) { return @label(Label.of(text)) }
  @cell(text.size, 0, (edit room, _) => cells.put_text(edit room, 0, text))
}

fn Pen.label(edit self, label: Label) {
  @cell(
    label.width,
    label.extra_bytes(),
    (edit room, _) => cells.put_text(edit room, 0, label.text),
  )
}

// The text has to be plain.
pub fn Pen.right(edit self, text: Str) {
  @cell(text.size, 0, (edit room, end) => cells.put_title(edit room, end, text))
}

pub fn Pen.number(edit self, number: Size) {
  @cell(cells.number_width(number), 0, (edit room, end) => cells.put_number(edit room, end, number))
}

pub fn Pen.money(edit self, hundredths: Size) {
  width = cells.money_width(hundredths)
  @cell(width, 0, (edit room, end) => cells.put_money(edit room, end, hundredths))
}

pub fn Pen.share(edit self, share: Size) {
  @cell(cells.share_width(Share(share)), 0, (edit room, end) => {
    cells.put_number(edit room, end - 3, share / 10)
    cells.put_text(edit room, end - 3, ['.', '0' + u8(share % 10), '%'])
  })
}

pub fn Pen.joist(edit self, timber: Timber) {
  if not cells.is_plain(timber.grade) { return @label(cells.joist(timber)) }

  times = cells.number_width(timber.breadth_mm)
  space = times + 1 + cells.number_width(timber.depth_mm)
  @cell(space + 1 + timber.grade.size, 0, (edit room, _) => {
    cells.put_number(edit room, times, timber.breadth_mm)
    room[times] = 'x'
    cells.put_number(edit room, space, timber.depth_mm)
    cells.put_text(edit room, space + 1, timber.grade)
  })
}

// Ends a row whose last cell is aligned right.
pub fn Pen.end_row(edit self) {
  if @is_writing { @out.truncate(@out.size - gap) }
  @end_row_with(_ => {})
}

// Ends a row with plain text that's aligned left. That needs no width, so it isn't measured.
pub inline fn Pen.end_row_with(edit self, add: fn(edit Sheet)) {
  if @is_writing {
    add(edit @out)
    @out.add("\n")
  }

  (@column, @rows) = (0, @rows + 1)
}

// A letter for each title says whether its column is aligned right or left.
pub fn Pen.header(edit self, titles: [Str], sides: Str) {
  for column, title in titles {
    if sides[column] == 'r' {
      @right(title)
    } else if column < titles.size - 1 {
      @left(title)
    } else {
      return @end_row_with((edit out) => out.add(title))
    }
  }

  @end_row()
}
