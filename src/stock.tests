import sim
import ./sample_files { cells_of, odd_cells, stock_header, stock_line }

fn problem(text: Str) -> Text {
  _ = read(text) catch e { return "{e}" }
  "no problem"
}

test "a blank value is missing, and other columns are ignored" {
  timbers = read(
    "code,{stock_header}\nA1,C24,45,195,4800,27.60,24,4,11000,420\nA2,Old,50,200,4000,9, ,3,9000,450"
  )
  expect timbers[0].has_every_value() and timbers[0].price == 27.60
  expect timbers[1].bending_mpa is none and not timbers[1].has_every_value()
}

test "other columns are ignored even if two have the same name" {
  others = each("Unit,Unit", "Note,note", " , ")
  expect read("{stock_header},{others}\n{stock_line},mm,each\n")
    == read("{stock_header}\n{stock_line}\n")
}

fn text_of(rows: [List<Text>]) -> Text {
  var text = ""
  for row in rows { csv.add_exact_row(edit text, row, ',') }
  text
}

// What's read, or else the mistake. A hint may name other columns, so it's left out.
fn outcome(rows: [List<Text>]) -> (List<Timber>, Text) {
  (read(text_of(rows)), "") catch csv.RecordError(e) { ([], "{e.column}: {e.message}") }
}

test "other columns change nothing, whatever they're called and wherever they are" (
  others: List<(Text, Text)>,
) {
  odd = sim.one_of(odd_cells.split('|').list())
  var rows = [stock_header, stock_line, "Old,50,200,4000,9,,3,9000,450"].map(line => cells_of(line))
  if Sim.below(3) == 0 { rows[2][Sim.below(9)] = odd }

  var wider = copy rows
  for (any_name, cell) in others {
    name = sim.one_of([any_name, "Note", "note ", "", " ", "a\nb", "1", "1:note"])
    if rows[0].has(name.trim().lower_ascii()) { continue }
    at = Sim.below(wider[0].size + 1)
    for index, edit row in wider {
      row.insert(at, if index == 0 { name } else { cell })
    }
  }

  expect outcome(wider) == outcome(rows)
}

test "a column that's used can't be given twice, even among others that are" {
  name = each(stock_header.split(',').list())
  (spelling, others) = (each(Text(name), " {name.upper_ascii()}"), each("a,b", "a,a"))
  expect problem("{stock_header},{spelling},{others}\n{stock_line},1,1,1\n")
    == "two columns have the same name, on line 1"
}

test "a strength that isn't a positive number of MPa is refused" {
  strength = each("0", "-24", "n/a", "NaN", "inf", "1200")
  expect problem("{stock_header}\nC24,45,195,4800,27.60,{strength},4,11000,420\n")
    .contains("bending_mpa")
}

test "a list with no timber, or without a strength column, is refused" {
  expect problem("{stock_header}\n") == "there's no timber"
  expect problem("{stock_header.replace("shear_mpa", "fv")}\n{stock_line}\n")
    == "shear_mpa: there's no column with this name (no field matches 'fv'), on line 2"
}
