const header =
  "grade,breadth_mm,depth_mm,length_mm,price,bending_mpa,shear_mpa,stiffness_mpa,density_kg_m3"

fn problem(text: Str) -> Text {
  _ = read(text) catch e { return "{e}" }
  "no problem"
}

test "a blank value is missing, and other columns are ignored" {
  timbers = read(
    "code,{header}\nA1,C24,45,195,4800,27.60,24,4,11000,420\nA2,Old,50,200,4000,9, ,3,9000,450"
  )
  expect timbers[0].has_every_value() and timbers[0].price == 27.60
  expect timbers[1].bending_mpa is none and not timbers[1].has_every_value()
}

test "other columns are ignored even if two have the same name" {
  line = "C24,45,195,4800,27.60,24,4,11000,420"
  others = each("Unit,Unit", "Note,note", " , ")
  expect read("{header},{others}\n{line},mm,each\n") == read("{header}\n{line}\n")
}

test "a strength that isn't a positive number of MPa is refused" {
  strength = each("0", "-24", "n/a", "NaN", "inf", "1200")
  expect problem("{header}\nC24,45,195,4800,27.60,{strength},4,11000,420\n").contains("bending_mpa")
}

test "a list with no timber, or without a strength column, is refused" {
  expect problem("{header}\n") == "there's no timber"
  expect problem("{header.replace("shear_mpa", "fv")}\nC24,45,195,4800,27.60,24,4,11000,420\n")
    == "shear_mpa: there's no column with this name (no field matches 'fv'), on line 2"
}
