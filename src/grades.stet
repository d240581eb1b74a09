// Numbers that stand for the names of grades.
import ./name { Name }

// A name of up to seven bytes as a little-endian number, or else `long` and a place among the other
// names.
pub type Grade = u64

pub const long = u64(1) << 63

pub type Grades { names: List<Name> = [], places: Map<Text, Size> = Map() }
  claim every name, place in @places { place < @names.size and @names[place] == name }

pub fn Grades.new() -> Grades { Grades {} }

pub spec fn Grades.know(self, grade: Grade) -> Bool { grade < long + @names.size }

// A number that's no name's gets a stand-in here. Asking for its name in earnest is a panic.
pub spec fn Grades.name_of(self, grade: Grade) -> Name {
  (if grade < long { Name.of(short_name(grade)) } else { @names.get(Int(grade - long)) }) else "?"
}

pub spec fn Grades.spell(self, grade: Grade, name: Name) -> Bool {
  @know(grade) and @name_of(grade) == name
}

// Every number that stood for a name still does.
pub spec fn Grades.extend(self, earlier: Grades) -> Bool { earlier.names.is_prefix_of(@names) }

spec fn short_name(grade: Grade) -> Text {
  grade.le_bytes()[..grade.bit_width().ceil_div(8)].utf8_lossy()
}

pub fn Grades.number(edit self, name: Str) -> Grade {
  claim @know(result) and @extend(old self)
  claim Name.of(name) is none or @name_of(result) == name

  if name.size <= 7 and not name.has(0) {
    proof reads_back(name)
    return name.bytes.load_le64_padded()
  }

  place = @places.get(name) else @names.size
  if place == @names.size {
    // allow(slow-guard): this checks each long name once, when it's new and is copied anyway. Taking
    // a Name would instead check and copy it for every line that has it.
    @names.push(name)
    @places[name] = place
  }

  long + u64(place)
}

proof fn reads_back(name: Str) {
  require name.size <= 7, not name.has(0)

  spec grade = name.bytes.load_le64_padded()
  claim grade < long and short_name(grade) == name

  prove grade.le_bytes()[..name.size] == name.bytes
}

pub fn Grades.name(self, grade: Grade) -> Name {
  claim @spell(grade, result)

  if grade >= long { return @names[Int(grade - long)] }
  grade.le_bytes()[..grade.bit_width().ceil_div(8)].utf8_lossy()
}

// Takes in the other's long names, and returns their numbers here.
pub fn Grades.adopt(edit self, other: Grades) -> List<Grade> {
  claim @extend(old self)
  claim every grade: Grade {
    every name: Name {
      if grade >= long and other.spell(grade, name) {
        result.get(Int(grade - long)) is some(here) and @spell(here, name)
      }
    }
  }

  var numbers = List<Grade>()
  for done, name in other.names {
    invariant @extend(old self) and numbers.size == done
    invariant every i in 0..done { @spell(numbers[i], other.names[i]) }

    numbers.push(@number(name))
  }

  numbers
}
