// The spacings to try, written as in "300,400,450-600". A range stands for every whole millimeter.
import ./units { Spacing }

// Every whole millimeter from `low` to `high`.
pub data Range { low: Spacing, high: Spacing }

pub type Spacings {
  pub readonly ascending: List<Spacing>,  // There are no repeats.
  pub readonly ranges: List<Range>,       // The same spacings, in as few ranges as they make.
}
  claim @ascending.is_sorted()
  claim every spacing in @ascending { is_within(spacing, @ranges) }
  claim every range in @ranges { is_listed(range, @ascending) }

spec fn is_listed(range: Range, spacings: [Spacing]) -> Bool {
  range.low <= range.high and every spacing in range.low..=range.high { spacings.has(spacing) }
}

spec fn is_within(spacing: Spacing, ranges: [Range]) -> Bool {
  any range in ranges { range.low <= spacing <= range.high }
}

// Floor sheets of the usual lengths end on a joist at these.
pub fn Spacings.usual() -> Spacings { Spacings.of([300, 400, 450, 600]) }

fn Spacings.of(take ascending: List<Spacing>) -> Spacings {
  ascending.sort()
  var ranges = List<Range>()
  for spacing in ascending {
    invariant every range in ranges { is_listed(range, ascending) }

    if edit ranges.last() is some(range) and range.high + 1 == spacing {
      range.high = spacing
    } else {
      ranges.push(Range { low: spacing, high: spacing })
    }
  }

  Spacings { ascending, ranges }
}

// The closest one that's at least this wide. There has to be one.
pub fn Spacings.first_from(self, least: Int) -> Spacing {
  claim @ascending.has(result)

  range = @ranges[@ranges.partition_point(it => it.high < least)]
  max(least, range.low)
}

pub Spacings is Shown, FromText {
  misfit = "must be millimeters from 1 to 5000, as in 300,400 or 300-600"

  fn text(self) -> Text { @ascending.map(spacing => "{spacing}").join(",") }

  fn read(text: Str) -> Spacings? {
    var found = Set<Spacing>()
    for part in text.split(',') {
      (first, last) = part.cut('-')
      low = try read_spacing(first)
      high = try read_spacing(last else first)
      if low > high { return none }
      for spacing in low..=high { _ = found.add(spacing) }
    }

    Spacings.of(found.keys())
  }
}

fn read_spacing(text: Str) -> Spacing? { Spacing.of(try text.trim().parse_digits(10)) }

expect Spacings.read("600, 399-401,400")?.ascending == [399, 400, 401, 600]

expect Spacings.read("600, 399-401,400")?.ranges
  == [Range { low: 399, high: 401 }, Range { low: 600, high: 600 }]

test "anything but whole millimeters is refused" {
  expect Spacings.read(each("", "0", "400,", "406.4", "-400", "600-300", "1-5001")) is none
}
