// Lengths on paper, in whole micrometers.

pub const mm = 1000
pub const inch = 25_400

// No gore of a globe over 100 km across fits on any paper, so the limit turns away nothing usable.
pub type Length = Int where 1 <= it <= 100_000_000 * mm

pub type TabLength = Int where mm <= it <= 20 * mm

type Thousandths = Decimal(3)

const units = [("mm", mm), ("cm", 10 * mm), ("in", inch), ("", mm)]

// Reads a length such as 120, 120mm, 12cm or 4.75in, to the nearest micrometer.
pub fn parse(text: Str) -> Length? {
  for (suffix, micrometers) in units {
    if text.strip_suffix(suffix) is some(number) {
      amount = try number.trim_end().to_float()
      return Length.of(try (amount * F64(micrometers)).round().to_int())
    }
  }

  none
}

pub fn in_millimeters(micrometers: Int) -> Text {
  Thousandths.units(micrometers).text().without_trailing_zeros()
}

test parse {
  "120"    => 120_000
  "0.5mm"  => 500
  "12 cm"  => 120_000
  "4.75in" => 120_650
  "0"      => none
  "-5"     => none
  "NaN"    => none
  "1e30"   => none
  "3ft"    => none
  "cm"     => none
}

test in_millimeters {
  120_000 => "120"
  120_650 => "120.65"
}
