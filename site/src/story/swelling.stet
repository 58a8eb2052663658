// How thick a roof of banknotes would be, if the sheet were large enough to hold it.
import ../town/records

// That's about how thick the first roof of the year is on a screen.
const january_centimeters = 5

pub fn centimeters(wage: Int) -> Int { wage * january_centimeters / records.wage(:brandl, 0) }

pub fn length_text(length: Int) -> Text {
  if length < 200 { return "{length} cm" }
  if length < 200_000 { return "{(length / 100).with_commas()} meters" }
  "{(length / 100_000).with_commas()} km"
}

pub table comparison(length: Int) -> Str {
  0..=115              => "I need a bigger sheet"
  116..=600            => "taller than Pim"
  601..=4_000          => "taller than the house"
  4_001..=100_000      => "taller than the factory chimney"
  100_001..=900_000    => "up among the clouds"
  900_001..=10_000_000 => "higher than any mountain"
  else                 => "out where there is no weather"
}

expect length_text(199) == "199 cm" and length_text(53_679) == "536 meters"
expect length_text(606_060_606) == "6,060 km"
