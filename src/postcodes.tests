fn without_postcode(address: Str) -> Text { set_aside(address.words().list()).join(" ") }

test without_postcode {
  "dayton oh 45402 1234 usa"       => "dayton oh usa"
  "12345 elm street dayton 45402"  => "12345 elm street dayton"
  "12345 elm street"               => "12345 elm street"
  "po box 12345"                   => "po box 12345"
  "po box 12345 dayton 45402"      => "po box 12345 dayton"
  "unit b2 1st floor leeds ls14ab" => "unit b2 1st floor leeds"
  "elm road 12345 ottawa k1a 0b1"  => "elm road 12345 ottawa"
  "leeds ls1"                      => "leeds ls1"
  ""                               => ""
}
