// Compares the street name in a report with those on the map.
import unicode

table in_full(word: Str) -> Str {
  "st"          => "street"
  "rd"          => "road"
  "ave" or "av" => "avenue"
  "ln"          => "lane"
  "dr"          => "drive"
  "blvd"        => "boulevard"
  "hwy"         => "highway"
  else          => word
}

// Two names are the same street if their keys are equal, and a blank name has an empty key. Only
// the last word is read as an abbreviation, since "St Ann's Rd" begins with a saint.
pub fn key(name: Str) -> Text {
  plain = unicode.name_key(name).replace(".", " ")
  words = unicode.words(plain)
  List
    .filled_by(words.size, i => if i == words.size - 1 { in_full(words[i]) } else { words[i] })
    .join(" ")
}

expect key(each("Mill Lane", " MILL   ln. ", "mill ln")) == "mill lane"
expect key("St. Ann's St") == "st ann's street"
expect key("Émile Ave") == key("émile avenue")
expect key("Oak St") != key("Oak Ave")
expect key(each("", " ", ".")) == ""

test "each abbreviation is spelled out, but only as the last word" {
  (short, long) = each(
    ("St", "street"),
    ("Rd", "road"),
    ("Ave", "avenue"),
    ("Av", "avenue"),
    ("Ln", "lane"),
    ("Dr", "drive"),
    ("Blvd", "boulevard"),
    ("Hwy", "highway"),
  )

  expect key("Old Oak {short}{each("", ".")}") == "old oak {long}"
  expect key("{short} Oak") == "{short.lower_ascii()} oak"
}
