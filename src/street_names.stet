// Compares the street name in a report with those on the map.
import unicode

table in_full(word: Str) -> Str {
  "st"          => "street"
  "rd"          => "road"
  "ave" or "av" => "avenue"
  "ln"          => "lane"
  "dr"          => "drive"
  "blvd"        => "boulevard"
  "hwy"         => "highway"
  else          => word
}

fn is_initial(word: Str) -> Bool { word.char_list() is [only] and unicode.is_letter(only) }

// Two names are the same street if their keys are equal, and a blank name has an empty key.
pub fn key(name: Str) -> Text {
  var plain = unicode.name_key(name).replace(".", " ")
  for apostrophe in ["‘", "’", "ʼ"] { plain = plain.replace(apostrophe, "'") }

  // Initials in a row are one word, so that "M.L.K." is "MLK".
  var words = List<Text>(), follows_initial = false
  for word in unicode.words(plain) {
    if follows_initial and is_initial(word) and edit words.last() is some(initials) {
      initials.add(word)
    } else {
      words.push(word)
    }

    follows_initial = is_initial(word)
  }

  // Only the last word is read as an abbreviation, since "St Ann's Rd" begins with a saint.
  if edit words.last() is some(last) { last = in_full(last) }
  words.join(" ")
}

expect key(each("Mill Lane", " MILL   ln. ", "mill ln")) == "mill lane"
expect key("St. Ann's St") == "st ann's street"
expect key("Émile Ave") == key("émile avenue")
expect key("Oak St") != key("Oak Ave")
expect key(each("", " ", ".")) == ""

test "each abbreviation is spelled out, but only as the last word" {
  (short, long) = each(
    ("St", "street"),
    ("Rd", "road"),
    ("Ave", "avenue"),
    ("Av", "avenue"),
    ("Ln", "lane"),
    ("Dr", "drive"),
    ("Blvd", "boulevard"),
    ("Hwy", "highway"),
  )

  expect key("Old Oak {short}{each("", ".")}") == "old oak {long}"
  expect key("{short} Oak") == "{short.lower_ascii()} oak"
}
