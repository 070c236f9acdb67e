// Compares the street name in a report with those on the map.
import unicode

// Words are shortened rather than spelled out, so that "R.D. Mize Road" is still "RD Mize Rd".
table shortened(word: Str) -> Str {
  "street"          => "st"
  "road"            => "rd"
  "avenue" or "ave" => "av"
  "lane"            => "ln"
  "drive"           => "dr"
  "boulevard"       => "blvd"
  "highway"         => "hwy"
  else              => word
}

fn is_apostrophe(c: Char) -> Bool { c is '\'' | '‘' | '’' | 'ʼ' | 'ʻ' | '´' | '`' | '′' | '＇' }

// Two names are the same street if their keys are equal. An empty key names no street.
pub fn key(name: Str) -> Text {
  var plain = ""
  for c in unicode.name_key(name).chars {
    if is_apostrophe(c) { continue }
    plain.push_char(if unicode.is_punctuation_or_symbol(c) { ' ' } else { c })
  }

  unicode.words(plain).map(word => shortened(word)).join("")
}
