// Compares names and addresses as people write them.
import text_search
import unicode

// Returns the text in lower case, without accents or punctuation, and with one space between words.
// An umlaut is spelled out, so Müller and Mueller have the same key.
pub fn key(text: Str) -> Text { words(text).join(" ") }

// Like `key`, but Bahnhofstr. 1 is the same as Bahnhofstrasse 1.
pub fn address_key(address: Str) -> Text {
  words(address).map(word => if word.ends_with("str") { word + "asse" } else { word }).join(" ")
}

fn words(text: Str) -> List<Text> {
  lower = unicode.nfc(unicode.lower(text))
  spelled_out = lower.replace("ä", "ae").replace("ö", "oe").replace("ü", "ue").replace("ß", "ss")
  folded = text_search.fold(spelled_out)
  parts = unicode.split_where(folded, c => not unicode.is_letter(c) and not unicode.is_digit(c))
  parts.filter(part => not part.is_empty()).map(part => Text(part))
}

// Returns 100 for equal keys, and less for each slip between them. An empty key is like nothing.
pub fn likeness(a: Str, b: Str) -> Int {
  claim result <= 100

  if a.is_empty() or b.is_empty() { return 0 }
  (left, right) = (a.char_list(), b.char_list())
  longest = max(left.size, right.size)
  100 * (longest - edit_distance(left, right)) / longest
}

// Counts the characters that have to be added, removed or replaced to turn `a` into `b`.
fn edit_distance(a: [Char], b: [Char]) -> Int {
  claim result >= 0

  var row = List.filled_by(b.size + 1, at => Int(at))
  for i, left in a {
    var diagonal = row[0]
    row[0] = i + 1
    for j, right in b {
      invariant diagonal >= 0 and every distance in row { distance >= 0 }

      replaced = diagonal + if left == right { 0 } else { 1 }
      diagonal = row[j + 1]
      row[j + 1] = min(replaced, min(row[j], row[j + 1]) + 1)
    }
  }

  row[b.size]
}

expect key(" MÜLLER-Favre ") == "mueller favre"
expect key("Mu\u{308}ller") == key("Mueller")
expect key("Zoé d'Épagnier") == "zoe d epagnier"
expect key("?!") == ""
expect address_key("Bahnhofstr. 1") == address_key("Bahnhofstraße 1")
expect address_key("Au 12/3") != address_key("Au 123")
expect edit_distance("kitten".char_list(), "sitting".char_list()) == 3
expect likeness("meier", "meyer") == 80
expect likeness("", "") == 0
