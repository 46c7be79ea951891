// Turns what you type into words that can be compared.
import unicode

// Returns the words in lower case, without punctuation. "Don't" is the one word "dont".
pub fn spoken(line: Str) -> List<Text> {
  plain = unicode.lower(line).replace("'", "").replace("’", "")
  unicode
    .split_where(plain, c => not unicode.is_letter(c) and not unicode.is_digit(c))
    .filter_map(word => if word.is_empty() { none } else { some(copy word) })
}

// Returns the form that a word shares with its plural, its possessive and its other names.
pub fn root(word: Str) -> Text {
  is_plural = word.size > 3 and word.ends_with("s") and not word.ends_with("ss")
  usual_name(if is_plural { word[..word.size - 1] } else { word })
}

fn usual_name(word: Str) -> Str {
  match word {
    "bike" => "bicycle"
    "snowy" | "snowing" | "snowed" => "snow"
    "mum" | "mom" => "mother"
    "dad" => "father"
    "cookie" => "biscuit"
    "memorie" => "memory"
    "storie" => "story"
    else => word
  }
}

pub fn roots(line: Str) -> List<Text> { spoken(line).map(word => root(word)) }

// Two tiles differ by no more than capitals, punctuation and a word such as "the".
pub fn is_same_thing(one: Str, other: Str) -> Bool { gist(one) == gist(other) }

fn gist(tile: Str) -> List<Text> {
  spoken(tile).filter(word => word is not "a" | "an" | "the" | "my" | "our")
}

expect is_same_thing("The Autumn?", "autumn") and is_same_thing("my kitten", "a kitten")
expect not is_same_thing("late autumn", "autumn")
expect roots("  Don't doubt NELL’S bikes, Zoë!") == ["dont", "doubt", "nell", "bicycle", "zoë"]
expect roots("was the kiss") == ["was", "the", "kiss"]
expect roots("?!").is_empty()
