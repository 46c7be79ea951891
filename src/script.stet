// What happens at the table, as lines of a play. src/screen.stet lays them out.
import ./cards { Card }
import ./sisters { Mood, Sister, Slot }

// `tint` is the mood that recolored the tile while you watched, and `note` goes underneath it.
pub data Tile { slot: Slot, text: Text, tint: Mood? = none, note: Text = "" }

pub type Line =
  | heading(Text)
  | speech(Sister, Text)
  | aside(Text)  // what you see them do
  | tiles(label: Text, List<Tile>)
  | entry(label: Text, Text)  // one item of a list
  | hint(Text)                // what you might type

pub data Script { lines: List<Line> = [] }

pub fn Script.say(edit self, sister: Sister, words: Str) { @lines.push(:speech(sister, words)) }
pub fn Script.aside(edit self, text: Str) { @lines.push(:aside(text)) }
pub fn Script.hint(edit self, text: Str) { @lines.push(:hint(text)) }
pub fn Script.heading(edit self, text: Str) { @lines.push(:heading(text)) }
pub fn Script.entry(edit self, label: Str, text: Str) { @lines.push(:entry(label, text)) }

// Says the same thing in whichever voice is the speaker's.
pub fn Script.say_either(edit self, sister: Sister, nell: Str, birdie: Str) {
  match sister {
    :nell => @say(sister, nell)
    :birdie => @say(sister, birdie)
  }
}

// Shows one sister's telling, with a note under any tile that has one.
pub fn Script.show(edit self, label: Str, card: Card, teller: Sister, notes: [(Slot, Text)] = []) {
  tiles = Slot.all.map(slot => Tile {
    slot,
    text: card.at(slot).told_by(teller),
    tint: tint(card, slot, teller),
    note: notes.first_where(note => note.0 == slot).map(note => note.1) else "",
  })

  @lines.push(:tiles(label, tiles))
}

// Changes from before your time have faded, so that the colors don't give them away.
fn tint(card: Card, slot: Slot, teller: Sister) -> Mood? {
  changes = card.at(slot).standing_changes()
  change = try changes.last_where(each => each.by == teller)
  if change.cause is :retold and change.when is :visit(_) { change.mood } else { none }
}

pub fn capitalized(text: Str) -> Text {
  if text.is_empty() or not text[0].is_letter() { return text }
  text[..1].upper_ascii() + text[1..]
}

// Turns control characters and the like into spaces.
pub fn printable(text: Str) -> Text {
  var safe = ""
  for c in text.chars {
    safe.push_char(if c.is_unsafe_to_print() { ' ' } else { c })
  }

  safe
}

// Rewords "my brother" for someone else to say.
pub fn as_yours(tile: Str) -> Text {
  thing = tile.strip_prefix("my ") else tile.strip_prefix("our ") else return tile
  "your {thing}"
}

// Joins items as in "a, b and c".
pub fn listed(items: [Text]) -> Text {
  match items {
    [] => ""
    [only] => only
    else => "{items[..items.size - 1].join(", ")} and {items[items.size - 1]}"
  }
}

expect listed(["a", "b", "c"]) == "a, b and c"
expect capitalized("the snow") == "The snow" and capitalized("émile") == "émile"
