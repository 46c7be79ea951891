// The sisters' everyday memories, and how a seed turns each into a card.
import random
import ./cards { Card, Row }
import ./sisters { Mood, Sister }

part memento_texts
part tale_texts

// Each tale has a memento somewhere in the house. `mood` is the one that its owner was in that day.
pub table Tale | memento: Str | mood: Mood {
  bicycle      | "bell"       | :giddy
  picnic       | "sock"       | :fond
  sledge       | "sieve"      | :giddy
  dance        | "ribbon"     | :wistful
  prize        | "rosette"    | :prickly
  goose        | "feather"    | :fond
  whale        | "barnacle"   | :wistful
  kiss         | "hairpin"    | :prickly
}

// In the prose, <place>, <season>, <object> and <companion> stand for tiles. <owner> is the sister
// that it happened to, and <other> is her twin.
pub data TaleText {
  title: Text,
  keywords: Text,              // other words that you might call it by
  truths: List<Row>,           // the seed picks each detail from one of these
  wishes: List<(Mood, Text)>,  // what a mood would like a tile to be, in this tale
  old_moods: (Mood, Mood),     // the moods of the two retellings before you met them
  holder: Sister? = none,      // who holds it at first, if the seed doesn't choose
  nell: Text,
  birdie: Text,
  objection: Text,  // said by the sister who isn't holding it
  what_happened: Text,
  last_word: Text,  // said by <other>
}

// Returns every tale in the order that it comes to the table. The first three never vary, so that
// there's always a bicycle to ask about, a picnic to move and some snow to doubt.
pub fn running_order(seed: Int) -> List<Tale> {
  var tales = copy Tale.all[..], rng = random.stream(seed, 0)
  rng.shuffle(edit tales[3..])
  tales
}

// Returns the card as you first see it, after a lifetime of trading, and whose memory it really is.
pub fn Tale.deal(self, seed: Int) -> (Card, Sister) {
  var rng = random.stream(seed, 1 + Int(self))
  text = @text()
  truth = Row.by(slot => text.truths[rng.below(text.truths.size)].at(slot))
  owner = Sister.all[rng.below(2)]
  holder = text.holder else Sister.all[rng.below(2)]
  (earlier, later) = text.old_moods
  variety = seed.floor_mod(Tale.all.size) + Int(self)  // No two tales drift to the same place.

  var card = Card.new(truth, holder)
  _ = card.retell(
    holder.twin(),
    earlier,
    later,
    :year(rng.between(1958, 1979)),
    @wishes(earlier, variety),
  )
  _ = card.retell(holder, later, earlier, :year(rng.between(1980, 2019)), @wishes(later, variety))
  (card, owner)
}

// Returns what a sister in this mood would change a tile to, best first.
pub fn Tale.wishes(self, mood: Mood, variety: Size) -> List<Text> {
  @text().wishes.filter(wish => wish.0 == mood).map(wish => wish.1) + common_wishes(mood, variety)
}

const grand_places: List<Text> = [
  "the Ritz", "Monte Carlo", "Balmoral", "the circus", "the Palladium", "the Pyramids", "Ascot",
  "the Taj Mahal",
]

const people_to_blame: List<Text> = [
  "the vicar", "Aunt Maud", "Doris Pike", "the rent man", "Cousin Gerald", "the nit nurse",
  "the lodger", "Mrs Grimble",
]

// Wishes that suit any memory. Wistful and fond sisters are content with a card's own fallbacks.
pub fn common_wishes(mood: Mood, variety: Size) -> List<Text> {
  match mood {
    :giddy => [grand_places[variety % grand_places.size]]
    :prickly => [people_to_blame[variety % people_to_blame.size]]
    :wistful | :fond => []
  }
}

pub fn fill_tiles(prose: Str, row: Row) -> Text {
  prose
    .replace("<place>", row.place)
    .replace("<season>", row.season)
    .replace("<object>", row.object)
    .replace("<companion>", row.companion)
}

pub fn Tale.telling(self, teller: Sister, row: Row) -> Text {
  text = @text()
  match teller {
    :nell => fill_tiles(text.nell, row)
    :birdie => fill_tiles(text.birdie, row)
  }
}

pub fn Tale.what_happened(self, truth: Row, owner: Sister) -> Text {
  fill_tiles(@text().what_happened, truth)
    .replace("<owner>", owner.title)
    .replace("<other>", owner.twin().title)
}
