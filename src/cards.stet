// A card is one memory: four details, and the sister who holds it and calls it hers.
import json { Json }
import ./details { Detail, When }
import ./sisters { Mood, Sister, Slot }
import ./words

// One way of telling a memory.
pub data Row { place: Text, season: Text, object: Text, companion: Text }

pub fn Row.by(tile: fn(Slot) -> Text) -> Row {
  Row {
    place: tile(:place),
    season: tile(:season),
    object: tile(:object),
    companion: tile(:companion),
  }
}

pub fn Row.at(self, slot: Slot) -> Str {
  match slot {
    :place => @place
    :season => @season
    :object => @object
    :companion => @companion
  }
}

pub type Card { pub readonly holder: Sister, pub readonly details: [Detail; 4] }
  claim every method { @continues(old self) }

pub Card is Json

pub spec fn Card.continues(self, earlier: Card) -> Bool {
  every slot: Slot { @at(slot).continues(earlier.at(slot)) }
}

// The same sister holds it, and each of them has the same tiles.
pub spec fn Card.reads_as(self, earlier: Card) -> Bool {
  @holder == earlier.holder and every slot: Slot {
    every sister: Sister {
      @at(slot).told_by(sister) == earlier.at(slot).told_by(sister)
    }
  }
}

pub fn Card.new(truth: Row, holder: Sister) -> Card {
  claim every slot: Slot { result.at(slot).truth == truth.at(slot) }

  Card {
    holder,
    details: [
      Detail.new(truth.place),
      Detail.new(truth.season),
      Detail.new(truth.object),
      Detail.new(truth.companion),
    ],
  }
}

pub fn Card.at(self, slot: Slot) -> read Detail { @details[Int(slot)] }

pub fn Card.told_by(self, sister: Sister) -> Row { Row.by(slot => @at(slot).told_by(sister)) }

pub fn Card.truth(self) -> Row { Row.by(slot => @at(slot).truth) }

// Returns the tiles that the sisters tell differently.
pub fn Card.disputes(self) -> List<Slot> {
  // Once the two tellings match, they're the truth.
  claim if result.is_empty() {
    every slot: Slot { @at(slot).mistaken() is none }
  }

  Slot.all.filter(slot => @at(slot).told_by(:nell) != @at(slot).told_by(:birdie))
}

pub fn Card.is_true(self) -> Bool { Slot.all.all(slot => @at(slot).mistaken() is none) }

// Returns the sister who is wrong about each disputed tile.
pub fn Card.mistaken(self) -> List<Sister> { Slot.all.filter_map(slot => @at(slot).mistaken()) }

// The receiver takes the card and tells it as her own. She changes the tile that her mood works on,
// to the first of her wishes that would be a change. Returns true if her twin had to catch the true
// tile.
pub fn Card.retell(
  edit self,
  receiver: Sister,
  mood: Mood,
  twin_mood: Mood,
  when: When,
  wishes: [Text],
) -> Bool {
  claim @holder == receiver

  // Exactly one of her tiles changes, and it's the one that goes with her mood.
  claim every slot: Slot {
    (@at(slot).told_by(receiver) != (old self).at(slot).told_by(receiver)) == (slot == mood.slot)
  }

  // It's a change that you'd notice, from what she said before and from the truth. Every mood meets
  // the condition, as `are_fallbacks_different` shows.
  claim if has_different_fallbacks(mood) {
    not words.is_same_thing(@at(mood.slot).told_by(receiver), @at(mood.slot).truth)
      and not words.is_same_thing(
        @at(mood.slot).told_by(receiver),
        (old self).at(mood.slot).told_by(receiver),
      )
  }

  claim every slot: Slot {
    if slot != mood.slot { @at(slot) == (old self).at(slot) }
  }

  claim @at(mood.slot).changes.last() is some(change)
    and change.by == receiver
    and change.mood == mood
    and change.when == when

  @holder = receiver
  edit detail = @details[Int(mood.slot)]
  to = invent(mood, wishes, detail.told_by(receiver), detail.truth)
  detail.recolor(receiver, mood, twin_mood, when, to)
}

pub fn Card.own_up(edit self, slot: Slot, sister: Sister, mood: Mood, when: When) {
  require not @at(slot).is_true_for(sister)
  claim @holder == old @holder and @at(slot).mistaken() is none
  claim every other: Slot {
    if other != slot { @at(other) == (old self).at(other) }
  }

  claim @at(slot).changes.last() is some(change)
    and change.by == sister
    and change.mood == mood
    and change.when == when

  @details[Int(slot)].own_up(sister, mood, when)
}

// The card is held and told as it was before it crossed the table. `moods` has Nell's and Birdie's.
pub fn Card.go_back(edit self, earlier: Card, moods: [Mood; 2], when: When) {
  claim @reads_as(earlier)
  claim every slot: Slot { @at(slot).records((old self).at(slot), moods, when) }

  for slot in Slot.all {
    @details[Int(slot)].go_back(earlier.at(slot), @holder, moods, when)
  }

  @holder = earlier.holder
}

// Each mood has three things that it can always fall back on, since at most two are ruled out.
table fallbacks(mood: Mood) -> [Str; 3] {
  :giddy   => ["the Ritz", "Monte Carlo", "the circus"]
  :wistful => ["autumn", "late October", "the first frost"]
  :fond    => ["a love letter", "a sugar mouse", "a kitten"]
  :prickly => ["the vicar", "Aunt Maud", "the rent man"]
}

fn has_different_fallbacks(mood: Mood) -> Bool {
  [first, second, third] = fallbacks(mood)
  is_fresh(first, second, third) and not words.is_same_thing(second, third)
}

// The prover can't work out the words of a tile, so the build does, for every mood.
const are_fallbacks_different: Bool = Mood.all.all(has_different_fallbacks)
claim are_fallbacks_different

fn invent(mood: Mood, wishes: [Text], current: Str, truth: Str) -> Text {
  claim never panics
  claim result != current and result != truth
  claim if has_different_fallbacks(mood) { is_fresh(result, current, truth) }

  if wishes.first_where(wish => is_fresh(wish, current, truth)) is some(wish) { return wish }
  if fallbacks(mood).first_where(tile => is_fresh(tile, current, truth)) is some(tile) {
    return tile
  }

  // Even if two fallbacks were the same thing, their letters would differ.
  fallbacks(mood).first_where(tile => tile != current and tile != truth) else never
}

fn is_fresh(tile: Str, current: Str, truth: Str) -> Bool {
  not words.is_same_thing(tile, current) and not words.is_same_thing(tile, truth)
}
