// Everything that lasts from one visit to the next, and the rules for changing it.
import json { Json }
import random
import ./cards { Card, Row }
import ./diary { Visit }
import ./script { as_yours }
import ./sisters { Mood, Sister, Slot, Treat }
import ./tales { Tale }
import ./worst_days { WorstDay }

part kitchen_rules

const cards_at_first = 4
const visits_until_yours_returns = 3
pub const settled_before_worst_day = 3

// What a card is a memory of.
pub type Subject = tale(tale: Tale, owner: Sister) | worst_day(WorstDay) | yours(story: Text)

// A memory is settled once they've told you what happened, though its tiles may drift again.
pub data Memory { subject: Subject, card: Card, is_settled: Bool = false }

// Your memory, as you told it on that visit.
pub data Keepsake { story: Text, truth: Row, told_on: Int }

// That sister found the tale's memento on that visit.
pub data Find { tale: Tale, by: Sister, visit: Int }

pub type DoubtResult = agreed | offended | dug_in | owned_up

pub type Kitchen {
  pub readonly seed: Int,
  pub readonly deck: List<Memory>,
  pub readonly diary: List<Visit>,  // the last one is today's
  pub readonly keepsake: Keepsake? = none,
  moods: [Mood; 2],
  pub readonly shoebox: List<Find> = [],  // in the order found
  pub readonly has_had_ending: Bool = false,
} where diary.size > 0
  claim not @deck.is_empty()
  claim if @keepsake is some(keepsake) { 1 <= keepsake.told_on <= @diary.size }
  claim is_worst_day_on_time(@deck)
  // No memento is found twice, and each was found on some visit, by the owner of a settled tale.
  // allow(slow-guard): there are only eight tales
  claim every find in @shoebox { @shoebox.count(each => each.tale == find.tale) == 1 }
  // allow(slow-guard): there are only eight tales
  claim every find in @shoebox {
    1 <= find.visit <= @diary.size
      and @deck.any(memory => memory.is_settled and memory.subject == :tale(find.tale, find.by))
  }
  claim if @has_had_ending {
    Tale.all.all(tale => @shoebox.any(find => find.tale == tale))
  }
  claim every method { @continues(old self) }

pub Kitchen is Json

// The worst day is in the deck, once, as soon as three other cards are settled, and not before.
spec fn is_worst_day_on_time(deck: [Memory]) -> Bool {
  settled = deck.count(memory => memory.is_settled and memory.subject is not :worst_day(_))
  deck.count(memory => memory.subject is :worst_day(_)) == if settled >= 3 { 1 } else { 0 }
}

// No card has left the deck, no truth or history has been rewritten, and no visit is forgotten. No
// memento is lost, and the ending isn't undone.
pub spec fn Kitchen.continues(self, earlier: Kitchen) -> Bool {
  @deck.size >= earlier.deck.size
    and @diary.size >= earlier.diary.size
    and (earlier.keepsake is none or @keepsake == earlier.keepsake)
    and (@has_had_ending or not earlier.has_had_ending)
    and @shoebox.size >= earlier.shoebox.size
    and (every at, find in earlier.shoebox { @shoebox[at] == find })
    and (every at, memory in earlier.deck {
      @deck[at].subject == memory.subject
        and @deck[at].card.continues(memory.card)
        and (@deck[at].is_settled or not memory.is_settled)
    })
    and every at, visit in earlier.diary { @diary[at].continues(visit) }
}

// The first visit always finds Nell prickly and Birdie wistful.
pub fn Kitchen.new(seed: Int) -> Kitchen {
  deck = tales.running_order(seed)[..cards_at_first].map(tale => deal(tale, seed))
  Kitchen { seed, deck, diary: [Visit {}], moods: [:prickly, :wistful] }
}

// Visits are numbered from 1.
pub fn Kitchen.visit(self) -> Int { @diary.size }

// The sisters wake in two different moods, and bring out one more tale while there are any left.
pub fn Kitchen.begin_visit(edit self) {
  claim @visit() == old @visit() + 1
  claim @mood(:nell) != @mood(:birdie)
  claim @has_cards_of(old self, none) and @has_settled_of(old self, none)

  // Your memory comes back on the third visit after you told it, and on no other, as you told it.
  claim if @keepsake is some(keepsake) and @visit() == keepsake.told_on + 3 {
    @deck.last() is some(memory)
      and memory.subject == :yours(keepsake.story)
      and every slot: Slot { memory.card.at(slot).truth == keepsake.truth.at(slot) }
  } else {
    every at in (old @deck).size..@deck.size { @deck[at].subject is :tale(_, _) }
  }

  @diary.push(Visit {})
  var moods = copy Mood.all[..], rng = random.stream(@seed, -@visit())
  rng.shuffle(edit moods)
  @moods = [moods[0], moods[1]]
  if @new_tale() is some(tale) { @deck.push(deal(tale, @seed)) }
  if @keepsake is some(keepsake) and @is_homecoming() {
    @deck.push(adopt(keepsake, @moods, @visit()))
    @note("we told you that one of ours about {as_yours(keepsake.truth.place)}")
  }
}

// This is the visit on which your memory comes back.
pub fn Kitchen.is_homecoming(self) -> Bool {
  @keepsake is some(keepsake) and @visit() - visits_until_yours_returns == keepsake.told_on
}

// Each sister has had a turn with your card before you see it again.
fn adopt(keepsake: Keepsake, moods: [Mood; 2], visit: Int) -> Memory {
  var memory = Memory { subject: :yours(keepsake.story), card: Card.new(keepsake.truth, :nell) }
  _ = memory.retell(:nell, moods, visit, 0)
  _ = memory.retell(:birdie, moods, visit, 0)
  memory
}

// Returns none until your memory has come back.
pub fn Kitchen.yours_at(self) -> Size? { @deck.find_where(memory => memory.subject is :yours(_)) }

// Returns none until the tale has been brought out.
pub fn Kitchen.tale_at(self, tale: Tale) -> Size? {
  @deck.find_where(memory => memory.subject is :tale(each, _) and each == tale)
}

// Returns your memory if you've told it, and it hasn't come back yet.
pub fn Kitchen.waiting_keepsake(self) -> read Keepsake? {
  if @yours_at() is none { @keepsake } else { none }
}

// Returns the tale that was brought out for this visit, if it's not the first.
pub fn Kitchen.new_tale(self) -> Tale? {
  if @visit() == 1 { return none }
  tales.running_order(@seed).get(cards_at_first + @visit() - 2)
}

fn deal(tale: Tale, seed: Int) -> Memory {
  (card, owner) = tale.deal(seed)
  Memory { subject: :tale(tale, owner), card }
}

pub fn Kitchen.mood(self, sister: Sister) -> Mood { @moods[Int(sister)] }

pub fn Kitchen.treat(edit self, sister: Sister, treat: Treat) {
  claim treat.turns((old self).mood(sister), @mood(sister))
  claim @mood(sister.twin()) == (old self).mood(sister.twin()) and @deck == old @deck

  @moods[Int(sister)] = sisters.mood_after(treat, @mood(sister))
  edit today = @diary[@diary.size - 1]
  if treat is :tea { today.cups += 1 } else { today.treats.push_unique(treat) }
}

// Returns the positions of the cards that a sister could trade.
pub fn Kitchen.hand(self, sister: Sister) -> List<Size> {
  claim every at in result { @is_hers_to_trade(at, sister) }
  claim every at in 0..@deck.size {
    if @is_hers_to_trade(at, sister) { result.has(at) }
  }

  List
    .filled_by(@deck.size, at => Size(at))
    .filter(at => @deck[at].card.holder == sister and @deck[at].can_be_traded())
}

// The card goes to the other sister, who retells it, and may find its memento. Returns true if the
// giver had to catch a true tile.
pub fn Kitchen.hand_over(edit self, at: Size) -> Bool {
  require at < @deck.size and @deck[at].can_be_traded()
  spec receiver = (old @deck)[at].card.holder.twin()
  spec mood = (old self).mood(receiver)
  claim @deck[at].card.holder == receiver and @has_settled_of(old self, none)

  // Exactly one of her tiles changes, and it's the one for the mood that she's really in.
  claim every slot: Slot {
    (@deck[at].card.at(slot).told_by(receiver) != (old @deck)[at].card.at(slot).told_by(receiver))
      == (slot == mood.slot)
  }

  claim @deck[at].card.at(mood.slot).last_change_by(receiver) is some(change)
    and change.mood == mood
    and change.when == :visit(@visit())

  // The giver's telling changes only to catch a true tile, and that's recorded in her mood too.
  claim every slot: Slot {
    if @deck[at].card.at(slot).told_by(receiver.twin())
        != (old @deck)[at].card.at(slot).told_by(receiver.twin()) {
      @deck[at].card.at(slot).is_true_for(receiver.twin())
        and @deck[at].card.at(slot).last_change_by(receiver.twin()) is some(change)
        and change.mood == (old self).mood(receiver.twin())
    }
  }

  claim @has_crossed(old self, at) and @has_searched(old self, at)

  // No other card is touched, and no mood.
  claim @deck.size == old @deck.size and @has_moods_of(old self) and @visit() == old @visit()
  claim every other, memory in old @deck {
    if other != at { @deck[other] == memory }
  }

  giver = @deck[at].card.holder
  was_caught = @deck[at].retell(giver.twin(), @moods, @visit(), at)
  memory = @deck[at]
  slot = @mood(giver.twin()).slot
  @note(
    "{giver.twin().title} took {memory.title()}, feeling {@mood(giver.twin())}, and put "
      + "{memory.card.at(slot).told_by(giver.twin())} in it"
  )
  if @missing_memento(at) is some((tale, owner)) and owner != giver and @mood(owner) == tale.mood {
    @shoebox.push(Find { tale, by: owner, visit: @visit() })
    @note("{owner.title} found the {tale.memento}")
  }

  was_caught
}

// The card is held and told as it was before it crossed. They still remember the trade, and keep
// any memento that it turned up.
pub fn Kitchen.hand_back(edit self, at: Size, before: Card) {
  require at < @deck.size
  claim @deck[at].card.reads_as(before) and @has_cards_of(old self, at)
  claim @deck.size == old @deck.size and @has_settled_of(old self, none)
  claim @has_moods_of(old self) and @shoebox == old @shoebox

  // Each tile that goes back is recorded, in the mood that its teller is really in.
  claim every slot: Slot {
    @deck[at].card.at(slot).records((old @deck)[at].card.at(slot), old @moods, :visit(@visit()))
  }

  @deck[at].card.go_back(before, @moods, :visit(@visit()))
  @note("{before.holder.twin().title} slid {@deck[at].title()} back to {before.holder.title}")
}

pub fn Kitchen.has_found(self, tale: Tale) -> Bool { @shoebox.any(find => find.tale == tale) }

// If the card is a settled tale whose memento hasn't turned up, returns which, and whose it is.
pub fn Kitchen.missing_memento(self, at: Size) -> (Tale, Sister)? {
  :tale(tale, owner) = @deck[at].subject else return none
  if @deck[at].is_settled and not @has_found(tale) { (tale, owner) } else { none }
}

// A sister gives up a false tile unless she's prickly. She turns prickly if you doubt her when she
// alone is right.
pub fn Kitchen.doubt(edit self, at: Size, slot: Slot, sister: Sister) -> DoubtResult {
  require at < @deck.size
  claim (result is :owned_up)
    == (not (old @deck)[at].card.at(slot).is_true_for(sister)
      and (old self).mood(sister) != :prickly)
  claim (result is :offended) == not (old @deck)[at].card.at(slot).is_true_for(sister.twin())
  claim (result is :agreed) == ((old @deck)[at].card.at(slot).mistaken() is none)
  claim if result is not :owned_up { @deck == old @deck }
  claim @is_doubted(old self, at, slot, sister)
  claim @has_settled_of(old self, none)

  mistaken = @deck[at].card.at(slot).mistaken() else return :agreed
  if mistaken != sister {
    @moods[Int(sister)] = :prickly
    return :offended
  }

  if @mood(sister) is :prickly { return :dug_in }
  @own_up(at, slot, sister)
  :owned_up
}

// A fond sister gives up a false tile unasked. Returns which, and who.
pub fn Kitchen.coax(edit self, at: Size) -> (Slot, Sister)? {
  require at < @deck.size
  claim (result is not none) == (old self).can_be_coaxed(at)
  claim if result is some((slot, sister)) {
    (old self).mood(sister) == :fond and @has_owned_up(old self, at, slot, sister)
  } else {
    self == old self
  }

  claim @has_settled_of(old self, none)

  for slot in Slot.all {
    if @deck[at].card.at(slot).mistaken() is some(sister) and @mood(sister) is :fond {
      @own_up(at, slot, sister)
      return (slot, sister)
    }
  }

  none
}

fn Kitchen.own_up(edit self, at: Size, slot: Slot, sister: Sister) {
  require at < @deck.size and not @deck[at].card.at(slot).is_true_for(sister)
  claim @deck[at].card.at(slot).mistaken() is none
  claim @deck[at].card.at(slot).last_change_by(sister) is some(change)
    and change.mood == (old self).mood(sister)
    and change.when == :visit(@visit())
  claim @has_owned_up(old self, at, slot, sister) and @has_turned(old self, sister, :wistful)

  @put_right(at, slot, sister)
  @moods[Int(sister)] = :wistful
}

// The card's memento is shown to the sisters who are named, or else to both. Each gives up all her
// false tiles, whatever her mood.
pub fn Kitchen.show_memento(edit self, at: Size, named: [Sister]) {
  require at < @deck.size and @deck[at].subject is :tale(tale, _) and @has_found(tale)
  claim @is_shown(old self, at, named)

  for done, slot in Slot.all {
    invariant every each: Slot {
      if Int(each) < done {
        @is_tile_shown(old self, at, each, named)
      } else {
        @deck[at].card.at(each) == (old @deck)[at].card.at(each)
      }
    }

    if @deck[at].card.at(slot).mistaken() is some(sister)
        and (named.is_empty() or named.has(sister)) {
      @put_right(at, slot, sister)
    }
  }
}

fn Kitchen.put_right(edit self, at: Size, slot: Slot, sister: Sister) {
  require at < @deck.size and not @deck[at].card.at(slot).is_true_for(sister)
  claim @is_tile_shown(old self, at, slot, [sister])

  was: Text = @deck[at].card.at(slot).told_by(sister)
  @deck[at].card.own_up(slot, sister, @mood(sister), :visit(@visit()))
  @note("{sister.title} owned up about {was} in {@deck[at].title()}")
}

pub fn Kitchen.settled_count(self) -> Int { @deck.count(memory => memory.is_settled) }

pub fn Kitchen.worst_day(self) -> WorstDay { worst_days.choose(@seed) }

// Returns none while it's still under the sugar bowl.
pub fn Kitchen.worst_day_at(self) -> Size? {
  @deck.find_where(memory => memory.subject is :worst_day(_))
}

// The worst day takes more than matching tiles: its carrier has to be feeling fond.
pub fn Kitchen.is_held_back(self, at: Size) -> Bool {
  @deck[at].subject is :worst_day(day) and not @deck[at].is_settled and @mood(day.carrier) != :fond
}

pub fn Kitchen.settle(edit self, at: Size) {
  require at < @deck.size and @deck[at].card.disputes().is_empty() and not @is_held_back(at)
  claim @deck[at].is_settled and @has_settled_of(old self, at)
  claim @has_cards_of(old self, none)
  claim if @has_just_shared(old self, at) {
    every sister: Sister { @mood(sister) == :fond }
  } else {
    @has_moods_of(old self)
  }

  if @deck[at].is_settled { return }
  if @deck[at].subject is :worst_day(day) {
    @deck[at].is_settled = true
    @moods = [:fond, :fond]
    return @note("{day.carrier.title} gave {day.carrier.twin().title} back her worst day")
  }

  @note("you got to the bottom of {@deck[at].title()}")
  day = @worst_day()
  lifts_bowl = @settled_count() + 1 == settled_before_worst_day

  // The worst day can't be among so few settled cards, since it isn't out yet.
  prove lifts_bowl
    == (@deck.count(memory => memory.is_settled and memory.subject is not :worst_day(_)) == 2)
  @deck[at].is_settled = true
  if lifts_bowl {
    @deck.push(Memory { subject: :worst_day(day), card: day.deal() })
    @note("we lifted the sugar bowl")
  }
}

pub fn Kitchen.confide(edit self, story: Str, truth: Row) {
  require @keepsake is none
  claim @keepsake == Keepsake { story, truth, told_on: @visit() }

  @keepsake = Keepsake { story, truth, told_on: @visit() }
  @note("you told us about {as_yours(truth.place)}, and {as_yours(truth.object)}")
}

pub fn Kitchen.has_more_to_come(self) -> Bool {
  cards_at_first + @visit() - 1 < Tale.all.size or @waiting_keepsake() is not none
}

// Every memento is found, the worst day and your card are settled, and no tile is false.
pub fn Kitchen.is_complete(self) -> Bool {
  claim result == @deserves_ending()

  Tale.all.all(tale => @has_found(tale))
    and @deck.any(memory => memory.is_settled and memory.subject is :worst_day(_))
    and @deck.any(memory => memory.is_settled and memory.subject is :yours(_))
    and @deck.all(memory => memory.card.is_true())
}

pub fn Kitchen.close_shoebox(edit self) {
  proved require @deserves_ending() and not @has_had_ending
  claim @has_had_ending and @deserves_ending()

  @has_had_ending = true
  @note("we closed the shoebox")
}

fn Kitchen.note(edit self, happening: Str) { @diary[@diary.size - 1].happenings.push(happening) }

// `variety` keeps different cards from drifting the same way.
fn Memory.retell(edit self, teller: Sister, moods: [Mood; 2], visit: Int, variety: Size) -> Bool {
  mood = moods[Int(teller)]
  turn = variety + @card.at(mood.slot).standing_changes().size
  wishes = match @subject {
    :tale(tale, _) => tale.wishes(mood, turn)
    :yours(_) => tales.common_wishes(mood, turn)
    :worst_day(_) => panic("the worst day is never traded")
  }

  @card.retell(teller, mood, moods[Int(teller.twin())], :visit(visit), wishes)
}

pub fn Memory.can_be_traded(self) -> Bool { @subject is not :worst_day(_) }

// The worst day is never traded, so each of its tiles is either true or as it was dealt, unless the
// save was edited.
pub fn Memory.is_falsified(self) -> Bool {
  :worst_day(day) = @subject else return false
  dealt = day.deal()
  @card.truth() != dealt.truth()
    or Slot.all.any(
      slot => @card.at(slot).mistaken() is some(sister)
        and @card.at(slot).told_by(sister) != dealt.at(slot).told_by(sister)
    )
}

pub fn Memory.title(self) -> Text {
  match @subject {
    :tale(tale, _) => tale.text().title
    :worst_day(_) => "the worst day"
    :yours(_) => "your memory"
  }
}

// Returns the words that name the card as a whole.
pub fn Memory.names(self) -> Text {
  match @subject {
    :tale(tale, _) => "{tale.text().title} {tale.text().keywords}"
    :worst_day(_) => "worst day sugar bowl secret face down carry carried carrying seventy years"
    :yours(_) => "mine my yours"
  }
}

// Returns a name that's short enough for the margin.
pub fn Memory.label(self) -> Text {
  match @subject {
    :tale(tale, _) => tale.name
    :worst_day(_) => "1957"
    :yours(_) => "yours"
  }
}
