// Plays at random, and checks the rules in NOTES.md after every line.
import json
import ./kitchen { Find, Kitchen }
import ./play { card_name, first_visit, flat, follow_hints, say, settle_all }
import ./sisters { Sister, Slot }
import ./sitting { Sitting }
import ./tales { Tale }

pub type Move =
  | turn_to(card: u8)
  | swap
  | pass
  | undo
  | tea(Sister)
  | biscuit(Sister)
  | song(Sister)
  | doubt(Sister, Slot)
  | compare
  | coax
  | show(Tale, Sister?)
  | come_back
  | take_hint
  | confide(Answer, Answer, Answer, Answer)
  | mutter(Text)

// For tests that try many lines after the play, or at each step of it, which would be slow after a
// longer one. Thirty moves leave room for two of each kind.
pub type Moves = List<Move> where it.size <= 30

// Answers that could be mistaken for a command, a title, another tile or a blank in the prose.
table Answer | text: Str {
  ordinary   | "my aunt's garden"
  command    | "pour tea"
  title      | "the picnic"
  secret     | "the worst day"
  autumn     | "autumn"
  vicar      | "the vicar"
  sister     | "Nell"
  blank      | "<object>"
  mementos   | "a shoebox with a bell, a sock and a rosette"
  foreign    | "祖母の家"
}

pub fn lines_for(move: Move, sitting: Sitting) -> List<Text> {
  deck = sitting.kitchen.deck
  match move {
    :turn_to(card) => ["ask about {card_name(deck[Int(card) % deck.size])}"]
    :swap => ["suggest a swap"]
    :pass => ["pass it across"]
    :undo => ["take that back"]
    :tea(sister) => ["pour {sister} some tea"]
    :biscuit(sister) => ["give {sister} a biscuit"]
    :song(sister) => ["sing to {sister}"]
    :doubt(sister, slot) => ["doubt {sister}'s {slot}"]
    :compare => ["compare"]
    :coax => ["coax them"]
    :show(tale, sister) => ["show {sister?.name else "them"} the {tale.memento}"]
    :come_back => ["come back tomorrow"]
    :take_hint => [sitting.suggestion()]
    :confide(a, b, c, d) => ["I remember getting lost", a.text, b.text, c.text, d.text]
    :mutter(text) => [text]
  }
}

pub fn play_out(seed: Int, moves: [Move]) -> Sitting {
  var sitting = first_visit(seed)
  play_on(edit sitting, moves)
  sitting
}

// Returns a sitting after random play, at which they aren't writing anything down.
pub fn after_play(seed: Int, moves: [Move]) -> Sitting {
  var sitting = play_out(seed, moves)
  if sitting.is_listening() { _ = sitting.hear("never mind") }
  sitting
}

fn play_on(edit sitting: Sitting, moves: [Move]) {
  for move in moves {
    for line in lines_for(move, sitting) {
      before = copy sitting
      answer = flat(sitting.hear(line))
      if answer.contains("didn't quite catch") { expect sitting == before }
      check_changes(before.kitchen, sitting.kitchen)
      check_shoebox(
        before.kitchen,
        sitting.kitchen,
        answer.contains("We shall say no more about it."),
      )
    }
  }
}

// The shoebox has gained just what the line earned, and the ending has come just when it should.
fn check_shoebox(before: Kitchen, after: Kitchen, is_taken_back: Bool) {
  var earned = List<Find>()
  for at, memory in before.deck {
    :tale(tale, owner) = memory.subject else continue
    has_come_home =
      not is_taken_back and memory.card.holder != owner and after.deck[at].card.holder == owner
    is_new = before.shoebox.all(find => find.tale != tale)
    if memory.is_settled and has_come_home and before.mood(owner) == tale.mood and is_new {
      earned.push(Find { tale, by: owner, visit: before.visit() })
    }
  }

  expect after.shoebox == before.shoebox + earned
    or after.shoebox == before.shoebox + earned.reversed()
  done = after.deck.count(memory => memory.is_settled and memory.card.disputes().is_empty())
  expect after.has_had_ending == (before.has_had_ending or (done == 10 and after.shoebox.size == 8))
}

// Each tile that looks different has been owned to, by that sister, in the mood that she was in.
fn check_changes(before: Kitchen, after: Kitchen) {
  for at, memory in before.deck {
    card = after.deck[at].card
    for slot in Slot.all {
      expect Sister.all.any(sister => card.told_by(sister).at(slot) == memory.card.truth().at(slot))
      for sister in Sister.all {
        if card.told_by(sister).at(slot) == memory.card.told_by(sister).at(slot) { continue }
        fresh = card.at(slot).changes[memory.card.at(slot).changes.size..]
        expect fresh.any(
          change => change.by == sister
            and change.mood == before.mood(sister)
            and change.to == card.told_by(sister).at(slot)
        )
      }
    }
  }
}

test "whatever you've done, the hints lead to the bottom of every card" (
  seed: Int,
  moves: List<Move>,
) {
  set_time_limit(120s)
  var sitting = play_out(seed, moves)
  _ = say(
    edit sitting,
    "never mind; I remember the sea; Whitby; June; a spade; Gran; come back; come back; come back; come back",
  )
  settle_all(edit sitting)
  expect sitting.kitchen.deck.size == 10  // eight tales, the worst day and yours
  if not sitting.kitchen.has_had_ending { _ = follow_hints(edit sitting, "they close the shoebox") }
}

test "whatever you've done, it can be saved and read back" (seed: Int, moves: List<Move>) {
  set_time_limit(120s)
  kitchen = play_out(seed, moves).kitchen
  expect json.decode_saved<Kitchen>(json.encode(kitchen)) == kitchen
}

// Random moves alone seldom get as far as a memento, so the hints take them part of the way.
test "wherever you stray from the hints, they lead on to the ending, which comes once" (
  seed: Int,
  head_start: u8,
  object: Answer,
  moves: Moves,
) {
  set_time_limit(120s)
  var sitting = play_out(seed, [:confide(:title, :autumn, object, :sister)])
  play_on(edit sitting, List.filled(Int(head_start) / 2, Move.take_hint) + moves)
  for _ in 0..300 {
    if not sitting.kitchen.has_had_ending { play_on(edit sitting, [:take_hint]) }
  }

  expect sitting.kitchen.has_had_ending
  play_on(edit sitting, moves)
  happenings = sitting.kitchen.diary.flat_map(visit => copy visit.happenings)
  expect happenings.count(happening => happening == "we closed the shoebox") == 1
  expect json.decode_saved<Kitchen>(json.encode(sitting.kitchen)) == sitting.kitchen
}
