// One detail of a memory: what was true, and what each sister has made of it since.
import json { Json }
import ./sisters { Mood, Sister }

// Changes from before you knew them are dated by the year.
pub type When = year(Int) | visit(Int)

pub type Cause =
  | retold    // she was handed the card
  | caught    // her sister was letting go of the last true tile, so she took it up
  | owned_up  // you doubted her, coaxed her or showed her a memento
  | undone    // you took the trade back, so this cancels a change above it

pub data Change { by: Sister, mood: Mood, when: When, cause: Cause, to: Text }

// A sister's tile isn't stored. It's read from the history, so it can't change without a record of
// who changed it, and in what mood.
pub type Detail { pub readonly truth: Text, pub readonly changes: List<Change> = [] }
  // The true detail survives with at least one sister. It's stated on the fields, and not by the
  // methods below, so that a saved file is tested against it too.
  claim keeps(:nell, @truth, @changes) or keeps(:birdie, @truth, @changes),
    "a true detail has been lost"
  claim every method { @continues(old self) }

pub Detail is Json

spec fn keeps(sister: Sister, truth: Str, changes: [Change]) -> Bool {
  if changes.last_where(change => change.by == sister) is some(last) {
    last.to == truth
  } else {
    true
  }
}

// The truth is as it was, and the history has only grown.
pub spec fn Detail.continues(self, earlier: Detail) -> Bool {
  @truth == earlier.truth
    and @changes.size >= earlier.changes.size
    and every at, change in earlier.changes { @changes[at] == change }
}

// Each sister whose tile differs from the earlier one is on record as changing it then, in her
// mood.
pub spec fn Detail.records(self, earlier: Detail, moods: [Mood; 2], when: When) -> Bool {
  every sister: Sister {
    if @told_by(sister) != earlier.told_by(sister) {
      @last_change_by(sister) is some(change)
        and change.mood == moods[Int(sister)]
        and change.when == when
    }
  }
}

pub fn Detail.new(truth: Str) -> Detail {
  claim result.truth == truth and result.changes.is_empty()

  Detail { truth }
}

pub fn Detail.last_change_by(self, sister: Sister) -> read Change? {
  @changes.last_where(change => change.by == sister)
}

// Returns the history as it would be if the trades that you took back had never been made.
pub fn Detail.standing_changes(self) -> List<Change> {
  var standing = List<Change>()
  for change in @changes {
    if change.cause is :undone { _ = standing.pop() } else { standing.push(change) }
  }

  standing
}

pub fn Detail.told_by(self, sister: Sister) -> Str {
  if @last_change_by(sister) is some(change) { change.to } else { @truth }
}

pub fn Detail.is_true_for(self, sister: Sister) -> Bool {
  claim result == keeps(sister, @truth, @changes)

  @told_by(sister) == @truth
}

// Returns the sister who has it wrong. They can't both.
pub fn Detail.mistaken(self) -> Sister? {
  claim every sister: Sister { (result == sister) == (@told_by(sister) != @truth) }

  if not @is_true_for(:nell) { :nell } else if not @is_true_for(:birdie) { :birdie } else { none }
}

// Changes the teller's tile. If hers was the only true one, her twin takes up the truth first, and
// this returns true.
pub fn Detail.recolor(
  edit self,
  teller: Sister,
  mood: Mood,
  twin_mood: Mood,
  when: When,
  to: Str,
) -> Bool {
  claim @told_by(teller) == to and @is_true_for(teller.twin())
  claim result == not (old self).is_true_for(teller.twin())
  claim @changes.size == old @changes.size + if result { 2 } else { 1 }
  claim @changes.last() == Change { by: teller, mood, when, cause: :retold, to }
  claim if result {
    @changes[old @changes.size]
      == Change { by: teller.twin(), mood: twin_mood, when, cause: :caught, to: @truth }
  }

  is_caught = not @is_true_for(teller.twin())
  if is_caught {
    @changes.push(Change { by: teller.twin(), mood: twin_mood, when, cause: :caught, to: @truth })
  }

  @changes.push(Change { by: teller, mood, when, cause: :retold, to })
  is_caught
}

// The mistaken sister takes the true tile back from her twin.
pub fn Detail.own_up(edit self, sister: Sister, mood: Mood, when: When) {
  require not @is_true_for(sister)
  claim @is_true_for(:nell) and @is_true_for(:birdie)
  claim @changes == old @changes + [Change { by: sister, mood, when, cause: :owned_up, to: @truth }]

  @changes.push(Change { by: sister, mood, when, cause: :owned_up, to: @told_by(sister.twin()) })
}

// The sisters go back to what they said before a trade. Nothing is erased: each change that it made
// is undone by a new one, the latest first, so that the true tile is never let go.
pub fn Detail.go_back(edit self, earlier: Detail, receiver: Sister, moods: [Mood; 2], when: When) {
  require @truth == earlier.truth
  claim every sister: Sister { @told_by(sister) == earlier.told_by(sister) }
  claim @records(old self, moods, when)

  tellers = [receiver, receiver.twin()].filter(by => @told_by(by) != earlier.told_by(by))
  for by in tellers {
    to = earlier.told_by(by)
    @changes.push(Change { by, mood: moods[Int(by)], when, cause: :undone, to })
  }
}
