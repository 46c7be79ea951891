const picnic = Row {
  place: "the dunes",
  season: "high summer",
  object: "a pork pie",
  companion: "Father",
}

test "a wistful sister moves the picnic to autumn" {
  var card = Card.new(picnic, :nell)
  expect not card.retell(:birdie, :wistful, :prickly, :visit(1), [])
  expect card.holder == :birdie and card.disputes() == [:season]
  expect card.told_by(:birdie) == Row { ..picnic, season: "autumn" }
  expect card.told_by(:nell) == picnic
}

test "a memory that's already in autumn still moves" {
  var card = Card.new(Row { ..picnic, season: "autumn" }, :nell)
  _ = card.retell(:birdie, :wistful, :fond, :visit(1), ["autumn"])
  expect card.told_by(:birdie).season == "late October"
  _ = card.retell(:birdie, :wistful, :fond, :visit(1), ["autumn"])
  expect card.told_by(:birdie).season == "the first frost"
}

test "the truth can be put together from the two tellings" (passes: List<(Sister, Mood, Mood)>) {
  var card = Card.new(picnic, :nell)
  for (receiver, mood, twin_mood) in passes {
    _ = card.retell(receiver, mood, twin_mood, :visit(1), [])
    for slot in Slot.all {
      expect Sister.all.any(sister => card.told_by(sister).at(slot) == picnic.at(slot))
    }
  }

  for slot in card.disputes() {
    card.own_up(
      slot,
      card.at(slot).mistaken() else panic("a dispute has a loser"),
      :fond,
      :visit(2),
    )
  }

  expect card.told_by(:nell) == picnic and card.told_by(:birdie) == picnic
}

test "whichever two of a mood's fallbacks are ruled out, there's a third" {
  mood = each(Mood.all)
  (current, truth) = (fallbacks(mood)[each(0..3)], fallbacks(mood)[each(0..3)])
  tile = invent(mood, [], current.upper_ascii(), "my {truth}")
  expect tile != current and tile != truth
}

test "a card that goes back reads as it did, and its history only grows" (
  passes: List<(Mood, Mood)>,
) {
  var card = Card.new(picnic, :nell)
  for (nells, birdies) in passes {
    (before, moods, receiver) = (copy card, [nells, birdies], card.holder.twin())
    _ = card.retell(receiver, moods[Int(receiver)], moods[Int(before.holder)], :visit(1), [])
    var back = copy card
    back.go_back(before, moods, :visit(1))
    expect back.holder == before.holder
    for sister in Sister.all { expect back.told_by(sister) == before.told_by(sister) }
    for slot in Slot.all {
      changes = card.at(slot).changes
      made = changes[before.at(slot).changes.size..]
      expect back.at(slot).changes
        == changes + made.reversed().map(change => details.Change {
          ..change,
          cause: :undone,
          to: before.at(slot).told_by(change.by),
        })
    }
  }
}
