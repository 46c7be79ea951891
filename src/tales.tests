import ./sisters { Slot }

test "every tale comes to the table once" (seed: Int) {
  order = running_order(seed)
  expect order[..3] == [:bicycle, :picnic, :sledge]
  expect Tale.all.all(tale => order.count(each => each == tale) == 1)
}

test "a tale arrives with one mistake for each sister" (seed: Int, tale: Tale) {
  (card, _) = tale.deal(seed)
  for sister in Sister.all {
    expect Slot.all.count(slot => card.at(slot).mistaken() == sister) == 1
  }
}

test "the snow is always Birdie's invention" (seed: Int) {
  (card, _) = Tale.sledge.deal(seed)
  expect card.told_by(:birdie).season == "winter snow"
  expect card.at(:season).mistaken() == :birdie
}

test "a seed repeats its childhood, and other seeds give others" {
  expect Tale.whale.deal(7) == Tale.whale.deal(7)
  expect Set.of(List.filled_by(40, seed => "{Tale.whale.deal(seed).0.truth()}")).size > 8
}

test "each piece of prose uses all four tiles, and leaves no blank" {
  tale = each(Tale.all)
  tiles = row("1111", "2222", "3333", "4444")
  prose =
    each(tale.telling(:nell, tiles), tale.telling(:birdie, tiles), tale.what_happened(tiles, :nell))
  expect Slot.all.all(slot => prose.contains(tiles.at(slot)))
  expect not prose.contains("<")
}
