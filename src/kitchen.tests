test "each visit brings one more tale, until all eight are out" (seed: Int) {
  var kitchen = Kitchen.new(seed)
  for size in [4, 5, 6, 7, 8, 8, 8] {
    expect Set.of(kitchen.deck.map(memory => memory.title())).size == size == kitchen.deck.size
    expect kitchen.mood(:nell) != kitchen.mood(:birdie)
    kitchen.begin_visit()
  }
}
