import ./cards { Card, Row }
import ./tales { Tale }

fn memory(tale: Tale, object: Str) -> Memory {
  truth = Row { place: "the dunes", season: "high summer", object, companion: "Father" }
  Memory { subject: :tale(tale, :nell), card: Card.new(truth, :nell) }
}

fn deck() -> List<Memory> {
  [memory(:picnic, "a bicycle pump"), memory(:bicycle, "a tandem")]
}

fn card_for(line: Str, focus: Size?, seeking: Seeking) -> Size? {
  find_card(deck(), focus, words.roots(line), seeking)?.memory
}

test "a card is found by its title or its tiles" {
  expect card_for("bike", 0, :card) == 1
  expect card_for("bike", 0, :tile) == 0
  expect card_for("tandem", 0, :card) == 1
  expect card_for("spaceship", 0, :card) is none
}

test "a tile that two cards share means the one being talked about" {
  expect card_for("dunes", none, :tile) == 0
  expect card_for("dunes", 1, :tile) == 1
  expect card_for("dunes picnic", 1, :tile) == 0
}

test "words that aren't on the card are left over" {
  expect find_card(deck(), none, ["purple", "tandem"], :tile)?.unmatched == ["purple"]
}

test "a tile is found by what it says or used to say, and so is its teller" {
  var picnic = memory(:picnic, "a pork pie")
  _ = picnic.card.retell(:birdie, :wistful, :fond, :visit(1), [])
  expect find_slot(picnic, ["autumn", "picnic"]) == :season
  expect find_slot(picnic, ["picnic"]) is none
  expect find_teller(picnic, :season, ["autumn"]) == :birdie
  expect find_teller(picnic, :season, ["summer"]) == :nell

  picnic.card.own_up(:season, :birdie, :fond, :visit(1))
  expect find_slot(picnic, ["autumn"]) == :season
  expect find_teller(picnic, :season, ["autumn"]) is none
}
