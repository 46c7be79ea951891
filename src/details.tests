test "a recolored tile is wrong for the teller alone" {
  var detail = Detail.new("high summer")
  expect not detail.recolor(:birdie, :wistful, :fond, :visit(1), "autumn")
  expect detail.told_by(:birdie) == "autumn" and detail.told_by(:nell) == "high summer"
  expect detail.mistaken() == :birdie
}

test "the last true tile is caught by the other sister" {
  var detail = Detail.new("high summer")
  _ = detail.recolor(:birdie, :wistful, :fond, :year(1961), "autumn")
  expect detail.recolor(:nell, :wistful, :giddy, :visit(2), "late October")
  expect detail.told_by(:birdie) == "high summer" and detail.told_by(:nell) == "late October"
  expect detail.changes[1]
    == Change { by: :birdie, mood: :giddy, when: :visit(2), cause: :caught, to: "high summer" }
}

test "owning up puts the tile back, and is remembered" {
  var detail = Detail.new("high summer")
  _ = detail.recolor(:nell, :wistful, :fond, :year(1961), "autumn")
  detail.own_up(:nell, :fond, :visit(1))
  expect detail.mistaken() is none
  expect detail.changes.map(change => change.to) == ["autumn", "high summer"]
}
