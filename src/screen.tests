import ./cards { Card, Row }
import ./details

fn picnic(place: Str = "the dunes") -> Card {
  Card.new(Row { place, season: "high summer", object: "a pork pie", companion: "Father" }, :nell)
}

test "a memory prints as a row of four tiles" {
  var scene = Script {}
  scene.show("Nell", picnic(), :nell, [(:season, "^ wistful")])
  scene.say(:birdie, "That happened to me.")
  expect render(scene, :plain) == """
    Nell    [   the dunes   ] [  high summer  ] [  a pork pie   ] [    Father     ]
                                  ^ wistful

    Birdie: That happened to me.

    """
}

test "long words make a taller tile" {
  var scene = Script {}
  scene.show("You", picnic("outside Llanfairpwllgwyngyll"), :nell)
  expect render(scene, :plain) == """
    You     [    outside    ] [  high summer  ] [  a pork pie   ] [    Father     ]
            [Llanfairpwllgwy] [               ] [               ] [               ]
            [     ngyll     ] [               ] [               ] [               ]

    """
}

test "a tile takes on the mood's color, unless the change is an old one" {
  (when, is_tinted) = each((details.When.visit(1), true), (details.When.year(1961), false))
  var card = picnic(), scene = Script {}
  _ = card.retell(:birdie, :wistful, :fond, when, [])
  scene.show("Birdie", card, :birdie)
  page = render(scene, :ansi256)
  expect page.contains("48;5;194")
  expect page.contains("48;5;216") == is_tinted and page.contains("48;5;230") != is_tinted
}

test "no text runs off the page or controls the terminal" (text: Text) {
  var scene = Script {}
  scene.show("You", picnic(text.repeat(9)), :nell)
  scene.say(:nell, text.repeat(40))
  for line in render(scene, :plain).lines() {
    expect unicode.display_width(line) <= page_width
    expect not line.chars.any(c => c.is_unsafe_to_print())
  }
}

test "a control character takes no room" { expect wrap("a\u{13}\u{1b}b", 15) == ["a b"] }
