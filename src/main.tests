// These tests run the real main on a simulated machine.
import json
import server/scenarios {
  CommandResult, becomes_true, read_file, run_command, set_disk_fault, start_command, write_file,
}
import ./cards { Row }
import ./diary { Visit }
import ./kitchen { Keepsake, Memory }
import ./play
import ./sisters { Mood, Sister, Slot }

fn with_machine(scene: fn()) {
  scenarios.run(main, autostart: false, settings: ["HOME=home"], scene)
}

test "a visit runs from the welcome to the goodbye" with scenarios {
  with_machine(() => {
    result = run_command("--seed 1", input: "ask about the bicycle\n\ngoodbye\nlook\n")
    expect result.exit_code == 0 and result.stderr == ""
    expect result.stdout.starts_with("~ That Happened to Me ~\n")
    expect result.stdout.contains("> ask about the bicycle\n")
      and not result.stdout.contains("> look")
  })
}

const readme: [u8] = embed "../README.md"

test "the example in README.md runs as shown" with scenarios {
  indented =
    readme.utf8_lossy().lines().filter_map(line => line.strip_prefix("    ").map(s => "{s}"))
  args = indented[1].strip_prefix("tmp/main ") else panic("the second command starts a visit")
  example = indented[2..]
  typed = example.filter_map(line => line.strip_prefix("> ").map(s => "{s}\n"))
  with_machine(() => {
    printed = run_command(args, input: typed.join("")).stdout.replace("\n\n", "\n")
    expect typed.size == 2 and printed.contains("{example.join("\n")}\nYou get up")
  })
}

test "a visit also ends with the input" with scenarios {
  with_machine(() => {
    expect run_command("").stdout.contains("You get up and find your coat.")
  })
}

const saved_file = "home/.local/share/that-happened-to-me/kitchen.json"

fn refusal(message: Str) -> CommandResult {
  CommandResult { exit_code: 1, stderr: "that-happened-to-me: {message}\n" }
}

test "the next run is the next visit, and another folder has other sisters" with scenarios {
  with_machine(() => {
    _ = run_command("--seed 1", input: "pour tea\n")
    expect run_command("").stdout.contains("Last time, you poured 2 cups of tea.")
    expect run_command("--kitchen other").stdout.contains("You'll be the visitor.")
    expect run_command("--seed 2")
      == refusal("these sisters have seed 1. For others, name a new --kitchen")
    expect run_command("--seed 1").stdout.contains("visit 3")
  })
}

test "a trade can't be taken back in the next run" with scenarios {
  with_machine(() => {
    _ = run_command("--seed 7", input: "give the picnic to Birdie\n")
    expect run_command("", input: "undo\n").stdout.contains("There's no trade to take back, dear.")
  })
}

test "a goodbye that mentions tomorrow ends the run, and spends no visit" with scenarios {
  with_machine(() => {
    farewell = each(
      "goodbye, see you tomorrow",
      "See you tomorrow",
      "bye, I will come back tomorrow",
      "good night, see you tomorrow",
    )
    first = run_command("--seed 7", input: "give the picnic to Birdie\n{farewell}\npour tea\n")
    expect first.exit_code == 0 and not first.stdout.contains("> pour tea")
    expect first.stdout.ends_with("We'll talk about you the minute you're gone.\n\n")

    second = run_command("--seed 7", input: "come back tomorrow\n{farewell}\n").stdout
    expect second.starts_with("~ That Happened to Me: visit 2 ~\n")
    expect second.contains("Last time, Birdie took the picnic") and second.contains("visit 3 ~")
    expect second.ends_with("She's ever so dull when you've gone.\n\n")
  })
}

test "a second visitor is turned away while the first is at the table" with scenarios {
  with_machine(() => {
    first = start_command("")
    expect becomes_true(1s, () => first.stdout().contains("You'll be the visitor."))
    expect run_command("", input: "pour tea\n") == refusal("someone is already at this table")
    first.type_text("pour Nell some tea\nbye\n")
    expect first.wait_for_exit(1s) == 0
    expect run_command("").stdout.contains("Last time, you poured 1 cup of tea.")
  })
}

test "what you saw is remembered after the power fails" with scenarios {
  with_machine(() => {
    visitor = start_command("")
    visitor.type_text("pour tea\n")
    expect becomes_true(1s, () => visitor.stdout().contains("You pour"))
    scenarios.power_loss()
    expect run_command("").stdout.contains("Last time, you poured 2 cups of tea.")
  })
}

test "every kind of change survives a power cut, down to a mood" with scenarios {
  set_time_limit(120s)
  lines = each(
    "hum to Nell",
    "the picnic; doubt Birdie's companion",
    "give the picnic to Birdie",
    "give the picnic to Birdie; undo",
    "doubt the snow",
    "pour tea; doubt the ham; doubt Doris Pike; compare; coax",
    "compare the picnic; thank you; coax; coax; pass it; thank you; pass it; show Nell the sock",
    "I remember the sea; Whitby; June; a spade; Gran",
    "come back tomorrow",
  )
  var expected = play.first_visit(1)
  _ = play.say(edit expected, lines)
  expect expected.kitchen != Kitchen.new(1)
  with_machine(() => {
    visitor = start_command("--seed 1")
    visitor.type_text("{lines.replace("; ", "\n")}\nhelp\n")
    expect becomes_true(1s, () => visitor.stdout().contains("> help"))
    scenarios.power_loss()
    saved = read_file(saved_file) else panic("a visit is saved")
    expect json.decode_saved<Kitchen>(saved) == expected.kitchen
  })
}

test "whatever fails, an arrival is saved whole or not at all" with scenarios {
  with_machine(() => {
    _ = run_command("--seed 1", input: "pour tea\n")
    scenarios.check_all_or_nothing("")
  })
}

test "what can't be saved isn't shown" with scenarios {
  with_machine(() => {
    visitor = start_command("")
    expect becomes_true(1s, () => visitor.stdout().contains("You'll be the visitor."))
    set_disk_fault(:full)
    visitor.type_text("pour tea\n")
    expect visitor.wait_for_exit(1s) == 1 and not visitor.stdout().contains("You pour")
    set_disk_fault(:ok)
  })
}

test "a file whose diary lists no treats still opens" with scenarios {
  with_machine(() => {
    _ = run_command("--seed 1", input: "pour tea\n")
    saved = read_file(saved_file) else panic("a visit is saved")
    older = saved.replace(`,"treats":[]`, "")
    expect older.contains(`"diary":[{"cups":2,"happenings":[]}]`)
    write_file(saved_file, older)
    expect run_command("", input: "sing\n").stdout.contains("Last time, you poured 2 cups of tea.")
    expect run_command("").stdout.contains("Last time, you gave us a song.")
  })
}

test "a damaged file is refused, and left alone" with scenarios {
  with_machine(() => {
    _ = run_command("--seed 1")
    good = read_file(saved_file) else panic("a visit is saved")

    // The last leaves a true detail with neither sister.
    damaged = each("", good[..200], good.replace(`"changes":[]`, both_mistaken))
    write_file(saved_file, damaged)
    result = run_command("")
    expect result.exit_code == 1 and result.stderr.contains("kitchen.json can't be read")
    expect read_file(saved_file) == damaged
  })
}

test "a file with three cards settled and no worst day is refused" with scenarios {
  with_machine(() => {
    _ = run_command("--seed 1")
    good = read_file(saved_file) else panic("a visit is saved")
    write_file(saved_file, good.replace(`"is_settled":false`, `"is_settled":true`))
    result = run_command("")
    expect result.exit_code == 1 and result.stderr.contains(`breaks a rule on "deck"`)
  })
}

const both_mistaken =
  `"changes":[{"by":"nell","mood":"fond","when":{"year":1960},"cause":"retold","to":"x"},`
    + `{"by":"birdie","mood":"fond","when":{"year":1961},"cause":"retold","to":"y"}]`

// A saved kitchen, with none of its rules.
data EditedKitchen {
  seed: Int,
  deck: List<Memory>,
  diary: List<Visit>,
  keepsake: Keepsake?,
  moods: [Mood; 2],
}

EditedKitchen is json.Json

fn edited_save(cards_left: Size, visits: Size, told_on: Int?) -> Text {
  truth = Row { place: "Whitby", season: "June", object: "a spade", companion: "Gran" }
  json.encode(EditedKitchen {
    seed: 7,
    deck: Kitchen.new(7).deck[..cards_left],
    diary: List.filled(visits, Visit {}),
    keepsake: told_on.map(visit => Keepsake { story: "We got lost.", truth, told_on: visit }),
    moods: [:prickly, :fond],
  })
}

fn expect_refused(save: Str) {
  write_file(saved_file, save)
  result = run_command("", input: "tell me a story\n")
  expect result.exit_code == 1 and result.stdout == ""
  expect result.stderr.contains("kitchen.json can't be read, and has been left alone")
  expect read_file(saved_file) == save
}

test "a file with no cards is refused, and left alone" with scenarios {
  with_machine(() => expect_refused(edited_save(0, 6, none)))
}

test "a file with my memory told at the dawn of time is refused, and left alone" with scenarios {
  with_machine(() => expect_refused(edited_save(4, 1, Int.min_value())))
}

test "a file plays on if it has a card and any memory was told on a visit, and is refused if not"
    with scenarios {
  set_time_limit(120s)
  (cards_left, visits) = (each(0, 1, 4), each(1, 6))
  told_on: Int? =
    each(none, some(-1), some(0), some(1), some(visits), some(visits + 1), some(Int.max_value()))
  save = edited_save(cards_left, visits, told_on)
  with_machine(() => {
    if cards_left == 0 or (told_on is some(visit) and not 1 <= visit <= visits) {
      return expect_refused(save)
    }

    write_file(saved_file, save)
    result = run_command("", input: "tell me a story\nswap\nmine\ncome back\ncome back\nlook\n")
    expect result.exit_code == 0 and result.stdout.contains("visit {visits + 3} ~")
  })
}

test "a file with a tile of the worst day falsified is refused, and left alone" with scenarios {
  set_time_limit(120s)
  var sitting = play.first_visit(each(1, 7))
  _ = play.follow_hints(edit sitting, "turns over the worst day")
  good = json.encode(sitting.kitchen)
  detail = json.encode(sitting.kitchen.deck[4].card.at(each(Slot.all)))
  lie = `{"by":"WHO","mood":"fond","when":{"year":1999},"cause":"retold","to":"a lie"}`.replace(
    "WHO",
    each(Sister.all).name,
  )
  falsified = (detail.trim_suffix("]}") + ",{lie}]}").replace("[,", "[")
  with_machine(() => {
    expect_refused(good.replace(detail, falsified))
    write_file(saved_file, good)
    expect run_command("").exit_code == 0
  })
}

test "a file from before the shoebox opens, and its settled tales count" with scenarios {
  with_machine(() => {
    _ = run_command("--seed 7", input: "compare the bicycle\nthank them\ncoax\ncoax\npass it\n")
    saved = read_file(saved_file) else panic("a visit is saved")
    (older, some(_)) = saved.cut_text(`,"shoebox":`) else panic("the newer fields come last")
    write_file(saved_file, older + "}")
    expect run_command("", input: "pass the biscuits\ngive Birdie the bicycle\n").exit_code == 0
    expect run_command("").stdout.contains("Last time, Birdie found the bell.")
  })
}

test "a file with a find or an ending that can't have happened is refused" with scenarios {
  var sitting = play.first_visit(7)
  _ = play.say(
    edit sitting,
    "compare the picnic; thank you; coax; coax; pass it; thank you; pass it",
  )
  sock = `{"tale":"picnic","by":"nell","visit":1}`
  (was, edited) = each(
    (sock, "{sock},{sock}"),
    (sock, sock.replace("picnic", "sledge")),
    (sock, sock.replace("picnic", "kiss")),
    (sock, sock.replace("nell", "birdie")),
    (sock, sock.replace("1", "2")),
    (`"has_had_ending":false`, `"has_had_ending":true`),
  )
  with_machine(() => expect_refused(json.encode(sitting.kitchen).replace(was, edited)))
}
