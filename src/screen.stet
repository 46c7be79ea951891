// Lays a script out as whole lines of text, in pastels where the terminal has them.
import colors { ColorSupport }
import unicode
import extra/tui { Run, Style }
import ./script { Line, Script, Tile }
import ./sisters { Mood, Sister, Slot }

const page_width = 79
const margin = 8
const tile_width = 15  // Four tiles, with their edges and gaps, fill the page beside the margin.
const ink: tui.Color = :numbered(236)

table slot_pastel(slot: Slot) -> u8 {
  :place     => 194  // mint
  :season    => 230  // primrose
  :object    => 195  // duck egg
  :companion => 224  // shell pink
}

table mood_pastel(mood: Mood) -> u8 {
  :giddy   => 117  // sky
  :wistful => 216  // apricot
  :fond    => 218  // rose
  :prickly => 183  // thistle
}

table name_color(sister: Sister) -> u8 {
  :nell   => 73
  :birdie => 175
}

pub fn render(scene: Script, palette: ColorSupport) -> Text {
  var page = ""
  for at, line in scene.lines {
    if at > 0 and needs_gap(scene.lines[at - 1], line) { page.push('\n') }
    for runs in lay_out(line, palette) {
      page.add(tui.format_runs(runs, palette).trim_end())
      page.push('\n')
    }
  }

  page
}

// Speeches stay together, and so do rows of tiles and the items of a list.
table needs_gap(above: Line, below: Line) -> Bool {
  :speech(_, _) | :speech(_, _) => false
  :tiles(_, _)  | :tiles(_, _)  => false
  :entry(_, _)  | :entry(_, _)  => false
  _             | _             => true
}

fn lay_out(line: Line, palette: ColorSupport) -> List<List<Run>> {
  match line {
    :heading(text) => paragraph("~ {text} ~", Style { bold: true })
    :aside(text) => paragraph(text, Style { italic: true })
    :hint(text) => paragraph("({text})", Style { dim: true })
    :speech(sister, words) =>
      hanging("{sister.title}:", Style { bold: true, color: :numbered(name_color(sister)) }, words)
    :entry(label, text) => hanging(label, Style { bold: true }, text)
    :tiles(label, tiles) => tile_row(label, tiles, palette is not :plain | :no_color)
  }
}

fn paragraph(text: Str, style: Style) -> List<List<Run>> {
  wrap(text, page_width).map(row => [Run { text: row, style }])
}

// Sets the label in the margin, and the text beside it.
fn hanging(label: Str, style: Style, text: Str) -> List<List<Run>> {
  var rows = List<List<Run>>()
  for at, row in wrap(text, page_width - margin) {
    rows.push([in_margin(if at == 0 { label } else { "" }, style), Run { text: row }])
  }

  rows
}

fn in_margin(label: Str, style: Style = Style {}) -> Run {
  Run { text: unicode.pad_end(label, margin), style }
}

// A tile whose words don't fit makes the whole row taller.
fn tile_row(label: Str, tiles: [Tile], has_color: Bool) -> List<List<Run>> {
  faces = tiles.map(tile => wrap(tile.text, tile_width))
  var rows = List<List<Run>>()
  for depth in 0..(faces.map(face => face.size).max() else 0) {
    var runs: List<Run> = [in_margin(if depth == 0 { label } else { "" })]
    for at, tile in tiles {
      words = if depth < faces[at].size { faces[at][depth][..] } else { "" }
      runs += [paint(tile, unicode.center(words, tile_width), has_color), Run { text: " " }]
    }

    rows.push(runs)
  }

  if tiles.any(tile => not tile.note.is_empty()) {
    notes = tiles.map(tile => unicode.center(tile.note, tile_width + 2)).join(" ")
    rows.push([in_margin(""), Run { text: notes.trim_end(), style: Style { dim: true } }])
  }

  rows
}

fn paint(tile: Tile, words: Str, has_color: Bool) -> Run {
  if not has_color { return Run { text: "[{words}]" } }
  pastel = if tile.tint is some(mood) { mood_pastel(mood) } else { slot_pastel(tile.slot) }
  Run { text: " {words} ", style: Style { color: ink, background: :numbered(pastel) } }
}

// Breaks at spaces, and inside any word that's wider than a whole row.
fn wrap(text: Str, width: Int) -> List<Text> {
  var rows = List<Text>(), row = "", used = 0
  safe = script.printable(text)
  for word in safe.words() {
    if used > 0 and used + 1 + unicode.display_width(word) <= width {
      row.push(' ')
      used += 1
    } else if used > 0 {
      rows.push(replace(edit row, ""))
      used = 0
    }

    for letter in unicode.graphemes(word) {
      if used + unicode.display_width(letter) > width {
        rows.push(replace(edit row, ""))
        used = 0
      }

      row.add(letter)
      used += unicode.display_width(letter)
    }
  }

  if not row.is_empty() { rows.push(row) }
  rows
}
