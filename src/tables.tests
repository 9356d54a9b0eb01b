import vectors { vec2 }
import ./geometry { Point }
import ./limits { Limits }
import ./lists
import ./report
import ./runways { Upset, drifted, jittered, runway, upset_by }

// Two poles that stay where they are, and a flag on each of the other distinct spots.
fn survey_of(spots: [Point]) -> List<Marker> {
  points = Set.of([Point { east: 0, north: 0 }, Point { east: 1, north: 0 }] + spots).keys()
  List.filled_by(points.size, i => Marker {
    pole: if i < 2 { u64(i) } else { none },
    at: points[i],
    line: i,
  })
}

fn expect_every_marker_once(before: [Marker], after: [Marker]) {
  compared = comparison.compare(before, after)
  rows = csv.rows(pairs(compared), ',')[1..]
  expect rows.filter_map(row => row[4].to_int()) == before.map(marker => marker.line)
  expect rows.filter_map(row => row[7].to_int()).sorted() == after.map(marker => marker.line)

  text = report.text(compared)
  expect text.count("expected at") == rows.count(row => row[7].is_empty())
  expect text.count("of the later survey") == rows.count(row => row[4].is_empty())
  expect not text.contains("NaN") and not lengths(compared).contains("NaN")
}

test "any two surveys at all account for each marker once" (
  before: List<Point>,
  after: List<Point>,
) {
  expect_every_marker_once(survey_of(before), survey_of(after))
}

type Cell = Int where 0 <= it <= 11

// The later flags are on a finer grid, so many of them are exactly between two earlier ones.
test "surveys that are full of ties account for each marker once" (
  before: [(Cell, Cell); 20],
  after: [(Cell, Cell); 20],
) {
  expect_every_marker_once(
    survey_of(before.map(((x, y)) => Point { east: x * 50_000, north: y % 3 * 50_000 })),
    survey_of(after.map(((x, y)) => Point { east: x * 25_000, north: y % 3 * 50_000 })),
  )
}

// Returns the lines under one of the report's headings.
fn section(text: Str, title: Str) -> List<Text> {
  block =
    text.split_text("\n\n").first_where(block => block.starts_with(title)) else panic("{title}")
  block.lines()[1..].map(line => "{line.trim()}")
}

fn millimeters(cell: Str) -> Int { cell.replace(".", "").to_int() else panic("it's a length") }

// The claims stop at the comparison, so this follows it into what's printed.
test "the report and the tables give every finding, and none that rests on a guess" (
  upsets: [Upset; 4],
  seed: u16,
) {
  before = runway(rows: 4, flags: 10)
  after = upset_by(jittered(before, 0.2, seed), upsets, vec2(0.1, 0.02))
  chosen = Limits { strain: 0.3, noise: 0.25 }
  compared = comparison.compare(before, drifted(after, 90.0, -40.0, F64(seed)), chosen)
  text = report.text(compared)
  markers = csv.rows(pairs(compared), ',')[1..]
  measured = csv.rows(lengths(compared), ',')[1..]

  // A marker's line is its index here.
  expect measured.size == compared.links.size
  for i, cells in measured {
    link = compared.links[i]
    expect cells[0] == "{link.ends.first}" and cells[1] == "{link.ends.second}"
    (was, now) = (millimeters(cells[3]), millimeters(cells[4]))
    expect (was, now, millimeters(cells[5])) == (link.before, link.after, now - was)
    expect (cells[7] == "yes") == (((now - was).abs() - 250) * 1000 > was * 3)
    expect cells[8].is_empty() == (compared.slips[i] is none)
    expect (cells[9] == "yes") == (compared.slips[i]?.is_unusual == true)
    if compared.slips[i] is some(slip) {
      expect (F64(millimeters(cells[8])) - slip.meters * 1000.0).abs() <= 0.5
    }

    expect [link.ends.first, link.ends.second].all(
      end => markers[end][0] is "paired" | "out of line"
    )
  }

  strained = section(text, "Unusual strain").chunks(3).list()
  expect strained.size == compared.stretches.size
  for i, stretch in compared.stretches {
    links = stretch.links
    expect strained[i][0].contains("(line {links[0].ends.first}) to ")
    expect strained[i][0].ends_with("(line {links[links.size - 1].ends.second})")
    verb = if links[0].after > links[0].before { "stretched" } else { "squeezed" }
    expect strained[i][1].starts_with(verb)
    expect every j in 1..links.size { links[j].ends.first == links[j - 1].ends.second }
  }

  slipped = section(text, "Sideways slip").chunks(3).list()
  expect slipped.size == compared.zones.size
  expect compared.zones.flat_map(zone => zone.links).sorted()
    == lists.indexes_where(measured, cells => cells[9] == "yes")
  for i, zone in compared.zones {
    way = if measured[zone.links[0]][8].starts_with("-") { "right" } else { "left" }
    if zone.links is [only] {
      expect slipped[i][0].contains("(line {measured[only][0]}) to ")
      expect slipped[i][0].ends_with("(line {measured[only][1]})")
      expect slipped[i][1].ends_with(way)
    } else {
      expect slipped[i][1].ends_with("{way}, in {zone.links.size} lengths")
    }
  }

  doubts = section(text, "Ambiguous rows")
  for number, row in compared.layout.rows {
    is_ambiguous = compared.ambiguities[number] is not none
    expect doubts.any(line => line.starts_with("row {number + 1} ")) == is_ambiguous
    for flag in row.flags {
      expect (markers[flag][0] is "ambiguous" | "maybe missing") == is_ambiguous
      if is_ambiguous { expect markers[flag][10..].all(cell => cell.is_empty()) }
    }
  }

  strays = section(text, "Out of line")
  expect strays.size == compared.strays.size
  for i, stray in compared.strays {
    expect strays[i].contains("(line {stray.marker})")
    expect strays[i].ends_with("probably replanted") == stray.is_replanted
    expect markers[stray.marker][0] == if stray.is_replanted { "replanted" } else { "out of line" }
  }

  expect section(text, "New markers").map(line => line.contains("uncertain"))
    == markers[before.size..].map(cells => cells[0] == "maybe new")
}
