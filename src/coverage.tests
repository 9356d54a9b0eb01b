import vectors { vec2 }
import ./comparison { Comparison }
import ./report
import ./runways { add_marker, drifted, jittered, nudged, runway, without }
import ./survey { Marker }

// Reads each line under "Beyond the poles" as its row, its first flag and its last.
fn listed(compared: Comparison) -> List<(Int, Int, Int)> {
  (_, some(rest)) = report.text(compared).cut_text("Beyond the poles\n") else return []
  rest.cut_text("\n\n").0.lines().map(line => {
    numbers = line.words().filter_map(word => word.to_int())
    (numbers[0], numbers[1], numbers[numbers.size - 1])
  })
}

// Checks the report against the rule as README.md words it. `poles` are those that should count.
fn expect_just_those_beyond(compared: Comparison, poles: [Marker]) {
  var expected = List<(Int, Int)>()
  for number, row in compared.layout.rows {
    flags = row.flags.map(flag => compared.pairing.before[flag].at.vector())
    direction = (flags[flags.size - 1] - flags[0]).normalize_or_zero()
    for position, flag in flags {
      leads = poles.map(pole => direction.dot(flag - pole.at.vector()))
      if leads.all(lead => lead < -10.0) or leads.all(lead => lead > 10.0) {
        expected.push((number + 1, position + 1))
      }
    }
  }

  expect expected == listed(compared)
    .flat_map(((row, first, last)) => List.filled_by(last - first + 1, i => (row, first + i)))
}

fn flags_of(markers: [Marker]) -> List<Marker> { markers.filter(marker => marker.is_flag()) }

type East = Int where -100 <= it <= 650
type FlagIndex = Int where 0 <= it < 24

test "the report lists every flag that's beyond the poles, and no other" (
  easts: [East; 5],
  lost: [FlagIndex; 3],
  is_slid: Bool,
  degrees: u16,
  seed: u16,
) {
  var planted = flags_of(runway())
  for i, east in easts {
    add_marker(edit planted, F64(east), 90.0 + 200.0 * F64(i), u64(i))
  }

  for flag in 0..4 { add_marker(edit planted, 900.0, 400.0 + F64(flag) * 50.0) }
  before = drifted(jittered(planted, 0.5, seed), 0.0, 0.0, F64(degrees))

  // The fourth pole goes astray, the fifth is lost, and there's a new one.
  slide = vec2(F64(degrees).to_radians().cos(), F64(degrees).to_radians().sin()) * 25.0
  slid = if is_slid { nudged(before, 0, 12, slide.x, slide.y) } else { before }
  var after = without(nudged(slid, 27, 28, 9000.0, 0.0), lost.map(line => Int(line)) + [28])
  add_marker(edit after, -2000.0, -2000.0, 9)

  compared = comparison.compare(before, drifted(after, 730.0, -410.0, F64(seed)))
  expect (compared.ambiguities[0] is not none) == is_slid
  expect_just_those_beyond(compared, before[24..27])
}

// Each step is 30 m east and 40 m north. The poles are 10 m inside flags 2 and 5, and far aside.
test "a flag that's exactly 10 m beyond the poles isn't listed" (east: i32, north: i32) {
  (inward, expected) = each((0.0, [(1, 1, 1), (1, 6, 6)]), (0.001, [(1, 1, 2), (1, 5, 6)]))
  var planted = List<Marker>()
  for flag in 0..6 { add_marker(edit planted, F64(flag) * 30.0, F64(flag) * 40.0) }
  add_marker(edit planted, 36.0 + 4000.0, 48.0 - 3000.0 + inward, 1)
  add_marker(edit planted, 114.0 - 4000.0, 152.0 + 3000.0 - inward, 2)
  before = drifted(planted, F64(east) / 100.0, F64(north) / 100.0, 0.0)
  expect listed(comparison.compare(before, before)) == expected
}

test "a row's two ends have a line each, even with no flag between them" {
  var before = flags_of(runway(rows: 1, flags: 8))
  add_marker(edit before, 125.0, -30.0, 1)
  add_marker(edit before, 125.0, 30.0, 2)
  expect listed(comparison.compare(before, before)) == [(1, 1, 3), (1, 4, 8)]
  expect listed(comparison.compare(before.reversed(), before)) == [(1, 1, 5), (1, 6, 8)]
}

test "a row that curls back has flags beyond the poles, though its end flags aren't" {
  var before = List<Marker>()
  for step in -35..=35 {
    angle = F64(4 * step).to_radians()
    add_marker(edit before, 700.0 * angle.sin(), 700.0 * angle.cos())
  }

  add_marker(edit before, -600.0, 0.0, 1)
  add_marker(edit before, 600.0, 0.0, 2)
  compared = comparison.compare(before, before)
  expect compared.layout.rows.map(row => row.flags.size) == [71]
  expect listed(compared) == [(1, 7, 20), (1, 52, 65)]
  expect_just_those_beyond(compared, before[71..])
}
