import vectors { vec2 }
import ./comparison { Comparison, compare }
import ./doubts
import ./outcomes { wrong_guesses }
import ./runways { add_marker, drifted, jittered, moved, nudged, rifted, without }
import ./survey { Marker }

// Where the poles stand, around two rows that run from east 0 to 1140, at north 0 and 60.
type Poles = corners | in_line | one_side | far_off

fn runway_with(poles: Poles) -> List<Marker> {
  var markers = runways.runway(2, 20, 60.0, 60.0).filter(marker => marker.is_flag())
  spots: List<(F64, F64)> = match poles {
    :corners => [(-40.0, -25.0), (-40.0, 85.0), (1180.0, -25.0), (1180.0, 85.0)]
    :in_line => [(-60.0, 0.0), (-60.0, 60.0), (1200.0, 0.0), (1200.0, 60.0)]
    :one_side => [(-40.0, -25.0), (1180.0, -25.0)]
    :far_off => [(-400.0, -25.0), (1840.0, 85.0)]
  }

  for index, (east, north) in spots { add_marker(edit markers, east, north, u64(index + 1)) }
  markers
}

fn is_settled(compared: Comparison) -> Bool {
  compared.ambiguities.all(ambiguity => ambiguity is none) and wrong_guesses(compared).is_empty()
}

test "no flag is taken for the next without a warning, wherever a rift is and however wide" {
  before = runway_with(:corners)
  edge = each(-1..20) * 60 + 30
  for meters in [-45, -36, 24, 31, 36, 39, 45, 60, 75, 100, 120] {
    expect wrong_guesses(compare(before, rifted(before, edge, meters))) == []
  }
}

type Gap = Int where -1 <= it < 20
type Opening = Int where -50 <= it <= 130
type FlagIndex = Int where 0 <= it < 40
type Permille = Int where -20 <= it <= 20

test "no flag is silently taken for the next at a rift, with any poles, stretch and losses" (
  poles: Poles,
  gap: Gap,
  meters: Opening,
  stretch: Permille,
  lost: [FlagIndex; 3],
  degrees: u16,
  seed: u16,
) {
  before = jittered(runway_with(poles), 1.0, seed)
  opened = rifted(without(before, lost), gap * 60 + 30, meters)
  stretched = moved(opened, at => vec2(at.x * (1.0 + F64(stretch) / 1000.0), at.y))
  after = jittered(drifted(stretched, 300.0, -700.0, F64(degrees)), 0.05, seed + 1)
  expect wrong_guesses(compare(before, after)) == []
}

test "the one flag that's left beyond a rift isn't taken for the lost one after it" {
  before = runway_with(:far_off)
  after = moved(rifted(without(before, [19]), 1050, 32), at => vec2(at.x * 0.985, at.y))
  expect wrong_guesses(compare(before, after)) == []
}

test "the last of three flags that a rift moved exactly halfway isn't taken for a lost one" {
  before = jittered(runway_with(:far_off), 1.0, 0)
  after = jittered(rifted(without(before, [0, 19]), 930, 30), 0.05, 1)
  expect wrong_guesses(compare(before, after)) == []
}

test "the rows across a wide rift are ambiguous, and the poles still show it" {
  before = runway_with(:corners)
  (edge, meters) = each((570, 45), (570, 60), (30, 45), (1110, 100))
  compared = compare(before, rifted(before, edge, meters))
  expect compared.ambiguities.all(ambiguity => ambiguity is not none)
  expect compared.pairing.added().all(later => doubts.is_near_ambiguous_row(compared, later))
  expect compared.stretches
      .flat_map(stretch => stretch.links)
      .map(link => (link.ends.first, link.ends.second, link.change()))
    == [(40, 42, meters * 1000), (41, 43, meters * 1000)]
}

test "a seam names the two markers that the movement jumps between" {
  before = runway_with(:corners)
  ambiguity = compare(before, rifted(before, 570, 45)).ambiguities[0]
  expect ambiguity is some(:seam(seam)) and (seam.first, seam.second) == (9, 11)
}

test "a rift of under a third of a spacing is measured" {
  before = runway_with(each(Poles.all))
  compared = compare(before, rifted(before, each(30, 570, 930), each(-19, 19)))
  expect is_settled(compared) and compared.pairing.missing().is_empty()
}

test "numbering the flag on each side of a rift settles its rows" {
  var before = runway_with(:corners)
  west = each(0..19)
  for flag in [west, west + 1, west + 20, west + 21] { before[flag].pole = u64(100 + flag) }
  meters = each(-40, 36, 45, 60)
  compared = compare(before, rifted(before, west * 60 + 30, meters))
  expect wrong_guesses(compared) == []

  // Near an end, the rift changes some poles' distances to most others by over 20%. Those are
  // astray and aren't used, so the rows stay in doubt.
  if compared.strays.any(stray => not before[stray.marker].is_flag()) {
    expect west < 3 or west > 15
    return
  }

  expect is_settled(compared) and compared.pairing.missing().is_empty()
  expect compared.stretches.any(stretch => {
    stretch.links.any(link => link.ends.first == west and link.change() == meters * 1000)
  })
}

test "one flag that's replanted far along its row isn't a seam" {
  before = runway_with(each(Poles.corners, :in_line))
  flag = each(0..20)
  expect is_settled(compare(before, nudged(before, flag, flag + 1, each(-44.0, 44.0), 0.0)))
}

test "a steady stretch isn't a seam, though it adds up on the way to a far pole" {
  var before = without(runway_with(:corners), [42, 43])
  add_marker(edit before, 3000.0, 30.0, 9)
  expect is_settled(compare(before, moved(before, at => vec2(at.x * 1.03, at.y))))
}

test "a pole far out to the side has no say in a row that has nearer ones" {
  var before = runway_with(:corners)
  add_marker(edit before, 570.0, 3000.0, 9)
  add_marker(edit before, 570.0, -3000.0, 10)
  expect is_settled(compare(before, nudged(before, 44, 46, 90.0, 0.0)))
}

test "a pole that stands by other flags has no say in a short row far from it" {
  var before = runway_with(:corners)
  for north in [120.0, 135.0, 150.0] { add_marker(edit before, 600.0, north) }
  expect is_settled(compare(before, nudged(before, 42, 43, 0.0, -20.0)))
}

// One row from east 0 to 1140, poles 1 and 2 off its west end, and pole 3 at this spot.
fn row_with_pole(east: F64, north: F64) -> List<Marker> {
  var markers = without(runway_with(:corners), List.filled_by(20, i => 20 + i) + [42, 43])
  add_marker(edit markers, east, north, 3)
  markers
}

// Whether the first row has a seam if pole 3 moves this far along it, and no other marker does.
fn has_seam(before: [Marker], meters: F64) -> Bool {
  pole = before.find_where(marker => marker.pole == 3) else panic("there's a pole 3")
  after = drifted(nudged(before, pole, pole + 1, meters, 0.0), 0.0, 0.0, 90.0)
  var pairing = Pairing.of_poles(before, after)
  poles = pairing.paired()
  layout = Layout.of(before)
  for flag in layout.flags { _ = pairing.join(flag, flag) }
  find(layout.rows[0], pairing, layout, drift.fit(pairing.tracks(poles[..2])), poles) is not none
}

test "a pole beside the row or beyond it may be up to two thirds of a spacing out" {
  (east, north) = each((600.0, 50.0), (1180.0, -25.0), (4000.0, 0.0))
  before = row_with_pole(east, north)
  expect has_seam(before, each(-41.0, 41.0)) and not has_seam(before, each(-39.0, 39.0))
}

test "a seam is two thirds of the row's spacing, and not of a gap" {
  before = without(row_with_pole(1180.0, -25.0), [1, 4, 6, 9, 11, 13, 16, 18])
  expect has_seam(before, 41.0)
}

test "a pole that stands by another flag counts within a row's length, and no further" {
  (east, is_counted) = each((1900.0, true), (2200.0, false))
  var before = row_with_pole(east, 700.0)
  add_marker(edit before, east, 750.0)
  expect has_seam(before, 60.0) == is_counted
}

test "a row that stretched isn't a seam, though the ice out to a far pole didn't" {
  before = row_with_pole(3000.0, 0.0)
  expect is_settled(compare(before, moved(before, at => at + vec2(0.03 * min(at.x, 1140.0), 0.0))))
}

// Only the two poles off the west end are left, so nothing stands beyond a rift.
fn open_ended_runway() -> List<Marker> { without(runway_with(:corners), [42, 43]) }

test "a wide rift beyond the last pole isn't taken for a lost flag and a squeeze" {
  before = open_ended_runway()
  expect wrong_guesses(compare(before, rifted(before, 750, 45))) == []
}

test "a wide rift is noticed in a piece of a row that long gaps cut off from the poles" {
  gaps = [9, 10, 11, 12, 21, 22, 23, 24]
  before = without(runways.runway(2, 30, 60.0, 60.0), gaps + gaps.map(flag => flag + 30))
  expect wrong_guesses(compare(before, rifted(before, 930, 45))) == []
}

type InnerGap = Int where 0 <= it < 19
type Width = Int where 0 <= it <= 135

// A rift that's a whole number of spacings wide leaves no jump, so it can't be told from lost flags
// and new ones. That's among README.md's limits.
test "with no pole beyond it, a rift that leaves a jump gives no wrong pair without a warning" (
  gap: InnerGap,
  meters: Width,
  stretch: Permille,
  is_backward: Bool,
  degrees: u16,
  seed: u16,
) {
  if (meters - 60).abs() < 6 or (meters - 120).abs() < 6 { return }
  before = jittered(open_ended_runway(), 1.0, seed)
  opened = rifted(before, gap * 60 + 30, meters)
  stretched = moved(opened, at => vec2(at.x * (1.0 + F64(stretch) / 1000.0), at.y))
  after = jittered(drifted(stretched, 300.0, -700.0, F64(degrees)), 0.05, seed + 1)
  expect wrong_guesses(compare(if is_backward { before.reversed() } else { before }, after)) == []
}

test "a narrow rift beyond the last pole is measured, even beside a lost flag" {
  before = open_ended_runway()
  after = rifted(without(before, [each(12, 13, 14, 19)]), 750, each(-15, 5, 15))
  expect is_settled(compare(before, after))
}

test "a lost flag and a new one past the row's end aren't a rift, if a pole or smooth ice says so" {
  (planted, meters) = each((runway_with(:corners), 10), (open_ended_runway(), 1))
  after = rifted(without(planted, [13]), 750, meters)
  expect is_settled(compare(without(planted, [19]), after))
}

test "numbering the flag on each side of a rift beyond the last pole settles its rows" {
  var before = open_ended_runway()
  for flag in [12, 13, 32, 33] { before[flag].pole = u64(100 + flag) }
  compared = compare(before, rifted(before, 750, 45))
  expect is_settled(compared) and compared.pairing.missing().is_empty()
}

test "a rift of about a spacing and a half is found before a stretching row's last four flags" {
  before = jittered(open_ended_runway(), 1.0, 0)
  after = moved(rifted(before, 930, each(82..=92)), at => vec2(at.x * 1.015, at.y))
  expect wrong_guesses(compare(before, jittered(drifted(after, 300.0, -700.0, 0.0), 0.05, 1))) == []
}

test "a rift's small jump isn't lost in a row's squeeze and its uneven planting" {
  before = jittered(open_ended_runway(), 1.0, 2)
  after = moved(rifted(before, 30, 126), at => vec2(at.x * 0.989, at.y))
  expect wrong_guesses(compare(before, jittered(drifted(after, 300.0, -700.0, 0.0), 0.05, 3))) == []
}

test "a wide rift before a row's last two flags is found, whichever of them is taken for the other" {
  before = jittered(open_ended_runway(), 1.0, 1)
  after = drifted(rifted(before, 1050, each(66..=114)), 300.0, -700.0, 0.0)
  expect wrong_guesses(compare(before, jittered(after, 0.05, 2))) == []
}
