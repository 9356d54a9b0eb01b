// Works out how the earlier survey's flags are laid out: how far apart they are, and which of them
// stand in rows. The later survey plays no part in this.
//
// These words are used here, in chains.stet and in lanes.stet, in the order that they're found:
// - A *chain* is the flags that are met by going straight on from one toward another. Chains
//   overlap, and some run across the runway or at a slant.
// - A *line* is a very straight chain that has been chosen, so no two share a flag. Lines are only
//   used to find the lanes.
// - A *post* is a flag's situation in its line: which way the line runs there, and the step along
//   it.
// - A *lane* is the strip that a flag's row has to keep to, because a staggered line is close
//   beside its own. Most flags have none.
// - A *row* is a chain that has been chosen in a second search, which allows for crooked flags but
//   keeps to the lanes. Only the rows are kept.
import ./chains { corridor_in_clearances, max_gap_in_spacings }
import ./geometry { Vector }
import ./lanes { Lane }
import ./lists { median }
import ./site { Site, clearance }
import ./spacing
import ./survey { Marker }

// `flags` are indexes into the survey, in order along the row, and `direction` is a unit vector.
// `usual_step` is the median step between them, and `spacing` is the step that they were planted
// at, which is shorter if the row has many gaps. `clearance` is the usual one around this row.
pub data Row { flags: List<Size>, direction: Vector, usual_step: F64, spacing: F64, clearance: F64 }

// Where a flag is in `Layout.rows`, and where it is in that row. Both count from 0.
pub data Place { row: Size, position: Size }

pub data Layout {
  points: List<Vector>,   // each marker's position
  flags: List<Size>,      // the indexes of the markers that aren't poles
  clearances: List<F64>,  // each marker's distance to the nearest other flag
  rows: List<Row>,        // in the file's order
  places: List<Place?>,   // none for a pole, or for a flag that's in no row
}

// A flag is looked for within half of its row's clearance, which has to stop short of a staggered
// row's line.
const max_clearance_in_widths = 1.5

pub fn Layout.of(markers: [Marker]) -> Layout {
  require markers.size >= 2

  claim has_rows_placed(result.places, result.rows, result.rows.size)

  site = Site.of(markers)
  nearest = chains.nearest_flags(site)
  flag_lanes = lanes.of(site.points, chains.lines(site, nearest), nearest)
  rows = chains.rows(site, nearest, flag_lanes)
    .map(flags => measure_row(flags, site, flag_lanes))
    .sorted_by(row => row.flags[0])

  Layout {
    points: site.points,
    flags: site.flags,
    clearances: site.clearances,
    places: places_in(rows, markers.size),
    rows,
  }
}

fn measure_row(flags: [Size], site: Site, flag_lanes: [Lane?]) -> Row {
  steps = List.filled_by(flags.size - 1, first => site.span(flags[first..first + 2]).length())
  Row {
    flags: copy flags,
    direction: site.span(flags).normalize_or_zero(),
    usual_step: median(steps),
    spacing: spacing.of_steps(steps),
    clearance: row_clearance(flags, site, flag_lanes),
  }
}

fn row_clearance(flags: [Size], site: Site, flag_lanes: [Lane?]) -> F64 {
  usual = site.local_clearance(median(flags.map(flag => site.clearances[flag])))
  median(flags.map(flag => {
    flag_lanes[flag].map(lane => min(max_clearance_in_widths * lane.width, usual)) else usual
  }))
}

fn places_in(rows: [Row], marker_count: Size) -> List<Place?> {
  claim has_rows_placed(result, rows, rows.size)

  var places: List<Place?> = List.filled(marker_count, none)
  for number, row in rows {
    for position, flag in row.flags {
      invariant has_rows_placed(places, rows, number)  // The earlier rows keep their places.

      // So do this row's flags so far.
      invariant every placed in row.flags[..position] { is_placed(places, placed, number) }

      if places[flag] is not none { panic("no flag is in two rows") }
      places[flag] = Place { row: number, position }
    }
  }

  places
}

// Whether `places` gives the right row for each flag of the first `count` rows.
pub spec fn has_rows_placed(places: [Place?], rows: [Row], count: Int) -> Bool {
  every number, row in rows {
    if number < count {
      every flag in row.flags { is_placed(places, flag, number) }
    }
  }
}

pub spec fn is_placed(places: [Place?], flag: Size, row: Int) -> Bool {
  places.get(flag) is some(some(place)) and place.row == row
}

// Returns the distance to a flag's nearer neighbor in its row. If there are gaps on both sides, it
// returns the row's spacing, since flags may have been planted in them again.
pub fn Layout.spacing(self, place: Place) -> F64 {
  row = @rows[place.row]
  beside = row.flags[max(place.position - 1, 0)..min(place.position + 2, row.flags.size)]
  min(clearance(@points, row.flags[place.position], beside), row.spacing)
}

// Whether another marker stands on a flag's row, and within a few spacings of it.
pub fn Layout.is_in_line(self, flag: Size, other: Size) -> Bool {
  place = @places[flag] else return false
  row = @rows[place.row]
  step = @points[other] - @points[flag]
  row.direction.cross(step).abs() <= corridor_in_clearances * row.clearance
    and step.length() <= max_gap_in_spacings * row.usual_step
}
