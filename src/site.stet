// Where the earlier survey's markers stand, and how much room each has.
import ./geometry { Vector, distance }
import ./lists { indexes_where, median }
import ./survey { Marker }

pub data Site {
  points: List<Vector>,   // each marker's position
  flags: List<Size>,      // the indexes of the markers that aren't poles
  clearances: List<F64>,  // each marker's distance to the nearest other flag
  usual_clearance: F64,   // their median: often the runway's width or spacing, whichever is less
}

pub fn Site.of(markers: [Marker]) -> Site {
  require markers.size >= 2

  points = markers.map(marker => marker.at.vector())
  everything = indexes_where(markers, _ => true)
  flags = indexes_where(markers, marker => marker.is_flag())

  // With fewer than two flags, only the poles can give a sense of scale.
  yardsticks = if flags.size >= 2 { flags } else { everything }
  clearances = everything.map(index => clearance(points, index, yardsticks))
  usual_clearance = median(yardsticks.map(index => clearances[index]))
  Site { points, flags, clearances, usual_clearance }
}

// Returns a marker's distance to the nearest other one in `among`.
pub fn clearance(points: [Vector], index: Size, among: [Size]) -> F64 {
  distance(points[index], points[nearest_others(points, index, among, 1)[0]])
}

pub fn nearest_others(points: [Vector], index: Size, among: [Size], count: Size) -> List<Size> {
  geometry.nearest(points, points[index], among, count + 1).filter(other => other != index)
}

// Close flags, as at a threshold, can outnumber the runway's own and set the usual clearance. So
// flags that have more room than that go by their own.
pub fn Site.local_clearance(self, own: F64) -> F64 { max(own, @usual_clearance) }

// Returns the step from the first of these markers to the last.
pub fn Site.span(self, markers: [Size]) -> Vector {
  @points[markers[markers.size - 1]] - @points[markers[0]]
}
