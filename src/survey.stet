// Reads one season's survey from a CSV file with the columns pole, east and north.
import csv
import ./geometry { Coordinate, Point }

// A marker is a numbered pole, or a flag if it has no number. `line` is its line in the file.
pub data Marker { pole: u64?, at: Point, line: Int }

pub fn Marker.is_flag(self) -> Bool { @pole is none }

pub fn points_of(markers: [Marker], indexes: [Size]) -> List<Point> {
  indexes.map(index => markers[index].at)
}

pub spec fn has_distinct_poles(markers: [Marker]) -> Bool {
  every i, marker in markers {
    every j in 0..i { marker.pole is none or marker.pole != markers[j].pole }
  }
}

pub data BadSurvey { line: Int, problem: Problem }

pub type Problem =
  | not_csv(csv.ErrorKind)
  | missing_column(Text)
  | bad_coordinate(column: Text)
  | bad_pole_number
  | repeated_pole(first_line: Int)
  | repeated_position(first_line: Int)

pub fn Problem.message(self) -> Text {
  match self {
    :not_csv(kind) => "{kind.message()}"
    :missing_column(name) => "the header has no column called {name}"
    :bad_coordinate(column) => "{column} must be a number of meters, within 100,000 km of 0"
    :bad_pole_number => "pole must be a whole number, or blank for a flag"
    :repeated_pole(first_line) => "this pole's number is already used on line {first_line}"
    :repeated_position(first_line) => "the marker on line {first_line} has the same position"
  }
}

// Returns the markers in the file's order. No two have the same number or the same position.
pub fn parse(text: Str) -> List<Marker> {
  claim if succeeds { has_distinct_poles(result) }

  markers = read_markers(text) catch csv.ParseError(e) {
    fail BadSurvey { line: e.line, problem: :not_csv(e.kind) }
  }

  refuse_repeats(markers)
  markers
}

// Where the three columns are among a row's cells.
data Columns { pole: Size, east: Size, north: Size }

// The header is read here, since `csv.named_reader` refuses any repeated name, even an ignored one.
fn read_markers(text: Str) -> List<Marker> {
  var reader = csv.reader(text, ',')
  names = if reader.next() { reader.row.map(name => name.trim().lower_ascii()) } else { [] }
  columns = find_columns(names) catch problem { fail BadSurvey { line: reader.line, problem } }

  var markers = List<Marker>()
  while reader.next() {
    line = reader.line
    if reader.row.all(cell => cell.is_blank()) { continue }
    if reader.row.size != names.size {
      fail BadSurvey { line, problem: :not_csv(:wrong_cell_count) }
    }

    markers.push(read_marker(reader.row, columns, line) catch problem {
      fail BadSurvey { line, problem }
    })
  }

  markers
}

fn find_columns(names: [Text]) -> Columns {
  Columns {
    pole: find_column(names, "pole"),
    east: find_column(names, "east"),
    north: find_column(names, "north"),
  }
}

fn find_column(names: [Text], wanted: Str) -> Size {
  if names.count(name => name == wanted) > 1 { fail Problem.not_csv(:duplicate_column) }
  names.find_where(name => name == wanted) else fail Problem.missing_column(wanted)
}

fn read_marker(cells: [Text], columns: Columns, line: Int) -> Marker {
  at = Point {
    east: read_coordinate(cells[columns.east], "east"),
    north: read_coordinate(cells[columns.north], "north"),
  }

  label = cells[columns.pole].trim()
  if label.is_empty() { return Marker { pole: none, at, line } }
  number = label.to_u64() else fail Problem.bad_pole_number
  Marker { pole: number, at, line }
}

fn read_coordinate(cell: Str, column: Str) -> Coordinate {
  meters = cell.trim().to_float() else fail Problem.bad_coordinate(column)
  geometry.coordinate_of(meters) else fail Problem.bad_coordinate(column)
}

fn refuse_repeats(markers: [Marker]) {
  claim if succeeds { has_distinct_poles(markers) }

  var pole_lines = Map<u64, Int>(), position_lines = Map<Point, Int>()
  for marker in markers {
    if marker.pole is some(number) {
      if pole_lines.get(number) is some(first_line) {
        fail BadSurvey { line: marker.line, problem: :repeated_pole(first_line) }
      }

      pole_lines[number] = marker.line
    }

    if position_lines.get(marker.at) is some(first_line) {
      fail BadSurvey { line: marker.line, problem: :repeated_position(first_line) }
    }

    position_lines[marker.at] = marker.line
  }
}
