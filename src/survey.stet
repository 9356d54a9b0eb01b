// Reads one season's survey from a CSV file with the columns pole, east and north.
import csv
import ./geometry { Coordinate, Point }

// A marker is a numbered pole, or a flag if it has no number. `line` is its line in the file.
pub data Marker { pole: u64?, at: Point, line: Int }

pub fn Marker.is_flag(self) -> Bool { @pole is none }

pub spec fn has_distinct_poles(markers: [Marker]) -> Bool {
  every i, marker in markers {
    every j in 0..i { marker.pole is none or marker.pole != markers[j].pole }
  }
}

pub data BadSurvey { line: Int, problem: Problem }

pub type Problem =
  | not_csv(csv.ErrorKind)
  | missing_column(Text)
  | bad_coordinate(column: Text)
  | bad_pole_number
  | repeated_pole(first_line: Int)
  | repeated_position(first_line: Int)

pub fn Problem.message(self) -> Text {
  match self {
    :not_csv(kind) => "{kind.message()}"
    :missing_column(name) => "the header has no column called {name}"
    :bad_coordinate(column) => "{column} must be a number of meters, within 100,000 km of 0"
    :bad_pole_number => "pole must be a whole number, or blank for a flag"
    :repeated_pole(first_line) => "this pole's number is already used on line {first_line}"
    :repeated_position(first_line) => "the marker on line {first_line} has the same position"
  }
}

// Returns the markers in the file's order. No two have the same number or the same position.
pub fn parse(text: Str) -> List<Marker> {
  claim if succeeds { has_distinct_poles(result) }

  markers = read_markers(text) catch csv.ParseError(e) {
    fail BadSurvey { line: e.line, problem: :not_csv(e.kind) }
  }

  refuse_repeats(markers)
  markers
}

fn read_markers(text: Str) -> List<Marker> {
  var reader = csv.named_reader(text, ',')
  reader.rename_columns(name => name.trim().lower_ascii())
  for name in ["pole", "east", "north"] {
    if not reader.names.any(column => column == name) {
      fail BadSurvey { line: 1, problem: :missing_column(name) }
    }
  }

  var markers = List<Marker>()
  while reader.next() {
    if reader.row.all(cell => cell.is_blank()) { continue }
    markers.push(read_marker(reader) catch problem {
      fail BadSurvey { line: reader.line, problem }
    })
  }

  markers
}

fn read_marker(reader: csv.Reader) -> Marker {
  at = Point { east: read_coordinate(reader, "east"), north: read_coordinate(reader, "north") }
  label = read_cell(reader, "pole")
  if label.is_empty() { return Marker { pole: none, at, line: reader.line } }
  number = label.to_u64() else fail Problem.bad_pole_number
  Marker { pole: number, at, line: reader.line }
}

fn read_coordinate(reader: csv.Reader, column: Str) -> Coordinate {
  meters = read_cell(reader, column).to_float() else fail Problem.bad_coordinate(column)
  geometry.coordinate_of(meters) else fail Problem.bad_coordinate(column)
}

fn read_cell(reader: csv.Reader, column: Str) -> Text {
  (reader.get(column) else panic("the header has been checked for this column")).trim()
}

fn refuse_repeats(markers: [Marker]) {
  claim if succeeds { has_distinct_poles(markers) }

  var pole_lines = Map<u64, Int>(), position_lines = Map<Point, Int>()
  for marker in markers {
    if marker.pole is some(number) {
      if pole_lines.get(number) is some(first_line) {
        fail BadSurvey { line: marker.line, problem: :repeated_pole(first_line) }
      }

      pole_lines[number] = marker.line
    }

    if position_lines.get(marker.at) is some(first_line) {
      fail BadSurvey { line: marker.line, problem: :repeated_position(first_line) }
    }

    position_lines[marker.at] = marker.line
  }
}
