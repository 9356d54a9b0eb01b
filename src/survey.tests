test "reads poles and flags, to the nearest millimeter" {
  expect parse("pole,east,north\n07,1.5,-2\n,310000.0006,1e3\n") == [
    Marker { pole: 7, at: Point { east: 1500, north: -2000 }, line: 2 },
    Marker { pole: none, at: Point { east: 310_000_001, north: 1_000_000 }, line: 3 },
  ]
}

test "reads what a spreadsheet saves" {
  text = "\u{feff}North, East ,Note,Pole\r\n\r\n2, 1,\"bent, red\", \r\n,,,\r\n"
  expect parse(text) == [Marker { pole: none, at: Point { east: 1000, north: 2000 }, line: 3 }]
}

test "refuses a coordinate that isn't on the grid" {
  cell = each("", "12m", "nan", "inf", "1e9", "-1e300")
  expect parse("pole,east,north\n,0,{cell}\n") fails BadSurvey {
    line: 2,
    problem: :bad_coordinate("north"),
  }
}

test "refuses a pole number that isn't a whole number" {
  cell = each("A", "-1", "1.5")
  expect parse("pole,east,north\n{cell},0,0\n") fails BadSurvey {
    line: 2,
    problem: :bad_pole_number,
  }
}

expect parse("") fails BadSurvey { line: 1, problem: :missing_column("pole") }
expect parse("pole,x,y\n") fails BadSurvey { line: 1, problem: :missing_column("east") }

expect parse("pole,east,north\n1,2\n") fails BadSurvey {
  line: 2,
  problem: :not_csv(:wrong_cell_count),
}

expect parse("pole,east,north\n1,0,0\n01,5,5\n") fails BadSurvey {
  line: 3,
  problem: :repeated_pole(2),
}

expect parse("pole,east,north\n,3,4\n1,0,0\n,3.0,4.0\n") fails BadSurvey {
  line: 4,
  problem: :repeated_position(2),
}

test "ignores two other columns that have the same name" {
  expect parse("Pole,East,SD,North,SD\n,1,0.02,2,0.03\n")
    == [Marker { pole: none, at: Point { east: 1000, north: 2000 }, line: 2 }]
}

type OtherColumn = note | shouted_note | unnamed
type Slot = Int where 0 <= it <= 3

test "other columns change nothing, whatever they're called and wherever they are" (
  others: List<(OtherColumn, Slot)>,
) {
  var names: List<Text> = ["pole", "east", "north"], cells: List<Text> = ["4", "1", "2"]
  for (column, slot) in others {
    names.insert(slot, match column {
      :note => "note"
      :shouted_note => " NOTE"
      :unnamed => ""
    })

    cells.insert(slot, "9")
  }

  expect parse("{names.join(",")}\n{cells.join(",")}\n") == parse("pole,east,north\n4,1,2\n")
}

test "refuses to guess between two columns that it needs" {
  expect parse("pole,east,north,{each("pole", "East", " north")}\n1,2,3,4\n") fails BadSurvey {
    line: 1,
    problem: :not_csv(:duplicate_column),
  }
}

expect parse("pole,east,north\n  \n") == []

expect parse("pole,east,north\n,1,5,2\n") fails BadSurvey {
  line: 2,
  problem: :not_csv(:wrong_cell_count),
}
