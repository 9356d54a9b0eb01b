// Finds the flags that are out of line with their row.
//
// A crack puts a row's pieces out of line with one another, and that's already listed as slip. So
// this comes after the slips are known, and judges a cracked row a piece at a time.
import ./chains { min_row_size }
import ./geometry
import ./limits { Limits }
import ./lists { indexes_where }
import ./neighbors { Neighbors }
import ./profile { Profile }
import ./slip { Slip }
import ./strain { Link }
import ./strays { Stray }

// A length whose slip is unusual.
data Cut { ends: Neighbors, is_to_left: Bool }

// `rows` has an entry for each row, and `slips` one for each link. Some of the flags that this
// returns may be replanted too, which `strays.combine` settles.
pub fn find(rows: [Profile?], links: [Link], slips: [Slip?], limits: Limits) -> List<Stray> {
  claim every stray in result { not stray.is_replanted }

  cuts = cuts_in(links, slips).group_by(cut => cut.ends.row)
  var found = List<Stray>()
  for number, profile in rows {
    row = profile else continue
    if cuts.get(Size(number)) is some(row_cuts) and pieces_of(row, row_cuts) is some(pieces) {
      found += pieces.flat_map(piece => out_of_line(piece, limits))
    } else {
      found += out_of_line(row, limits)
    }
  }

  found
}

fn cuts_in(links: [Link], slips: [Slip?]) -> List<Cut> {
  var cuts = List<Cut>()
  for i, link in links {
    if slips[i] is some(found) and found.is_unusual {
      cuts.push(Cut { ends: link.ends, is_to_left: found.is_to_left() })
    }
  }

  cuts
}

// `cuts` are the row's own, in order along it. Returns none unless they all slipped one way, and
// each piece could be a row. A flag that a cut steps over is in no piece.
fn pieces_of(row: Profile, cuts: [Cut]) -> List<Profile>? {
  if Set.of(cuts.map(cut => cut.is_to_left)).size > 1 { return none }
  var spans = List<(Size, Size)>(), start: Size = 0
  for cut in cuts {
    rest = row.flags[start..]
    (some(behind), some(ahead)) = (rest.find(cut.ends.first), rest.find(cut.ends.second))
      else panic("a row's links are in order along it")
    spans.push((start, start + behind))
    start += ahead
  }

  spans.push((start, row.flags.size - 1))
  if spans.any(((first, last)) => last - first + 1 < min_row_size) { return none }
  spans.map(((first, last)) => row.piece(first, last))
}

fn out_of_line(row: Profile, limits: Limits) -> List<Stray> {
  claim every stray in result { not stray.is_replanted }

  limit = geometry.meters(limits.offset.units)
  indexes_where(row.left_of_line, meters => meters.abs() > limit).map(i => Stray {
    marker: row.flags[i],
    offset: row.direction.perpendicular() * row.left_of_line[i],
    is_replanted: false,
  })
}
