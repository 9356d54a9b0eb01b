// The markers that the report lists as out of line.
import ./geometry { Vector }
import ./layout { Layout }

// A marker that moved by `offset` more than it should have. replanting.stet says when a flag is
// called replanted, and vetting.stet when a pole is. Otherwise the row itself bends there.
pub data Stray { marker: Size, offset: Vector, is_replanted: Bool }

// Lists the strays in order along the rows, and then the poles. A replanted flag isn't also a bend.
pub fn combine(replanted: [Stray], bent: [Stray], layout: Layout) -> List<Stray> {
  proved require every stray in bent { not stray.is_replanted }

  claim every marker: Size {
    is_replanted(marker, result) == is_replanted(marker, replanted)
  }

  taken = Set.of(replanted.map(stray => stray.marker))
  (replanted + bent.filter(stray => not taken.has(stray.marker))).sorted_by(stray => {
    place = layout.places[stray.marker] else return (layout.rows.size, 0)
    (place.row, place.position)
  })
}

pub spec fn is_replanted(marker: Size, strays: [Stray]) -> Bool {
  any stray in strays { stray.marker == marker and stray.is_replanted }
}
