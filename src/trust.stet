// Picks the markers whose movement is known to be the ice's. Only those are measured.
import ./ambiguity { Ambiguity }
import ./layout { Layout }
import ./pairing { Pairing }
import ./strays { Stray, is_replanted }

pub fn trusted_markers(
  pairing: Pairing,
  layout: Layout,
  ambiguities: [Ambiguity?],
  strays: [Stray],
) -> List<Size> {
  claim every marker: Size {
    result.has(marker) == is_trusted(marker, pairing, layout, ambiguities, strays)
  }

  pairing.paired().filter(marker => {
    not ambiguity.covers(marker, layout, ambiguities)
      and not strays.any(stray => stray.marker == marker and stray.is_replanted)
  })
}

pub spec fn is_trusted(
  marker: Size,
  pairing: Pairing,
  layout: Layout,
  ambiguities: [Ambiguity?],
  strays: [Stray],
) -> Bool {
  pairing.partners.get(marker) is some(some(_))
    and not (layout.places.get(marker) is some(some(place))
      and ambiguities.get(place.row) is some(some(_)))
    and not is_replanted(marker, strays)
}
