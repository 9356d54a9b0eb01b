// Says which markers the report and the tables mark as uncertain.
import ./ambiguity
import ./comparison { Comparison }
import ./reach { Target }

pub fn is_in_ambiguous_row(compared: Comparison, marker: Size) -> Bool {
  ambiguity.covers(marker, compared.layout, compared.ambiguities)
}

// Beyond a rift, a row's last flags can be this far past where any of its flags was expected.
const max_slide_in_steps = 3.0

// Whether a marker of the later survey stands where it could belong to an ambiguous row.
pub fn is_near_ambiguous_row(compared: Comparison, later: Size) -> Bool {
  marker = compared.pairing.after[later]
  marker.is_flag() and compared.layout.flags.any(flag => {
    place = compared.layout.places[flag] else return false
    target = compared.targets[flag]
    along = max(target.along, max_slide_in_steps * compared.layout.rows[place.row].usual_step)
    is_in_ambiguous_row(compared, flag)
      and Target { ..target, along }.misfit(marker.at.vector()) < 1.0
  })
}
