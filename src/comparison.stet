// Runs each stage of the comparison in turn.
import ./ambiguity { Ambiguity }
import ./bends
import ./coverage { Overhang }
import ./drift { Drift }
import ./forecast { Forecast }
import ./layout { Layout }
import ./limits { Limits }
import ./matching
import ./neighbors
import ./pairing { Pairing }
import ./profile { Profile }
import ./reach { Target }
import ./replanting
import ./rigid { Motion }
import ./sliding
import ./slip { Slip }
import ./strain { Link, Stretch }
import ./strays { Stray }
import ./survey { Marker, has_distinct_poles, points_of }
import ./trust
import ./vetting
import ./zones { Zone }

// Markers are named by their indexes in the earlier survey.
pub data Comparison {
  limits: Limits,
  layout: Layout,
  pairing: Pairing,
  targets: List<Target>,            // where each marker was looked for
  ambiguities: List<Ambiguity?>,    // one for each row
  overhangs: List<List<Overhang>>,  // each row's flags that are beyond the poles
  strays: List<Stray>,
  links: List<Link>,
  stretches: List<Stretch>,
  slips: List<Slip?>,  // one for each link
  zones: List<Zone>,   // the unusual ones
  drift: Drift,        // fitted to the markers that were measured
}

pub fn compare(before: [Marker], after: [Marker], limits: Limits = Limits {}) -> Comparison {
  claim if succeeds {
    result.pairing.before == before and result.pairing.after == after
  }

  claim if succeeds and has_distinct_poles(before) { result.pairing.has_poles_paired(before.size) }

  // No flag is paired with one that's outside the area where it was looked for.
  claim if succeeds { matching.is_within_reach(result.pairing, result.targets) }

  // The stretches are the lengths that are unusual by the caller's limits, and nothing else.
  claim if succeeds {
    result.limits == limits
      and result.stretches.flat_map(stretch => stretch.links)
        == result.links.filter(link => link.is_unusual(limits))
  }

  // The zones hold every length that slipped by more than the caller's limits, and no other.
  claim if succeeds {
    every i: Size {
      zones.is_listed(i, result.zones) == slip.has_slipped(result.links, i, result.pairing, limits)
    }
  }

  // Each length is right, and is between two paired markers whose movement is the ice's.
  claim if succeeds {
    every link in result.links {
      link.is_measured_in(result.pairing)
        and result.is_trusted(link.ends.first)
        and result.is_trusted(link.ends.second)
    }
  }

  // Along a row, each such flag is measured to the next one, so no crack can fall between two.
  claim if succeeds { result.has_rows_measured(result.links) }

  // A row that could be slid is ambiguous, and nothing is measured to an ambiguous row.
  claim if succeeds {
    result.ambiguities.size == result.layout.rows.size and every number, row in result.layout.rows {
      match result.ambiguities[number] {
        none => not sliding.could_slide(row, result.pairing, result.targets)
          and sliding.find_as_paired(row, result.pairing, result.targets) is none
        some(_) => every link in result.links {
          not row.flags.has(link.ends.first) and not row.flags.has(link.ends.second)
        }
      }
    }
  }

  // No row is called a close call unless it is one.
  claim if succeeds {
    every ambiguity in result.ambiguities {
      if ambiguity is some(:close_call(call)) { sliding.is_close(call.fits) }
    }
  }

  // Every flag of a row that's beyond the steady poles is listed, and no other.
  claim if succeeds {
    result.overhangs.size == result.layout.rows.size and every number, row in result.layout.rows {
      coverage.holds_just_those_beyond(
        result.overhangs[number],
        points_of(before, row.flags),
        points_of(before, vetting.steady_poles(Pairing.of_poles(before, after))),
      )
    }
  }

  // If every paired marker was only shifted and rotated, there's no strain to inspect.
  claim if succeeds {
    every motion: Motion {
      if result.is_carried_by(motion) { result.stretches.is_empty() }
    }
  }

  // Nor is there any slip.
  claim if succeeds {
    every motion: Motion {
      if result.is_carried_by(motion) { result.zones.is_empty() }
    }
  }

  // Work out which marker is which.
  var pairing = Pairing.of_poles(before, after)
  poles = vetting.steady_poles(pairing)
  layout = Layout.of(before)
  forecast = Forecast.of(pairing, layout, poles)
  matching.pair_flags(edit pairing, forecast.targets)
  ambiguities = layout.rows.map(row => ambiguity.find(row, pairing, layout, forecast, poles))
  pole_points = points_of(before, poles)
  overhangs = layout.rows.map(row => coverage.overhangs(points_of(before, row.flags), pole_points))

  // Set aside the replanted markers. The final drift depends on which those are, so the rows are
  // judged against the forecast's.
  profiles = List.filled_by(layout.rows.size, number => {
    if ambiguities[number] is not none { return none }
    Profile.of_row(layout.rows[number], pairing, forecast.drift)
  })

  replanted =
    replanting.find(profiles, limits) + vetting.astray_poles(pairing, poles, forecast.targets)
  trusted = trust.trusted_markers(pairing, layout, ambiguities, replanted)

  // Measure the rest.
  links = measure(trusted, pairing, layout)
  slips = slip.measure(links, pairing, limits)
  compared = Comparison {
    strays: strays.combine(replanted, bends.find(profiles, links, slips, limits), layout),
    stretches: strain.unusual_stretches(links, limits),
    zones: zones.find(links, slips, layout),
    drift: drift.fit(pairing.tracks(trusted)),
    targets: forecast.targets,
    limits,
    layout,
    pairing,
    ambiguities,
    overhangs,
    links,
    slips,
  }

  prove every motion: Motion {
    if compared.is_carried_by(motion) { compared.stretches.is_empty() }
  } by {
    has_no_stretches(compared, motion)
  }

  prove every motion: Motion {
    if compared.is_carried_by(motion) { compared.zones.is_empty() }
  } by {
    has_no_zones(compared, motion)
  }

  compared
}

fn measure(trusted: [Size], pairing: Pairing, layout: Layout) -> List<Link> {
  claim every link in result {
    link.is_measured_in(pairing) and trusted.has(link.ends.first) and trusted.has(link.ends.second)
  }

  claim every number, row in layout.rows {
    neighbors.links_all(
      result.map(link => link.ends),
      row.flags.filter(flag => trusted.has(flag)),
      number,
    )
  }

  neighbors.among(trusted, layout).map(ends => strain.measure(pairing, ends))
}

proof fn has_no_zones(compared: Comparison, motion: Motion) {
  require compared.is_carried_by(motion)
  require every link in compared.links { link.is_measured_in(compared.pairing) }
  require every zone in compared.zones { not zone.links.is_empty() }
  require every i: Size {
    zones.is_listed(i, compared.zones)
      == slip.has_slipped(compared.links, i, compared.pairing, compared.limits)
  }

  claim compared.zones.is_empty()

  if compared.zones.first() is some(zone) {
    slip.has_not_slipped(motion, compared.links, zone.links[0], compared.pairing, compared.limits)
  }
}

proof fn has_no_stretches(compared: Comparison, motion: Motion) {
  require compared.is_carried_by(motion)
  require every link in compared.links { link.is_measured_in(compared.pairing) }
  require every stretch in compared.stretches { not stretch.links.is_empty() }
  require compared.stretches.flat_map(stretch => stretch.links)
    == compared.links.filter(link => link.is_unusual(compared.limits))

  claim compared.stretches.is_empty()

  pairing = compared.pairing
  prove every link in compared.links { not link.is_unusual(compared.limits) } by {
    (a, b) = (link.ends.first, link.ends.second)
    if pairing.partners[a] is some(a2) and pairing.partners[b] is some(b2) {
      (from, to) = (pairing.before, pairing.after)
      rigid.keeps_length(
        motion,
        from[a].at,
        from[b].at,
        to[a2].at,
        to[b2].at,
        link.before,
        link.after,
      )
    }
  }
}

spec fn Comparison.is_trusted(self, marker: Size) -> Bool {
  trust.is_trusted(marker, @pairing, @layout, @ambiguities, @strays)
}

spec fn Comparison.has_rows_measured(self, links: [Link]) -> Bool {
  every number, row in @layout.rows {
    neighbors.links_all(
      links.map(link => link.ends),
      row.flags.filter(flag => @is_trusted(flag)),
      number,
    )
  }
}

spec fn Comparison.is_carried_by(self, motion: Motion) -> Bool { motion.carries(@pairing) }
