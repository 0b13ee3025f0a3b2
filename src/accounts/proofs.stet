// Ties the rule in downtime.stet, which takes sets of time, to the one in cases.stet.
part of accounts

// Given each region's times, the rule in downtime.stet comes to the same as `Case.counts`.
proof fn agrees_with_case(
  case: Case,
  source: Source,
  measure: Measure,
  regions: [downtime.Region],
) {
  require are_regions_of(case, source, measure, regions)

  claim every instant: Moment {
    case.counts(source, measure, instant)
      == (case.period.elapsed.has(instant)
        and downtime.counts(
          regions,
          case.terms.down_when,
          minimum_for(case, measure),
          max_gap_for(case, source),
          instant,
        ))
  }

  prove every at, name in case.terms.regions {
    lasts_alike_in(case, source, name, regions[at])
  } by {
    agrees_in_region(case, source, name, regions[at])
  }

  outages.lasts_alike(
    at => every region in case.terms.regions { case.is_down(source, region, at) },
    at => any region in case.terms.regions { case.is_up(source, region, at) },
    at => not regions.is_empty() and every region in regions { region.down.has(at) },
    at => any region in regions { region.up.has(at) },
  )
}

spec fn lasts_alike_in(case: Case, source: Source, name: Str, region: downtime.Region) -> Bool {
  every minimum: Duration {
    every max_gap: Duration {
      every instant: Moment {
        outages.lasts(
          at => case.is_down(source, name, at),
          at => case.is_up(source, name, at),
          minimum,
          max_gap,
          instant,
        )
          == outages.lasts(
            at => region.down.has(at),
            at => region.up.has(at),
            minimum,
            max_gap,
            instant,
          )
      }
    }
  }
}

proof fn agrees_in_region(case: Case, source: Source, name: Str, region: downtime.Region) {
  require every instant: Moment {
    region.down.has(instant) == case.is_down(source, name, instant)
      and region.up.has(instant) == case.is_up(source, name, instant)
  }

  claim lasts_alike_in(case, source, name, region)

  outages.lasts_alike(
    at => case.is_down(source, name, at),
    at => case.is_up(source, name, at),
    at => region.down.has(at),
    at => region.up.has(at),
  )
}
