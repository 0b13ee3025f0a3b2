// Applies the contract's rules about regions, outage length and excused time. The supplier's
// account of a month and the probes' both go through here.
import ./contract { RegionRule }
import ./outages
import ./spans { TimeSet }

// When one covered region was down, when it was found up, and when maintenance excused it.
pub data Region { down: TimeSet, up: TimeSet, excused: TimeSet }

// Returns the time that the contract counts as downtime. An outage is measured before its excused
// part is taken out, since otherwise a window would also excuse a short overrun.
pub fn counted(
  regions: [Region],
  rule: RegionRule,
  minimum: Duration,
  max_gap: Duration = 0s,
) -> TimeSet {
  claim every instant: Moment {
    result.has(instant) == counts(regions, rule, minimum, max_gap, instant)
  }

  // The supplier is only ever charged while some region is down without an excuse.
  claim every instant: Moment {
    if result.has(instant) {
      any region in regions { region.down.has(instant) and not region.excused.has(instant) }
    }
  }

  match rule {
    :any_region => {
      TimeSet.union_of(regions.map(region => {
        outages.lasting(region.down, region.up, minimum, max_gap).without(region.excused)
      }))
    }
    :every_region => {
      excused = TimeSet.union_of(regions.map(region => region.excused))
      up = TimeSet.union_of(regions.map(region => region.up))
      down = down_together(regions)
      proof outages.lasts_alike(
        at => down.has(at),
        at => up.has(at),
        at => not regions.is_empty() and every region in regions { region.down.has(at) },
        at => any region in regions { region.up.has(at) },
      )
      outages.lasting(down, up, minimum, max_gap).without(excused)
    }
  }
}

pub spec fn counts(
  regions: [Region],
  rule: RegionRule,
  minimum: Duration,
  max_gap: Duration,
  instant: Moment,
) -> Bool {
  match rule {
    :any_region => any region in regions {
      outages.lasts(at => region.down.has(at), at => region.up.has(at), minimum, max_gap, instant)
        and not region.excused.has(instant)
    }
    :every_region => (every region in regions { not region.excused.has(instant) })
      and outages.lasts(
        at => not regions.is_empty() and every region in regions { region.down.has(at) },
        at => any region in regions { region.up.has(at) },
        minimum,
        max_gap,
        instant,
      )
  }
}

fn down_together(regions: [Region]) -> TimeSet {
  claim every instant: Moment {
    result.has(instant)
      == (not regions.is_empty() and every region in regions { region.down.has(instant) })
  }

  first = regions.first() else return TimeSet.empty()
  var together = first.down
  for region in regions { together = together.intersection(region.down) }

  together
}
