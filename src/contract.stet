// The terms of the agreement with the supplier, as the team writes them in a JSON file.
import json { Json }
import ./credit

pub data Contract {
  supplier: Name,
  currency: Name,
  monthly_fee: credit.Amount,
  regions: Regions,
  down_when: RegionRule,
  minimum_outage_minutes: Int where 0 <= it <= 31 * 24 * 60,  // No month could hold a longer one.
  maintenance_notice_hours: Int where it >= 0,
  maintenance_allowance_minutes: Allowance?,
  credits: Tiers,
  probes: ProbeTerms?,
}

pub Contract is Json { null_is_none = false }

// How many minutes of maintenance may be excused in a month.
pub type Allowance = Int where 0 <= it <= 31 * 24 * 60

// How the probes' checks are read.
pub data ProbeTerms {
  interval_minutes: Int where 1 <= it <= 60 = 1,
  vote: Vote = :unanimous,
  minimum_failing: Int where it >= 1 = 1,
  gap_minutes: Int where 0 <= it <= 60 = 0,
}

// Whether a region is down only when no probe passes, or whenever more fail than pass.
pub type Vote = unanimous | majority

// Whether the service is down when one covered region is, or only when all are at once.
pub type RegionRule = any_region | every_region

pub type Name = Text where not it.is_blank(), "can't be blank"

pub type Regions = List<Name>
  where are_distinct_regions(it), "must name at least one region, each once, and not *"

pub type Tiers = List<credit.Tier> where not it.is_empty(), "must have at least one tier"

// In a status history, this stands for all of the supplier's regions.
const all_regions = "*"

// Whether an entry of the status history that lists these regions is about this one.
pub fn names_region(listed: [Text], region: Str) -> Bool {
  listed.has(region) or listed.has(all_regions)
}

fn are_distinct_regions(names: [Name]) -> Bool {
  not names.is_empty()
    and names.all(name => name != all_regions and names.count(other => other == name) == 1)
}

// A misspelled term is refused, since ignoring it could change what's owed.
pub fn Contract.parse(source: [u8]) -> Contract { json.decode_strict<Contract>(source) }

pub fn Contract.minimum_outage(self) -> Duration { 1m * @minimum_outage_minutes }

pub fn Contract.maintenance_notice(self) -> Duration { 1h * @maintenance_notice_hours }

// Returns none if there's no limit.
pub fn Contract.maintenance_allowance(self) -> Duration? { 1m * try @maintenance_allowance_minutes }

pub fn Contract.probe_terms(self) -> ProbeTerms { @probes else ProbeTerms {} }

pub fn ProbeTerms.interval(self) -> Duration { 1m * @interval_minutes }

pub fn ProbeTerms.max_gap(self) -> Duration { 1m * @gap_minutes }

// How far past a month's edge a check may be, and still bear on an outage inside it.
pub fn Contract.margin(self) -> Duration {
  probes = @probe_terms()
  1m * (@minimum_outage_minutes * (probes.gap_minutes + 1) + probes.interval_minutes - 1)
}
