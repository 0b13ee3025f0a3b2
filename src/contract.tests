import ./samples { contract_json, contract_with_allowance, contract_with_probes }

test "a contract is read exactly" {
  terms = Contract.parse(contract_json)
  expect terms.monthly_fee == 12_000
  expect terms.regions == ["eu", "us"] and terms.down_when == :any_region
  expect terms.minimum_outage() == 5m and terms.maintenance_notice() == 72h
  expect terms.credits[0] == credit.Tier { below: 99.9, percent: 10 }
}

test "a term that's misspelled, out of range or too precise to keep is refused" {
  (right, wrong) = each(
    ("down_when", "down_if"),
    ("any_region", "some_region"),
    ("12000", "-1"),
    ("12000", "0.001"),
    (`"eu", "us"`, ""),
    (`"eu", "us"`, `"eu", "eu"`),
    (`"eu", "us"`, `"*"`),
    (`"Acme"`, `" "`),
    (": 5,", ": -5,"),
    (": 72,", ": -72,"),
    ("99.9", "100.1"),
    ("99.9", "99.99999"),
    (": 25", ": 125"),
  )
  expect Contract.parse(contract_json.replace(right, wrong)) fails json.Error { .. }
}

test "each term for the probes has a default, and may be at either end of its range" {
  usual = ProbeTerms { interval_minutes: 1, vote: :unanimous, minimum_failing: 1, gap_minutes: 0 }
  expect Contract.parse(contract_json).probe_terms() == usual

  (written, read) = each(
    (`{}`, usual),
    (`{"interval_minutes": 1, "vote": "unanimous", "minimum_failing": 1, "gap_minutes": 0}`, usual),
    (`{"interval_minutes": 60}`, ProbeTerms { ..usual, interval_minutes: 60 }),
    (`{"vote": "majority"}`, ProbeTerms { ..usual, vote: :majority }),
    (`{"minimum_failing": 1000000}`, ProbeTerms { ..usual, minimum_failing: 1_000_000 }),
    (`{"gap_minutes": 60}`, ProbeTerms { ..usual, gap_minutes: 60 }),
  )
  expect Contract.parse(contract_with_probes(written)).probes == read
}

test "the maintenance allowance is optional, and may be at either end of its range" {
  expect Contract.parse(contract_json).maintenance_allowance() is none

  (written, read) = each(("0", 0s), ("240", 4h), ("44640", 24h * 31))
  expect Contract.parse(contract_with_allowance(written)).maintenance_allowance() == read
}
