// Arguments and contracts that are refused.
import server/scenarios { Peers, run_command, write_file }
import ../main { Servers, report_command, with_servers, without_servers }
import ../samples { contract_json, contract_with_allowance, contract_with_probes }

with scenarios
with Peers = Servers {}

test "a wrong month or contract is refused" {
  (right, wrong, reason) = each(
    ("2027-02", "2027-13", "MONTH"),
    ("2027-02", "2027-04", "nothing to report"),
    ("contract.json", "missing.json", "can't read the contract"),
    ("contract.json", "zenith.json", "the contract is with Zenith"),
  )
  with_servers(() => {
    write_file("zenith.json", contract_json.replace("Acme", "Zenith"))
    result = run_command(report_command.replace(right, wrong))
    expect result.exit_code == 2 and result.stdout == "" and result.stderr.contains(reason)
  })
}

fn expect_refusal(terms: Str, reason: Str) {
  with_servers(() => {
    write_file("contract.json", terms)
    result = run_command(report_command)
    expect result.exit_code == 2 and result.stdout == "" and result.stderr.contains(reason)
  })
}

test "an unknown term for the probes is refused, and a wrong value by its name" {
  (written, term) = each(
    (`{"interval_minutes": 61}`, "interval_minutes"),
    (`{"interval_minutes": 5, "vote": "most"}`, "vote"),
    (`{"vote": "majority", "minimum_failing": 0}`, "minimum_failing"),
    (`{"gap_minutes": -1}`, "gap_minutes"),
    (`{"interval_minutes": 0}`, "interval_minutes"),
    (`{"interval_minutes": 1.5}`, "interval_minutes"),
    (`{"interval_minutes": "5"}`, "interval_minutes"),
    (`{"vote": null}`, "vote"),
    (`{"vote": {"majority": []}}`, "vote"),
    (`{"minimum_failing": true}`, "minimum_failing"),
    (`{"gap_minutes": 61}`, "gap_minutes"),
    (`{"gap_minutes": null}`, "gap_minutes"),
    (`{"quorum": 2}`, "isn't allowed"),
    ("[]", "probes"),
    ("null", "probes"),
  )
  expect_refusal(contract_with_probes(written), term)
}

test "a wrong allowance is refused by its name" {
  written =
    each("-1", "44641", "90.5", "null", "60.0", `"60"`, "true", "[60]", "1e99", "9".repeat(30))
  expect_refusal(contract_with_allowance(written), "maintenance_allowance_minutes")
}

test "a contract with half of a surrogate pair is refused" {
  expect_refusal(contract_json.replace("Acme", `Acme \ud83d`), "surrogate")
}

test "a contract with no tiers is refused" {
  (other_terms, _) = contract_json.cut_text(`"credits"`)
  expect_refusal("{other_terms}\"credits\": []\}", "at least one tier")
}

test "a minimum outage that no month could hold is refused" {
  expect_refusal(contract_json.replace(": 5,", ": 44641,"), "minimum_outage_minutes")
}

test "the longest minimum outage is accepted, and the report then needs PROBES_URL" {
  without_servers(() => {
    write_file("contract.json", contract_json.replace(": 5,", ": 44640,"))
    result = run_command(report_command)
    expect result.exit_code == 2 and result.stdout == ""
    expect result.stderr.contains("PROBES_URL isn't set")
  })
}
