// Writes a month's assessment for people to read.
import time
import unicode
import ./assessment { Assessment }
import ./bill { Bill }
import ./cases { Case }
import ./chronicle
import ./contract { Contract }
import ./credit { Money }
import ./evidence { Evidence }
import ./spans { Span, TimeSet }
import ./surveys { Standings }
import ./wording

pub fn text(case: Case) -> Text {
  assessed = assessment.assess(case)
  bill = Bill.of(case, assessed)
  entries = chronicle.entries(case.saved, case.period.month, case.terms.maintenance_notice())
  standings = assessed.survey.standings
  elapsed = case.period.elapsed
  var sections: List<Text> = [
    heading(case),
    comparison(case, assessed, bill),
    silence(standings, elapsed),
  ]
  if too_few(standings, elapsed) is some(paragraph) { sections.push(paragraph) }
  sections.push(demand(case, assessed, bill))
  (sections + disputes(case, assessed, entries) + [status_history(entries)]).join("\n")
}

fn heading(case: Case) -> Text {
  terms = case.terms
  period = case.period
  regions = wording.names(terms.regions.map(region => region[..]))
  which = match terms.down_when {
    :any_region => "in any of {regions}"
    :every_region => "in all of {regions} at once"
  }

  limit = terms.maintenance_allowance().map(most => ", up to {wording.length(most)} a month")
  var lines = """
    {wording.safe(terms.supplier)}, {time.date(period.month.start).year_month()} (UTC)
    Monthly fee: {money(terms, terms.monthly_fee)}
    Counted: outages of {wording.length(terms.minimum_outage())} or more {which}
    Excused: maintenance announced {terms.maintenance_notice_hours} h or more ahead{limit else ""}

    """
  if terms.probes is some(probes) {
    lines += "Probes: every {probes.interval_minutes} min, {probes.vote.name}, at least {probes.minimum_failing} failing, gaps up to {probes.gap_minutes} min\n"
  }

  if period.watched.end < period.month.end + terms.margin() {
    lines += "PROVISIONAL: nothing after {wording.moment(period.watched.end)} is counted yet.\n"
  }

  lines
}

fn comparison(case: Case, assessed: Assessment, bill: Bill) -> Text {
  // Each heading has its own credit at the foot of its column.
  claim before unicode.format_table(cells, _) {
    cells[0] == ["", "Admitted", "Observed", "Claimed"]
      and cells[cells.size - 1] == [
        "Credit",
        money(case.terms, bill.admitted.amount),
        money(case.terms, bill.observed.amount),
        money(case.terms, bill.claimed.amount),
      ]
  }

  accounts = [assessed.admitted, assessed.observed]
  credits = [bill.admitted, bill.observed, bill.claimed]
  rows: List<List<Text>> = [
    ["", "Admitted", "Observed", "Claimed"],
    row("Down", accounts.map(side => wording.length(side.down.length()))),
    row("  less short outages", accounts.map(side => difference(side.down, side.long_enough))),
    row("  less maintenance", accounts.map(side => difference(side.long_enough, side.counted))),
    row("Downtime", credits.map(one => wording.length(one.downtime))),
    row("Availability", credits.map(one => "{one.uptime.shown()}%")),
    row("Share of the fee", credits.map(one => "{one.share.text().without_trailing_zeros()}%")),
    row("Credit", credits.map(one => money(case.terms, one.amount))),
  ]
  unicode.format_table(rows, [:left, :right, :right, :right])
}

fn row(label: Str, cells: [Text]) -> List<Text> { [Text(label)] + cells }

fn difference(whole: TimeSet, part: TimeSet) -> Text {
  wording.length(whole.without(part).length())
}

fn money(terms: Contract, amount: Money) -> Text {
  "{wording.safe(terms.currency)} {amount.text().with_commas()}"
}

fn silence(standings: Standings, elapsed: Span) -> Text {
  var lines = "Time with no probe result, which is evidence of nothing:\n"
  for region, standing in standings {
    silent = standing.silent(elapsed).length()
    remark = if silent == elapsed.length() { " (all of it)" } else { "" }
    lines += "  {wording.safe(region)}: {wording.length(silent)}{remark}\n"
  }

  lines
}

// Returns none if there was no such time in any region.
fn too_few(standings: Standings, elapsed: Span) -> Text? {
  var lines = "Time in which probes failed, but too few to count:\n", has_any = false
  for region, standing in standings {
    total = standing.too_few(elapsed).length()
    if total > 0s { has_any = true }
    lines += "  {wording.safe(region)}: {wording.length(total)}\n"
  }

  if has_any { lines } else { none }
}

fn demand(case: Case, assessed: Assessment, bill: Bill) -> Text {
  claim if bill.claimed.amount > 0 {
    result.starts_with("CLAIM\nWe claim {money(case.terms, bill.claimed.amount)} for ")
  } else {
    result.starts_with("CLAIM\nNo credit is due for ")
  }

  claim if bill.at_stake > 0 {
    result.contains(
      ".\n{money(case.terms, bill.at_stake)} of that rests on the disputed minutes.\n"
    )
  }

  owed = bill.claimed.amount
  total = wording.length(bill.claimed.downtime)
  admitted = wording.length(bill.admitted.downtime)
  disputed = wording.length(bill.disputed)

  opening = if owed > 0 { "We claim {money(case.terms, owed)}" } else { "No credit is due" }
  var lines =
    "CLAIM\n{opening} for {total} of downtime: {admitted} admitted and {disputed} disputed.\n"
  if bill.at_stake > 0 {
    lines += "{money(case.terms, bill.at_stake)} of that rests on the disputed minutes.\n"
  }

  edges = assessed.observed.counted.without(assessed.claimed).length()
  if edges > 0s {
    lines += "Not claimed: {wording.length(edges)} observed in minutes that are partly admitted.\n"
  }

  withdrawn = assessed.unconfirmed.length()
  if withdrawn > 0s {
    lines += "Not claimed: {wording.length(withdrawn)} edited out of incidents, which the probes don't confirm.\n"
  }

  if assessed.survey.past_allowance_from is some(first) {
    lines += "Maintenance is past the allowance from {wording.moment(first)}.\n"
  }

  for id in assessed.still_open { lines += "Still open: {wording.safe(id)}\n" }

  lines
}

// Returns a paragraph for each disputed stretch.
fn disputes(case: Case, assessed: Assessment, entries: [chronicle.Entry]) -> List<Text> {
  proved require assessed.survey.is_right(case)

  failures = Evidence.of(case, assessed.survey)
  assessed.disputes.map(dispute => {
    span = dispute.span
    var lines = "Disputed: {wording.span(span)}, {wording.length(span.length())}, {dispute.admission.description}\n"
    for line in failures.lines(span) { lines += "  {line}\n" }

    related = entries.filter_map(entry => if entry.touches(span) { entry.id[..] } else { none })
    if not related.is_empty() { lines += "  See {wording.names(related)} below.\n" }
    lines
  })
}

fn status_history(entries: [chronicle.Entry]) -> Text {
  if entries.is_empty() { return "STATUS HISTORY\nIt has nothing for this month.\n" }
  "STATUS HISTORY\n" + entries.map(entry => entry.text).join("")
}
