// Lemmas about a row's findings, and about the ranking that's made from them.
part of audit

// Verdicts and causes that follow from the evidence are fair, if no recovery in the range is
// missed.
proof fn is_fair_by_evidence(audited: RowAudit, log: CleaningLog, settings: Settings) {
  require audited.judges_by(log, settings.clean_within, settings.range)
  require audited.credits_by(log)
  require every judged in audited.passes {
    if judged.gap is some(gap) and gap.is_recovery() and settings.range.covers(gap.during.end) {
      any recovery in audited.recoveries { recovery.gap == gap }
    }
  }

  claim audited.is_fair(log, settings.range)

  prove every judged in audited.passes {
    if judged.gap is some(gap) { gap.passes.has(judged.pass) }
  }
}

// If every row's findings are true to its records, then so are the passes that the robots are
// ranked by.
proof fn ranked_passes_are_sound(
  robots: [Standing],
  audits: [RowAudit],
  rows: [Row],
  rain: [Period],
  settings: Settings,
) {
  spec passes = audits.flat_map(audited => audited.passes)

  require ranking.accounts_for(robots, passes, settings.clean_within)
  require every audited in audits {
    any row in rows { audited.is_true_to(row, rain, settings) }
  }

  claim every standing in robots {
    if standing.passes.any(judged => judged.verdict.is_failure) { standing.removed is not none }
  }

  claim every standing in robots {
    every judged in standing.passes { settings.range.covers(judged.pass.at) }
  }

  prove every audited in audits {
    every judged in audited.passes { settings.range.covers(judged.pass.at) }
  }

  prove every judged in passes { settings.range.covers(judged.pass.at) }
  prove every audited in audits {
    every judged in audited.passes { ranking.fails_only_on_dust(judged, settings.clean_within) }
  }

  ranking.failures_are_scored(robots, passes, settings.clean_within)
}
