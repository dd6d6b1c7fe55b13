// The fields that a report and a statement both show. They're in two groups, because a report has
// its `is_current` in between.
import json { Json }
import time { YearMonth }
import ./figures { Percent }
import ./promise { Assessment, Percentage, Verdict }
import ./rule { Rule }
import ./state { Circuit, Report }

// A month's figures, and what they were computed by.
pub data FiguresView {
  month: YearMonth,
  availability_percent: Percent?,
  available: Int,
  unavailable: Int,
  excluded: Int,
  maintenance: Int,
  no_sample: Int,
  interval_seconds: Int,
  rule: Rule,
  follows_outage: Bool,
}

pub FiguresView is Json { writes_null = true }

pub fn FiguresView.new(circuit: Circuit, month: YearMonth, report: Report) -> FiguresView {
  figures = report.figures
  FiguresView {
    month,
    availability_percent: figures.percent(),
    available: figures.available,
    unavailable: figures.unavailable,
    excluded: figures.excluded(),
    maintenance: figures.maintenance,
    no_sample: figures.no_sample,
    interval_seconds: circuit.interval_seconds,
    rule: report.rule,
    follows_outage: report.was_down,
  }
}

// These are all null if no terms apply.
pub data AssessmentView {
  promised_percent: Percentage?,
  verdict: Verdict?,
  credit_percent: Percentage?,
}

pub AssessmentView is Json { writes_null = true }

pub fn AssessmentView.new(assessment: Assessment?) -> AssessmentView {
  AssessmentView {
    promised_percent: assessment?.promised_percent,
    verdict: assessment?.verdict,
    credit_percent: assessment?.credit_percent,
  }
}
