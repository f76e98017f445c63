// Finds out whether a sentence was unusually easy. It's compared with the other sentences in the
// same conditions, so that one that happened to be played in little noise doesn't seem easy.
import json { Json }

const min_answers = 3
const min_lead_points: Percent = 20
const min_standard_errors = 2.0

// Some answers, and the sum of the shares of their key words that were heard, each from 0 to 1.
pub data Sample { answers: Int = 0, shares: F64 = 0.0 }

// One sentence's answers in one condition, and all of the answers in that condition.
pub data Comparison { own: Sample, all: Sample }

pub type Percent = Decimal(1)

// `answers` counts only those that had another sentence's to be compared with.
pub data Lead is Json { answers: Int, percent_heard: Percent, percent_expected: Percent }

// Returns none unless the sentence is far enough ahead of the others to matter, and too far for
// luck.
pub fn unusual_lead(comparisons: [Comparison]) -> Lead? {
  var answers = 0, heard = 0.0, expected = 0.0, variance = 0.0
  for Comparison { own, all } in comparisons {
    if own.answers == all.answers { continue }
    (own_count, other_count) = (F64(own.answers), F64(all.answers - own.answers))
    answers += own.answers
    heard += own.shares
    expected += own_count * (all.shares - own.shares) / other_count

    // Key words tend to be heard or lost together, so this takes each answer as all or nothing,
    // which is the most that it could vary.
    pooled = all.shares / F64(all.answers)
    variance += pooled * (1.0 - pooled) * own_count * (1.0 + own_count / other_count)
  }

  if answers < min_answers { return none }
  lead = Lead {
    answers,
    percent_heard: percent(heard, answers),
    percent_expected: percent(expected, answers),
  }

  matters = lead.points() >= min_lead_points
  if matters and heard - expected >= min_standard_errors * variance.sqrt() { lead } else { none }
}

// The lead in percentage points.
pub fn Lead.points(self) -> Percent { @percent_heard - @percent_expected }

fn percent(shares: F64, answers: Int) -> Percent {
  Percent.from_float(100.0 * shares / F64(answers), :half_even) else panic("a share is from 0 to 1")
}
