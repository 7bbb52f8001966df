// How a level's total stands against its budget and its exceptions.
import json { Json }
import sql { Row }

pub type BudgetBytes = Int where 0 <= it <= 1 << 40
pub type ExtraBytes = Int where 1 <= it <= 1 << 40

pub type Status = pending | approved | rejected | revoked
pub Status is Json
pub Status is Row

// The part of an exception that decides what it allows.
pub data Terms { extra_bytes: ExtraBytes, status: Status, expires_at: Moment? }
pub Terms is Row

pub fn has_expired(expires_at: Moment?, now: Moment) -> Bool {
  expires_at is some(end) and end <= now
}

fn Terms.is_in_force(self, now: Moment) -> Bool {
  @status == :approved and not has_expired(@expires_at, now)
}

pub type Verdict = no_budget | within_budget | within_exceptions | over_budget

pub data Standing {
  budget_bytes: BudgetBytes?,
  exception_bytes: Int,
  over_bytes: Int,  // How much has to go for the level to pass.
  verdict: Verdict,
}

pub Standing is Json { writes_null = true }

// The most that the level may load, if it has a budget.
pub fn Standing.allowed_bytes(self) -> Int? { (try @budget_bytes) + @exception_bytes }

spec fn granted(exceptions: [Terms], now: Moment) -> Int {
  exceptions.sum(terms => match (terms.status, terms.expires_at) {
    (:approved, none) => terms.extra_bytes
    (:approved, some(end)) if now < end => terms.extra_bytes
    else => 0
  })
}

pub fn judge(
  total_bytes: Int,
  budget_bytes: BudgetBytes?,
  exceptions: [Terms],
  now: Moment,
) -> Standing {
  claim result.budget_bytes == budget_bytes and result.exception_bytes == granted(exceptions, now)
  claim (result.verdict == :no_budget) == (budget_bytes is none)
  claim if budget_bytes is some(budget) {
    (result.verdict == :within_budget) == (total_bytes <= budget)
      and (result.verdict == :over_budget) == (total_bytes > budget + granted(exceptions, now))
      and result.over_bytes == max(total_bytes - budget - granted(exceptions, now), 0)
  }

  // Asking is never enough to get a heavy level through.
  claim if budget_bytes is some(budget) and total_bytes > budget {
    result.verdict == :over_budget or any terms in exceptions { terms.status == :approved }
  }

  exception_bytes =
    exceptions.sum(terms => if terms.is_in_force(now) { terms.extra_bytes } else { 0 })
  budget = budget_bytes
    else return Standing { budget_bytes, exception_bytes, over_bytes: 0, verdict: :no_budget }
  over_bytes = max(total_bytes - budget - exception_bytes, 0)
  verdict: Verdict = if total_bytes <= budget {
    :within_budget
  } else if over_bytes == 0 {
    :within_exceptions
  } else {
    :over_budget
  }

  Standing { budget_bytes, exception_bytes, over_bytes, verdict }
}
