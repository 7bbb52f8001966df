const noon = Moment.epoch() + 12h

fn extra(extra_bytes: ExtraBytes, status: Status = :approved, expires_at: Moment? = none) -> Terms {
  Terms { extra_bytes, status, expires_at }
}

test "a level may use its budget and its exceptions to the last byte" {
  exceptions = [extra(10), extra(5)]
  expect judge(100, 100, exceptions, noon).verdict == :within_budget
  expect judge(101, 100, exceptions, noon).verdict == :within_exceptions
  expect judge(115, 100, exceptions, noon).verdict == :within_exceptions
  expect judge(116, 100, exceptions, noon)
    == Standing { budget_bytes: 100, exception_bytes: 15, over_bytes: 1, verdict: :over_budget }
  expect judge(116, none, exceptions, noon).verdict == :no_budget
  expect judge(0, 0, [], noon).verdict == :within_budget
}

test "an exception that isn't approved allows nothing" {
  status = each(Status.pending, Status.rejected, Status.revoked)
  expect judge(101, 100, [extra(10, status)], noon).over_bytes == 1
}

test "an exception ends at the moment that it expires" {
  exceptions = [extra(10, expires_at: noon)]
  expect judge(101, 100, exceptions, noon - 1us).verdict == :within_exceptions
  expect judge(101, 100, exceptions, noon).verdict == :over_budget
}
