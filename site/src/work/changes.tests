import ../rules/figures { Source }
import ../helpers/builders { balance, span }

test "a balance that gives way is restated, rounded, or at odds with its own filing" {
  (first, second, reason) = each(
    (balance(3, 40), balance(3, 50, recency: 1), Reason.restated),
    (balance(3, 50), balance(3, 40), Reason.conflict),
    (
      balance(3, 40),
      Balance { ..balance(3, 50), source: Source { ..builders.source(1), precision: 100 } },
      Reason.rounding,
    ),
  )
  cash = Series.balances([first, second])
  disputes = Disputes(cash, 12)
  expect disputes.changes.map(change => (change.was, change.now, change.reason))
    == [(40, 50, reason)]
  value = cash.value(span(0, 3), false) else panic("it's reported")
  expect notes_on(value, span(0, 3), disputes, 12, :units).map(note => note.is_caution)
    == [reason == :conflict]
}
