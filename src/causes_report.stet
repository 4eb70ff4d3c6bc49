// The report on what caused a log's waiting, and on whether its rescues helped.
import unicode
import ./ledger { Ledger, Waiting }
import ./replay { Findings }
import ./wording { amount }

data Shares { circles: Waiting = 0, stalled: Waiting = 0, free: Waiting = 0 }

fn shares_of(ledger: Ledger) -> Shares {
  var shares = Shares {}
  for cause, waiting in ledger.by_cause {
    match cause {
      :circle(_, _) => shares.circles += waiting
      :stalled(_) => shares.stalled += waiting
      :free => shares.free += waiting
    }
  }

  shares
}

fn totals(ledger: Ledger) -> Text {
  shares = shares_of(ledger)
  unicode.format_table(
    [
      ["Behind circles", amount(shares.circles)],
      ["Behind stalled robots", amount(shares.stalled)],
      ["For free squares", amount(shares.free)],
      ["All waiting", amount(ledger.total)],
    ],
    [:left, :right],
  )
}

pub fn summary(findings: Findings) -> Text { totals(findings.ledger) }
