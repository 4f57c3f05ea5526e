// The terms that the claims in arbiter.stet are written in. None of this is built.

import ./clocks { Clocks }
import ./messages { Charge }
import ./settings { Settings }

// A move that arrived at `now` took the clocks from `before` to `after`, and `charge` is its bill.
pub spec fn is_fair(
  charge: Charge,
  before: Clocks,
  after: Clocks,
  settings: Settings,
  now: Int,
) -> Bool {
  had = before.current.accounts.of(charge.player)
  has = after.current.accounts.of(charge.player)
  other = charge.player.opponent()

  0 <= charge.credit_ms <= had.allowance
    and has.allowance
      == min(had.allowance - charge.credit_ms + settings.lag_refill_ms, settings.lag_allowance_ms)
    and 0 <= charge.charged_ms < had.time
    and charge.charged_ms + charge.credit_ms == now - before.turn_began
    and has.time == had.time - charge.charged_ms + settings.increment_ms
    and after.current.accounts.of(other) == before.current.accounts.of(other)
    and after.turn_began == now
}
