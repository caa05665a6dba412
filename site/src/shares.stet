// The soot's whereabouts, as the page shows them.
import ./wall { Ledger }

// Each is in tenths of a percent.
pub data Shares { on_wall: Int = 0, in_runoff: Int = 0, in_street: Int = 0 }

// Running totals are rounded, and not the shares themselves, so that nothing seems to go missing.
pub fn of(ledger: Ledger) -> Shares {
  spec landed = ledger.on_wall + ledger.in_runoff + ledger.in_street
  claim result.on_wall + result.in_runoff + result.in_street == (if landed == 0 { 0 } else { 1000 })
  claim is_near(result.on_wall, ledger.on_wall, landed)
  claim is_near(result.in_runoff, ledger.in_runoff, landed)
  claim is_near(result.in_street, ledger.in_street, landed)

  total = ledger.on_wall + ledger.in_runoff + ledger.in_street
  if total == 0 { return Shares {} }

  on_wall = ledger.on_wall * 1000 / total
  above_street = (ledger.on_wall + ledger.in_runoff) * 1000 / total
  Shares { on_wall, in_runoff: above_street - on_wall, in_street: 1000 - above_street }
}

spec fn is_near(share: Int, part: Int, whole: Int) -> Bool {
  (share * whole - part * 1000).abs() <= whole
}

pub fn percentage(share: Int) -> Text { "{share / 10}.{share % 10}%" }

expect of(Ledger { on_wall: 2, in_runoff: 1, in_street: 4 })
  == Shares { on_wall: 285, in_runoff: 143, in_street: 572 }

expect percentage(1000) == "100.0%" and percentage(7) == "0.7%"
