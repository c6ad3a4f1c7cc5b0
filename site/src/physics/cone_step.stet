// One step of all that happens in the cone, in the order that it happens.
import ./bed
import ./digging
import ./drain
import ./grind { Grind }
import ./pool { Pool }
import ./seepage { Pore, Seepage }
import ./silting
import ./steeping
import ./stream { Drop, Stream }
import ./welling
import ../rules/ledger { Ledger, leads_to, only_moves }
import ../rules/portion { Portion }

// Returns the drip that leaves the cone. It isn't given the cups, so they can't change what it
// does. `steps` is how many the brew has taken.
pub fn step_cone(
  edit ledger: Ledger,
  edit stream: Stream,
  edit pool: Pool,
  edit seepage: Seepage,
  grind: Grind,
  steps: Int,
) -> Portion {
  claim leads_to(old ledger, ledger) and ledger.is_kettle_shut == old ledger.is_kettle_shut
  claim drain.has_caught(old ledger, old ledger.dripped, ledger.dripped)
  claim drain.has_caught(old ledger, Portion {}, result)
  claim welling.has_no_crowded_cell(ledger)

  tops = bed.top_rows(ledger)
  paper = silting.ease_of_paper(ledger.dust)
  drip = drain.fall(edit ledger)
  spec after_drip = ledger
  landed = stream.fall(edit ledger, tops)
  pool.step(edit ledger, tops)
  seepage.step(edit ledger, tops, paper)
  steeping.step(edit ledger, seepage.pores, grind)
  silting.step(edit ledger, seepage.pores, tops)
  drain.step(edit ledger, tops, paper)
  for drop in landed {
    invariant only_moves(after_drip, ledger)

    strike(edit ledger, seepage.pores, drop, steps)
  }

  welling.step(edit ledger)
  drip
}

// The count of steps seeds the blow, so that each digs a little differently.
fn strike(edit ledger: Ledger, pores: [Pore], drop: Drop, steps: Int) {
  claim only_moves(old ledger, ledger)

  blow = digging.blow_from(drop, ledger, steps) else return
  blow.dig(edit ledger, pores)
  silting.shake(edit ledger, pores, blow)
}
