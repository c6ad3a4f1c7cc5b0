// One brew, from a dry bed to the last drip.
import ./bed
import ./cone
import ./drain
import ./grind { Grind }
import ./pool { Pool }
import ./seepage { Seepage }
import ./spots
import ./steeping
import ../rules/cup { gram }
import ../rules/ledger { Ledger }

pub const steps_per_second = 60
pub const kettle_grams = 250

pub type Brew {
  pub readonly grind: Grind,
  pub readonly ledger: Ledger,
  pub readonly seepage: Seepage,
  pool: Pool,
}

pub fn Brew.new(grind: Grind, seed: Int) -> Brew {
  Brew { grind, ledger: bed.lay(kettle_grams * gram), seepage: Seepage(grind, seed), pool: Pool() }
}

pub fn Brew.pour(edit self, x: F32, bulk: Size) {
  @ledger.pour(spots.pool(cone.column_near(x)), bulk)
}

pub fn Brew.step(edit self) {
  tops = bed.top_rows(@ledger)
  paper = List.filled_by(cone.columns, column => drain.paper_ease(column))
  @pool.step(edit @ledger, tops)
  @seepage.step(edit @ledger, tops, paper)
  steeping.step(edit @ledger, @seepage.pores, @grind)
  drain.step(edit @ledger, tops, paper)
}
