// The fine dust among the grounds. It holds no flavor of its own, so it's counted apart. The
// ledger keeps it, and only lets it move in water.

// `lodged` and `adrift` have an amount for each cell, and `caught` has one for each part of the
// paper. `fresh` is what was lodged in each cell at first.
pub type Dust {
  pub readonly lodged: List<Size>,
  pub readonly adrift: List<Size>,
  pub readonly caught: List<Size>,
  pub readonly fresh: List<Size>,
}
  // All the dust is in the bed, in the water or on the paper, so none gets through to the cup.
  claim @lodged.sum() + @adrift.sum() + @caught.sum() == @fresh.sum()
  claim @lodged.size == @fresh.size and @adrift.size == @fresh.size
  claim every method { @fresh == old @fresh }

pub fn Dust.new(lodged: [Size], paper_parts: Size) -> Dust {
  Dust {
    lodged,
    adrift: List.filled(lodged.size, 0),
    caught: List.filled(paper_parts, 0),
    fresh: lodged,
  }
}

pub fn Dust.stir(edit self, cell: Size, wanted: Size) {
  amount = min(wanted, @lodged[cell])
  @lodged[cell] -= amount
  @adrift[cell] += amount
}

pub fn Dust.settle(edit self, cell: Size, wanted: Size) {
  amount = min(wanted, @adrift[cell])
  @adrift[cell] -= amount
  @lodged[cell] += amount
}

pub fn Dust.carry(edit self, from: Size, to: Size, wanted: Size) {
  amount = min(wanted, @adrift[from])
  @adrift[from] -= amount
  @adrift[to] += amount
}

pub fn Dust.trap(edit self, cell: Size, paper_part: Size, wanted: Size) {
  amount = min(wanted, @adrift[cell])
  @adrift[cell] -= amount
  @caught[paper_part] += amount
}

pub spec fn is_same_in(cell: Int, before: Dust, after: Dust) -> Bool {
  after.lodged.get(cell) == before.lodged.get(cell)
    and after.adrift.get(cell) == before.adrift.get(cell)
}
