// The cup keeps what drips into it in layers, as a record of the order in which it came.
import ./portion { Flavor, Portion }

// This many units of water weigh a gram.
pub const gram = 120_000

// A layer takes drips until it holds this much.
pub const layer_bulk = 2 * gram

// The first layer is the bottom one.
pub type Cup { pub readonly layers: List<Portion>, pub readonly contents: Portion }
  // The record shows all that's in the cup, and nothing else.
  claim @contents.bulk == @layers.sum(layer => layer.bulk)
  claim every flavor: Flavor {
    @contents.amount(flavor) == @layers.sum(layer => layer.amount(flavor))
  }

pub fn Cup.new() -> Cup { Cup { layers: [], contents: Portion {} } }

// A cup with less than this can't be swapped, and is poured away when its brew is cleared.
pub fn Cup.is_worth_keeping(self) -> Bool { @contents.bulk >= 20 * gram }

pub fn Cup.receive(edit self, drip: Portion) {
  claim @contents == (old @contents).with_added(drip)

  // A layer never changes once another has covered it.
  claim @layers.size >= old @layers.size
  claim every i in 0..(old @layers.size) - 1 { @layers[i] == (old @layers)[i] }

  @contents = @contents.with_added(drip)
  top = @layers.size - 1
  if top >= 0 and @layers[top].bulk < layer_bulk {
    @layers[top] = @layers[top].with_added(drip)
  } else {
    @layers.push(drip)
  }
}

// Whether a cup is an earlier one with more in it. No flavor comes without water, and a layer
// never changes once it's covered.
pub spec fn has_only_filled(before: Cup, after: Cup) -> Bool {
  (was, now) = (before.contents, after.contents)
  (now.bulk > was.bulk or identical(after, before))
    and portion.has_only_grown(was, now)
    and after.layers.size >= before.layers.size
    and every i in 0..before.layers.size - 1 { after.layers[i] == before.layers[i] }
}

test "drips share a layer until it's full" {
  var cup = Cup()
  cup.receive(Portion { bulk: gram, sour: 5 })
  cup.receive(Portion { bulk: gram, sweet: 6 })
  cup.receive(Portion { bulk: 1, bitter: 7 })
  expect cup.layers
    == [Portion { bulk: 2 * gram, sour: 5, sweet: 6 }, Portion { bulk: 1, bitter: 7 }]
}
