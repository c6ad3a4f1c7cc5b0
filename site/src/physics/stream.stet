// The water that's in the air between the kettle and the bed.
import shading { Vec2, vec2 }
import ./cone
import ./kettle { Kettle }
import ./pool
import ./spots
import ../rules/ledger { Ledger, only_moves }

const gravity: F32 = 0.06

// The stream lands on five columns, in these tenths.
const spray = [1, 2, 4, 2, 1]

// One step's worth of the stream. `force` is the kettle's, as it was poured.
pub data Drop { at: Vec2, velocity: Vec2, tenth: Size, force: F32 }

// The oldest drop is first.
pub type Stream { pub readonly drops: List<Drop> }

pub fn Stream.new() -> Stream { Stream { drops: [] } }

pub fn Stream.add(edit self, edit ledger: Ledger, kettle: Kettle, bulk: Size) {
  tenth = min(bulk, ledger.pourable()).ceil_div(10)
  if tenth == 0 { return }
  ledger.pour(spots.stream, tenth * 10)
  @drops.push(Drop { at: kettle.spout, velocity: vec2(-0.2, 0.1), tenth, force: kettle.force() })
}

// Moves the drops, and returns those that have landed.
pub fn Stream.fall(edit self, edit ledger: Ledger, tops: [Int]) -> List<Drop> {
  claim only_moves(old ledger, ledger)

  for edit drop in @drops {
    drop.velocity = vec2(drop.velocity.x * 0.95, drop.velocity.y + gravity)
    drop.at += drop.velocity
  }

  landed = @drops.filter(drop => drop.has_landed(ledger, tops))
  @drops.retain(drop => not drop.has_landed(ledger, tops))
  for drop in landed {
    for k, tenths in spray {
      column = cone.column_near(drop.at.x + F32(k - 2))
      ledger.flow(spots.stream, spots.pool(column), drop.tenth * tenths)
    }
  }

  landed
}

fn Drop.has_landed(self, ledger: Ledger, tops: [Int]) -> Bool {
  @at.y >= pool.level(ledger, tops, cone.column_near(@at.x))
}
