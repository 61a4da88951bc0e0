import ./money { Money, UnitPrice }

// How far a way of pricing strays from the old invoice. The search takes the least, comparing the
// fields in order, so it never splits a line just to move fewer centavos.
pub data Cost { splits: Int = 0, moved: Money = 0, price_change: UnitPrice = 0 }

pub Cost is Ordered

pub fn Cost.plus(self, other: Cost) -> Cost {
  Cost {
    splits: @splits + other.splits,
    moved: @moved + other.moved,
    price_change: @price_change + other.price_change,
  }
}
