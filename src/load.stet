// One chest with its lifting bag, and what a turn does to it.
import ./force { Force, kg }
import ./physics { Depth, Kilos, Litres }

// `seabed` is the depth of the ledge that the chest starts on. `chain` is the length of the chain
// that joins it to the next chest on its right, if there is one.
pub data Chest { weight: Kilos, seabed: Depth, chain: Depth? = none } where seabed > 0

pub type Fate = in_water | landed | spilled

// A bag is emptied when it reaches the surface.
pub data Load { chest: Chest, depth: Depth, air: Litres = 0, fate: Fate = :in_water }
  where depth <= chest.seabed and (fate is :in_water) == (depth > 0) and (depth > 0 or air == 0)

// The litres to add to a bag, or to vent from it if it's negative.
pub type Order = Int where -9999 <= it <= 9999

// One load's part in a turn, with the sums that decided it. `tug` is positive if a chain
// pulled the load up.
pub data Move { before: Load, order: Order, lift: Force, tug: Force, spare: Force, after: Load }

// Chests are called A, B, C and so on, from the left.
pub fn letter(at: Size) -> Text { "{Char(u8('A' + at))}" }

pub fn Load.new(chest: Chest) -> Load { Load { chest, depth: chest.seabed } }

pub fn Load.is_resting(self) -> Bool { @depth == @chest.seabed }

pub fn Load.can_take(self, order: Order) -> Bool {
  0 <= @air + order <= 9999 and (@fate is :in_water or order == 0)
}

// The lift that the load has beyond its weight once the order is carried out, before any tug.
pub fn Load.own_spare(self, order: Order) -> Force {
  require @can_take(order)

  physics.lift(@air + order, @depth) - @chest.weight * kg
}

// Changes the air in the bag, and moves the load by the lift that it then has.
pub fn Load.moved(self, order: Order, tug: Force = 0) -> Move {
  require @can_take(order)
  claim result.before == self and result.order == order and result.tug == tug
  claim result.follows_the_rules()

  air = @air + order
  lift = physics.lift(air, @depth)
  spare = @own_spare(order) + tug
  if @fate is not :in_water {
    return Move { before: self, order, lift, tug, spare, after: self }
  }

  depth = physics.depth_after(@depth, @chest.seabed, spare)
  after = if depth > 0 {
    Load { chest: @chest, depth, air }
  } else {
    Load {
      chest: @chest,
      depth,
      fate: if spare <= physics.gentle_lift { :landed } else { :spilled },
    }
  }

  Move { before: self, order, lift, tug, spare, after }
}

// The air that went into the sea or the sky, whether by the order or at the surface.
pub fn Move.vented(self) -> Int {
  max(-@order, 0) + if @after.depth == 0 { @before.air + @order } else { 0 }
}

// The rules as the player is told them, in terms of the numbers on the screen.
pub spec fn Move.follows_the_rules(self) -> Bool {
  if @before.fate is not :in_water { return @after == @before }

  air = @before.air + @order
  reach = 2 * kg * (@before.depth - @after.depth)  // the most spare lift that ends at this depth
  @after.chest == @before.chest
    and @lift * (10 + @before.depth) == air * 10 * kg
    and @spare == @lift - @before.chest.weight * kg + @tug
    and (@spare <= reach or @after.depth == 0)
    and (@spare > reach - 10 * kg or @after.depth == @after.chest.seabed)
    and (@after.air == air or @after.depth == 0)
    and (@after.fate is :landed) == (@before.depth == 5 and 0 < @spare <= 10 * kg)
}
