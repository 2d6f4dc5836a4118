// A pool is one dish, or several that open channels have joined. It counts its ink and water in
// whole measures, and each dish has an equal share. Nothing is ever divided, so nothing is rounded.
import ./fraction { Fraction }

// A dish is full when it holds this many measures.
pub const capacity = 5

// Each dish is named by a letter.
pub const max_dishes = 26

pub const reference_gray = Fraction { top: 1, bottom: 2 }

pub table Side | title: Str {
  black        | "Black"
  clear        | "Clear"
}

pub fn Side.other(self) -> Side {
  if self == :black { :clear } else { :black }
}

pub data Pool { ink: Int, water: Int, dishes: Int = 1 }
  where 0 <= dishes <= max_dishes
    and 0 <= ink
    and 0 <= water
    and ink <= dishes * capacity
    and water <= dishes * capacity - ink

// How many more measures it can take.
pub fn Pool.room(self) -> Int { @dishes * capacity - @ink - @water }

pub fn Pool.is_sealed(self) -> Bool {
  claim result == (@ink + @water == 5 * @dishes)

  @room() == 0
}

// The brief's rule of ownership, for claims. The reference gray is half ink.
pub spec fn Pool.belongs_to(self, owner: Side?) -> Bool {
  @ink + @water == 5 * @dishes and match owner {
    some(:black) => 2 * @ink > 5 * @dishes
    some(:clear) => 2 * @ink < 5 * @dishes
    none => 2 * @ink == 5 * @dishes
  }
}

// What each of its dishes holds.
pub fn Pool.ink_each(self) -> Fraction {
  claim result.top * @dishes == @ink * result.bottom

  Fraction { top: @ink, bottom: @dishes }
}

pub fn Pool.water_each(self) -> Fraction {
  claim result.top * @dishes == @water * result.bottom

  Fraction { top: @water, bottom: @dishes }
}

// The part of the liquid that's ink. A dry dish is neither darker nor paler than the reference.
pub fn Pool.shade(self) -> Fraction {
  claim result.top * (@ink + @water) == @ink * result.bottom

  if @ink + @water == 0 { return reference_gray }
  Fraction { top: @ink, bottom: @ink + @water }
}

// How a shade has to be written, for claims.
pub spec fn Pool.exact_shade(self) -> Text {
  match @ink + @water {
    0 => "1/2"
    1 => "{@ink}"
    else => "{@ink}/{@ink + @water}"
  }
}

// The side that the shade favors, or none if it equals the reference.
pub fn Pool.leader(self) -> Side? {
  claim (result == some(Side.black)) == (@ink > @water)
  claim (result == some(Side.clear)) == (@ink < @water)
  claim (result is none) == (@ink == @water)

  shade = @shade()
  if shade.exceeds(reference_gray) { return Side.black }
  if reference_gray.exceeds(shade) { return Side.clear }
  none
}

pub fn Pool.poured(self, side: Side) -> Pool {
  require not @is_sealed()

  match side {
    :black => Pool { ..self, ink: @ink + 1 }
    :clear => Pool { ..self, water: @water + 1 }
  }
}

pub fn Pool.mixed(self, other: Pool) -> Pool {
  require @dishes + other.dishes <= max_dishes

  Pool { ink: @ink + other.ink, water: @water + other.water, dishes: @dishes + other.dishes }
}
