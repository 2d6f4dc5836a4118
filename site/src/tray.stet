// The rules of play. A tray's contents are private, and `play` is the only thing that changes them.
import ./pool { Pool, Side, max_dishes }

part proofs/tray

// A channel links two dishes, which are numbered from 0.
pub data Channel { from: Int, to: Int }

pub type Move = pour(dish: Int) | open(channel: Int)

// `pool_of` gives each dish's place in `pools`. When two pools are mixed, the earlier takes in
// everything, and the later stays in the list with no dishes.
pub type Tray {
  pools: List<Pool>,
  pool_of: List<Int>,
  pub readonly channels: List<Channel>,
  pub readonly turn: Side,
}
  claim @pools.size == @pool_of.size <= max_dishes
  claim every place in @pool_of { 0 <= place < @pools.size }
  claim every channel in @channels { channel.is_within(@pool_of.size) }
  // A pool is shared among just the dishes that are in it, so their shares add up to the whole.
  claim every place in 0..@pools.size { @pools[place].dishes == @pool_of.count(it => it == place) }
  claim @pools.sum(it => it.dishes) == @pool_of.size

fn Channel.is_within(self, dishes: Int) -> Bool { 0 <= @from < dishes and 0 <= @to < dishes }

// Every channel starts shut.
pub fn Tray.new(dishes: [Pool], channels: [Channel], turn: Side) -> Tray {
  require dishes.size <= max_dishes, dishes.all(dish => dish.dishes == 1)
  require channels.all(channel => channel.is_within(dishes.size))
  claim result.dish_count() == dishes.size and result.channels == channels and result.turn == turn
  claim every dish, pool in dishes { result.pool(dish) == pool }

  var pool_of = List<Int>()
  for dish in 0..dishes.size { pool_of.push(dish) }

  Tray { pools: dishes, pool_of, channels, turn }
}

pub fn Tray.dish_count(self) -> Int { @pool_of.size }

pub fn Tray.dishes(self) -> List<Int> { List.filled_by(@dish_count(), it => it) }

// The pool that a dish is in.
pub fn Tray.pool(self, dish: Int) -> Pool { @pools[@pool_of[dish]] }

pub fn Tray.are_joined(self, one: Int, other: Int) -> Bool { @pool_of[one] == @pool_of[other] }

// This dish and all that are joined to it, in order.
pub fn Tray.dishes_with(self, dish: Int) -> List<Int> {
  @dishes().filter(other => @are_joined(dish, other))
}

// For claims in other files.
pub spec fn Tray.all_pools(self) -> [Pool] { @pools }

// Adds something up over the pools.
pub fn Tray.total(self, amount: fn(Pool) -> Int) -> Int { @pools.sum(amount) }

pub fn Tray.ink(self) -> Int { @pools.sum(it => it.ink) }
pub fn Tray.water(self) -> Int { @pools.sum(it => it.water) }

// How many dishes are sealed for this side, or for neither.
pub fn Tray.score(self, owner: Side?) -> Int {
  claim result == @dishes_owned(owner)

  proof pools_add_up_to_dishes(self, owner)
  @pools.sum(it => if it.is_sealed() and it.leader() == owner { it.dishes } else { 0 })
}

// This looks at each dish in turn, as a player would.
pub spec fn Tray.dishes_owned(self, owner: Side?) -> Int {
  @pool_of.count(place => @pools.get(place) is some(pool) and pool.belongs_to(owner))
}

// How many dishes favor this side, but can still change.
pub fn Tray.leaning(self, side: Side) -> Int {
  @pools.sum(it => if not it.is_sealed() and it.leader() == side { it.dishes } else { 0 })
}

// How many dishes can still change, whoever they favor.
pub fn Tray.unsealed(self) -> Int {
  claim result == range_list(0, @dish_count()).count(dish => has_room(self, dish))

  @dishes().count(dish => not @pool(dish).is_sealed())
}

pub fn Tray.is_finished(self) -> Bool {
  claim result == every dish in 0..@dish_count() { @pool(dish).is_sealed() }

  @pools.all(it => it.is_sealed())
}

// The side that has sealed more dishes, once the tray is finished.
pub fn Tray.winner(self) -> Side? {
  spec lead = @dishes_owned(Side.black) - @dishes_owned(Side.clear)
  claim (result == some(Side.black)) == (@is_finished() and lead > 0)
  claim (result == some(Side.clear)) == (@is_finished() and lead < 0)

  // A tray with an odd number of dishes is never drawn.
  claim if @is_finished() and @dish_count() % 2 == 1 { result is not none }

  proof scores_add_up(self)
  if not @is_finished() { return none }
  Side.all.first_where(side => @score(side) > @score(side.other()))
}

pub fn Tray.allows(self, move: Move) -> Bool {
  // Nobody is refused a dish that has room, or a shut channel between two such dishes.
  claim if move is :pour(dish) { result == has_room(self, dish) }
  claim if move is :open(index) {
    result
      == (@channels.get(index) is some(ends)
        and has_room(self, ends.from)
        and has_room(self, ends.to)
        and not @are_joined(ends.from, ends.to))
  }

  match move {
    :pour(dish) => 0 <= dish < @dish_count() and not @pool(dish).is_sealed()
    :open(index) => {
      Channel { from, to } = @channels.get(index) else return false
      not (@are_joined(from, to) or @pool(from).is_sealed() or @pool(to).is_sealed())
    }
  }
}

spec fn has_room(tray: Tray, dish: Int) -> Bool {
  if not (0 <= dish < tray.dish_count()) { return false }
  Pool { ink, water, dishes } = tray.pool(dish)
  ink + water < 5 * dishes
}

// The moves that are allowed, leaving out any that would do the same as an earlier one.
pub fn Tray.moves(self) -> List<Move> {
  claim result.is_empty() == @is_finished()
  claim result.size <= @dish_count() + @channels.size
  claim every move in result { @allows(move) }
  claim every move: Move {
    if @allows(move) {
      any listed in result { @after(listed) == @after(move) }
    }
  }

  var moves = List<Move>()
  var seen = List<Int>()
  for dish, place in @pool_of {
    invariant every move in moves { @allows(move) }
    invariant seen == moves.map(move => key_of(self, move))
    invariant every done in 0..dish {
      if @allows(:pour(done)) { seen.has(key_of(self, :pour(done))) }
    }

    if @pools[place].is_sealed() or seen.has(pair_key(place, place)) { continue }
    seen.push(pair_key(place, place))
    moves.push(:pour(dish))
  }

  for index, channel in @channels {
    invariant every move in moves { @allows(move) }
    invariant seen == moves.map(move => key_of(self, move))
    invariant every done in 0..@dish_count() {
      if @allows(:pour(done)) { seen.has(key_of(self, :pour(done))) }
    }

    invariant every done in 0..index {
      if @allows(:open(done)) { seen.has(key_of(self, :open(done))) }
    }

    pair = pair_key(@pool_of[channel.from], @pool_of[channel.to])
    if not @allows(:open(index)) or seen.has(pair) { continue }
    seen.push(pair)
    moves.push(:open(index))
  }

  prove every move: Move {
    if @allows(move) {
      any listed in moves { @after(listed) == @after(move) }
    }
  } by {
    prove seen.has(key_of(self, move))
    if seen.find(key_of(self, move)) is some(at) { same_key_same_tray(self, moves[at], move) }
  }

  proof has_a_move_until_finished(self)
  moves
}

fn pair_key(one: Int, other: Int) -> Int { min(one, other) * max_dishes + max(one, other) }

// Makes a move for the side whose turn it is. Returns false if it isn't allowed.
pub fn Tray.play(edit self, move: Move) -> Bool {
  claim result == old @allows(move)
  claim if result { @turn != old @turn } else { identical(self, old self) }
  claim @dish_count() == old @dish_count() and @channels == old @channels

  // Mixing conserves ink and water exactly, and a pour adds one measure of the player's own.
  spec poured = if result and move is :pour(_) { 1 } else { 0 }
  claim @ink() == old @ink() + (if old @turn == :black { poured } else { 0 })
  claim @water() == old @water() + (if old @turn == :clear { poured } else { 0 })

  // A sealed dish never changes.
  claim @keeps_seals_of(old self)

  // A move reaches every dish that's joined to it, and no other.
  claim every dish in 0..@dish_count() {
    if result { @pool(dish) == pool_after(old self, move, dish) }
  }

  // A channel stays open, and dishes are joined only by opening one between their pools.
  claim every one in 0..@dish_count() {
    every other in 0..@dish_count() {
      if result {
        @are_joined(one, other)
          == ((old self).are_joined(one, other)
            or (reaches(old self, move, one) and reaches(old self, move, other)))
      }
    }
  }

  // Every move uses up some room or a pool, so every game ends.
  claim if result { 0 <= moves_left(self) < moves_left(old self) }

  if not @allows(move) { return false }
  match move {
    :pour(dish) => @pools[@pool_of[dish]] = @pool(dish).poured(@turn)
    :open(index) => @join(@pool_of[@channels[index].from], @pool_of[@channels[index].to])
  }

  @turn = @turn.other()
  true
}

pub spec fn Tray.keeps_seals_of(self, earlier: Tray) -> Bool {
  @dish_count() == earlier.dish_count() and every dish in 0..@dish_count() {
    if earlier.pool(dish).is_sealed() { @pool(dish) == earlier.pool(dish) }
  }
}

spec fn moves_left(tray: Tray) -> Int { tray.pools.sum(it => it.room() + min(it.dishes, 1)) }

spec fn pool_after(tray: Tray, move: Move, dish: Int) -> Pool {
  require tray.allows(move), 0 <= dish < tray.dish_count()

  if not reaches(tray, move, dish) { return tray.pool(dish) }
  match move {
    :pour(_) => tray.pool(dish).poured(tray.turn)
    :open(index) => tray.pool(tray.channels[index].from).mixed(tray.pool(tray.channels[index].to))
  }
}

spec fn reaches(tray: Tray, move: Move, dish: Int) -> Bool {
  require tray.allows(move), 0 <= dish < tray.dish_count()

  match move {
    :pour(target) => tray.are_joined(dish, target)
    :open(index) => {
      Channel { from, to } = tray.channels[index]
      tray.are_joined(dish, from) or tray.are_joined(dish, to)
    }
  }
}

// Keeping the earlier pool makes every channel between two pools lead to the very same tray.
fn Tray.join(edit self, one: Int, other: Int) {
  require one != other

  (kept, drained) = (min(one, other), max(one, other))
  @pools[kept] = @pools[kept].mixed(@pools[drained])
  @pools[drained] = Pool { ink: 0, water: 0, dishes: 0 }
  @pool_of = @pool_of.map(place => if place == drained { kept } else { place })
}

// The tray as it would be after a move, which is the same tray if the move isn't allowed.
pub fn Tray.after(self, move: Move) -> Tray {
  var next = self
  _ = next.play(move)
  next
}
