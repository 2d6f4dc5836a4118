// Where the dishes stand on a round tray, and which of them are linked.
import ./tray { Channel, Move }

// The picture is a square of this many units, whatever its size on the screen.
pub const picture_size = 1000.0
pub const middle = Point { x: 500.0, y: 500.0 }

// No dish reaches further from the middle than this.
const reach = 446.0

// A dish's radius, as a part of the distance between neighbors.
const dish_scale = 0.385

pub data Point { x: F64, y: F64 }

pub fn Point.distance_to(self, other: Point) -> F64 { (other.x - @x).hypot(other.y - @y) }

pub fn Point.angle_to(self, other: Point) -> F64 { (other.y - @y).atan2(other.x - @x) }

pub fn Point.toward(self, other: Point, part: F64) -> Point {
  Point { x: @x + (other.x - @x) * part, y: @y + (other.y - @y) * part }
}

pub data Layout { centers: List<Point>, radius: F64, channels: List<Channel> }

// `rows` says how many dishes each row has, from the top.
pub fn Layout.new(rows: [Int]) -> Layout {
  spots = honeycomb(rows)
  count = F64(spots.size)
  hub = Point { x: spots.sum(it => it.x) / count, y: spots.sum(it => it.y) / count }
  var widest = 0.0
  for spot in spots { widest = max(widest, hub.distance_to(spot)) }

  spacing = reach / (widest + dish_scale)
  centers = spots.map(it => Point {
    x: middle.x + (it.x - hub.x) * spacing,
    y: middle.y + (it.y - hub.y) * spacing,
  })

  Layout { centers, radius: spacing * dish_scale, channels: link_neighbors(spots) }
}

// Neighbors are one unit apart here.
fn honeycomb(rows: [Int]) -> List<Point> {
  var spots = List<Point>()
  for row, length in rows {
    for column in 0..length {
      spots.push(Point { x: F64(column) - F64(length) / 2.0, y: F64(row) * (0.75).sqrt() })
    }
  }

  spots
}

// Saved moves name a channel by its place in this list (see saves.tests).
fn link_neighbors(spots: [Point]) -> List<Channel> {
  var channels = List<Channel>()
  for from, spot in spots {
    for to in from + 1..spots.size {
      if spot.distance_to(spots[to]) < 1.1 { channels.push(Channel { from, to }) }
    }
  }

  channels
}

// A channel's gate is halfway along it.
pub fn Layout.gate(self, channel: Int) -> Point {
  Channel { from, to } = @channels[channel]
  @centers[from].toward(@centers[to], 0.5)
}

// Where to press to make a move.
pub fn Layout.place(self, move: Move) -> Point {
  match move {
    :pour(dish) => @centers[dish]
    :open(channel) => @gate(channel)
  }
}

// The nearest of these moves that lies in the direction of `heading`, which is along an axis.
//
// Left and right keep to a row for as long as it lasts, so they reach all of it. Up and down reach
// each row of gates, since nothing is nearer to a dish than its own, and each row of dishes. So
// every move can be reached, whichever gates have gone.
pub fn Layout.step(self, start: Point, heading: Point, moves: [Move]) -> Move? {
  // Ties go left from a row of dishes and right from a row of gates, so two steps go straight.
  lean = if @centers.any(it => it.is_level_with(start)) { 1.0 } else { -1.0 }
  ahead = moves.filter(move => {
    place = @place(move)
    (place.x - start.x) * heading.x + (place.y - start.y) * heading.y > 1.0
  })

  ahead.min_by(move => {
    place = @place(move)
    (not place.is_level_with(start), start.distance_to(place).round(), lean * place.x)
  })
}

fn Point.is_level_with(self, other: Point) -> Bool { (other.y - @y).abs() < 1.0 }

test "in a flower, each petal is linked to the middle and to the two beside it" {
  links = Layout([2, 3, 2]).channels.map(it => "{it.from}{it.to}").join(" ")
  expect links == "01 02 03 13 14 23 25 34 35 36 46 56"
}

test "the dishes fit on the tray, and don't touch" {
  layout = Layout(each([1, 4, 3, 4, 1], [3, 4, 5, 4, 3]))
  for dish, center in layout.centers {
    expect middle.distance_to(center) + layout.radius < 447.0
    expect layout.centers[..dish].all(it => it.distance_to(center) > 2.0 * layout.radius)
  }
}
