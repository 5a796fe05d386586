// What a press on the picture takes hold of, and what pulling on that does to a piece.
import ./piece { Form, Piece, grid, ramp_between, spot }
import ./vector { Vector }

pub type Grip = whole | bottom | top | left_end | right_end | rim

// About how large a sun or a moon is drawn.
pub const prize_radius = 22.0

// The points that resize a piece.
pub fn handles(form: Form) -> List<(Grip, Vector)> {
  match form {
    :pillar(x, bottom, top) => [(:bottom, spot(x, bottom)), (:top, spot(x, top))]
    :ramp(left_x, left_height, right_x, right_height) => [
      (:left_end, spot(left_x, left_height)),
      (:right_end, spot(right_x, right_height)),
    ]
    :gong(x, height, radius) => [(:rim, spot(x + radius, height))]
    :prize(_, _) => []
  }
}

// The result may break a limit.
pub fn pulled(form: Form, grip: Grip, across: Int, up: Int) -> Form {
  match form {
    :pillar(x, bottom, top) => match grip {
      :bottom => :pillar(x, bottom + up, top)
      :top => :pillar(x, bottom, top + up)
      else => :pillar(x + across, bottom + up, top + up)
    }
    :ramp(left_x, left_height, right_x, right_height) => match grip {
      :left_end => ramp_between(left_x + across, left_height + up, right_x, right_height)
      :right_end => ramp_between(left_x, left_height, right_x + across, right_height + up)
      else => :ramp(left_x + across, left_height + up, right_x + across, right_height + up)
    }
    :gong(x, height, radius) => if grip == :rim {
      :gong(x, height, radius + across)
    } else {
      :gong(x + across, height + up, radius)
    }
    :prize(x, height) => :prize(x + across, height + up)
  }
}

// The nearest distance that's on the grid.
pub fn snapped(distance: F64) -> Int {
  grid * ((distance / F64(grid)).round().to_int() else panic("a pointer is never that far away"))
}

// The piece that a press at this point of the picture is meant for, and the part of it. The press
// may miss by as much as `slack`.
pub fn grip_at(pieces: [Piece], selected: Int?, point: Vector, slack: F64) -> (Int, Grip)? {
  if selected is some(index) and handle_at(pieces[index], point, slack) is some((grip, gap)) {
    // A finger's slack is wider than a small stone, which still has to be movable by its middle.
    rivals = pieces.filter(piece => piece.is_prize()) + [copy pieces[index]]
    if rivals.all(piece => gap < distance_to_middle(piece, point)) { return (index, grip) }
  }

  // Of pieces that overlap, prizes come first, then the selected stone, and then the latest.
  near = List.filled_by(pieces.size, i => i).filter(i => gap_to(pieces[i], point, slack) < slack)
  nearest = try near.min_by(i => {
    piece = pieces[i]
    rank = if piece.is_prize() { distance_to_middle(piece, point) } else { 0.0 }
    (gap_to(piece, point, slack), not piece.is_prize(), rank, selected != i, -i)
  })

  (nearest, :whole)
}

fn handle_at(piece: Piece, point: Vector, slack: F64) -> (Grip, F64)? {
  gaps = handles(piece.form).map(((grip, at)) => (grip, piece.world.show(at).distance_to(point)))
  gaps.filter(((_, gap)) => gap < slack).min_by(((_, gap)) => gap)
}

fn distance_to_middle(piece: Piece, point: Vector) -> F64 {
  middle = match piece.form {
    :pillar(x, bottom, top) => spot(x, (bottom + top) / 2)
    :ramp(left_x, left_height, right_x, right_height) =>
      spot((left_x + right_x) / 2, (left_height + right_height) / 2)
    :gong(x, height, _) | :prize(x, height) => spot(x, height)
  }

  piece.world.show(middle).distance_to(point)
}

// How far outside a piece the point is, or at least `slack` if it's further than that.
fn gap_to(piece: Piece, point: Vector, slack: F64) -> F64 {
  stone = piece.stone() else return max(distance_to_middle(piece, point) - prize_radius, 0.0)
  contact = stone.shape.contact(piece.world.show(point), slack) else return slack
  max(slack - contact.depth, 0.0)
}
