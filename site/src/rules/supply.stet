// The kinds of piece that can be added, and where a new one goes.
import ./design { Design }
import ./limits { are_crowded }
import ./piece { Piece }

pub table PieceKind | label: Str {
  pillar            | "Pillar"
  ramp              | "Ramp"
  gong              | "Gong"
  sun               | "Sun"
  moon              | "Moon"
}

// A prize can crowd only one of these places, so seven always leave room for an eighth.
const places = [700, 800, 600, 900, 500, 1000, 400, 1100]

// A new piece, in the first place that's free. Stones may overlap, so they can share one.
pub fn PieceKind.new_piece(self, design: Design) -> Piece {
  free = places.first_where(x => {
    piece = @piece_at(x)
    not design.pieces.any(other => other == piece or are_crowded(other, piece))
  })

  @piece_at(free else places[0])
}

fn PieceKind.piece_at(self, x: Int) -> Piece {
  Piece {
    world: if self == :moon { :reflection } else { :courtyard },
    form: match self {
      :pillar => :pillar(x, 0, 160)
      :ramp => :ramp(x - 100, 100, x + 100, 100)
      :gong => :gong(x, 120, 50)
      :sun | :moon => :prize(x, 220)
    },
  }
}

pub fn kind_of(piece: Piece) -> PieceKind {
  match piece.form {
    :pillar(_, _, _) => :pillar
    :ramp(_, _, _, _) => :ramp
    :gong(_, _, _) => :gong
    :prize(_, _) => if piece.world == :courtyard { :sun } else { :moon }
  }
}
