import ./limits { Flaw }

test "a new piece is refused only when there are twelve stones or eight prizes" (
  kinds: List<PieceKind>,
) {
  var design = Design {}, stones = 0, prizes = 0
  for kind in kinds + List.filled(9, PieceKind.sun) + List.filled(13, PieceKind.ramp) {
    piece = kind.new_piece(design)
    expect kind_of(piece) == kind
    if kind is :sun | :moon { prizes += 1 } else { stones += 1 }
    if kind is :sun | :moon and prizes > 8 {
      expect design.changed(:add(piece)) fails Flaw.too_many_prizes
    } else if kind is :pillar | :ramp | :gong and stones > 12 {
      expect design.changed(:add(piece)) fails Flaw.too_many_stones
    } else {
      design = design.changed(:add(piece))
    }
  }
}
