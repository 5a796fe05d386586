import ./piece { Form }
import ./prize { moon, sun }
import ./samples { real, reflected }
import ./stone { gong, pillar, ramp }
import ./vector { at }

fn refusal(design: Design, change: Change) -> Flaw? {
  _ = design.changed(change) catch flaw { return flaw }
  none
}

fn alone(form: Form) -> Flaw? { refusal(Design {}, :add(real(form))) }

test "a pillar is inside its world, clear of the lion and at least 40 tall" {
  expect alone(:pillar(280, 0, 380)) is none and alone(:pillar(1180, 340, 380)) is none
  expect alone(:pillar(270, 0, 40)) == :near_the_lion
  expect alone(:pillar(1190, 0, 40)) == :outside_world
  expect alone(:pillar(600, -10, 40)) == :outside_world
  expect alone(:pillar(600, 0, 390)) == :outside_world
  expect alone(:pillar(600, 100, 130)) == :short_pillar
  expect alone(:pillar(600, 200, 100)) == :short_pillar
  expect alone(:pillar(605, 0, 40)) == :off_the_grid
}

test "a gong's radius is 30 to 80, and all of it is inside its world" {
  expect alone(:gong(600, 50, 50)) is none and alone(:gong(600, 40, 50)) == :outside_world
  expect alone(:gong(290, 350, 30)) is none and alone(:gong(280, 350, 30)) == :near_the_lion
  expect alone(:gong(1120, 300, 80)) is none and alone(:gong(1130, 300, 80)) == :outside_world
  expect alone(:gong(600, 310, 80)) == :outside_world
  expect alone(:gong(600, 200, 20)) == :gong_size and alone(:gong(600, 200, 90)) == :gong_size
}

test "a ramp's ends are 60 apart across, and its underside has to fit too" {
  expect alone(:ramp(260, 20, 1200, 20)) is none and alone(:ramp(600, 380, 660, 10)) is none
  expect alone(:ramp(600, 100, 650, 300)) == :short_ramp
  expect alone(:ramp(700, 100, 600, 100)) == :short_ramp
  expect alone(:ramp(300, 10, 600, 10)) == :outside_world
  expect alone(:ramp(260, 100, 600, 110)) is none
  expect alone(:ramp(260, 110, 600, 100)) == :near_the_lion
  expect alone(:ramp(900, 100, 1200, 110)) == :outside_world
}

test "a prize is in its range, and 50 from any other in its own world" {
  expect alone(:prize(280, 30)) is none and alone(:prize(1170, 350)) is none
  for (x, height) in [(270, 30), (280, 20), (1180, 350), (1170, 360)] {
    expect alone(:prize(x, height)) == :prize_place
  }

  one_sun = Design { pieces: [real(:prize(500, 200))] }
  expect refusal(one_sun, :add(real(:prize(530, 240)))) is none
  expect refusal(one_sun, :add(real(:prize(530, 230)))) == :crowded_prize
  with_moon = one_sun.changed(:add(reflected(:prize(500, 200))))
  expect refusal(with_moon, :replace(1, real(:prize(500, 200)))) == :crowded_prize
}

test "there's room for twelve stones and eight prizes, in both worlds together" {
  var design = Design {}
  for i in 0..20 {
    form: Form = if i < 12 { :pillar(600, 0, 100) } else { :prize(50 * i, 200) }
    design = design.changed(:add(if i % 2 == 0 { real(form) } else { reflected(form) }))
  }

  expect refusal(design, :add(real(:gong(900, 100, 50)))) == :too_many_stones
  expect refusal(design, :add(real(:prize(300, 100)))) == :too_many_prizes
  expect refusal(design.changed(:remove(0)), :add(real(:gong(900, 100, 50)))) is none
}

test "a name has up to 30 characters, and a throw up to two pebbles" {
  expect Design {}.changed(:rename("ë".repeat(30))).title() == "ë".repeat(30)
  expect refusal(Design {}, :rename("a".repeat(31))) == :long_name
  expect Design { name: " \u{a0}\u{3000}" }.title() == "My courtyard"
  expect refusal(Design {}, :choose_pebbles(2)) is none
  expect refusal(Design {}, :choose_pebbles(3)) == :pebble_count
}

test "the most extreme numbers are refused, and overflow nothing" {
  (a, b) = (each(-9223372036854775800, 9223372036854775800), each(-9223372036854775800, 600))
  forms: List<Form> = [
    :pillar(600, a, b), :pillar(600, b, a), :ramp(a, 100, b, 100), :ramp(b, 100, a, 100),
    :ramp(300, a, 600, b), :gong(a, b, 50), :gong(600, 200, a), :prize(a, b),
  ]

  for form in forms {
    expect refusal(Design { pieces: [real(:prize(500, 200))] }, :add(real(form))) is not none
  }
}

test "each piece becomes the game's own stone or prize" {
  design = Design {
    pieces: [
      reflected(:prize(600, 270)), reflected(:pillar(620, 0, 380)), real(:prize(400, 260)),
      real(:ramp(300, 60, 600, 90)), reflected(:gong(900, 100, 50)),
    ],
    pebbles: 2,
  }

  expect design.courtyard() == Courtyard {
    name: "My courtyard",
    lesson: "",
    stones: [
      pillar(:reflection, 620.0, 0.0, 380.0),
      ramp(:courtyard, at(300.0, 60.0), at(600.0, 90.0)),
      gong(:reflection, at(900.0, 100.0), 50.0),
    ],
    prizes: [moon(600, 270), sun(400, 260)],
    pebbles_a_throw: 2,
  }
}
