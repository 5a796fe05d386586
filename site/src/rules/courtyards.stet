// The courtyards, in the order in which they're played. Each teaches one thing.
import ./aim { Aim }
import ./courtyard { Courtyard, Solution, drip_ticks }
import ./prize { moon, sun }
import ./stone { gong, pillar, ramp }
import ./throw { Tap }
import ./vector { at }

pub const all: List<Courtyard> = [
  the_other_ball,
  empty_air,
  two_gates,
  the_missing_stair,
  ducks_and_drakes,
  the_honest_pillar,
  three_gongs,
  the_pebble,
  trapdoor,
  the_leaking_roof,
  the_moon_cage,
  the_bottom_of_the_well,
]

const the_other_ball = Courtyard {
  name: "The Other Ball",
  lesson: "Drag out from the ball and let go. Your ball takes suns, and its reflection takes moons.",
  stones: [],
  prizes: [sun(400, 262), moon(600, 272), sun(800, 164)],
  solution: Solution(Aim { angle: 42, power: 68 }),
}

const empty_air = Courtyard {
  name: "Empty Air",
  lesson: "That pillar is only in the water. But whatever turns one ball turns them both.",
  stones: [pillar(:reflection, 720.0, 0.0, 340.0)],
  prizes: [sun(420, 275), moon(640, 304), sun(505, 180), moon(420, 82)],
  solution: Solution(Aim { angle: 42, power: 74 }),
}

const two_gates = Courtyard {
  name: "Two Gates",
  lesson: "There's a gate in each world, and one throw has to fit through both.",
  stones: [
    pillar(:courtyard, 480.0, 0.0, 210.0), pillar(:courtyard, 480.0, 320.0, 380.0),
    pillar(:reflection, 800.0, 0.0, 150.0), pillar(:reflection, 800.0, 270.0, 380.0),
    pillar(:courtyard, 1100.0, 0.0, 200.0),
  ],
  prizes: [sun(480, 264), moon(650, 274), moon(800, 220), sun(1000, 130)],
  solution: Solution(Aim { angle: 32, power: 79 }),
}

const the_missing_stair = Courtyard {
  name: "The Missing Stair",
  lesson: "A ball can roll on nothing at all, if its reflection has a ramp.",
  stones: [
    ramp(:reflection, at(400.0, 230.0), at(680.0, 200.0)),
    ramp(:courtyard, at(760.0, 110.0), at(1060.0, 170.0)),
    pillar(:reflection, 1080.0, 0.0, 300.0),
  ],
  prizes: [sun(410, 302), sun(650, 232), moon(990, 196), moon(700, 98)],
  solution: Solution(Aim { angle: 55, power: 60 }),
}

const ducks_and_drakes = Courtyard {
  name: "Ducks and Drakes",
  lesson: "Throw low to skip the ball. Its splash blurs the water, and a blurred pillar stops nothing.",
  stones: [pillar(:reflection, 580.0, 0.0, 380.0)],
  prizes: [sun(340, 72), moon(720, 112), sun(880, 122), moon(1040, 88)],
  solution: Solution(Aim { angle: -20, power: 82 }),
}

const the_honest_pillar = Courtyard {
  name: "The Honest Pillar",
  lesson: "The far pillar stands in both worlds, so no splash will open it. Use it to come home.",
  stones: [
    pillar(:reflection, 600.0, 0.0, 380.0), pillar(:courtyard, 1000.0, 0.0, 300.0),
    pillar(:reflection, 1000.0, 0.0, 300.0), pillar(:courtyard, 600.0, 200.0, 380.0),
  ],
  prizes: [moon(790, 120), sun(930, 112), moon(740, 34), sun(480, 84)],
  solution: Solution(Aim { angle: -20, power: 85 }),
}

const three_gongs = Courtyard {
  name: "Three Gongs",
  lesson: "A gong gives back nearly all that it gets. A small change of aim goes a long way.",
  stones: [
    gong(:reflection, at(560.0, 80.0), 60.0),
    gong(:courtyard, at(900.0, 90.0), 56.0),
    gong(:reflection, at(1090.0, 280.0), 46.0),
  ],
  prizes: [moon(390, 266), sun(560, 168), moon(700, 240), sun(890, 172)],
  solution: Solution(Aim { angle: 55, power: 53 }),
}

const the_pebble = Courtyard {
  name: "The Pebble",
  lesson: "While the ball flies, tap anywhere to drop a pebble there, or press Space to drop it under the ball.",
  stones: [pillar(:reflection, 620.0, 0.0, 380.0), pillar(:courtyard, 620.0, 0.0, 130.0)],
  prizes: [sun(430, 270), moon(740, 286), sun(930, 197), moon(1075, 80)],
  pebbles_a_throw: 1,
  solution: Solution(Aim { angle: 40, power: 76 }, taps: [Tap { tick: 135 }]),
}

const trapdoor = Courtyard {
  name: "Trapdoor",
  lesson: "Cross the bridge that isn't there. Then drop a pebble, and fall through it.",
  stones: [
    ramp(:reflection, at(300.0, 215.0), at(1200.0, 170.0)),
    pillar(:courtyard, 700.0, 0.0, 165.0),
    pillar(:courtyard, 1080.0, 0.0, 150.0),
  ],
  prizes: [sun(360, 282), sun(620, 222), moon(800, 218), moon(990, 105)],
  pebbles_a_throw: 1,
  solution: Solution(Aim { angle: 62, power: 52 }, taps: [Tap { tick: 650 }]),
}

const the_leaking_roof = Courtyard {
  name: "The Leaking Roof",
  lesson: "Each drip opens both walls for a moment. Hold your aim, and let go as it lands.",
  stones: [
    pillar(:reflection, 600.0, 0.0, 380.0), pillar(:reflection, 800.0, 0.0, 380.0),
    pillar(:courtyard, 600.0, 0.0, 110.0), gong(:courtyard, at(1040.0, 70.0), 50.0),
  ],
  prizes: [sun(440, 262), moon(700, 280), sun(900, 204), moon(980, 150)],
  spouts: [700.0],
  solution: Solution(Aim { angle: 38, power: 76 }, delay: drip_ticks + 40),
}

const the_moon_cage = Courtyard {
  name: "The Moon Cage",
  lesson: "The cage has no door. Make one, and let its far side do the rest.",
  stones: [
    pillar(:reflection, 620.0, 110.0, 330.0),
    pillar(:reflection, 1000.0, 110.0, 330.0),
    ramp(:reflection, at(592.0, 350.0), at(1028.0, 350.0)),
    ramp(:reflection, at(592.0, 110.0), at(1028.0, 110.0)),
  ],
  prizes: [sun(420, 228), moon(710, 260), moon(930, 208), moon(740, 156)],
  pebbles_a_throw: 1,
  solution: Solution(Aim { angle: 30, power: 85 }, taps: [Tap { tick: 105 }]),
}

const the_bottom_of_the_well = Courtyard {
  name: "The Bottom of the Well",
  lesson: "You have two pebbles: one for the way out, and one for the way down.",
  stones: [
    pillar(:reflection, 440.0, 0.0, 380.0),
    pillar(:courtyard, 440.0, 0.0, 150.0),
    ramp(:reflection, at(660.0, 170.0), at(1100.0, 200.0)),
    pillar(:reflection, 1120.0, 0.0, 380.0),
    gong(:reflection, at(550.0, 80.0), 40.0),
    ramp(:courtyard, at(660.0, 44.0), at(960.0, 84.0)),
  ],
  prizes: [sun(560, 312), moon(800, 278), sun(1040, 240), moon(820, 128), sun(690, 84)],
  pebbles_a_throw: 2,
  solution: Solution(Aim { angle: 42, power: 76 }, taps: [Tap { tick: 55 }, Tap { tick: 510 }]),
}
