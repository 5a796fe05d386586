// The courtyards, in the order in which they're played.
import ./aim { Aim }
import ./courtyard { Courtyard, Solution }
import ./prize { moon, sun }
import ./stone { pillar }

pub const all: List<Courtyard> = [the_other_ball, empty_air]

const the_other_ball = Courtyard {
  name: "The Other Ball",
  lesson: "Drag out from the ball and let go. Your ball takes suns, and its reflection takes moons.",
  stones: [],
  prizes: [sun(400, 262), moon(600, 272), sun(800, 164)],
  solution: Solution { aim: Aim { angle: 42, power: 68 } },
}

const empty_air = Courtyard {
  name: "Empty Air",
  lesson: "That pillar is only in the water. But whatever turns one ball turns them both.",
  stones: [pillar(:reflection, 720.0, 0.0, 340.0)],
  prizes: [sun(440, 280), moon(640, 310), sun(500, 140)],
  solution: Solution { aim: Aim { angle: 40, power: 78 } },
}
