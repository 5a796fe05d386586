// Courtyards for tests, and links that are written by hand.
import codec
import ./aim { Aim }
import ./design { Design }
import ./link { Challenge }
import ./piece { Form, Piece }
import ./throw { Tap, Throw }

// A position in the list of courtyards.
pub type OneOfTwelve = Int where 0 <= it < 12

pub fn real(form: Form) -> Piece { Piece { world: :courtyard, form } }
pub fn reflected(form: Form) -> Piece { Piece { world: :reflection, form } }

pub const arch = Challenge {
  design: Design {
    pieces: [real(:prize(400, 260)), real(:prize(800, 160)), reflected(:prize(600, 270))],
  },
  throw: Throw { aim: Aim { angle: 42, power: 68 } },
}

// The ball is at 414 when the pebble is dropped at 700.
pub const wall = Challenge {
  design: Design {
    name: "The Wall",
    pieces: [
      reflected(:pillar(620, 0, 380)), real(:prize(430, 270)), real(:prize(930, 200)),
      reflected(:prize(740, 290)),
    ],
    pebbles: 1,
  },
  throw: Throw { aim: Aim { angle: 40, power: 76 }, taps: [Tap { tick: 100, x: 700.0 }] },
}

// The only way to the sun is a slit under the roof, which is 10 wide, so this throw misses.
pub const slit = Challenge {
  design: Design {
    pieces: [real(:ramp(400, 350, 1000, 370)), real(:pillar(980, 0, 360)), real(:prize(1170, 250))],
  },
  throw: Throw { aim: Aim { angle: 55, power: 94 } },
}

// A throw at 68° and 78% jams between these two ramps.
pub const wedge = Design {
  pieces: [real(:ramp(390, 200, 450, 10)), real(:ramp(420, 300, 480, 10))],
}

const arch_prizes = `{"world":"courtyard","form":{"prize":[400,260]}},`
  + `{"world":"reflection","form":{"prize":[600,270]}},`
  + `{"world":"courtyard","form":{"prize":[800,160]}}`

pub const arch_text = `{"design":{"name":"","pieces":[`
  + arch_prizes
  + `],"pebbles":0},"throw":{"aim":{"angle":42,"power":68},"taps":[]}}`

pub fn fragment_of(text: Str) -> Text { "courtyard={codec.base64_url(text)}" }

// The arch's link, with one part of its text changed.
pub fn altered(part: Str, replacement: Str) -> Text {
  expect arch_text.contains(part)
  fragment_of(arch_text.replace(part, replacement))
}

pub fn broken_links() -> List<Text> {
  whole = fragment_of(arch_text)

  // These six are on the winning throw's path, so only their number is wrong.
  more = [(290, 200), (340, 230), (460, 280), (520, 280), (680, 240), (740, 210)].map(
    ((x, y)) => `{"world":"reflection","form":{"prize":[` + "{x},{y}" + `]}}`
  )

  [
    whole[..whole.size / 2],
    altered("[800,160]", "[800,350]"),
    altered(arch_prizes, ""),
    altered(arch_prizes, "{arch_prizes},{more.join(",")}"),
    altered(arch_prizes, arch_prizes + `,{"world":"courtyard","form":{"pillar":[200,0,40]}}`),
  ]
}
