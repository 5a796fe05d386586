import ./aim { Aim }
import ./prize { moon, sun }
import ./samples { altered, arch, arch_text, broken_links, fragment_of, reflected, wall }
import ./throw { Tap }
import ./vector { at }

test "a link that's written by hand opens, so the links that people already have will too" {
  courtyard = courtyard_in(fragment_of(arch_text)) else panic("it should open")
  expect courtyard.name == "My courtyard" and courtyard.stones == []
  expect courtyard.prizes == [sun(400, 260), moon(600, 270), sun(800, 160)]
  expect courtyard.solution == Solution(Aim { angle: 42, power: 68 })
}

test "a link keeps any name exactly" (name: Text) {
  design = arch.design.changed(:rename(name)) catch _ { return }
  expect courtyard_in(Challenge { ..arch, design }.fragment())?.name == design.title()
}

test "a link keeps a pebble's moment and its exact place" {
  tap = Tap { tick: 100, x: 700.0 + 1.0 / 3.0 }
  link = Challenge { ..wall, throw: Throw { ..wall.throw, taps: [tap] } }.fragment()
  courtyard = courtyard_in(link) else panic("it should open")
  expect courtyard.solution.throw.taps == [tap] and courtyard.pebbles_a_throw == 1

  hint = rehearse(courtyard, courtyard.solution)
  expect hint.taps == [tap] and hint.path[tap.tick].distance_to(at(414.0, 266.0)) < 1.0
}

test "two pebbles can be dropped in one tick" {
  link = Challenge {
    design: wall.design.changed(:choose_pebbles(2)),
    throw: Throw { ..wall.throw, taps: [Tap { tick: 100, x: 0.0 }, Tap { tick: 100, x: 700.0 }] },
  }

  expect courtyard_in(link.fragment()) is not none
}

test "a link whose pebble is missing, late or in the wrong place doesn't open" {
  wrong: List<List<Tap>> = [[], [Tap { tick: 300, x: 700.0 }], [Tap { tick: 100, x: 1000.0 }]]
  for taps in wrong {
    expect courtyard_in(Challenge { ..wall, throw: Throw { ..wall.throw, taps } }.fragment())
      is none
  }
}

test "a link whose pebble has no place doesn't open, though its throw needs no pebble" {
  one_pebble = arch_text.replace(`"pebbles":0`, `"pebbles":1`)
  for (tap, opens) in [
    (`"tick":5,"x":9`, true),
    (`"tick":5`, false),
    (`"tick":5,"x":null`, false),
  ] {
    link = fragment_of(one_pebble.replace(`"taps":[]`, `"taps":[{` + tap + `}]`))
    expect (tap, courtyard_in(link) is not none) == (tap, opens)
  }
}

test "a link that's cut short, breaks a limit or misses a prize doesn't open" {
  for link in broken_links() { expect is_link(link) and courtyard_in(link) is none }
  for (part, replacement) in [
    (`"name":""`, `"name":"` + "a".repeat(31) + `"`),
    (`"pebbles":0`, `"pebbles":3`),
    (`"pebbles":0`, `"pebbles":-1`),
    (`"taps":[]`, `"taps":[{"tick":5,"x":1000}]`),
    ("[400,260]", "[401,260]"),
    ("[400,260]", "[9223372036854775800,260]"),
    (`"power":68`, `"power":680`),
    (
      `0},"throw":{"aim":{"angle":42,"power":68},"taps":[]`,
      `1},"throw":{"aim":{"angle":42,"power":68},"taps":[{"tick":5,"x":1201}]`,
    ),
  ] {
    expect (replacement, courtyard_in(altered(part, replacement))) == (replacement, none)
  }
}

test "no beginning of a link opens" {
  whole = wall.fragment()
  for size in 0..whole.size { expect courtyard_in(whole[..size]) is none }
}

test "a damaged link opens only what its own throw clears" (place: u16, byte: u8) {
  var text = json.encode(wall).into_bytes()
  text[Int(place) % text.size] = if byte < 128 { '0' + byte % 10 } else { byte - 128 }
  courtyard = courtyard_in(prefix + codec.base64_url(text)) else return
  collected = rehearse(courtyard, courtyard.solution).events.count(it => it is :collected(_))
  expect collected == 3
}
