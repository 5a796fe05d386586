import ./design { Change }
import ./link { courtyard_in }
import ./samples { real, reflected, wall }

fn won_and_then(changes: [Change]) -> Draft {
  var design = copy wall.design
  for change in changes { design = design.changed(change) }
  Draft { started: Clock.now(), design, win: wall }
}

const pillar = reflected(:pillar(620, 0, 380))

test "there's no link before a win, or once a piece or the number of pebbles differs" {
  expect Draft { started: Clock.now(), design: wall.design }.challenge() is none
  changes: List<Change> = [
    :replace(0, pillar.flipped()),
    :replace(0, reflected(:pillar(620, 0, 370))),
    :remove(0),
    :add(pillar),
    :add(real(:prize(300, 30))),
    :choose_pebbles(2),
  ]

  for change in changes { expect won_and_then([change]).challenge() is none }
}

test "a link is offered again once the pieces are as they were won, whatever their order or name" {
  draft =
    won_and_then([:remove(0), :choose_pebbles(0), :add(pillar), :choose_pebbles(1), :rename("New")])
  challenge = draft.challenge() else panic("it should have a link")
  expect courtyard_in(challenge.fragment())?.name == "New"
}
