// Windows and plans for the tests that draw their cases.
import json
import random
import ../docket
import ../plan { Plan }
import ../progress { Progress }
import ../sitting { Sitting }
import ../words
import ./screen { Screen }

// These have each layout, both tall and short.
pub const windows: List<(Int, Int)> = [
  (320, 568), (360, 640), (375, 500), (390, 700), (430, 550), (500, 620), (600, 620), (768, 1024),
  (844, 390), (956, 400), (1280, 480), (1280, 640),
]

// Draws a plan of any length for a fresh session, out of the steps that `allows` lets through.
pub fn draw_plan(session: Int, edit rng: random.Rng, allows: fn(Plan, words.Word) -> Bool) -> Plan {
  var drawn = Plan(Sitting(docket.session_for(session)), [])
  for _ in 0..rng.below(drawn.sitting.motions_left() + 1) {
    offered = words.amendments(drawn.last_word())
    word =
      rng.choice(offered.filter(word => drawn.can_add(word) and allows(drawn, word))) else break
    expect drawn.add(word)
  }

  drawn
}

// The page takes this up as it would another tab's save.
pub fn start_with(window: Screen, session: Int, drawn: Plan) {
  window.tab.store(:local, "session-{session}", json.encode(Progress { planned: drawn.chain }))
}
