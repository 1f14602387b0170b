// What each press brings into sight or gives the focus, and why. game.stet calls these as the
// press is handled, before its changes are drawn. viewport.stet does the measuring and scrolling.
import ./plan { Plan }
import ./scene { Scene }
import ./sitting { Outcome }
import ./viewport { Part }

pub action after_toggling_planning(plan: Plan, is_planning: Bool) {
  restart if running

  if is_planning and viewport.is_phone() {
    // The slate pushes the words down behind the Speaker as it appears. Plan is pinned under the
    // field, so it stays in sight as the page scrolls to them.
    await show_first_row()

    // At a dead end there's no word to choose, and the Speaker says to strike one.
    if plan.obstacle() == :dead_end { viewport.show(:planned_words) }
  } else {
    // Plan may have been half hidden, and once planning is off it's no longer pinned.
    await next_draw()
    viewport.show(:plan_button)
  }
}

// The focus goes with the scroll, to whatever the player needs next.
pub action after_adding(plan: Plan) {
  restart if running

  match plan.obstacle() {
    // That's another word.
    none => {
      Window.focus("desk")
      await show_first_row()
    }
    // The plan is finished, and can be put.
    some(:at_goal | :full) => {
      Window.focus("slate")
      await show_plan(above_all: :put_button)
    }
    // A word has to be struck.
    some(:dead_end) => {
      Window.focus("slate")
      await show_plan(above_all: :planned_words)
    }
  }
}

// With planning off, an empty plan goes from the page, and so does the button that had the focus.
pub fn after_striking(plan: Plan, is_planning: Bool) {
  if not is_planning and plan.chain.is_empty() { Window.focus("desk") }
}

// If there's no word to hint, the Speaker sends the player back to the plan, which may have been
// scrolled past. A hinted word needs no scroll, since the Speaker's own button takes it.
pub fn after_hint(scene: Scene) {
  if scene is :stumped { show_plan_clear_of(:hint_button) }
}

// Taking back can leave the plan at a dead end, where the Speaker says to strike a word.
pub fn after_taking_back(plan: Plan, is_planning: Bool) {
  if is_planning and plan.obstacle() == :dead_end { show_plan_clear_of(:take_back_button) }
}

// The player is watching the riders, so the field stays where it is as a vote is called and as it's
// counted, though the papers change and the focus moves.
pub action hold_field() {
  restart if running

  if viewport.is_field_pinned() { return }
  top = viewport.field_top()
  await viewport.draw_without_scrolling()

  // If the page has got shorter, its end may have pushed the field up.
  viewport.scroll_by(viewport.field_top() - top)
}

// Once the last vote is counted, the button that had the focus is gone or disabled.
pub fn after_voting(outcome: Outcome) {
  Window.focus(if outcome == :undecided { "desk" } else { "speaker" })
}

// Scrolls just far enough to show the first row of words. Any further would take away the banners,
// or Plan and Hint. A phone has those pinned, so there even a row that's only just in sight is
// given its clearance.
fn show_first_row() {
  await viewport.draw_without_scrolling()
  if viewport.is_phone() or not viewport.is_in_sight(:first_row) {
    viewport.scroll_by(viewport.distance_to(:first_row))
  }
}

// A short window may not have room for the whole slate, and then shows at least `above_all`.
fn show_plan(above_all: Part) {
  await next_draw()
  viewport.show(:slate)
  viewport.show(above_all)
}

// Shows the plan's words, as far as it can without bringing them under the finger on `pressed`,
// where a second press would strike some.
action show_plan_clear_of(pressed: Part) {
  restart if running

  spot = viewport.spot_of(pressed)
  await show_plan(above_all: :planned_words)
  ways = viewport.ways_to_clear(spot) else return
  viewport.scroll_by(best_way(ways, pressed))
}

// The choices are in order, from best to worst.
fn best_way(ways: viewport.WaysToClear, pressed: Part) -> F64 {
  // With the plan above the spot, all of the slate shows, but the pressed button may not.
  words_fit_above = viewport.is_in_sight(:planned_words, after_scrolling: ways.above)
  if words_fit_above and viewport.is_in_sight(pressed, after_scrolling: ways.above) {
    return ways.above
  }

  // With the plan below it, the pressed button is in sight, but the words may not all be.
  if viewport.is_in_sight(:planned_words, after_scrolling: ways.below) { return ways.below }

  // The words matter more than the button.
  if words_fit_above { return ways.above }

  // They fit on neither side, so the player will have to scroll to the last of them.
  ways.below
}
