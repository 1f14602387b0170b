// The state of the session that's being played, and all that the player can do to it.
import storage
import ./docket
import ./field
import ./herald
import ./progress { Progress }
import ./scene { Scene }
import ./sight
import ./sitting { Motion }
import ./words { Word }

// The house rests between a plan's votes, so that each count can be read.
const rest_time = 1s

// The slot's key is read once, so a view that has a game needs `number` as its own key.
pub helper game(number: docket.Number) {
  live saved =
    storage.slot(progress.storage_key(number), Progress {}, on.outside_change: drop_business())

  var business: Scene? = none
  var wants_to_plan = false
  pub var is_putting = false

  // A vote is saved as it's called, but the page goes on showing this until the riders arrive.
  var before_vote: Progress? = none
  live shown = @before_vote else @saved.value

  pub live session = docket.session_for(number)
  pub live sitting = @shown.sitting(@session)
  pub live plan = @shown.plan(@session)
  pub live seals = @shown.seals(@session)
  pub live has_begun = not @sitting.motions.is_empty()
  pub live can_start_again = @has_begun or @shown.was_helped or not @plan.chain.is_empty()

  // These share one search, which `Sitting.is_goal_in_reach` would make a second time.
  live hint = @sitting.best_word()
  pub live is_goal_in_reach = @hint is not none

  // Another tab may finish the game while this one is planning.
  pub live is_planning = @wants_to_plan and @sitting.outcome() == :undecided

  // While there's no new business, the riders stay where the latest vote left them.
  live lull: Scene = @sitting.motions.last().map(motion => Scene.divided(motion)) else :assembled
  pub live scene: Scene = @business else if @is_planning { :planning } else { @lull }

  pub live is_busy = @scene is :dividing(_) or @is_putting

  // Whether a plan can still win is for a hint to tell, so the button mustn't give that away.
  pub live can_take_hint = if @is_planning and not @plan.chain.is_empty() {
    @plan.can_grow()
  } else {
    @is_goal_in_reach
  }

  // Choosing a word a second time calls its vote or plans it, which saves a trip across the page.
  pub fn choose(word: Word) {
    is_chosen = @scene.draft()?.word == word
    if @is_planning {
      if is_chosen { add_to_plan() } else { weigh(word) }
    } else {
      if is_chosen { call_vote() } else { draft(word) }
    }
  }

  pub fn toggle_planning() {
    @wants_to_plan = not @is_planning
    drop_business()
    sight.after_toggling_planning(@plan, @is_planning)
  }

  pub fn add_to_plan() {
    :weighed(step) = copy @scene else return
    current = copy @session
    @saved.change(it => it.add_to_plan(current, step))
    clear_business()
    sight.after_adding(@plan)
  }

  pub fn strike_after(word: Word) {
    current = copy @session
    @saved.change(it => it.strike_after(current, word))
    if @is_planning { clear_business() }
    sight.after_striking(@plan, @is_planning)
  }

  pub action call_vote() {
    skip if running

    :drafted(motion) = copy @scene else return
    current = copy @session
    @before_vote = @saved.value
    @saved.change(it => it.propose(current, motion))
    await divide(motion)
    clear_business()
    herald.sound(call_after(motion))
    if @is_putting and @plan.goes_on_after(motion) { return }
    stop_putting()
    sight.after_voting(@sitting.outcome())
  }

  pub fn put_plan() {
    @wants_to_plan = false
    @is_putting = true
  }

  // The vote in hand is an action of its own, so it goes on to its end.
  pub fn stop_putting() { @is_putting = false }

  // An action would go on calling votes once the player had opened another session. A task doesn't.
  task call_planned_votes {
    run while @is_putting

    while @plan.chain.first() is some(word) {
      draft(word)
      call_vote()
      await until not call_vote.running
      await sleep(rest_time)
    }

    stop_putting()
  }

  // A browser may keep a page that the player has left, and let it run on when they come back.
  task stop_when_out_of_sight {
    run while @is_putting

    await Window.wait_for(["visibilitychange", "pagehide"])
    stop_putting()
  }

  pub action try_direct_jump() {
    skip if running

    @wants_to_plan = false
    motion = Motion { law: @session.start, word: @session.goal }
    await divide(motion)
    @business = :polled(motion)
    herald.sound(:defeated)
  }

  pub fn give_hint() {
    if not @is_planning {
      draft(@hint else return)
    } else if @plan.best_word() is some(word) {
      weigh(word)
    } else {
      @business = :stumped
    }

    sight.after_hint(@scene)
    @saved.change(it => it.take_hint())
  }

  pub fn take_back() {
    drop_business()
    current = copy @session
    @saved.change(it => it.take_back(current))
    sight.after_taking_back(@plan, @is_planning)
  }

  // Goes back to the latest point from which the goal could still be reached.
  pub fn retreat() {
    astray = @sitting.motions_astray()
    for _ in 0..astray { take_back() }
  }

  pub fn start_again() {
    drop_business()
    @saved.change(it => it.start_again())
  }

  fn draft(word: Word) { @business = :drafted(Motion { law: @sitting.law(), word }) }

  fn weigh(word: Word) {
    @business = :weighed(Motion { law: @plan.last_word(), word })
  }

  fn divide(motion: Motion) {
    @business = :dividing(motion)
    herald.sound(:hoofbeats)
    sight.hold_field()
    await sleep(field.division_time)
    sight.hold_field()
  }

  fn call_after(motion: Motion) -> herald.Call {
    if @sitting.outcome() == :won { return :victory }
    if @sitting.law() == motion.word { :carried } else { :defeated }
  }

  fn drop_business() {
    stop_putting()
    call_vote.stop()
    try_direct_jump.stop()
    clear_business()
  }

  fn clear_business() {
    @business = none
    @before_vote = none
  }
}
