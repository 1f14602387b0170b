// One session as it's played. This has the game's state, and lays out the views of it.
import ./desk { Desk }
import ./docket
import ./field { Field }
import ./minutes { Minutes }
import ./scene { Scene }
import ./sitting { Motion, Sitting }
import ./speaker
import ./words { Word }

pub view Chamber(number: docket.Number) {
  live session = docket.session_for(number)
  var sitting = Sitting(@session)

  // While there's no new business, the riders stay where the latest vote left them.
  var business: Scene? = none
  live scene: Scene =
    @business else @sitting.motions.last().map(motion => Scene.divided(motion)) else :assembled
  live is_dividing = @scene is :dividing(_)
  live has_begun = not @sitting.motions.is_empty()
  live hint = @sitting.best_word()
  live ruling = speaker.ruling(@sitting, @scene)

  fn choose(word: Word) { @business = :drafted(Motion { law: @sitting.law(), word }) }

  fn call_vote() {
    if @scene is :drafted(motion) { divide(motion, is_binding: true) }
  }

  fn try_direct_jump() { divide(Motion { law: @session.start, word: @session.goal }) }

  action divide(motion: Motion, is_binding: Bool = false) {
    skip if running

    @business = :dividing(motion)
    await sleep(field.division_time)
    if is_binding { _ = @sitting.propose(motion.word) }
    @business = if is_binding { none } else { :polled(motion) }
  }

  fn give_hint() { choose(@hint else return) }

  fn drop_business() {
    divide.stop()
    @business = none
  }

  fn take_back() {
    drop_business()
    @sitting.take_back()
  }

  fn start_again() {
    drop_business()
    @sitting = Sitting(@session)
  }

  <main class="chamber">
    <div class="floor">
      <div class="tapestry">
        <Field
          house={@session.house}
          scene={@scene}
          inscription={speaker.inscription(@sitting, @scene)}
        />
      </div>
      <div class="speaker" tabindex="-1">
        <p role="status"><strong>{@ruling.headline}</strong> <span>{@ruling.detail}</span></p>
        if @sitting.outcome() == :undecided {
          <button class="primary" disabled={@scene is not :drafted(_)} on.click={call_vote()}>
            "Call the vote"
          </button>
        }
      </div>
    </div>
    <div class="papers">
      <div class="tools">
        <button disabled={@hint is none or @is_dividing} on.click={give_hint()}>"Hint"</button>
        <button disabled={not @has_begun or @is_dividing} on.click={take_back()}>
          "Take back"
        </button>
        <button disabled={not @has_begun} on.click={start_again()}>"Start again"</button>
      </div>
      <Desk
        sitting={@sitting}
        draft={@scene.draft()}
        is_locked={@is_dividing}
        on.choose={choose(value)}
      />
      if @has_begun {
        <Minutes sitting={@sitting}/>
      } else {
        <button disabled={@is_dividing or @scene is :polled(_)} on.click={try_direct_jump()}>
          "Why not just ask for {@session.goal}?"
        </button>
      }
    </div>
  </main>
}
