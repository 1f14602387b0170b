// One session as it's played. This has the game's state, and lays out the views of it.
import ./desk { Desk }
import ./docket
import ./field { Field }
import ./scene { Scene }
import ./sitting { Motion, Sitting }
import ./speaker
import ./words { Word }

pub view Chamber(number: docket.Number) {
  live session = docket.session_for(number)
  var sitting = Sitting(@session)

  // While there's no new business, the riders stay where the latest vote left them.
  var business: Scene? = none
  live scene: Scene =
    @business else @sitting.motions.last().map(motion => Scene.divided(motion)) else :assembled
  live is_dividing = @scene is :dividing(_)
  live ruling = speaker.ruling(@sitting, @scene)

  fn choose(word: Word) { @business = :drafted(Motion { law: @sitting.law(), word }) }

  action call_vote() {
    skip if running

    motion = copy (@scene.draft() else return)
    @business = :dividing(motion)
    await sleep(field.division_time)
    _ = @sitting.propose(motion.word)
    @business = none
  }

  fn start_again() {
    call_vote.stop()
    @business = none
    @sitting = Sitting(@session)
  }

  <main class="chamber">
    <div class="floor">
      <div class="tapestry">
        <Field
          house={@session.house}
          scene={@scene}
          inscription={speaker.inscription(@sitting, @scene)}
        />
      </div>
      <div class="speaker" tabindex="-1">
        <p role="status"><strong>{@ruling.headline}</strong> <span>{@ruling.detail}</span></p>
        if @sitting.outcome() == :undecided {
          <button class="primary" disabled={@scene is not :drafted(_)} on.click={call_vote()}>
            "Call the vote"
          </button>
        }
      </div>
    </div>
    <div class="papers">
      <Desk
        sitting={@sitting}
        draft={@scene.draft()}
        is_locked={@is_dividing}
        on.choose={choose(value)}
      />
      <div class="tools">
        <button disabled={@sitting.motions.is_empty()} on.click={start_again()}>
          "Start again"
        </button>
      </div>
    </div>
  </main>
}
