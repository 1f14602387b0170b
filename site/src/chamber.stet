// Lays out one session: the field and the Speaker, with the player's papers beside them.
import ./desk { Desk }
import ./docket
import ./field { Field }
import ./game { game }
import ./minutes { Minutes }
import ./order_paper { open_session }
import ./reckoning { Reckoning }
import ./seals { Awards }
import ./slate { Slate }
import ./speaker

pub view Chamber(number: docket.Number) {
  live play = game(number)

  <main class="chamber">
    <div class="floor">
      <div class="tapestry">
        <Field
          house={@play.session.house}
          scene={@play.scene}
          inscription={speaker.inscription(@play.sitting, @play.scene)}
          is_won={@play.sitting.outcome() == :won}
        />
      </div>
      <Speaker play={@play} number={number}/>
    </div>
    <Papers play={@play}/>
  </main>
}

view Speaker(play: game, number: docket.Number) {
  live ruling = speaker.ruling(play.plan, play.scene, play.is_putting)

  <div id="speaker" class="speaker" tabindex="-1">
    <p role="status"><strong>{@ruling.headline}</strong> " " <span>{@ruling.detail}</span></p>
    match play.sitting.outcome() {
      :undecided if play.is_putting => <button
        autofocus
        class="primary"
        on.click={play.stop_putting()}
      >
        "Stop"
      </button>
      :undecided if play.is_planning => <button
        class="primary"
        disabled={play.scene is not :weighed(_)}
        on.click={play.add_to_plan()}
      >
        "Add to the plan"
      </button>
      :undecided if not play.is_goal_in_reach and play.scene is :divided(_) => {
        <button class="primary" on.click={play.retreat()}>
          "Take back {play.sitting.motions_astray()}"
        </button>
      }
      :undecided => <button
        class="primary"
        disabled={play.scene is not :drafted(_)}
        on.click={play.call_vote()}
      >
        "Call the vote"
      </button>
      :won => <button class="primary" on.click={open_session(docket.after(number))}>
        "Next session"
      </button>
      :lost => <button class="primary" on.click={play.start_again()}>"Try again"</button>
    }
  </div>
}

view Papers(play: game) {
  <div class="papers">
    <div class="tools" class.pinned={play.is_planning}>
      <button
        id="plan"
        aria-pressed={play.is_planning}
        disabled={play.sitting.outcome() != :undecided or play.is_busy}
        on.click={play.toggle_planning()}
      >
        "Plan"
      </button>
      <button
        id="hint"
        disabled={not play.can_take_hint or play.is_busy}
        on.click={play.give_hint()}
      >
        "Hint"
      </button>
      <button
        id="take-back"
        disabled={not play.has_begun or play.is_busy}
        on.click={play.take_back()}
      >
        "Take back"
      </button>
      <button disabled={not play.can_start_again} on.click={play.start_again()}>
        "Start again"
      </button>
    </div>
    if play.is_planning or not play.plan.chain.is_empty() {
      <Slate
        plan={play.plan}
        is_planning={play.is_planning}
        is_locked={play.is_busy}
        on.strike={play.strike_after(value)}
        on.put={play.put_plan()}
      />
    }
    <Desk
      plan={play.plan}
      is_planning={play.is_planning}
      draft={play.scene.draft()}
      is_locked={play.is_busy}
      on.choose={play.choose(value)}
    />
    if play.sitting.outcome() == :won {
      <Awards earned={play.seals}/>
      <Reckoning sitting={play.sitting}/>
    }
    if play.has_begun {
      <Minutes sitting={play.sitting}/>
    } else {
      <button disabled={play.is_busy or play.scene is :polled(_)} on.click={play.try_direct_jump()}>
        "Why not just ask for {play.session.goal}?"
      </button>
    }
  </div>
}
