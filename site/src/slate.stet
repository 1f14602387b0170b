// The slate that the plan is chalked on.
import ./plan { Plan }
import ./words { Word }

pub view Slate(plan: Plan, is_planning: Bool, is_locked: Bool, on.strike: Word, on.put) {
  live law = plan.sitting.law()
  live goal = plan.sitting.session.goal

  <section id="slate" class="slate" aria-label="The plan" tabindex="-1">
    <header>
      <h2>"The plan"</h2>
      <p class="length">
        "{plan.chain.size} of {plan.sitting.motions_left().with_noun("motion", "motions")}"
      </p>
      <button class="put" disabled={is_locked or plan.chain.is_empty()} on.click={on.put()}>
        "Put the plan"
      </button>
    </header>
    <ol>
      <li>
        <button
          class="law"
          aria-label="{@law}, the law: strike the whole plan"
          disabled={is_locked}
          on.click={on.strike(@law)}
        >
          {@law}
        </button>
      </li>
      for word in plan.chain {
        <li>
          <button
            class="step"
            aria-label="{word}, planned: strike those after it"
            disabled={is_locked}
            on.click={on.strike(word)}
          >
            {word}
          </button>
        </li>
      }
    </ol>
    if is_planning {
      <p class="approaches">
        "One letter from " <b>{@goal}</b> ": {words.amendments(@goal).join(", ")}."
      </p>
    }
  </section>
}
