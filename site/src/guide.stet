// Explains how to play, with a worked example.
import ./banner { Flag }
import ./house { Banner }
import ./scroll { Scroll }
import ./sitting { Swap }
import ./wording { signed }

const example = Banner("OPCNGW")

pub view Guide(on.close) {
  <Scroll title="How to play" on.close={on.close()}>
    <p>
      "The law is one word, and you want another. All nine riders would vote that down, but you can get there by steps, with a different majority for each."
    </p>
    <ol>
      <li><b>"Choose a word"</b> " that differs from the law by one letter."</li>
      <li>
        <b>"Read the banners."</b>
        " Loved letters are above, loathed ones are below, and the rest count 0. A word scores the sum of its letters."
      </li>
      <li>
        <b>"Call the vote."</b>
        " A rider votes aye only for a strictly higher score, and five ayes carry it. Carried or not, it uses a motion. Pressing your chosen word again calls the vote too."
      </li>
    </ol>
    <figure>
      <svg viewBox="-76 -4 152 72" aria-hidden="true">
        <Flag banner={example} swap={Swap { struck: 'W', inserted: 'C' }}/>
      </svg>
      <figcaption>
        "WORK scores {signed(example.score("WORK"))} here, and CORK scores {signed(example.score("CORK"))}, so that’s an aye. "
        "WORD only ties at {signed(example.score("WORD"))}, so that’s a no."
      </figcaption>
    </figure>
    <p>
      "Your votes come from riders who love the new letter or loathe the old one. Every session can be won, but some motions that carry lead nowhere."
    </p>
    <p>
      <b>"Plan ahead."</b>
      " Press Plan, and a second press on a word adds it to your plan, with no vote. That uses no motion and isn’t help, but you still have to count the votes yourself. "
      "A plan can’t repeat a word or a defeated step, or run past the goal or your motions. Press a word in it to strike those after it, or the law to strike them all."
    </p>
    <p>
      <b>"Hint"</b>
      " chooses the next word of a shortest win, and costs the Unaided seal. While you’re planning, it goes on from the plan’s last word, and weighs a word for you to add, or says that there’s no way on. "
      "But if a step that you’ve already planned would be defeated, it names the first such step for you to strike, and weighs nothing."
    </p>
    <p>
      <b>"Put the plan"</b>
      " calls its votes in order, each as an ordinary motion. It stops at a defeat, when the goal is out of reach, or when you press Stop."
    </p>
  </Scroll>
}
