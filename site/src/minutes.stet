// The record of the motions so far. Its dots show how the majority changes from one to the next.
import ./cast
import ./house { House }
import ./sitting { Motion, Sitting }
import ./wording

pub view Minutes(sitting: Sitting) {
  <section aria-label="The minutes">
    <h2>"The minutes"</h2>
    <ol>
      for i, motion in sitting.motions key i {
        <Entry house={sitting.session.house} motion={motion}/>
      }
    </ol>
  </section>
}

view Entry(house: House, motion: Motion) {
  live is_carried = house.carries(motion.law, motion.word)

  <li class="entry" class.thrown-out={not @is_carried}>
    <b>{motion.word}</b>
    <span class="dots">
      for seat, banner in house.banners key seat {
        name = cast.rider_in(seat).called
        is_aye = banner.votes_aye(motion.law, motion.word)
        <span
          class="dot"
          class.aye={is_aye}
          role="img"
          aria-label="{name}: {if is_aye { "aye" } else { "no" }}"
        >
          {name.first_bytes(1)}
        </span>
      }
    </span>
    <span class="result">
      "{if @is_carried { "carried" } else { "defeated" }} {wording.tally(house, motion)}"
    </span>
  </li>
}
