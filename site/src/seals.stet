// Wax seals, which mark how well a session was won.
import ./progress { Seal }

pub view Wax(is_earned: Bool) {
  <svg class="wax" class.earned={is_earned} viewBox="-24 -24 48 48" aria-hidden="true">
    <circle class="rim" r="19"/>
    <circle class="stamp" r="14"/>
    <path class="stamp shoe" d="M-6 -7 h2 c-9 19 17 19 8 0 h2"/>
  </svg>
}

pub view Awards(earned: [Seal]) {
  <ul class="awards" aria-label="Seals">
    for seal in Seal.all {
      <li class.missed={not earned.has(seal)}>
        <Wax is_earned={earned.has(seal)}/>
        <b>
          if earned.has(seal) { {seal.label} } else { "Not {seal.name}" }
        </b>
        <small>{seal.condition}</small>
      </li>
    }
  </ul>
}
