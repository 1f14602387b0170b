import icons { Icon }
import router
import site
import ./chamber { Chamber }
import ./docket { Number }
import ./guide { Guide }
import ./herald
import ./order_paper { OrderPaper }

const config = site.Config { base: "./" }

type Paper = order_paper | guide

// This is none if the address names a session that doesn't exist.
live asked_for = Number.of((router.query("session") else "1").to_int() else 0)
live number: Number = @asked_for else 1
var open_paper: Paper? = none

view Page() {
  <div class="page light">
    <header class="masthead">
      <h1>"Amendments " <i>"on"</i> " Horseback"</h1>
      <p class="session">"No. {@number} · {docket.title_for(@number)}"</p>
      <nav>
        <button class="ghost" on.click={@open_paper = :order_paper}>
          <Icon name={icons.scroll_text}/>"Sessions"
        </button>
        <button class="ghost" on.click={@open_paper = :guide}>
          <Icon name={icons.book_open}/>"How to play"
        </button>
        <button
          class="ghost icon"
          aria-label="Sound"
          aria-pressed={herald.is_on}
          on.click={herald.toggle()}
        >
          <Icon name={if herald.is_on { icons.volume_2 } else { icons.volume_x }}/>
        </button>
      </nav>
    </header>
    if @asked_for is none {
      <p class="notice" role="alert">"There’s no such session, so here is No. 1."</p>
    }
    <Chamber number={@number} key={@number}/>
    if @open_paper == :order_paper {
      <OrderPaper current={@number} on.close={@open_paper = none}/>
    }
    if @open_paper == :guide { <Guide on.close={@open_paper = none}/> }
  </div>
}
