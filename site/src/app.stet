import ./docket
import ./field { Field }

view Page() {
  live session = docket.session_for(1)

  <div class="page light">
    <header class="masthead"><h1>"Amendments " <i>"on"</i> " Horseback"</h1></header>
    <main><Field house={@session.house}/></main>
  </div>
}
