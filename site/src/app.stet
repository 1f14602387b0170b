import ./chamber { Chamber }

view Page() {
  <div class="page light">
    <header class="masthead"><h1>"Amendments " <i>"on"</i> " Horseback"</h1></header>
    <Chamber number={1}/>
  </div>
}
