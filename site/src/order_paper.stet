// The list of sessions to choose from.
import locale
import router
import storage
import ./docket { Bill, Number }
import ./progress { Progress }
import ./scroll { Scroll }
import ./seals { Wax }

pub fn open_session(number: Number) { router.push("?session={number}") }

pub view OrderPaper(current: Number, on.close) {
  fn open(number: Number) {
    open_session(number)
    on.close()
  }

  fn open_todays() {
    today = locale.local_date(Clock.now()) else return
    open(docket.number_on(today) else return)
  }

  <Scroll title="The order paper" on.close={on.close()}>
    <div class="bills">
      for index, bill in Bill.all key index {
        <Card bill={bill} is_current={index + 1 == current} on.open={open(index + 1)}/>
      }
    </div>
    <p>
      "A snap session has a newly elected house. Send its address to a friend, and they’ll face the same one."
    </p>
    <div class="row">
      <button on.click={open_todays()}>"Today’s snap session"</button>
      <button on.click={open(docket.at_random())}>"A snap session at random"</button>
    </div>
  </Scroll>
}

view Card(bill: Bill, is_current: Bool, on.open) {
  live number = Int(bill) + 1
  live saved = storage.slot(progress.storage_key(@number), Progress {})
  live earned = @saved.value.most_seals

  <button class="bill" aria-current={is_current} on.click={on.open()}>
    <small>"{@number}. {bill.title}"</small>
    <b>"{bill.start} → {bill.goal}"</b>
    <span class="earnings" role="img" aria-label="{@earned} of 3 seals">
      for i in 0..3 { <Wax is_earned={i < @earned}/> }
    </span>
  </button>
}
