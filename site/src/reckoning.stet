// Shows how a won session went for each rider: up at every aye, and yet lower in the end.
import fields
import extra/data_table
import ./cast
import ./house { rider_count }
import ./sitting { Sitting }
import ./wording { signed }

const trail_width = 170
const trail_height = 24

pub data Fortune { seat: Int, rider: Text, before: Int, after: Int }
pub Fortune is fields.Fields

fn fortunes(sitting: Sitting) -> List<Fortune> {
  session = sitting.session
  List.filled_by(rider_count, seat => Fortune {
    seat,
    rider: cast.rider_in(seat).called,
    before: session.house.banners[seat].score(session.start),
    after: session.house.banners[seat].score(session.goal),
  })
}

pub view Reckoning(sitting: Sitting) {
  live columns = [
    data_table.column("rider", "Rider", sortable: false),
    data_table.column("before", sitting.session.start, sortable: false),
    data_table.column("trail", "Law by law", has_data: false),
    data_table.column("after", sitting.session.goal, sortable: false),
  ]
  live table = data_table.table(fortunes(sitting), fortune => fortune.rider, @columns)

  <section class="reckoning" aria-label="The reckoning">
    <h2>"Every step had a majority. Everyone lost."</h2>
    <data_table.Table table={@table} label="Each rider’s score" cards={false}>
      view cell(fortune, field) {
        banner = sitting.session.house.banners[fortune.seat]
        match field {
          "before" => "{signed(fortune.before)}"
          "trail" => <Trail scores={sitting.laws().map(law => banner.score(law))}/>
          "after" => <b>{signed(fortune.after)}</b>
          else => "{fortune.rider}"
        }
      }
    </data_table.Table>
    <p>"Each green climb is a vote for you. The dotted line is where the rider began."</p>
  </section>
}

// Each trail has its own scale, since it's the shape that matters.
view Trail(scores: [Int]) {
  live highest = scores.max() else 0
  live spread = max(1, @highest - (scores.min() else 0))
  live ys = scores.map(score => (@highest - score) * trail_height / @spread)

  <svg
    viewBox="-2 -2 {trail_width + 4} {trail_height + 4}"
    role="img"
    aria-label={scores.map(signed).join(", ")}
  >
    <path class="baseline" d="M0 {@ys[0]} H{trail_width}"/>
    for i in 1..scores.size {
      <line
        class.climb={scores[i] > scores[i - 1]}
        x1={(i - 1) * trail_width / (scores.size - 1)}
        y1={@ys[i - 1]}
        x2={i * trail_width / (scores.size - 1)}
        y2={@ys[i]}
      />
    }
  </svg>
}
