// The red band under the title, which greets a newcomer and then gives the next commission.
import icons { Icon }
import ./builder
import ./palaces
import ./rules/commissions { Commission, request }
import ./tablet { Tablet }

pub view Herald() {
  var shows_list = false

  <section class="herald">
    if palaces.count == 1 {
      <p>
        <strong>"This is Knossos. "</strong>
        "Daylight weakens at every doorway. Bright rooms get frescoes, and dark ones fill with oil."
      </p>
      <button on.click={builder.begin_new_palace()}>"Build your own"</button>
    } else {
      <NextCommission/>
      <button on.click={@shows_list = true}>
        <Icon name={icons.sailboat}/>
        "{palaces.earned.size} of {Commission.all.size} ships"
      </button>
    }
  </section>
  if @shows_list { <CommissionList on.close={@shows_list = false}/> }
}

view NextCommission() {
  if Commission.all.first_where(commission => not palaces.earned.has(commission)) is some(next) {
    <p><strong>"{next.title}. "</strong>"{request(next)} "<Progress commission={next}/></p>
  } else {
    <p>
      <strong>"The whole fleet is in. "</strong>
      "The queen has nothing more to ask of {palaces.name}. Build on as you please."
    </p>
  }
}

view Progress(commission: Commission) {
  <span class="progress">"{commission.progress(palaces.palace)} of {commission.goal}"</span>
}

view CommissionList(on.close) {
  <Tablet title="The queen's commissions" on.close={on.close()}>
    <p>"Meet them in any order. Each one brings a ship to the bay."</p>
    <p>
      "Where several paths tie for a room's best light, the queen credits whichever serves you "
      "best: one through a well, down the most stories of well, or through the most rooms. A room "
      "counts once, and a path that brings less than the room's brightness counts for nothing."
    </p>
    <ul class="list">
      for commission in Commission.all {
        <li>
          <div>{commission.title}<small>{request(commission)}</small></div>
          if palaces.earned.has(commission) {
            <span class="progress success">"Earned"</span>
          } else {
            <Progress commission={commission}/>
          }
        </li>
      }
    </ul>
  </Tablet>
}
