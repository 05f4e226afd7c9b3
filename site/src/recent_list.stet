// The pieces that have just left someone's bench, on which they can still log hours.
import icons { Icon }
import locale
import ../../src/board { Recent }
import ../../src/pieces { Summary }
import ./badges { PieceLink }

pub view RecentList(recent: [Recent], on.log: Summary) {
  <section class="recent" aria-label="Recently on your bench">
    <h2>"Recently on your bench"</h2>
    <ul>
      for item in recent key item.piece.id {
        <li class="card">
          <div><PieceLink piece={item.piece}/></div>
          <small class="muted">"Until {locale.date_time(item.until)}"</small>
          <button
            class="small"
            aria-label="Log hours on {item.piece.label}"
            on.click={on.log(item.piece)}
          >
            <Icon name={icons.clock}/>
            "Log hours"
          </button>
        </li>
      }
    </ul>
  </section>
}
