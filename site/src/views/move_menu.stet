// Move to…, which takes the chosen piece to another offcut.
import icons { Icon }
import worker
import widgets/menus
import widgets/toasts
import ../box/box { ScrapBox }
import ../box/moving { Destination, prospect, ranked }
import ../job/job { letter }
import ../patterns/design { Design }
import ../state/pieces
import ../state/silver
import ../state/studio
import ../state/weight_unit
import ./wording { stock, weight_text }

pub view MoveMenu(design: Design) {
  <menus.Menu
    class="ghost small"
    popup_class="destinations"
    disabled={studio.box.offcuts.size == 1}
  >
    view label() { <Icon name={icons.arrow_right_left}/>"Move to…" }
    <Destinations design={design}/>
  </menus.Menu>
}

data Search { box: ScrapBox, design: Design, found: List<Destination> }

// The search begins when the menu opens. What it found is only shown for the box that it searched.
view Destinations(design: Design) {
  var search: Search? = none
  live found = if @search is some(it) and it.box == studio.box and it.design == design {
    some(ranked(it.found, weight_unit.chosen))
  } else {
    none
  }

  task look_for_room {
    restart on studio.box, design

    (box, weighed, wanted) = (studio.box, silver.weighed, design)
    places = List.filled_by(box.offcuts.size, place => place).filter(place => place != box.bench)
    judged = await all_of(places, place => {
      job = box.offcuts[place].job
      Destination {
        place,
        prospect: await worker.run(() => prospect(job, wanted)) else prospect(job, wanted),
        weight: weighed[place].grams(),
      }
    })

    @search = Search { box, design: wanted, found: judged }
  }

  if @found is some(found) {
    for destination in found {
      offcut = studio.box.offcuts[destination.place]
      <menus.MenuItem
        class="destination {destination.prospect.name}"
        disabled={destination.prospect == :full}
        on.click={move_to(destination.place)}
      >
        <b>{offcut.name}</b>
        <small>"{stock(offcut.job.sheet)} · {weight_text(destination.weight)}"</small>
        <span class="prospect">{destination.prospect.title}</span>
      </menus.MenuItem>
    }
  } else {
    <p class="note" role="status">"Looking for room…"</p>
  }
}

fn move_to(place: Int) {
  move = pieces.move_chosen(place) else return
  news = "It's now piece {letter(move.id())} on {studio.name}."
  if move.has_room {
    toasts.show(news)
  } else {
    toasts.show("{news} No room was found, so it's off the metal.", kind: :warning)
  }
}
