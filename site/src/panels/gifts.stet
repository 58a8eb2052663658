// The pad on which the reader pencils in gifts, and what this week's have done.
import icons { Icon }
import ../desk
import ../interruptions { make_way_for }
import ../keys
import ../notices
import ../rules/calendar { hour_text, hours_per_week, weeks_per_year }
import ../rules/gift { Offer, Pair }
import ../story/giving { loaves_text }
import ../town/households { Household }
import ../typing { LoavesField }

pub var is_pad_open = false
var chosen = Pair { giver: :lenz, receiver: :havel }

fn choose_pair(pair: Pair) {
  make_way_for(:using_the_pad)
  @chosen = pair
}

fn open_pad(pair: Pair) {
  choose_pair(pair)
  @is_pad_open = true
  Window.scroll_to("gifts")
  Window.focus("giver")
}

fn close_pad() {
  make_way_for(:using_the_pad)
  @is_pad_open = false
  Window.focus("open-pad")
}

// Nobody gives to themselves, so choosing the receiver turns the pair round.
fn choose_giver(giver: Household) {
  receiver = if giver == @chosen.receiver { @chosen.giver } else { @chosen.receiver }
  choose_pair(Pair { giver, receiver })
}

pub view YourGifts() {
  // In a small window a new notice has to be fetched. Opening the pad doesn't fetch an old one.
  task show_notices {
    restart on notices.stopped, notices.returned

    if notices.stopped is not none or not notices.returned.is_empty() {
      Window.scroll_into_view("caveats")
    }
  }

  <section id="gifts" class="panel" class.open={@is_pad_open} aria-label="Your gifts">
    if @is_pad_open {
      <Pad/>
    } else {
      <button id="open-pad" class="small" on.click={open_pad(@chosen)}>
        <Icon name={icons.pencil}/>"Pencil in a gift"
      </button>
    }
    if not desk.week.offers.is_empty() {
      <WetHours/>
      <Offers/>
    }
  </section>
}

view Pad() {
  live offer = desk.week.offer(@chosen)

  <div class="line">
    <select id="giver" aria-label="Giver" value={@chosen.giver} on.change={choose_giver(value)}>
      for who in Household.all { <option value={who.name}>{who.title}</option> }
    </select>
    "to"
    <select
      aria-label="Receiver"
      value={@chosen.receiver}
      on.change={choose_pair(Pair { giver: @chosen.giver, receiver: value })}
    >
      for who in Household.all.filter(it => it != @chosen.giver) {
        <option value={who.name}>{who.title}</option>
      }
    </select>
  </div>
  <div class="line">
    if @offer is some(offer) {
      <Loaves offer={offer}/>
    } else {
      <button
        id="pencil-in"
        class="small"
        on.click={
          desk.pencil_in(@chosen)
          if @offer is not none { Window.focus("more-loaves") }
        }
      >
        <Icon name={icons.pencil}/>"Pencil it in"
      </button>
    }
    <button class="small end" on.click={close_pad()}>"Done"</button>
  </div>
  if @offer is some(offer) { <Arrival offer={offer}/> }
  <Notices/>

  // Above the notices, it could be scrolled under a finger that's asking for more loaves.
  if @offer is not none and desk.week_index < weeks_per_year - 1 {
    <button
      id="repeat"
      class="small"
      on.click={
        desk.repeat(@chosen)
        Window.scroll_into_view("report")
      }
    >
      <Icon name={icons.repeat}/>"Every week from here"
    </button>
  }
  <Report/>
}

view Loaves(offer: Offer) {
  <button class="step" aria-label="A loaf fewer" on.click={desk.add_loaves(offer.pair, -1)}>
    <Icon name={icons.minus}/>
  </button>
  <LoavesField class="loaves" key={(desk.week_index, offer.pair)} offer={offer}/>
  <button
    id="more-loaves"
    class="step"
    aria-label="A loaf more"
    on.click={desk.add_loaves(offer.pair, 1)}
  >
    <Icon name={icons.plus}/>
  </button>
  if offer.loaves == 1 { "loaf" } else { "loaves" }
}

view Arrival(offer: Offer) {
  <div class="line">
    <button
      class="step"
      aria-label="An hour earlier"
      on.click={desk.bring(offer.pair, offer.brought - 1)}
    >
      <Icon name={icons.chevron_left}/>
    </button>
    <div class="arrival">
      <span id="arrival">"Brought {hour_text(offer.brought)}"</span>
      <input
        type="range"
        aria-label="When it’s brought"
        aria-valuetext={hour_text(offer.brought)}
        min="0"
        max={hours_per_week - 1}
        value={Int(offer.brought)}
        on.input={desk.bring(offer.pair, value)}
        on.keydown={
          if keys.take_hours(event) is some(hours) { desk.bring(offer.pair, offer.brought + hours) }
        }
      />
    </div>
    <button
      class="step"
      aria-label="An hour later"
      on.click={desk.bring(offer.pair, offer.brought + 1)}
    >
      <Icon name={icons.chevron_right}/>
    </button>
  </div>
}

// They're below the controls, which so stay still.
view Notices() {
  <div id="caveats" role="status">
    if notices.stopped == @chosen { <p>{giving.most_loaves_text(desk.revision, @chosen)}</p> }
    if not notices.returned.is_empty() {
      <p>{giving.returned_text(desk.revision, notices.returned)}</p>
    }
  </div>
}

view Report() {
  <div id="report" role="status">
    if notices.report is some(done) {
      for i, line in giving.report(desk.year, desk.week_index, done, desk.unit) key i {
        <p>{line}</p>
      }
    }
  </div>
}

view Offers() {
  <h2>"Your gifts this week"</h2>
  <ul id="offers" tabindex="-1">
    for offer in desk.week.offers {
      pair = "{offer.pair.giver.title} to {offer.pair.receiver.mid_sentence()}"
      <li class="line">
        <span>
          <button class="link" on.click={open_pad(offer.pair)}>{pair}</button>
          <br/>
          "{loaves_text(offer.loaves)}, {hour_text(offer.brought)}"
        </span>
        <button
          class="small end"
          aria-label="Rub out {pair}"
          on.click={
            desk.rub_out(offer.pair)
            if desk.week.offers.is_empty() {
              Window.focus(if @is_pad_open { "pencil-in" } else { "open-pad" })
            }
          }
        >
          "Rub out"
        </button>
      </li>
    }
  </ul>
}

view WetHours() {
  live unpenciled = desk.revision.unpenciled()

  <h2>"Wet hours, without your gifts and with"</h2>
  <ul id="wet-hours">
    for who in Household.all {
      if not desk.week.offers.any(it => who == it.pair.giver or who == it.pair.receiver) {
        continue
      }
      <li>
        "{who.title}: {@unpenciled.wet_hours(who)} without, "
        <strong>"{desk.week.wet_hours(who)} with"</strong>
      </li>
    }
  </ul>
}
