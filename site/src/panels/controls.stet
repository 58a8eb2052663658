// The switches at the head of the sheet.
import icons { Icon }
import widgets/dialog
import widgets/tooltips
import ../desk
import ../drawing/lettering { Writing }
import ./account_book { AccountBook }
import ./guide { Guide }

table Leaflet  | title: Str {
  account_book | "The account book"
  guide        | "How to read this"
}

pub view Controls() {
  var leaflet: Leaflet? = none

  <div class="controls">
    <div role="group" aria-label="Distance">
      <button aria-pressed={desk.scene == :week} on.click={desk.show(:week)}>
        <Icon name={icons.house}/>"One week"
      </button>
      <button aria-pressed={desk.scene == :street} on.click={desk.show(:street)}>
        <Icon name={icons.zoom_out}/>"Pull back"
      </button>
    </div>
    <div role="group" aria-label="Measure roofs in">
      <button aria-pressed={desk.unit == :bread} on.click={desk.measure_in(:bread)}>
        <Icon name={icons.wheat}/>"Bread"
      </button>
      <button aria-pressed={desk.unit == :banknotes} on.click={desk.measure_in(:banknotes)}>
        <Icon name={icons.banknote}/>"Banknotes"
      </button>
    </div>
    <div role="group" aria-label="More">
      for choice in Leaflet.all {
        <button aria-label={choice.title} data-tip={choice.title} on.click={@leaflet = choice}>
          <Icon name={if choice == :guide { icons.info } else { icons.book_open }}/>
        </button>
      }
    </div>
  </div>
  <tooltips.Tooltips/>
  if @leaflet is some(leaflet) {
    <OpenLeaflet leaflet={leaflet} on.close={@leaflet = none}/>
  }
}

view OpenLeaflet(leaflet: Leaflet, on.close) {
  <dialog.Dialog
    class="leaflet leaflet-{leaflet.name}"
    aria-label={leaflet.title}
    on.close={on.close()}
  >
    <div class="heading">
      <h2><Writing text={leaflet.title}/></h2>
      <button on.click={on.close()}>"Close"</button>
    </div>
    match leaflet {
      :guide => <Guide/>
      :account_book => <AccountBook
        on.open={
          desk.open(value)
          on.close()
        }
      />
    }
  </dialog.Dialog>
}
