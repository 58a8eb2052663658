// The switches at the head of the sheet.
import icons { Icon }
import ../desk

pub view Controls() {
  <div class="controls">
    <div role="group" aria-label="Distance">
      <button aria-pressed={desk.scene == :week} on.click={desk.show(:week)}>
        <Icon name={icons.house}/>"One week"
      </button>
      <button aria-pressed={desk.scene == :street} on.click={desk.show(:street)}>
        <Icon name={icons.zoom_out}/>"Pull back"
      </button>
    </div>
    <div role="group" aria-label="Measure roofs in">
      <button aria-pressed={desk.unit == :bread} on.click={desk.measure_in(:bread)}>
        <Icon name={icons.wheat}/>"Bread"
      </button>
      <button aria-pressed={desk.unit == :banknotes} on.click={desk.measure_in(:banknotes)}>
        <Icon name={icons.banknote}/>"Banknotes"
      </button>
    </div>
  </div>
}
