// The switches at the head of the sheet.
import icons { Icon }
import ../desk

pub view Controls() {
  <div class="controls">
    <div role="group" aria-label="Measure roofs in">
      <button aria-pressed={desk.unit == :bread} on.click={desk.measure_in(:bread)}>
        <Icon name={icons.wheat}/>"Bread"
      </button>
      <button aria-pressed={desk.unit == :banknotes} on.click={desk.measure_in(:banknotes)}>
        <Icon name={icons.banknote}/>"Banknotes"
      </button>
    </div>
  </div>
}
