// Names the open instrument on every screen, and opens another.
import icons { Icon }
import ../bench
import ./instrument_form { add_instrument }

pub view InstrumentSwitch() {
  <div class="instrument-switch">
    <label>
      "Choosing wood for"
      <select value={bench.instrument_id} on.change={bench.open_instrument(value)}>
        for id, instrument in bench.instruments key id {
          <option value={id}>{instrument.name}</option>
        }
      </select>
    </label>
    <button
      class="icon"
      aria-label="New instrument"
      data-tip="New instrument"
      on.click={add_instrument()}
    >
      <Icon name={icons.plus}/>
    </button>
  </div>
}
