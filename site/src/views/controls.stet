// The controls under the desk.
import ../rules/setup {
  farthest_hold, farthest_place, heaviest_putty, lightest_putty, nearest_hold, nearest_place,
}
import ../rules/strips { Strip }
import ../state/keyboard
import ../state/loads { Load }
import ../state/orders

pub view Controls() {
  <div class="controls">
    <Things/>
    <Lengths/>
    <LoadCard load={:putty} name="Putty" place={loads.lump.place}>
      <Slider
        label="Putty's weight"
        unit="g"
        amount={loads.lump.grams}
        least={lightest_putty}
        most={heaviest_putty}
        on.slide={loads.weigh_putty(value)}
      />
    </LoadCard>
    <LoadCard load={:coin} name="Coin" place={loads.coin_place}>
      <p class="muted">"It hops and clinks, and it's wildest near the tip."</p>
    </LoadCard>
  </div>
}

view Things() {
  <section class="card things" aria-label="What to twang">
    <h2>"What to twang"</h2>
    <div class="choices">
      for strip in Strip.all {
        <button
          aria-pressed={strip == orders.arranged.strip}
          on.click={orders.arrange(orders.arranged.with_strip(strip))}
        >
          <span class="swatch {strip.name}"></span>
          {strip.label}
        </button>
      }
    </div>
  </section>
}

view Lengths() {
  live setup = orders.arranged

  <section class="card" aria-label="Where to hold it">
    <h2>"Where to hold it"</h2>
    <Slider
      label="Over the edge"
      unit="mm"
      amount={@setup.overhang}
      least={@setup.strip.shortest()}
      most={@setup.strip.longest()}
      on.slide={orders.slide_to(value)}
    />
    <Slider
      label="Finger from the edge"
      unit="mm"
      amount={@setup.hold}
      least={nearest_hold}
      most={farthest_hold}
      grows_leftward={true}
      on.slide={orders.arrange(orders.arranged.held_at(value))}
    />
  </section>
}

view LoadCard(load: Load, name: Str, place: F64, children: view()) {
  <section class="card" class.off={not loads.is_on(load)} aria-label="The {load.name}">
    <h2>
      <label class="switch">
        {name}
        <input
          type="checkbox"
          role="switch"
          checked={loads.is_on(load)}
          on.change={loads.set_on(load, checked)}
        />
      </label>
    </h2>
    <Slider
      label="{name} from the tip"
      unit="mm"
      amount={place}
      least={nearest_place}
      most={farthest_place}
      grows_leftward={true}
      on.slide={loads.put_at(load, value)}
    />
    children()
  </section>
}

// One that `grows_leftward` moves the same way as the thing on the desk that it controls.
view Slider(
  label: Str,
  unit: Str,
  amount: F64,
  least: F64,
  most: F64,
  grows_leftward: Bool = false,
  on.slide: F64,
) {
  live shown = "{amount.to_fixed(1)} {unit}"

  <label class="slider">
    <span>{label}</span>
    <span class="amount" aria-hidden="true">{@shown}</span>
    <input
      type="range"
      aria-label={label}
      aria-valuetext={@shown}
      min={least}
      max={most}
      step="any"
      dir={if grows_leftward { "rtl" } else { "ltr" }}
      value={amount}
      on.input={on.slide(value)}
      on.keydown={keyboard.keep_arrows(event)}
    />
  </label>
}
