// The aim's sliders and fields, and the button that throws.
import icons { Icon }
import ../game
import ../rules/aim { Aim, fastest, slowest, widest_angle }

pub view Controls() {
  <form class="controls" novalidate on.submit={game.throw()}>
    <Dial
      name="Aim"
      unit="°"
      amount={game.aim.degrees()}
      low={F64(-widest_angle) / 1000.0}
      high={F64(widest_angle) / 1000.0}
      on.set={game.set_aim(Aim.near(value, game.aim.km_per_second()))}
    />
    <Dial
      name="Speed"
      unit="km/s"
      amount={game.aim.km_per_second()}
      low={F64(slowest) / 1000.0}
      high={F64(fastest) / 1000.0}
      on.set={game.set_aim(Aim.near(game.aim.degrees(), value))}
    />
    <button class="primary throw"><Icon name={icons.sparkle}/>"Throw"</button>
  </form>
}

// What's being typed, and the aim as it stood after that.
data Draft { text: Text, aim: Aim }

// A slider for finding the neighborhood, and a field for the last thousandth.
view Dial(name: Str, unit: Str, amount: F64, low: F64, high: F64, on.set: F64) {
  // What's being typed is kept as it is until the field is left, even if it isn't a number yet.
  var draft: Draft? = none

  fn enter(text: Str) {
    if text.trim().to_float() is some(number) and number.is_finite() { on.set(number) }
    @draft = Draft { text, aim: game.aim }
  }

  // A finger can move the aim without leaving the field.
  task drop_stale_draft {
    restart on game.aim

    if @draft?.aim != game.aim { @draft = none }
  }

  <div class="dial">
    <span>{name}</span>
    <span class="input">
      <input
        aria-label="{name} in {unit}"
        autocomplete="off"
        value={@draft?.text else amount.to_fixed(3)}
        on.input={enter(value)}
        on.change={@draft = none}
        on.blur={@draft = none}
      />
      {unit}
    </span>
    <input
      type="range"
      aria-label={name}
      min={low}
      max={high}
      step="0.1"
      value={amount}
      on.input={on.set(value)}
    />
  </div>
}
