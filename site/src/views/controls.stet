// The aim's sliders and fields, and the button that throws.
import icons { Icon }
import ../game
import ../rules/fields { Field }

pub view Controls() {
  <form class="controls" novalidate on.submit={game.throw_from_fields()}>
    <Dial field={:angle}/>
    <Dial field={:speed}/>
    <button id="throw" class="primary throw"><Icon name={icons.sparkle}/>"Throw"</button>
  </form>
}

// A slider for finding the neighborhood, and a field for the last thousandth.
view Dial(field: Field) {
  live is_marked = game.fields.is_marked(field)

  <div class="dial">
    <span>{field.label}</span>
    <span class="input">
      <input
        aria-label="{field.label} in {field.unit}"
        aria-invalid={@is_marked}
        aria-describedby="advice-{field.name}"
        autocomplete="off"
        value={game.fields.text(field, game.aim)}
        on.input={game.type_in(field, value)}
        on.blur={game.leave_field(field)}
      />
      {field.unit}
    </span>
    <small id="advice-{field.name}" class="advice" role="alert">
      if @is_marked { "Type a number, such as 7.5" }
    </small>
    <input
      type="range"
      aria-label={field.label}
      min={F64(field.low) / 1000.0}
      max={F64(field.high) / 1000.0}
      step="0.1"
      value={field.amount(game.aim)}
      on.input={game.set_aim(field.adjusted(game.aim, value))}
    />
  </div>
}
