// The buttons under the stage, and the list of pieces beside it.
import icons { Icon }
import ./lab
import ./physics/metal { Metal }
import ./sound

pub view Tools() {
  <div class="tools">
    <button class="primary" on.click={lab.launch(:by_player)}>
      <Icon name={icons.play}/>{lab.station.experiment.launch_label}
    </button>
    <div class="segmented" role="group" aria-label="Tool">
      <button aria-pressed={lab.tool == :hand} on.click={lab.choose_tool(:hand)}>
        <Icon name={icons.hand}/>"Hand"
      </button>
      <button aria-pressed={lab.tool == :saw} on.click={lab.choose_tool(:saw)}>
        <Icon name={icons.slice}/>"Saw"
      </button>
      <button aria-pressed={lab.tool == :solder} on.click={lab.choose_tool(:solder)}>
        <Icon name={icons.flame}/>"Solder"
      </button>
    </div>
    <button on.click={lab.saw_ready_cuts()}><Icon name={icons.tally_4}/>"Saw for me"</button>
    <button class="ghost" disabled={not lab.station.can_undo()} on.click={lab.undo()}>
      <Icon name={icons.undo_2}/>"Undo"
    </button>
    <button class="ghost" disabled={not lab.station.is_sawn()} on.click={lab.mend()}>
      <Icon name={icons.bandage}/>"Mend"
    </button>
    <div class="switches">
      <Switch label="Freeze" is_on={lab.is_frozen} on.toggle={lab.toggle_frozen()}>
        <Icon name={icons.pause}/>
      </Switch>
      <Switch label="Slow motion" is_on={lab.is_slow} on.toggle={lab.toggle_slow()}>
        <Icon name={icons.snail}/>
      </Switch>
      <Switch label="Sound" is_on={sound.is_on} on.toggle={sound.toggle()}>
        <Icon name={if sound.is_on { icons.volume_2 } else { icons.volume_x }}/>
      </Switch>
    </div>
  </div>
}

view Switch(label: Str, is_on: Bool, on.toggle, children: view()) {
  <button
    class="ghost icon"
    aria-label={label}
    data-tip={label}
    aria-pressed={is_on}
    on.click={on.toggle()}
  >
    children()
  </button>
}

pub view Pieces() {
  <ul class="pieces">
    for i, piece in lab.station.bench.pieces key i {
      <li>
        <span>{piece.setup.name}</span>
        <select
          aria-label="Metal of {piece.setup.name}"
          value={piece.metal}
          on.change={lab.set_metal(i, value)}
        >
          for metal in Metal.all { <option value={metal.name}>{metal.label}</option> }
        </select>
        <small>{sawn_text(piece.circuit.sheet.sawn_length())}</small>
      </li>
    }
  </ul>
}

pub fn sawn_text(millimeters: F64) -> Text {
  if millimeters == 0.0 { "Not sawn" } else { "{(millimeters / 10.0).to_fixed(1)} cm sawn" }
}
