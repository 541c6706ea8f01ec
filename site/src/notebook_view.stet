// The notebook as it's shown, and the line that says how a trial is going.
import browser
import icons { Icon }
import widgets/toasts
import ./controls { sawn_text }
import ./design { Design }
import ./lab
import ./notebook_rules { Entry, Mention, Order }
import ./notebook_saving
import ./physics/piece { Stock }
import ./picture/metalwork
import ./reading
import ./sharing

// The entry for the trial that has just finished, unless it has gone since.
live mention: Mention? = match (lab.station.trial, notebook_saving.mentions.get(lab.experiment)) {
  (:finished(_), some(last)) if lab.open_notebook.entry(last.number) is not none => last
  else => none
}

var order = Order.newest

const unsaved_warning =
  "This browser won’t save the notebook, so what you change will last only for this visit."

// The notebook says so too, but it may be out of sight.
task warn_if_unsaved {
  run while notebook_saving.is_unsaved

  toasts.show(unsaved_warning, kind: :warning)
}

pub view TrialStatus() {
  <p
    class="trial"
    class.running={lab.station.trial is :running and not lab.is_frozen}
    role="status"
  >
    match lab.station.trial {
      :running => if lab.is_frozen { "Trial paused" } else { "Trial running" }
      :spoiled => "Trial spoiled"
      :untimed => "No time: it left the strip"
      :finished(found) => if @mention is some(Mention { number, is_new }) {
        if is_new { "Entry {number}: " } else { "Entry {number} again: " }
        <b>{found.figure_text(found.main_piece())}</b>
      }
      :absent => ""
    }
  </p>
}

pub view Entries() {
  <section class="notebook" tabindex="-1" aria-label="Notebook">
    <h2>"Notebook" <small>{reading.scale(lab.experiment).meaning}</small></h2>
    if notebook_saving.is_unsaved {
      <p class="alert warning">{unsaved_warning}</p>
    }
    if notebook_saving.is_unreadable {
      <p class="alert warning" role="alert">
        "The notebook that this browser had saved couldn’t be read."
      </p>
    }
    if lab.open_notebook.entries.is_empty() {
      <p class="muted">
        "No trials yet. Press “{lab.experiment.launch_label}” and let it finish, and the result is written here."
      </p>
    } else {
      <div class="segmented" role="group" aria-label="Order of entries">
        for choice in Order.all {
          <button aria-pressed={@order == choice} on.click={@order = choice}>{choice.label}</button>
        }
      </div>
      <ol id="entries" key={lab.experiment}>
        for entry in lab.open_notebook.listed(@order) { <Row entry={entry}/> }
      </ol>
    }
  </section>
}

view Row(entry: Entry) {
  live is_mentioned = @mention?.number == entry.number
  live design = entry.reading.design
  live stocks = @design.stocks()

  <li aria-current={if @is_mentioned { "true" }}>
    <h3>
      "Entry {entry.number}"
      if @design.experiment == :drop { <small>" Strip {@design.start + 1}"</small> }
    </h3>
    if @is_mentioned and @mention is some(last) {
      <span class="badge" on.mount={reveal_mention()}>
        if last.is_new { "New" } else { "Tried again" }
      </span>
    }
    <div class="findings">
      for i, stock in @stocks key i {
        <div>
          <Miniature stock={stock}/>
          <span class="metal">{stock.metal.label}</span>
          <small>{sawn_text(stock.sheet.sawn_length())}</small>
          <b>{entry.reading.figure_text(i)}</b>
        </div>
      }
    </div>
    <Actions number={entry.number} design={@design}/>
  </li>
}

// Only the list is scrolled, since the player may be watching the bench.
fn reveal_mention() {
  list = document.element("ol#entries")
  row = document.element("#entries > li[aria-current]")
  list.scroll_top += row.get_bounding_client_rect().top - list.get_bounding_client_rect().top
}

const miniature_pixels = 192

view Miniature(stock: Stock) {
  <canvas
    width={miniature_pixels}
    height={miniature_pixels}
    aria-hidden="true"
    on.mount={
      pen = element.get_context("2d") else return
      metalwork.draw_miniature(pen, stock.sheet, stock.metal, F64(miniature_pixels))
    }
  ></canvas>
}

fn toggle_pin(number: Int) {
  if lab.open_notebook.is_pinned(number) {
    notebook_saving.unpin(lab.experiment, number)
  } else if not notebook_saving.pin(lab.experiment, number) {
    toasts.show("The chart has three pins already. Take one out first.", kind: :warning)
  }
}

view Actions(number: Int, design: Design) {
  live pin = lab.open_notebook.pins.find(number)

  <div class="actions">
    <button
      class="ghost small"
      aria-label="Put back entry {number}"
      on.click={lab.put_back(design)}
    >
      <Icon name={icons.rotate_ccw}/>"Put back"
    </button>
    <button
      class="ghost small pin-{@pin else -1}"
      aria-label="Pin entry {number}"
      aria-pressed={@pin is not none}
      on.click={toggle_pin(number)}
    >
      <Icon name={icons.pin}/>"Pin"
    </button>
    <button
      class="ghost small"
      aria-label="Copy link to entry {number}"
      on.click={sharing.copy_link(design)}
    >
      <Icon name={icons.link}/>"Copy link"
    </button>
    <button
      class="ghost small"
      aria-label="Delete entry {number}"
      on.click={notebook_saving.delete(lab.experiment, number)}
    >
      <Icon name={icons.trash}/>"Delete"
    </button>
  </div>
}
