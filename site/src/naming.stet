// The field in which a maker names the cliff, which stands where a cliff's name would.
import icons { Icon }
import ./workshop
import ./world/plan { name_in, nameless }

pub view NameField() {
  var typed: Text = workshop.bench.draft.plan.name
  var is_composing = false

  // Start again and other tabs change the name too.
  task follow_draft {
    restart on workshop.bench.draft.plan.name

    if name_in(@typed) != workshop.bench.draft.plan.name { cut_to_name() }
  }

  fn cut_to_name() { @typed = workshop.bench.draft.plan.name }

  <label class="name">
    <Icon name={icons.pencil}/>
    <input
      aria-label="The cliff's name"
      placeholder={nameless}
      dir="auto"
      autocomplete="off"
      enterkeyhint="done"
      value={@typed}
      on.input={
        @typed = value
        workshop.rename(name_in(value))

        // An input method may take more letters to spell a character than there's room for.
        if not @is_composing { cut_to_name() }
      }
      on.compositionstart={@is_composing = true}
      on.compositionend={
        @is_composing = false
        cut_to_name()
      }
      on.keydown.enter={Window.focus("cliff")}
    />
  </label>
}
