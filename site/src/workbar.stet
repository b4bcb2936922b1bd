// The bar under the cliff in the workshop: what to do next, how things stand, and the tools.
import icons { Icon }
import ./draft
import ./play/grip { Grip }
import ./sharing { CopyLink }
import ./toolbar { describe_pull }
import ./workshop
import ./world/made { Refusal, max_quakes }

pub view Workbar() {
  <footer class="bar workbar">
    <div class="words">
      <p role="status">{describe_bench()}</p>
      <ul class="score">
        <li>
          <Icon name={icons.activity}/>"{workshop.bench.new_crack()} of {max_quakes} earthquakes"
        </li>
        if draft.has_failed {
          <li class="lost">"Not saved"</li>
        } else if workshop.bench.line is some(line) {
          <li>"At {line.x}, {line.lean.name.replace("_", " ")}"</li>
        }
      </ul>
    </div>
    <div class="tools">
      <div><LineButtons/><BlockButtons/></div>
      <div><DraftButtons/></div>
    </div>
  </footer>
}

view Tool(label: Str, icon: icons.Drawing, ...button) {
  <button class="icon" aria-label={label} data-tip={label} ...><Icon name={icon}/></button>
}

view LineButtons() {
  <div role="group" aria-label="The line">
    <Tool label="Move left" icon={icons.chevron_left} on.click={workshop.move_line(-10)}/>
    <Tool label="Move right" icon={icons.chevron_right} on.click={workshop.move_line(10)}/>
    <Tool label="Turn the line" icon={icons.rotate_cw} on.click={workshop.turn_line(1)}/>
    <Tool
      label="Rub out the line"
      icon={icons.eraser}
      disabled={workshop.bench.line is none}
      on.click={workshop.rub_out()}
    />
  </div>
}

view BlockButtons() {
  live is_stuck = workshop.bench.line is none

  <div role="group" aria-label="The block on the right">
    <Tool
      label="Slide up"
      icon={icons.arrow_up}
      disabled={@is_stuck}
      on.click={workshop.nudge(-1)}
    />
    <Tool
      label="Slide down"
      icon={icons.arrow_down}
      disabled={@is_stuck}
      on.click={workshop.nudge(1)}
    />
    <button
      class="primary"
      disabled={workshop.held is none or workshop.bench.pointer() is not none}
      on.click={workshop.let_go()}
    >
      "Let go"
    </button>
  </div>
}

view DraftButtons() {
  <button on.click={workshop.surprise()}><Icon name={icons.dices}/>"Surprise me"</button>
  <div role="group" aria-label="The draft">
    <button class="ghost" disabled={not workshop.bench.can_undo()} on.click={workshop.undo()}>
      <Icon name={icons.undo_2}/><span>"Undo"</span>
    </button>
    <button class="ghost" on.click={workshop.ask_to_start_again()}>
      <Icon name={icons.trash_2}/><span>"Start again"</span>
    </button>
    <CopyLink class="ghost" place={workshop.place}/>
  </div>
  <button class="primary" disabled={workshop.place is none} on.click={workshop.play()}>
    "Play it"
  </button>
}

fn describe_bench() -> Text {
  bench = workshop.bench
  if workshop.surprise.running { return "Looking for a fair earthquake…" }
  if bench.grip is some(grip) and workshop.held is not none { return describe_hold(grip) }
  match bench.news {
    :refused(:full) => reason_for(:full)
    :refused(refusal) => "Refused. {reason_for(refusal)}"
    :none_found => "No fair earthquake turned up. Try again, or undo one."
    :quaked(_) if bench.draft.is_full() =>
      "That's the seventh and last earthquake. Play it, or copy its link."
    :quaked(crack) => "That's earthquake {crack + 1}. Draw another line, or play it."
    :undone => "That earthquake is undone."
    :moved if not bench.draft.is_whole() => "Your earthquakes are on their new mountain."
    :opened if not bench.draft.is_whole() => "Here's your draft, as you left it."
    _ if bench.line is none => "Draw a line across the rock, or press an arrow key."
    else => "Drag the line to move it, a knob to turn it, or the rock to make an earthquake."
  }
}

fn describe_hold(grip: Grip) -> Text {
  refusal =
    workshop.objection else return "{describe_pull(grip)} That's fair, so let go to make it."
  "Unfair at {grip.steps().abs().with_noun("step", "steps")}. {reason_for(refusal)}"
}

fn reason_for(refusal: Refusal) -> Str {
  match refusal {
    :full => "A cliff has seven earthquakes at most. Play it, or undo one."
    :third_in_a_row => "No more than two cracks in a row can lean the same way."
    :unfair(:hardly_shows(_)) => "Too little of the marked crack would be in view."
    :unfair(:looks_straight(crack)) if crack == workshop.bench.new_crack() =>
      "Once mended, this crack could be cut out of sight, and look straight."
    :unfair(:looks_straight(_)) =>
      "The marked crack could be cut out of sight, and still look straight."
    :unfair(:runs_through(_)) =>
      "The marked crack could run straight through a later one, with no jog."
    :unfair(:too_close(_, _)) => "The marked cracks could come close enough to pass for one."
    :unfair(:trail_looks_whole) => "The trail could look whole before the cliff is mended."
    :unfair(:trail_breaks_unseen) =>
      "The trail could break beyond the edge, where nobody would see."
  }
}
