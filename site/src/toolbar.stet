// The tools under the map, and the line that says what to do next.
import icons { Icon }
import ./commands
import ./forecast { Forecast }
import ./gesture { Tool }
import ./hand
import ./notices { Notice }
import ./plan
import ./quick_press
import ./report
import ./unsaved { UnsavedWarning }

// The strip says the first of these that applies.
fn prompt_for(forecast: Forecast) -> Notice {
  if hand.is_off_map { return notices.off_map }
  if hand.objection is some(reason) { return notices.of_objection(reason) }
  if hand.move is some(move) {
    position =
      plan.current.pieces.find(:trap(move.from)) else panic("a trap that's gone is refused")
    return notices.of_move(plan.current.name_of(position))
  }

  if hand.draft is some(piece) { return notices.of_draft(piece) }
  if commands.notice is some(notice) { return notice }
  if hand.peg is not none { return notices.half_laid }
  if hand.tool == :raindrop and hand.raindrop is some(start) {
    return Notice { text: report.raindrop_story(forecast, start.patch()) }
  }

  if plan.is_unreadable { return notices.unreadable }
  Notice { text: notices.hint(hand.tool) }
}

pub view Prompt(forecast: Forecast) {
  live prompt = prompt_for(forecast)

  <div class="strip">
    <UnsavedWarning/>
    <p id="prompt" role="status" class.refusal={@prompt.is_refusal}>{@prompt.text}</p>
  </div>
}

pub view Toolbar() {
  <div class="tools" role="group" aria-label="Tools">
    for tool in Tool.all {
      <button aria-pressed={tool == hand.tool} on.click={hand.choose(tool)}>
        <ToolIcon tool={tool}/>{tool.label}
      </button>
    }
    <button
      disabled={not hand.can_undo}
      on.click={quick_press.guard_undo(event, () => hand.undo())}
    >
      <Icon name={icons.undo_2}/>"Undo"
    </button>
  </div>
}

// Each piece's icon is a slice through the ground.
view ToolIcon(tool: Tool) {
  match tool {
    :raindrop => <Icon name={icons.droplet}/>
    :remove => <Icon name={icons.eraser}/>
    :berm => <Slice outline="M1 18h4l4.5-10h5l4.5 10h4"/>
    :ditch => <Slice outline="M1 7h5l6 12l6-12h5"/>
    :trap => <Slice outline="M1 5h4v15h14V5h4M5 12q1.75-2 3.5 0t3.5 0t3.5 0t3.5 0"/>
  }
}

view Slice(outline: Str) {
  <svg class="slice" viewBox="0 0 24 24" aria-hidden="true"><path d={outline}/></svg>
}
