// How to read the map, and what the model assumes. Its numbers come from the model itself.
import widgets/dialog
import widgets/shortcuts
import ./earthworks
import ./grid
import ./keyboard
import ./runoff { Surface }
import ./schedule
import ./unsaved { UnsavedWarning }

pub view Help(on.close) {
  <dialog.Sheet side={:right} aria-label="Help" on.close={on.close()}>
    <header>
      <h2>"Help"</h2>
      <UnsavedWarning/>
      <button on.click={on.close()}>"Close"</button>
    </header>
    <Topic title="Reading the map">
      "Ground has the color of the sign that its runoff reaches. Green ground is held on site. "
      "Striped ground is caught, but overflows to the place with the stripe’s color. "
      "Brown lines are muddy streams, and wider ones carry more."
    </Topic>
    <Topic title="Catching the water">
      "Dig a trap low on a wide stream, and steer the rest to it with berms and ditches. "
      "Keep your finger down to try a piece, and lift to build it. "
      "Slide off the map to change your mind. The haul road has to stay open."
    </Topic>
    <Topic title="Moving a trap">
      "With the Trap tool, drag a trap to try it somewhere else, and lift to leave it there. "
      "It keeps its name and takes no more digger time. Berms and ditches stay where they are."
    </Topic>
    <Topic title="Where and how deep">
      "The job list measures each peg from the nearer fences. North is up. "
      "Heights and depths are from the bare ground, as if the piece were alone."
    </Topic>
    <Topic title="What to dig first">
      "The next job is the one that keeps the most water on site per minute, looking only one job ahead. "
      "Each says when it’s finished, and what would leave if work stopped there. "
      "“Makes it worse” means that more would leave than before it. "
      "With over {schedule.most_to_order} to dig, they’re in the order of placing."
    </Topic>
    <Topic title="Ticking off">
      "Tap “Dug” when a job is done, and again to take that back. "
      "On the map, a dug piece has a tick and a solid edge. "
      "It can’t be removed or cleared, and a dug trap can’t be moved."
    </Topic>
    <Topic title="If it rained now">
      "“As dug” shows the water with only the dug pieces. "
      "Any tool but Raindrop returns to “Whole plan”."
    </Topic>
    <Topic title="Only a rough guide">
      "Each {grid.patch_meters} m patch drains down its steepest slope, and hollows fill before they spill. "
      "Bare soil soaks up the first {Surface.soil.soaks_first} mm and sheds {Surface.soil.sheds_percent}% of the rest. "
      "The road soaks up {Surface.road.soaks_first} mm and sheds {Surface.road.sheds_percent}%. "
      "A berm is {earthworks.berm_height / 10} cm high, a ditch is at least {earthworks.ditch_depth / 10} cm deep, "
      "and a trap is {earthworks.trap_depth / 10} cm deep at the lowest point of its rim. "
      "Nothing washes out or silts up, and no water comes in from next door."
    </Topic>
    <Topic title="What may look odd">
      "A hollow with several dips fills as one pond, so a raindrop can be drawn climbing between them. "
      "A berm is {earthworks.berm_height / 10} cm high everywhere, so a trickle can cross it on steep ground."
    </Topic>
    <Topic title="With a keyboard">
      "Tab to the map. The arrows move a crosshair, faster with Shift, and Enter taps."
    </Topic>
    <shortcuts.Sheet commands={keyboard.commands}/>
  </dialog.Sheet>
}

view Topic(title: Str, children: view()) {
  <div>
    <h3>{title}</h3>
    <p>children()</p>
  </div>
}
