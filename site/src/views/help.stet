// The instructions, and a button that opens them.
import icons { Icon }
import widgets/dialog
import widgets/shortcuts
import ../art/fruit { BunchIcon }
import ../keys
import ../night
import ../rules/ripening { Stage, fully_spoiled, points_per_stage }
import ../rules/room { cover_count }
import ../starting_over

pub view Help() {
  var is_open = false

  fn start_over() {
    @is_open = false
    starting_over.ask(:week_over)
  }

  <button class="opener" on.click={@is_open = true}>
    <Icon name={icons.book_open}/>"How to play"
  </button>
  if @is_open {
    <dialog.Dialog class="help" aria-label="How to run the depot" on.close={@is_open = false}>
      <h2 tabindex="-1" autofocus>"How to run the depot"</h2>
      <p>
        "Buy green bunches from the cyclists, and have them at the right stage on the day that each "
        "shop calls. Drag a bunch, or choose it and then where it goes. Time only passes when you close up."
      </p>
      <Stages/>
      <Lessons/>
      <details>
        <summary>"Keys"</summary>
        <p>
          "The arrows move between spots, and Enter picks up or puts down. With a bunch in hand, Tab on "
          "to a slip to sell it, set it aside or release it."
        </p>
        <shortcuts.Sheet commands={keys.commands()}/>
      </details>
      <footer>
        <button class="ghost" disabled={night.is_showing} on.click={start_over()}>
          "Start this week over"
        </button>
        <button class="primary" on.click={@is_open = false}>"Back to the depot"</button>
      </footer>
    </dialog.Dialog>
  }
}

view Stages() {
  <ol class="stages" aria-label="The stages, in order">
    for stage in Stage.all {
      <li>
        <BunchIcon ripeness={min(Int(stage) * points_per_stage + 400, fully_spoiled)}/>
        <span class="stage {stage.name}">{stage.label}</span>
      </li>
    }
  </ol>
}

view Lessons() {
  <dl class="lessons">
    <Lesson title="Gas">
      "Once a bunch begins to turn, it gives off gas, and yellow ones give the most. The violet haze "
      "shows where it will gather tonight. In thick gas, fruit ripens about four times as fast."
    </Lesson>
    <Lesson title="Warmth">
      "Warm fruit ripens faster. The top shelf bakes under the tin roof, most of all on sunny days."
    </Lesson>
    <Lesson title="Covers">
      "You have {cover_count}. A cover keeps gas in, keeps it out, and adds a little warmth. Side by side "
      "they make one tent, where a yellow bunch can start a batch without turning the room."
    </Lesson>
    <Lesson title="Shutters">
      "An open shutter cools its shelf, and blows the gas away from it as far as the first cover. "
      "Open both ends to sweep the gas outdoors."
    </Lesson>
    <Lesson title="Tags">
      "Under each bunch is its stage now, then on the next three mornings if nothing is moved or sold. "
      "An order's count looks ahead in the same way, so two orders may be counting on one bunch until "
      "you set it aside."
    </Lesson>
    <Lesson title="Buyers">
      "A shop calls on one morning, and pays for each bunch that it takes. Nobody buys spoiled fruit. "
      "No cyclists come at the weekend."
    </Lesson>
    <Lesson title="Setting aside">
      "Drag a shelved bunch to an order that's due later this week, or pick it up and choose Set aside. "
      "It's marked with the shop and the day, and no other order counts it. You can still move it, sell "
      "it, set it aside for another order, or pick it up and choose Release on its slip."
    </Lesson>
    <Lesson title="Collections">
      "As its morning opens, a shop collects the bunches set aside for it, and pays. Their tags end there, "
      "and Undo can't take it back. A shop leaves a bunch that's at the wrong stage, and a red mark with "
      "a ! warns you of that."
    </Lesson>
    <Lesson title="Seasons">
      "A season is four weeks in one depot. Cash, fruit, gas, covers and shutters carry on through "
      "Sunday night, and the wedding and the lodge want more as the weeks pass. From Friday you can see "
      "next week's weather and first orders. If you're stuck, start the week or the season over."
    </Lesson>
    <Lesson title="Earnings">
      "A week earns its sales, less the cost of the bunches that were sold or spoiled in it. Sunday "
      "night belongs to the new week. Shelved fruit is stock, so buying ahead costs no stars, but "
      "what's left when the season ends is charged to its last week."
    </Lesson>
  </dl>
}

view Lesson(title: Str, children: view()) {
  <div><dt>{title}</dt><dd>children()</dd></div>
}
