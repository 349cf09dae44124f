// The toolbar, the keyboard's shortcuts and the help.
import icons { Icon }
import widgets/dialog
import widgets/shortcuts { Command }
import ../rules/ship { HoldId }
import ../rules/terminal { BeltId }
import ./session
import ./wording

type Action = pour(HoldId) | switch_belt(BeltId) | switch_planner | pause | hurry | send_off | help

const general: List<Command<Action>> = [
  Command { id: :switch_belt(0), label: "Stop or start belt A", keys: "a" },
  Command { id: :switch_belt(1), label: "Stop or start belt B", keys: "b" },
  Command { id: :switch_belt(2), label: "Stop or start belt C", keys: "c" },
  Command { id: :switch_planner, label: "Turn the planner off or on", keys: "m" },
  Command { id: :pause, label: "Pause", keys: "p" },
  Command { id: :hurry, label: "Run fast", keys: "f" },
  Command { id: :send_off, label: "Send her off", keys: "s" },
  Command { id: :help, label: "Help", keys: "?" },
]

const pouring: List<Command<Action>> = ship.holds.map(hold => Command {
  id: Action.pour(hold),
  label: "Pour into hold {hold}",
  keys: "{hold}",
})

var listener = shortcuts.Listener()
var shows_help = false

pub fn press(event: KeyEvent) {
  // A key that's held down is still just one press.
  if event.repeat { return }
  match @listener.press(event, general + pouring) else return {
    :pour(hold) => session.request_pour(hold)
    :switch_belt(id) => session.switch_belt(id)
    :switch_planner => session.switch_planner()
    :pause => session.switch_pause()
    :hurry => session.switch_hurry()
    :send_off => session.send_off()
    :help => @shows_help = true
  }
}

pub view Toolbar() {
  <div class="tools">
    <Switches/>
    <button
      class="ghost icon"
      aria-label="Pause"
      data-tip="Pause"
      data-tip-keys="P"
      aria-pressed={session.is_paused}
      on.click={session.switch_pause()}
    >
      <Icon name={if session.is_paused { icons.play } else { icons.pause }}/>
    </button>
    <button
      class="ghost icon"
      aria-label="Run fast"
      data-tip="Run fast"
      data-tip-keys="F"
      aria-pressed={session.is_hurrying}
      on.click={session.switch_hurry()}
    >
      <Icon name={icons.fast_forward}/>
    </button>
    <button
      class="ghost icon"
      aria-label="Send her off"
      data-tip="Send her off. Running belts empty into her, and stopped belts take their ore back"
      data-tip-keys="S"
      disabled={not session.is_open}
      on.click={session.send_off()}
    >
      <Icon name={icons.ship}/>
    </button>
    <button
      class="ghost icon"
      aria-label="Help"
      data-tip="Help"
      data-tip-keys="?"
      on.click={@shows_help = true}
    >
      <Icon name={icons.circle_question_mark}/>
    </button>
    <p class="stowage-note" role="status">{wording.stowage_note(session.harbor)}</p>
  </div>
  if @shows_help { <Help on.close={@shows_help = false}/> }
}

view Switches() {
  <div class="switches">
    <label data-tip="Without it, every pour and pump is yours" data-tip-keys="M">
      <input
        type="checkbox"
        role="switch"
        checked={session.harbor.is_planning}
        on.change={session.switch_planner()}
      />
      "Planner"
    </label>
    <label data-tip="Without it she loads freely, and sets no time. Turn it back on before any ore goes off her plan">
      <input
        type="checkbox"
        role="switch"
        checked={session.harbor.is_stowage_on}
        on.change={session.switch_stowage()}
      />
      "Stowage plan"
    </label>
  </div>
}

view Help(on.close) {
  <dialog.Dialog class="help" aria-label="How to load her" on.close={on.close()}>
    // The focus would otherwise go to the button, and scroll a short window down to it.
    <h2 tabindex="-1" autofocus>"How to load her"</h2>
    <p>
      "Wherever a ship weighs more than the water lifts, or less, she bends. Past her limit she cracks, and not far past it her back breaks."
    </p>
    <ul>
      <li>
        <b>"Her stowage plan"</b>
        " gives each hold two or three layers, which the bar at its side shows and fills. Only the lowest that hasn't all landed is open. The hold names its ore, and the tonnes it lacks: those neither aboard nor on their way."
      </li>
      <li>
        <b>"Rings"</b>
        " connect a pile to a belt, and to the loader that has its letter. While no open layer lacks a belt's ore, its rings for the ores that are lacking are marked."
      </li>
      <li>
        <b>"Each ship comes in"</b>
        " with her own piles connected to the belts, whichever rings were pressed while the last one was sailing. Rings that you press while she's coming in count."
      </li>
      <li>
        <b>"The planner"</b>
        " pours to the plan and pumps the ballast. It only pours what's safe once the belts have emptied, and switches a belt that has had nothing safe to pour for four seconds."
      </li>
      <li>
        <b>"A hold or a tank"</b>
        " pours or pumps by hand when you press it, safe or not. The keys 1 to 7 pour too."
      </li>
      <li>
        <b>"Each press"</b>
        " pours 540 grains, or what the layer lacks if that's less. It waits for a running belt on that ore that isn't busy with a pour of yours. If no belt is on that ore, or the layer lacks nothing, it's dropped, and the hold says why."
      </li>
      <li>
        <b>"She's level"</b>
        " within 5% of her trim limit, which is the green box on the trim gauge. A full ship casts off once she's level and nothing is moving. The planner trims her with ballast, or gives up after twelve seconds. With it off, she waits for you to trim her or send her off."
      </li>
      <li>
        <b>"Stopping a pump"</b>
        " while the planner is on holds its tank. The planner leaves it alone until you press it again, or turn the planner off."
      </li>
      <li>
        <b>"Sending her off"</b>
        " runs each running belt empty into her. The ore on a stopped belt goes back to its pile."
      </li>
      <li>
        <b>"Turning the stowage plan off"</b>
        " lets any ore go in any hold, and she sails once she's full. The planner then stops pouring to her plan too."
      </li>
      <li>
        <b>"Turning it on"</b>
        " puts her under her plan at once, if all her ore has landed in the plan's order and all that's on its way fits the open layers. If not, or if she has cast off, it applies from the next berthing."
      </li>
      <li>
        <b>"The shaded band"</b>
        " on the lower chart is all that the ore and water in motion could do to her. Keep it between the red lines."
      </li>
    </ul>
    <p>
      "Turn the planner off, and try to beat its time. Only a ship that sails under her plan, full, sound and level, sets one. Each ship keeps two best times. A time is by hand if the planner started no pour and no pump for her."
    </p>
    <shortcuts.Sheet commands={general}/>
    <footer><button class="primary" on.click={on.close()}>"Back to the pier"</button></footer>
  </dialog.Dialog>
}
