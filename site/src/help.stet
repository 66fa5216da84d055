// How to play, and the keys.
import widgets/dialog
import widgets/shortcuts { Command }
import ./clock
import ./game
import ./rules/calendar { hours_a_day, hours_a_month }
import ./rules/goods { fish_life, fish_percent }
import ./rules/plan { hold_size, stake }
import ./words

type Deed = play | hour_back | hour_on | rewind | finish | undo | redo | help

const commands = [
  Command { id: Deed.play, label: "Play or pause", keys: "p" },
  Command { id: Deed.hour_back, label: "An hour back", keys: "j" },
  Command { id: Deed.hour_on, label: "An hour on", keys: "k" },
  Command { id: Deed.rewind, label: "Back to the first dawn", keys: "b" },
  Command { id: Deed.finish, label: "Skip to the end", keys: "e" },
  Command { id: Deed.undo, label: "Undo", keys: "mod+z" },
  Command { id: Deed.redo, label: "Redo", keys: "mod+shift+z" },
  Command { id: Deed.help, label: "How to play", keys: "?" },
]

var listener = shortcuts.Listener()
var is_open = false

pub fn open() { @is_open = true }

pub fn press(key: KeyEvent) {
  match @listener.press(key, commands) else return {
    :play => clock.play_or_pause()
    :hour_back => clock.go_to(clock.hour - 1)
    :hour_on => clock.go_to(clock.hour + 1)
    :rewind => clock.go_to(0)
    :finish => clock.go_to(hours_a_month)
    :undo => game.step_back()
    :redo => game.step_forward()
    :help => open()
  }
}

pub view Help() {
  if @is_open {
    <dialog.Dialog class="help" aria-label="How to play" on.close={@is_open = false}>
      <h2 tabindex="-1" autofocus>"How to play"</h2>
      <p>
        "Sinvié makes all that it needs, but each house makes one thing at most, and only water joins them. You give up to five traders their instructions, and they follow them for thirty days. Meet all five goals to win the season."
      </p>
      <div class="topics">
        <Planning/>
        <Trading/>
        <BetweenCanoes/>
        <Households/>
        <div><h3>"Keys"</h3><shortcuts.Sheet commands={commands}/></div>
      </div>
      <footer><button class="primary" on.click={@is_open = false}>"Close"</button></footer>
    </dialog.Dialog>
  }
}

view Planning() {
  <div>
    <h3>"Canoes"</h3>
    <ul>
      <li>
        "Choose a trader, and press + beside each house that she should call at. Press a number in her list to start her there, and space canoes out."
      </li>
      <li>
        "She has {stake} coins and room for {hold_size}. Starting cargo costs what its makers ask."
      </li>
      <li>
        "A day has {hours_a_day} hours, and a call takes one. At the Floating Market she waits for dawn, so it’s the surest place to meet another canoe."
      </li>
      <li>
        "{words.stop_limit(:low_water) else ""} The Floating Market counts as one, and it’s where canoes can pass goods on."
      </li>
      <li>"Any change replays the month from its first day, up to the moment on show."</li>
    </ul>
  </div>
}

view Trading() {
  <div>
    <h3>"Trade"</h3>
    <ul>
      <li>
        "A sale needs a price that suits both sides, and a buyer with the money and the room."
      </li>
      <li>
        "A house takes a canoe’s offer or leaves it. Two canoes that meet split the difference."
      </li>
      <li>"The oldest goods are sold first, and keep their age."</li>
      <li>
        "Prices are for fresh goods. Buyers offer {fish_percent(1)}% for day-old fish, then {fish_percent(2)}%, then {fish_percent(3)}%. At {fish_life} days old it’s thrown out."
      </li>
      <li>
        "Set a trader’s “Oldest fish she’ll buy”, and she turns down older ones, from houses and canoes alike. The oldest still has to go first, so she can’t buy the fresher fish behind it."
      </li>
    </ul>
  </div>
}

view BetweenCanoes() {
  <div>
    <h3>"Between canoes"</h3>
    <ul>
      <li>
        "A canoe makes the same offers to everyone, until you switch on a good’s “Other offers to canoes”. Then its first two are for houses, and two more apply whenever she meets a canoe."
      </li>
      <li>
        "She buys until she has so many, counting all that’s aboard. She sells only while she has more than she’s keeping, though houses can still buy that."
      </li>
      <li>"Her one choice about marking down fish covers both selling prices."</li>
      <li>
        "The ledger’s Meetings tab shows who has met, what passed between them, and why a meeting came to nothing."
      </li>
    </ul>
  </div>
}

view Households() {
  <div>
    <h3>"Households"</h3>
    <ul>
      <li>"Press a house to see what it makes, uses and pays."</li>
      <li>
        "Each uses fish, firewood and flour every night. A red bubble shows what it lacked last night."
      </li>
      <li>"Each good that it lacked costs up to a quarter of its next day’s work."</li>
      <li>"Nobody is given any coins. Pay the makers too little, and they can’t buy from you."</li>
    </ul>
  </div>
}
