import widgets/shortcuts
import widgets/tooltips
import ./commands
import ./console
import ./rules/ledger
import ./simulation/replay
import ./views/guide { Guide }
import ./views/history { History }
import ./views/inspector { Inspector }
import ./views/log { Log }
import ./views/phone_shelf { PhoneShelf }
import ./views/scoreboard { Scoreboard }
import ./views/settings { Settings }
import ./views/stacks { Stacks }
import ./views/top_bar { TopBar }

// These choices are the owner's, so nothing but their own controls can make them. Opening a day
// carries the required models over, as its own claim says.
claim never uses ledger.Ledger.set_required except [Settings, replay.Setup.open]
claim never uses ledger.Ledger.withdraw except [Inspector]

view Page() {
  var listener = shortcuts.Listener()

  <div
    on.keydown={if @listener.press(event, commands.all) is some(order) { commands.run(order) }}
    style.--minute="{1000 / console.speed.minutes_a_second}ms"
  >
    <TopBar/>
    <main>
      <Scoreboard/>
      <Stacks/>
      <Settings/>
      <PhoneShelf/>
      <History/>
      <Log/>
    </main>
    match console.dialog {
      some(:inspector(id)) => <Inspector id={id}/>
      some(:guide) => <Guide/>
      none => {}
    }
    <tooltips.Tooltips/>
  </div>
}
