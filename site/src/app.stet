import widgets/tooltips
import ./console
import ./views/history { History }
import ./views/inspector { Inspector }
import ./views/log { Log }
import ./views/phone_shelf { PhoneShelf }
import ./views/scoreboard { Scoreboard }
import ./views/settings { Settings }
import ./views/stacks { Stacks }
import ./views/top_bar { TopBar }

view Page() {
  <div class="console" style.--minute="{1000 / console.speed.minutes_a_second}ms">
    <TopBar/>
    <main>
      <Scoreboard/>
      <Stacks/>
      <Settings/>
      <PhoneShelf/>
      <History/>
      <Log/>
    </main>
    if console.inspected is some(id) { <Inspector id={id}/> }
    <tooltips.Tooltips/>
  </div>
}
