import widgets/tooltips
import ./console
import ./views/phone_shelf { PhoneShelf }
import ./views/settings { Settings }
import ./views/stacks { Stacks }
import ./views/top_bar { TopBar }

view Page() {
  <div class="console" style.--minute="{1000 / console.speed.minutes_a_second}ms">
    <TopBar/>
    <main>
      <Stacks/>
      <Settings/>
      <PhoneShelf/>
    </main>
    <tooltips.Tooltips/>
  </div>
}
