// The different ways of looking back over the day.
import widgets/tabs { Panel, Tabs }
import ./change_table { ChangeTable }
import ./timeline { Timeline }
import ./waits { Waits }
import ./what_if { WhatIf }

table Section | title: Str {
  runs        | "Runs"
  waits       | "Waits"
  changes     | "Changes"
  what_if     | "What if?"
}

var section = Section.runs

pub view History() {
  <section class="panel" aria-label="The day so far">
    <Tabs
      id="history"
      aria-label="The day so far"
      items={Section.all}
      selected={@section}
      on.select={@section = value}
    >
      view label(choice) { {choice.title} }
    </Tabs>
    <Panel id="history">
      match @section {
        :runs => <Timeline/>
        :waits => <Waits/>
        :changes => <ChangeTable/>
        :what_if => <WhatIf/>
      }
    </Panel>
  </section>
}
