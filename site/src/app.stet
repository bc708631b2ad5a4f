import widgets/dialog
import widgets/shortcuts
import widgets/tooltips
import ./commands
import ./console
import ./rules/ledger
import ./simulation/lab
import ./simulation/objections
import ./simulation/replay
import ./simulation/setup
import ./views/guide { Guide }
import ./views/history { History }
import ./views/inspector { Inspector }
import ./views/log { Log }
import ./views/phone_shelf { PhoneShelf }
import ./views/scoreboard { Scoreboard }
import ./views/settings { Settings }
import ./views/snag_alert { SnagAlert }
import ./views/stacks { Stacks }
import ./views/top_bar { TopBar }
import ./views/what_if { WhatIf }
import ./views/withdraw_button

// These choices are the owner's, and the log says "You" of each, so nothing but their own controls
// can make them. A replay repeats them in a lab of its own, and gives back only a score.
claim never uses lab.Lab.set_policy except [Settings, WhatIf]
claim never uses lab.Lab.set_duty except [PhoneShelf, SnagAlert, replay.Script.replay]
claim never uses lab.Lab.set_alarm_limit except [Settings, replay.Script.replay]
claim never uses lab.Lab.release except [PhoneShelf, SnagAlert, replay.Script.replay]
claim never uses lab.Lab.request_try except [Inspector, replay.Script.replay]

// The other two choices are checked first, by the `before` claims below. So each has two links: the
// page reaches the ledger only through the function that's checked, and reaches that only through
// the owner's control.
claim never uses ledger.Ledger.set_required except [console.apply_required, replay.Script.replay]
claim never uses console.apply_required except [Settings]
claim never uses ledger.Ledger.withdraw except [console.withdraw, replay.Script.replay]
claim never uses console.withdraw except [Inspector]

// Only a replay holds a submission back, or names one in place of a change.
claim never uses lab.Lab.defer_submission except [replay.Script.replay]
claim never uses lab.Lab.repeat_submission except [replay.Script.replay]
claim never uses lab.Lab.withdraw_submission except [replay.Script.replay]

// Failures are forgotten nowhere but in the step that puts their phone in quarantine.
claim never uses ledger.Ledger.forget_failures except [lab.Lab.quarantine_phone]

// A new try comes from the owner or from quarantine, each of which has its own claims.
claim never uses lab.Lab.enqueue_new_try except [lab.Lab.request_try, lab.Lab.revisit_rejections]

// Every day after the first is opened from a setup, whose required models it keeps.
claim never uses lab.Lab.new except [console.first_lab, setup.Setup.open]

// A day that's being played is never replaced unless the owner has said yes.
claim before console.replace_lab {
  lab.Lab.is_being_played returned false or dialog.confirm returned true
}

claim never uses setup.Setup.open except [console.replace_lab, replay.Script.replay]

// Nor is a model dropped without a yes, while a failure on it counts against a waiting stack.
claim before console.apply_required(model, is_required) {
  is_required or objections.find(_, model) returned [] or dialog.confirm returned true
}

// Nor is a change withdrawn by a click that was found to repeat another.
claim before console.withdraw { withdraw_button.is_repeat returned false }

view Page() {
  var listener = shortcuts.Listener()

  <div
    on.keydown={if commands.order_of(edit @listener, event) is some(order) { commands.run(order) }}
    on.pointerdown={withdraw_button.hear_press(event)}
    on.pointerup={withdraw_button.hear_lift(event)}
    style.--minute="{1000 / console.speed.minutes_a_second}ms"
  >
    <TopBar/>
    <main>
      <Scoreboard/>
      <Stacks/>
      <Settings/>
      <PhoneShelf/>
      <History/>
      <Log/>
    </main>
    match console.dialog {
      some(:inspector(id)) => <Inspector id={id}/>
      some(:guide) => <Guide/>
      some(:question) | none => {}
    }
    <dialog.ConfirmDialog/>
    <tooltips.Tooltips/>
  </div>
}
