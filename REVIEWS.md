# Reviews

## 2027-01-09, of 9283bc8

Two bugs, neither in the brief's three rules. Everything here was seen on the built page in Chromium.
Unless it says otherwise, a case starts in a paused Empty lab at 09:00, and a flaky phone is at 100%.

### Bugs, worst first

**1. The key that steps a minute turns quarantine off.**

- **Input.** Open the page, pause, and choose Heatwave. Open "Quarantine after" and choose
  "3 false alarms". Touch nothing else, wait a second or two, and press N. Then finish the day.
- **Right answer.** The Guide lists N as "Step one minute", so the clock should read 09:01. In any case
  the setting should stay at 3. Without the key, that day ends with 2 innocents and 11 new tries.
- **What it did.** The clock stayed at 09:00, and the setting became Never, with no question. The log
  said "You chose never to quarantine a phone." The day ended with 9 innocents and 0 new tries.
- P and X did nothing there. Nor did N while "Kind of day" or a duty had the focus, though it worked
  on a slider and on a checkbox.

**2. While a new try waits, a rejected half of a clash can be told from a good change.** This is minor,
since the dialog had already named the clash before the try.

- **Input.** With the X-ray off, submit two that only fail together. At 09:30 open #2, choose "Try it
  again", and follow the link back to #2.
- **Right answer.** README.md says that "a clash with a new try waiting isn't settled, so it's a
  secret", and that until it's settled "nothing tells a half from a good change with the same fate"
  (decision 6). So #2 should look just like a good change that was rejected and tried again.
- **What it did.** #2's dialog said "It's fine by itself.", and its chip was a plain rejection. A good #2,
  framed by flaky phones and tried again, said "It was innocent. It's fine by itself.", and its chip
  was marked as an innocent's.

### For the owner to decide

Each of these follows README.md, but could hurt or mislead.

- **Trying again and then withdrawing erases an innocent from the figures.** Lark 1 and Heron 1 are
  flaky, and reject a good change. At 09:10 try it again, and withdraw the try. "Innocents rejected"
  goes from 1 to 0 and the wait from 6 min to 0, though the change was never accepted.
- **The report can credit a policy for skipping your try.** Submit one that's broken everywhere, try it
  again at 09:06, and finish the day. "Your day" is 12 min with 1 new try. Both replays are 8 min with
  none, though the footnote says that they keep your requests for new tries.
- **A rejection that closes the day can't be tried again.** Lark 1 and Heron 1 are flaky. Submit a good
  change at 16:55. It's rejected at 17:01, the lab closes in that minute, and there's no button.
- **A replay drops the protection of changes that you submitted.** Submit two, choose "Replay this day"
  and go ahead, and step to 09:20. "Another day" now loses them without asking, and for good.
- **A stand-in can't be put in the drawer by its own control.** "Quarantine after" is 1, and Lark 1 is
  flaky. Submit a good change, and step to 09:20. Lark 4 is at work, but its duty already reads
  "In drawer", and both other duties are disabled.
- **A release's line in the log can leave out the phone that stopped work.** "Quarantine after" is 1,
  Lark 3 is in the drawer, and Lark 1 and Lark 3 are flaky. Submit a good change at 09:00, 09:20 and
  09:40, and release Lark 1 at 10:00. The log says "Lark 3 stopped standing in", though that one was
  already in quarantine. Lark 4 is the one that goes off, and the log doesn't say so.

### What was tried, and held

- 30 days of random duties, flakiness, required models, releases, submissions, withdrawals and new
  tries, through the page's controls. Nothing panicked, no more than nine phones ran at once, and the
  log's acceptances matched the figure. On the 15 played one at a time, "Your day" equaled that replay.
- The three rules, as read from the dialogs at the end of those days: every change of the small days,
  and the first twelve of the large ones.
- The ticket's case 5, declining both questions, the keys while a dialog is open, and the table's search.
- Double clicks on "Try it again" at five sizes of window, and on "Another day". None withdrew or lost
  anything.
- Queues that are stuck until midnight, every phone 60% flaky, and a day of 1,280 changes. Each day
  finished, with its whole report, in under 3 seconds.

## 2027-01-09, a second review, of 1968613

One minor bug, and no wrong verdict or figure. The code is as it was in the review above, so its two
bugs are still open. This one looked at the running clock, "What if?", the table and small screens.
Everything here was seen on the built page in Chromium, apart from the last line.

### Bug

**1. On a short screen, a change's dialog opens scrolled past its name and its verdict.** This is minor,
since scrolling up shows them.

- **Input.** Open the page at 667 × 375, as on a phone held sideways. Pause at 10:30, and open #39. Then
  open #9 from the table of changes.
- **Right answer.** The dialog should start with the change's number, title and verdict. README.md says
  to click a change "to see the evidence for its verdict", and a withdrawal can't be undone.
- **What it did.** Both opened at the bottom. #39 showed a list of runs and "Withdraw it", with nothing
  in sight to say which change that would take. #9 hid its title, its verdict and its witnesses, as it
  did at 844 × 390. Upright, at 375 × 553, it hid its title. At 375 × 667 both were whole.

### For the owner to decide

None of these breaks a rule in README.md, but each could mislead.

- **"In hindsight" can recommend a policy that lets a bug through, over one that catches it.** In a
  paused Empty lab, submit one that's broken on the Dodo, and then ten good ones. At 09:24 drop the
  Dodo, say yes, and finish the day. "One at a time" catches the bug. "In hindsight" names batches of 4,
  with "1 bug got through".
- **"What if?" never shows the bugs that get through.** Open the page, pause, and drop the Dodo and the
  Heron. Your policy's square reads "7 min, 23 wasted, 1 innocent". Replaying the day gives just that,
  and also "2 bugs got through".
- **"In hindsight" can be worse than a policy that you never changed.** It doesn't try batches of 5, 7, 9,
  10 or 11, and the report doesn't say so. Pause, choose Release crunch, set batches of 10 and 1 retry,
  and finish the day. "Your day" is 26 min with 109 wasted runs, and "In hindsight" is 27 min with 118.
  Neither rejects an innocent.
- **"Your settings carry over" isn't true of flakiness.** In an Empty lab, set Lark 1 to 100%, and choose
  "Another day". The question says those words, and Lark 1 is then at 0%.
- **Trying a framed half of a clash again clears the lab of framing it.** In a paused Empty lab, with
  batches of 1 and Lark 1 and Heron 1 at 100%, submit two that only fail together. #1 is rejected at
  09:06. Set both phones to 0%, and #2 is accepted. Try #1 again at 09:30, and it's rejected for the
  clash. "Innocents rejected" goes from 1 to 0, though it was first, and lost its place to flaky phones.
- **A day that ends at midnight still reads as if it were open.** In a paused Empty lab, put Dodo 1 and
  Dodo 2 in the drawer, submit one that's broken on the Dodo and a good one, and go on to 24:00. #1's
  dialog says "Withdrawing it would void every run that includes it", and has no such button. Its last
  run is "running", on a phone that the shelf calls idle.
- **Searching the table for "#9" finds nothing,** though that's what the log and the dialogs call it.

### What was tried, and held

- Six full days with the clock at 16×, and 32 to 45 of the owner's actions in each. The three rules held
  in the dialogs of all 1,419 changes. The six figures and each phone's false alarms matched those
  worked out afresh from the dialogs and the log.
- "What if?" on 25 days whose settings changed while it was still filling in. Each time, adopting a
  square and replaying the day gave that square's figures, the star followed its legend, and "In
  hindsight" agreed with the star.
- With the clock running: choosing from an open list, dragging a slider, typing a search, and keeping
  one's place in the log and the table. The clock waited for each dialog, and went on after it.
- Double clicks and double taps on a chip that "Withdraw it" then covers. None withdrew it.
- Sorting and filtering the table, and scrolling through all 220 of its rows at three widths.
- The ticket's cases 1 to 4 and 6.
- By `stet eval`, 180 days without "Try it again" had the same log, wait, waste, innocents and new tries
  as before the button was added (1287de0).
