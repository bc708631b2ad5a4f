# Reviews

## 2027-01-09, of 9283bc8

Two bugs, neither in the brief's three rules. Everything here was seen on the built page in Chromium.
Unless it says otherwise, a case starts in a paused Empty lab at 09:00, and a flaky phone is at 100%.

### Bugs, worst first

**1. The key that steps a minute turns quarantine off.**

- **Input.** Open the page, pause, and choose Heatwave. Open "Quarantine after" and choose
  "3 false alarms". Touch nothing else, wait a second or two, and press N. Then finish the day.
- **Right answer.** The Guide lists N as "Step one minute", so the clock should read 09:01. In any case
  the setting should stay at 3. Without the key, that day ends with 2 innocents and 11 new tries.
- **What it did.** The clock stayed at 09:00, and the setting became Never, with no question. The log
  said "You chose never to quarantine a phone." The day ended with 9 innocents and 0 new tries.
- P and X did nothing there. Nor did N while "Kind of day" or a duty had the focus, though it worked
  on a slider and on a checkbox.

**2. While a new try waits, a rejected half of a clash can be told from a good change.** This is minor,
since the dialog had already named the clash before the try.

- **Input.** With the X-ray off, submit two that only fail together. At 09:30 open #2, choose "Try it
  again", and follow the link back to #2.
- **Right answer.** README.md says that "a clash with a new try waiting isn't settled, so it's a
  secret", and that until it's settled "nothing tells a half from a good change with the same fate"
  (decision 6). So #2 should look just like a good change that was rejected and tried again.
- **What it did.** #2's dialog said "It's fine by itself.", and its chip was a plain rejection. A good #2,
  framed by flaky phones and tried again, said "It was innocent. It's fine by itself.", and its chip
  was marked as an innocent's.

### For the owner to decide

Each of these follows README.md, but could hurt or mislead.

- **Trying again and then withdrawing erases an innocent from the figures.** Lark 1 and Heron 1 are
  flaky, and reject a good change. At 09:10 try it again, and withdraw the try. "Innocents rejected"
  goes from 1 to 0 and the wait from 6 min to 0, though the change was never accepted.
- **The report can credit a policy for skipping your try.** Submit one that's broken everywhere, try it
  again at 09:06, and finish the day. "Your day" is 12 min with 1 new try. Both replays are 8 min with
  none, though the footnote says that they keep your requests for new tries.
- **A rejection that closes the day can't be tried again.** Lark 1 and Heron 1 are flaky. Submit a good
  change at 16:55. It's rejected at 17:01, the lab closes in that minute, and there's no button.
- **A replay drops the protection of changes that you submitted.** Submit two, choose "Replay this day"
  and go ahead, and step to 09:20. "Another day" now loses them without asking, and for good.
- **A stand-in can't be put in the drawer by its own control.** "Quarantine after" is 1, and Lark 1 is
  flaky. Submit a good change, and step to 09:20. Lark 4 is at work, but its duty already reads
  "In drawer", and both other duties are disabled.
- **A release's line in the log can leave out the phone that stopped work.** "Quarantine after" is 1,
  Lark 3 is in the drawer, and Lark 1 and Lark 3 are flaky. Submit a good change at 09:00, 09:20 and
  09:40, and release Lark 1 at 10:00. The log says "Lark 3 stopped standing in", though that one was
  already in quarantine. Lark 4 is the one that goes off, and the log doesn't say so.

### What was tried, and held

- 30 days of random duties, flakiness, required models, releases, submissions, withdrawals and new
  tries, through the page's controls. Nothing panicked, no more than nine phones ran at once, and the
  log's acceptances matched the figure. On the 15 played one at a time, "Your day" equaled that replay.
- The three rules, as read from the dialogs at the end of those days: every change of the small days,
  and the first twelve of the large ones.
- The ticket's case 5, declining both questions, the keys while a dialog is open, and the table's search.
- Double clicks on "Try it again" at five sizes of window, and on "Another day". None withdrew or lost
  anything.
- Queues that are stuck until midnight, every phone 60% flaky, and a day of 1,280 changes. Each day
  finished, with its whole report, in under 3 seconds.
