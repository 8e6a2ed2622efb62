# Reviews

## 2027-01-09, of 8540ccb
One small bug. I saw no wrong team, lost team or panic.

### Bug: time to answer runs while a paused terminal is holding back the call
Input, on a fresh drill:
1. Ann runs `muster d check-in Ann medic` at a terminal, and presses Ctrl-S, which pauses its output.
2. Elsewhere, Bob runs `muster d check-in Bob boat`, someone runs
   `muster d need V medic boat --answer-within 10s`, and Bob types `yes 1`.
3. Eight seconds later, Ann presses Ctrl-Q, and sees the call for the first time.

Right answer: she has 10 s from then. NOTES.md says "Each member's time to answer runs from when
their terminal shows the call. It doesn't run out while their process is waiting to show a call".
README.md says "A call waits, without a limit, for a member whose process can't show it".

What it did: it showed `Type "yes 1" within 10s to accept`, and 2.5 s later `You didn't accept a
call in time, so you're checked out.` She lost her place, and Bob's call fell through. If the pause
outlasts the time, she's checked out before she sees the call. That happens too when it's the reply
to her own `skills` line that's held back, and the correction made the call.

NOTES.md also says that a "hung" process misses its call. If the owner means that to cover a paused
terminal, it's the two sentences above that are wrong.

### For the owner to decide
I saw each of these. They're allowed by the notes or look deliberate, but could hurt someone.
- **"no problem" declines.** `no` and any one word checks the volunteer out, and costs their place.
  So does `no 1` after call 1 has fallen through and call 2 is open.
- **Retyping keeps a call open.** With `--answer-within 1s`, a member who retyped the same skills
  every 0.6 s kept the call open until they stopped, while a qualified `--yes` volunteer waited.
- **A correction can undo a yes.** Dropping the called skill ends the call, which is the open
  question in NOTES.md. It does so even for the last yes that a team needs, if that was typed first
  but couldn't be saved and the smaller card could.
- **Commas differ between the two ways to give skills.** `check-in Bob medic, boat` silently gives
  Bob the skill `medic,`, which never matches `medic`. In a `skills` line the comma separates.
  There, `“first aid”` in curly or single quotes becomes two skills.
- **One person can have two names,** and so two teams: `IŞIK` and `Işık`, `İpek` and `ipek`, or
  `o'neil` and `o’neil` can both be checked in at once.
- **One damaged request stops the whole drill.** With requests/w.json cut short, `status` and even
  `cancel w` fail, and no yes or correction is saved. Everyone keeps their place, and it carries on
  once the file is mended by hand.
- **A member whose yes can't be saved holds up the call** with no limit, as README.md says.
- **Ctrl-C while the desk is held for over 5 s** prints `cleanup failed: …` and `it's busy`, and
  doesn't say whether the volunteer is on a team.
- **A last line with no newline is ignored,** so `printf 'yes 1' | muster d check-in …` checks out.
- **Moving the drill's folder** and opening a new one in its place tells those who were waiting `You
  didn't accept a call in time`, though there was no call.

### What else I tried
- Twelve random drills of real processes, with 875 check-ins, 1,485 corrections, holds, cancels and
  kills. All 232 teams were proper, and everyone left waiting had their place and latest skills.
- Odd `skills` lines and names, 200-byte names, the largest urgency, and times from 1.0005s up to
  those that are refused.
- Corrections during a call, behind a held desk, under a file size limit, with a damaged file, with
  Ctrl-C, and from a process that had missed its call while its name checked in again.
- A drill reached by links and relative paths, or inside another. `status` piped into a check-in,
  closed and full outputs, nohup, background jobs, Ctrl-Z, and eight `status` loops at once.
- 1,000 locked cards, written by a script, with up to 600 villages, half of them holding, or a team
  of 300. No command took a second.

I didn't try changing the clock, separate accounts, a really full disk or a power cut.
