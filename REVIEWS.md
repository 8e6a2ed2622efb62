# Reviews

## 2027-01-09, of 8540ccb
One small bug. I saw no wrong team, lost team or panic.

### Bug: time to answer runs while a paused terminal is holding back the call
Input, on a fresh drill:
1. Ann runs `muster d check-in Ann medic` at a terminal, and presses Ctrl-S, which pauses its output.
2. Elsewhere, Bob runs `muster d check-in Bob boat`, someone runs
   `muster d need V medic boat --answer-within 10s`, and Bob types `yes 1`.
3. Eight seconds later, Ann presses Ctrl-Q, and sees the call for the first time.

Right answer: she has 10 s from then. NOTES.md says "Each member's time to answer runs from when
their terminal shows the call. It doesn't run out while their process is waiting to show a call".
README.md says "A call waits, without a limit, for a member whose process can't show it".

What it did: it showed `Type "yes 1" within 10s to accept`, and 2.5 s later `You didn't accept a
call in time, so you're checked out.` She lost her place, and Bob's call fell through. If the pause
outlasts the time, she's checked out before she sees the call. That happens too when it's the reply
to her own `skills` line that's held back, and the correction made the call.

NOTES.md also says that a "hung" process misses its call. If the owner means that to cover a paused
terminal, it's the two sentences above that are wrong.

### For the owner to decide
I saw each of these. They're allowed by the notes or look deliberate, but could hurt someone.
- **"no problem" declines.** `no` and any one word checks the volunteer out, and costs their place.
  So does `no 1` after call 1 has fallen through and call 2 is open.
- **Retyping keeps a call open.** With `--answer-within 1s`, a member who retyped the same skills
  every 0.6 s kept the call open until they stopped, while a qualified `--yes` volunteer waited.
- **A correction can undo a yes.** Dropping the called skill ends the call, which is the open
  question in NOTES.md. It does so even for the last yes that a team needs, if that was typed first
  but couldn't be saved and the smaller card could.
- **Commas differ between the two ways to give skills.** `check-in Bob medic, boat` silently gives
  Bob the skill `medic,`, which never matches `medic`. In a `skills` line the comma separates.
  There, `“first aid”` in curly or single quotes becomes two skills.
- **One person can have two names,** and so two teams: `IŞIK` and `Işık`, `İpek` and `ipek`, or
  `o'neil` and `o’neil` can both be checked in at once.
- **One damaged request stops the whole drill.** With requests/w.json cut short, `status` and even
  `cancel w` fail, and no yes or correction is saved. Everyone keeps their place, and it carries on
  once the file is mended by hand.
- **A member whose yes can't be saved holds up the call** with no limit, as README.md says.
- **Ctrl-C while the desk is held for over 5 s** prints `cleanup failed: …` and `it's busy`, and
  doesn't say whether the volunteer is on a team.
- **A last line with no newline is ignored,** so `printf 'yes 1' | muster d check-in …` checks out.
- **Moving the drill's folder** and opening a new one in its place tells those who were waiting `You
  didn't accept a call in time`, though there was no call.

### What else I tried
- Twelve random drills of real processes, with 875 check-ins, 1,485 corrections, holds, cancels and
  kills. All 232 teams were proper, and everyone left waiting had their place and latest skills.
- Odd `skills` lines and names, 200-byte names, the largest urgency, and times from 1.0005s up to
  those that are refused.
- Corrections during a call, behind a held desk, under a file size limit, with a damaged file, with
  Ctrl-C, and from a process that had missed its call while its name checked in again.
- A drill reached by links and relative paths, or inside another. `status` piped into a check-in,
  closed and full outputs, nohup, background jobs, Ctrl-Z, and eight `status` loops at once.
- 1,000 locked cards, written by a script, with up to 600 villages, half of them holding, or a team
  of 300. No command took a second.

I didn't try changing the clock, separate accounts, a really full disk or a power cut.

## 2027-01-09, a second look, of 6682d1d
Three bugs, worst first. None shows in a small drill on a healthy disk. The code is the same as in
the review above, so its bug is still open too.

### Bug: once counters.json is lost, an old yes sends someone to a village that never asked them
Input, on a fresh drill:
1. Ann runs `muster d check-in Ann medic`, and Bob runs `muster d check-in Bob boat`.
2. `muster d need Near medic boat`. Ann types `yes 1`. Then `muster d cancel Near`.
3. Empty the file, by `: > d/counters.json`. `status` now fails, and says that it's damaged.
4. Clear the trouble by `rm d/counters.json`, or by putting back a copy from before step 2.
5. `muster d need Far medic`.

Right answer: Ann is asked about Far, or else the drill goes on refusing to run. SPEC.md says that a
team is published only with people who accepted. NOTES.md says "A yes has to name its call, and
counts for no other". Step 4 is a likely thing to do, since nothing says how to mend the file, and
removing a damaged file is the cure in the project's own tests.

What it did: with no call and no warning, it told Ann `Go to far as medic. Your team: ann (medic).`
That team can't be undone. After the `rm`, places were also given out again. Newcomers Cy and Di got
1 and 2, while Bob still had 2, and Cy was called for a boat ahead of him.

### Bug: when a hold ends with 1,000 people waiting, the drill stalls for three minutes
Input, on four cores, with the `stet release` build:

    muster d need top pilot $(yes medic | head -1000) --urgency 9 --hold 1h
    for v in $(seq 200); do muster d need v$v medic medic medic medic medic; done
    # Start 1,000 of `muster d check-in cN medic --yes`, each once the last is in line. Then:
    muster d release top

Right answer: seconds. README.md says that when a hold ends, "the teams that it kept back are called
within about a second", and that 1,200 check-ins took a little over a minute to form their teams.
With no hold, the same 1,000 waiting people formed the same 200 teams in 21 s as the villages asked.

What it did: the last team came after 191 s, and 197 s in a second run. After a minute, only about
120 people had been told of their call. A `status` that was started just after the `release` took
175 s and 186 s. Without `--yes`, it took 90 s just to show everyone their call. The teams all
formed, and nobody was checked out. The same drill took 11 s with 500 people, and 39 s with 700.

### Bug: a yes that's typed in time is lost if the disk is slow to refuse it
Input, on a fresh drill:
1. Ann runs `muster d check-in Ann medic`, and Bob runs `muster d check-in Bob boat --yes`.
2. Make each of Ann's syncs fail after 3 s, by
   `strace -f -o /dev/null -p ANNS_PID -e inject=fsync:error=ENOSPC:delay_enter=3000000`.
3. `muster d need V medic boat --answer-within 2s`. Ann types `yes 1` at once.

Right answer: she stays checked in, and her yes is saved once the disk recovers. NOTES.md says that
her time "doesn't run out while their process is waiting to show a call or to save a yes". That's
what happens if the syncs fail at once, or take 3 s and succeed.

What it did: it said `you keep your place, but teams can't be assembled just now`, and then `You
didn't accept a call in time, so you're checked out.` Bob's call fell through. An EIO after 0.7 s
did the same with `--answer-within 1s`. I saw it only with such short times to answer.

### For the owner to decide
- **A later yes can overtake a no.** Ann accepts and then types `no` while the desk is busy. Bob
  gives the last yes 2 s later, and the team is published with Ann on it. She's told to go. That
  happened in 7 of 10 tries behind `flock d/desk sleep 4`, and in 1 of 6 as 400 people checked in.
  NOTES.md speaks only of someone who leaves after their team was published.
- **A late `yes 1` goes to the shell,** since the check-in has ended. There it runs the `yes`
  command, which fills the screen with 1s until Ctrl-C, and scrolls away the news.
- **Typing `no` while a file is damaged** prints only the damage, and exits with 1. The volunteer
  isn't told that they're checked out.
- **A failed sync** also prints `A file failed to close as it was dropped, so its last writes may be
  lost. To handle that, call Disk.close.` on the volunteer's terminal.

### What else I tried
- Every Unicode character but NUL in a skill, and each punctuation mark in a volunteer's and a
  village's name. Nothing that was accepted made a file that couldn't be read back.
- Odd drill paths, including one that isn't UTF-8, stray and backup files in each of the four
  folders, closed or unreadable input, a terminal that's closed, and the longest hold.
- 4,000 `skills` lines, each split at a random byte, while the card was being touched. Each got its
  own reply, in order, and no open files built up.
- Real failures of fsync, flock, the publishing rename, touching and listing, injected by strace.
- Crowds of 200 to 1,000 `--yes` check-ins at once, with one second to answer. All got teams.
- Up to 1,000 scripted cards and 600 villages, with holds that were meant to slow the search. A turn
  with nothing to do took under 0.1 s, and one that made 328 calls took 3 s.

I didn't try changing the clock, separate accounts, a really full disk or a power cut either.
