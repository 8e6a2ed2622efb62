# muster

muster forms complete volunteer teams from whoever turns up at a cyclone drill. Villages say which
skills they need, and volunteers check in at separate terminals of one Linux machine. As soon as the
people who are waiting could make a team, they're called. Once they've all accepted, they're told
where to go. There's no server: the waiting processes do the work, in a folder that they share.

Build it with `stet release -o out/muster`, and put out/ on your PATH.

## Running a drill
Open a drill in the folder `drill`, ask for a team for Kalapara, and check Ann in:

    muster drill open
    muster drill need Kalapara medic boat --urgency 3
    muster drill check-in Ann medic boat

Ann waits, since she can fill only one of the two roles. At another terminal, in the same working
folder, Bob checks in and agrees in advance to go wherever he's needed:

    muster drill check-in Bob medic --yes

Ann is called for the boat, which leaves the medic's role for Bob. She types `yes 1`:

    ann is checked in at place 1, and waiting for a team.
    Call 1: kalapara needs you as boat.
    Type "yes 1" within 120s to accept, or "no" to check out.
    yes 1
    Go to kalapara as boat. Your team: bob (medic), ann (boat).

If she had said no, or let the time run out, she would have been checked out. The call would have
fallen through, and Bob would have kept his place in the line.

| `muster DRILL …` | What it does |
|-|-|
| `open` | Starts a drill in the folder DRILL, unless files that are there would be in its way. |
| `need VILLAGE ROLE…` | Asks for a team. Repeat a skill for each person, as in `medic boat boat`. A higher `--urgency` is served first. `--answer-within 5m` changes the two minutes that people have to accept, and `--hold 30m` holds people for the village. |
| `cancel VILLAGE` | Takes back a request whose team isn't published yet. |
| `hold VILLAGE TIME` | Starts or replaces the village's hold, counted from now. |
| `release VILLAGE` | Ends its hold, if it has one. |
| `check-in NAME SKILL…` | Waits for a team. With `--yes` it accepts any call, and reads no input. |
| `status` | Lists the teams, the open calls, and the villages and volunteers who are waiting, with what each village is short of. |

A time has to be at least a second. A comma always separates skills or roles, even inside quotes, so
`medic, boat` is two. The names of volunteers and villages may have commas.

The exit code is 1 for a refusal or a failure, and 2 for a mistake on the command line. A check-in
exits with 0 on a team, and otherwise with 3, or by the signal that stopped it.

### Correcting skills
Cy comes to the same drill, and misspells a skill:

    muster drill check-in Cy medik

He types `skills` and all of his skills, which replace the old ones. Spaces or commas separate them,
and a skill that has a space goes in double quotes:

    cy is checked in at place 3, and waiting for a team.
    skills medic, boat "first aid"
    Your skills are now medic, boat, first aid. You still have place 3.

Any call that this makes possible is made at once. A correction isn't an answer, so an open call
stays open, with its roles and its yeses, and the volunteer's time to answer starts afresh. But if
they drop the skill that they were called for, even after their yes, the call falls through and
everyone keeps their place. If a correction can't be saved, they're told so and stay checked in with
their old skills. If their team is published first, they're told that it's too late.

### Leaving
A volunteer checks out by typing `no`, Ctrl-D or Ctrl-C. However busy the drill is, whoever leaves a
second or more before their call's last yes is typed is checked out, even if they had accepted. The
call falls through, and the others keep their places.

Someone who leaves after their team is published is still on it, and is told so. If the drill stays
busy for five seconds after Ctrl-C or another signal, the check-in says only that they have left,
and `status` shows whether they were on a team.

### Holding people
When volunteers trickle in, small teams can take each arrival before an urgent village has enough.
A village can hold people to prevent that. This example has a drill of its own, called `storm`:

    muster storm open
    muster storm need Kalapara medic pilot --urgency 9 --hold 30m
    muster storm need Ferry boat
    muster storm check-in Ann medic boat

Ann could go to the ferry, but she's kept waiting, because Kalapara has no other medic. At another
terminal, `muster storm status` shows:

    Teams: none
    Calls: none
    Villages waiting:
      kalapara, urgency 9: medic, pilot; holding 30m; short of pilot
      ferry, urgency 0: boat; short of boat
    Volunteers waiting:
      1. ann: medic, boat

Nobody in particular is held. As soon as another medic checks in, Ann is called for the ferry:

    muster storm check-in Bob medic radio

A hold only affects the villages behind it, which are those that are less urgent, or as urgent and
asked later. They may have any team that leaves as many of the holding villages' roles fillable at
once. When a hold ends, the teams that it kept back are called within about a second, in a small
drill.

## Limits
What people type:
- **`no` and any one word checks out,** so `no problem` does.
- **Typing is taken literally.** Only straight double quotes quote, a last line needs its newline,
  and `o'neil` and `o’neil` are two people.
- **Retyping skills keeps a call open,** since each correction restarts the time to answer.
- **A yes that's typed before its call appears doesn't count.** The exception is one that comes from
  a pipe or a file, at the very start or in one piece with a `skills` line.

Terminals and processes:
- **A paused terminal can hold up a team** for at most twice the time to answer. After Ctrl-S, that
  time runs from when Ctrl-Q lets the call appear. A call that's held back for the whole time is
  missed.
- **A stopped process can't notice that its volunteer has left,** so a yes that it had saved still
  stands. That goes for one that's stopped by SIGSTOP, or stuck writing to a reader that has fallen
  far behind.
- **A member in trouble can hold up a call without a limit.** If their process can't read the call
  or save their yes, as with a file that its user may not write, the others wait until that's mended
  or the member leaves.
- **Separate accounts haven't been tried.** The program sets no permissions. The terminals have to
  share one account, or else a group and a umask that let each write the others' files. Everyone who
  takes part is trusted with those files.

The disk and the clock:
- **A sync that's slow and then fails can lose a yes,** by using up the time to answer.
- **One damaged file stops the drill** until it's mended or removed.
- **Without counters.json, numbers can repeat.** If it's damaged, remove it or put back an older
  copy. Newcomers and new requests still go behind those who are waiting. But call numbers can then
  repeat, as can the places of people who have left. An old yes doesn't count for the new call, but
  one that's typed after the new call has appeared does, so read which village is asking.
- **The time to answer and the holds go by the wall clock.** Setting it forward checks out whoever
  is still to answer, and ends holds early. Setting it back gives both that much longer, and can
  revive a hold that ran out, though not one that was released.

A drill gets slower as more people wait. These times are from a machine with four cores:

| What happened | How long it took |
|-|-|
| 200 people checked in at once, for 40 teams | 3 s to get in line, and 3 s to form the teams |
| 1,200 people checked in at once | 34 s to get in line, and 49 s to form the teams |
| 300 people checked in at once, under holds | 3 to 7 s, or 11 s when 300 villages were holding |
| 300 people corrected their skills at once, which made 100 calls | About 3 s |
| A hold ended with 1,000 people waiting for 200 teams | 3 s to call them, about 1 s for a `status` just afterwards, and 26 to 33 s to send the last team |

## How it works
Each check-in holds an flock on a file in cards/, called its card, so the kernel checks it out
however it dies. Leaving only takes unlocking the card. To correct its skills, the process writes
and locks a new card, and renames that over the old one.

Processes take short turns under a second lock, called the desk. Whoever has the turn takes every
step that's due, so any process carries on from one that was killed. A call is a file in calls/ that
collects its members' yeses. After the last one, a single rename moves it to teams/, which publishes
the team.

Members are woken by inotify, and a death or a missed deadline is noticed in about a second. The
time to answer runs from the card's last touch, so a process that's kept from its turn keeps
touching its card.

| To read about | Look in src/ at |
|-|-|
| The commands, and the claims about the whole program | main.stet, villages.stet and status.stet |
| What happens next in a drill, and the rules for that | board.stet and rules.stet |
| How people are chosen | matching.stet, sparing.stet and holds.stet |
| The files and the locks | desk.stet and records.stet |
| A waiting check-in | volunteer.stet, turns.stet, lookout.stet, presence.stet and leaving.stet |
| Its terminal | dialog.stet, keyboard.stet, answers.stet, prompt.stet, news.stet and screen.stet |

NOTES.md has the rules that must always hold, and the finer points that this page leaves out.

## What's proved
`stet prove` shows that these hold for every input. Each is about what one process does, given the
drill as it has just read it. The proofs don't cover what's really on the disk, or what other
processes do meanwhile. Nor do they show that a process finishes its steps, or never panics.

- **Teams are proper.** A call becomes a team only if the village has none yet, and each of its
  roles has a different person. Each of them is still checked in, has the skill, is marked as having
  accepted and is on no other team. The program checks this every time, and the proof shows that the
  check is right and is never skipped.
- **Teams stay.** No command overwrites, moves or removes a team's file. Teams are synced to the
  disk before a check-in, the status or a refusal mentions one. Requests are synced before the
  status lists them, and before a village is told that it has or hasn't asked.
- **Calls are proper.** A new call has a different, qualified person for each role. None of them is
  on another call or a team, and none starts out as having accepted.
- **Nobody accepts for anyone else.** The only change that a process makes to a call is to mark its
  own volunteer as having accepted. That takes `--yes`, or a typed yes with the call's number, heard
  while the process had that very call recorded as the one on the screen.
- **Holds are kept.** A new call takes only people whom the waiting, holding villages ahead of it
  can spare. Any team that they can spare is allowed, and with no hold ahead, every team is.
- **A hold costs nobody their place, their yes or their team.** Holds make no difference to who may
  be checked out, or to which calls may fall through or become teams. Saving a request again changes
  only its hold.
- **The most urgent village is called first.** No call is made while a waiting village ahead of it
  could have an allowed team. Once a process has taken its steps, no waiting village could have one,
  however the free people are arranged. Under a hold, the program also checks on every call that the
  people whom it picked make a whole team.
- **The search follows the ranking that it's given.** With no hold ahead, it never gives a role to
  someone while leaving out a better-ranked person who could do it. Behind a hold, it leaves someone
  out only if no allowed team has both them and the better-ranked members.
- **A failed call frees its people.** A call is withdrawn only once it can't make a proper team.
  When a process makes a new call or finishes its steps, no such call is left, and nor is one with a
  member whose time had run out.
- **Nobody takes your place away.** A newcomer goes behind everyone who's checked in, and a new
  request behind all the others, whatever counters.json says. Neither a failed call nor a correction
  changes a place. A card is removed only if its lock is gone, or if the whole time to answer has
  passed with no yes saved. That time runs from the call or the card's last touch, whichever is
  later.
- **Leaving doesn't wait.** A process that checks its volunteer out unlocks their card before it
  waits for a turn.
- **You correct only your own skills.** A process replaces only its own volunteer's card, before
  they have a team, and with skills that they typed. The change gets nobody checked out, and spoils
  a call only if it drops the skill that they were called for.

## What's only tested
`stet test --thorough --scripts` runs the tests. Those in src/tests/, which has a file for each
topic, run the whole program on a simulated machine. The scripts in test/ race hundreds of real
processes, and pause a real terminal. slow/release.sh times a big drill, and is run by hand.

- **People are understood.** The command line and typed lines give the rules above the names,
  skills, urgency and yeses that people meant, and each volunteer is told the right thing.
- **A yes goes by the screen.** The process keeps track of which call is on the screen, and a yes
  that was typed before its call appeared doesn't count, unless a script may send it early.
- **Things happen promptly.** Some process takes the steps that are due soon after an arrival, an
  answer, a death, a missed deadline or the end of a hold. A crowd that waits for the desk doesn't
  stall it. Random drills check the rules after each event.
- **Leaving is noticed in time.** Nobody is sent who left a second before the last yes, however they
  left and whatever was holding their process up.
- **Everyone gets their whole time to answer.** The card is touched when it should be, so a busy
  desk, a slow or full disk, a damaged file or a short pause of the terminal takes nothing from it.
  The exception is the slow, failing sync under Limits.
- **Rare skills are spared.** People are ranked to spare them, places decide between equals, and the
  search's choice is the one that's called. Each call, and the status's "short of", is compared with
  a plain model that tries every arrangement.
- **Requests and holds last.** Only `cancel` removes a request. A hold lasts as long as was asked,
  and the status shows it. Holds and releases outlast kills and power cuts. The most urgent village,
  if it holds, gets a team whenever those who came could make one.
- **Corrections take effect.** The status and new calls go by the new skills. Meanwhile the card
  stays locked, the time to answer gets no shorter, and nothing is written into anyone else's card.
- **The files and locks work.** Files are named, read and written faithfully, and the locks keep
  turns apart. A process stays running, with its card locked, for as long as its volunteer waits.
  Places, requests and calls are numbered in order, with no repeats while counters.json is intact.
- **Faults do no harm to a team.** Under simulated kills, power cuts and disk errors, a team is
  whole and lasts once anyone has been told of it, and the others keep their places. The tests try
  every single fault during a correction and as the last member accepts or declines, and about 500
  of 4,800 as a crowd arrives.
