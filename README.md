# muster

Forms complete volunteer teams from whoever turns up at a cyclone drill. Villages say which skills
they need, and volunteers check in at separate terminals of one Linux machine. There's no server:
the waiting processes assemble the teams themselves, in a folder that they share.

Build it with `stet release -o out/muster`, and put out/ on your PATH.

## A drill

    muster drill open
    muster drill need Kalapara medic boat --urgency 3
    muster drill check-in Ann medic boat

Ann waits. At another terminal, Bob agrees in advance to go wherever he's needed:

    muster drill check-in Bob medic --yes

Ann shifts to the boat to make room for him, and types her answer:

    ann is checked in at place 1, and waiting for a team.
    Call 1: kalapara needs you as boat.
    Type "yes 1" within 120s to accept, or "no" to check out.
    yes 1
    Go to kalapara as boat. Your team: bob (medic), ann (boat).

| `muster DRILL …` | What it does |
|-|-|
| `open` | Starts a drill in the folder DRILL, unless files that are there would be in its way. |
| `need VILLAGE ROLE…` | Asks for a team. Repeat a skill for each person, as in `medic boat boat`. A higher `--urgency` is served first, and `--answer-within 5m` changes the two minutes that people have to accept, to a second or more. `--hold 30m` holds people for it. |
| `cancel VILLAGE` | Takes back a request whose team isn't published yet. |
| `hold VILLAGE TIME` | Starts or replaces the village's hold, counted from now. |
| `release VILLAGE` | Ends its hold, if it has one. |
| `check-in NAME SKILL…` | Waits for a team. `skills …` corrects the skills. `no`, Ctrl-D or Ctrl-C checks out. With `--yes` it reads no input. |
| `status` | Lists the teams, the open calls, and the villages and volunteers who are waiting, with what each village is short of. |

A comma always separates skills or roles, even inside quotes, so `medic, boat` is two. The names of
volunteers and villages may have commas.

The exit code is 1 for a refusal or a failure, and 2 for a mistake on the command line. A check-in
exits with 0 on a team, and otherwise with 3, or by the signal that stopped it.

## Correcting skills
A volunteer who's checked in can type `skills` and all of their skills, which replace the old ones.
Spaces or commas separate them, and a skill that has a space goes in double quotes:

    skills medic, boat "first aid"
    Your skills are now medic, boat, first aid. You still have place 4.

Any call that this makes possible is made at once. A correction isn't an answer, so a call that's
open stays open, with its yeses, and the volunteer's time to answer starts afresh. But if they drop
the skill that they were called for, the call falls through, and everyone keeps their place. If a
correction can't be saved, they're told so and stay checked in with their old skills. If their team
is published first, they're told that it's too late.

## Leaving
However busy the drill is, whoever leaves a second or more before their call's last yes is typed is
checked out, even if they had accepted. The call falls through, and the others keep their places.
Someone who leaves after their team is published is still on it. If the drill stays busy for five
seconds after Ctrl-C, the check-in says that they have left, and `status` shows which it was.

## Holding people
When volunteers trickle in, small teams can take each arrival before an urgent village has enough.
A village that holds prevents that:

    muster drill need Kalapara medic pilot --urgency 9 --hold 30m
    muster drill need Ferry boat
    muster drill check-in Ann medic boat

Ann waits, and `status` says why:

    kalapara, urgency 9: medic, pilot; holding 30m; short of pilot
    ferry, urgency 0: boat; short of boat

Nobody in particular is held. Once Bob (medic, radio) arrives, Ann is called for the ferry. A
village is called with any team that leaves as many roles fillable at once for the waiting, holding
villages ahead of it, which are those that are more urgent, or as urgent and asked earlier. A hold
lasts at least a second. When it ends, the teams that it kept back are called within about a second,
in a small drill. With 1,000 people waiting for 200 teams, on four cores, the calls took 3 s, a
`status` just afterwards took about a second, and the last team was sent after 26 to 33 s.

## Limits
- **Changing the clock.** The time to answer and the holds go by the wall clock. Setting it forward
  checks out whoever is still to answer, and ends holds early. Setting it back gives both that much
  longer, and can revive a hold that ran out, though not one that was released.
- **Separate accounts.** The program sets no permissions. The terminals have to share one account,
  or else a group and a umask that let each write the others' files. That hasn't been tried.
  Everyone who takes part is trusted with those files.
- **A terminal in trouble.** A call waits, without a limit, for a member whose process can't read it
  or save their yes, as with a file that its user may not write. The rest of the call waits until
  that's mended or the member leaves.
- **A paused terminal.** After Ctrl-S, the time to answer runs from when Ctrl-Q lets the call
  appear. A terminal that holds a call back for the whole time to answer misses it. So a pause can
  keep a team waiting for at most twice that time.
- **A stopped process.** One that's stopped by SIGSTOP, or is stuck writing to a reader that has
  fallen far behind, can't notice that its volunteer has left. A yes that it had saved still stands.
- **Losing counters.json.** If it's damaged, remove it or put back an older copy. Newcomers and new
  requests still go behind those who are waiting. But call numbers can then repeat, as can the
  places of people who have left. An old yes doesn't count for the new call, but one that's typed
  after the new call has appeared does, so read which village is asking.
- **Scripts.** A yes that's typed before its call appears doesn't count. The exception is one that
  comes from a pipe or a file, at the very start or in one piece with a `skills` line.

## How it works
A check-in holds an flock on its card in cards/, so the kernel checks it out however it dies.
To correct it, the process writes and locks a new card, and renames that over the old one.
Processes take short turns under a second lock, and whoever has the turn takes every step that's
due. A call is a file in calls/ that collects its members' acceptances. After the last one, a single
rename moves it to teams/. Nobody owns an assembly, so any process carries on from one that was
killed. Members are woken by inotify, and a death or a missed deadline is noticed in about a second.
A member who's kept from taking a turn keeps touching their card, which holds off their deadline.
Leaving needs no turn, since the process only has to unlock its card.

src/board.stet has the rules, src/matching.stet, src/sparing.stet and src/holds.stet choose the
people, src/desk.stet has the files and locks, and src/volunteer.stet is the waiting process, with
src/keyboard.stet and src/screen.stet for its terminal.

Turns take longer as more people wait. On four cores, 200 check-ins started at once took 3 s to get
in line and 3 s to form 40 teams. With 1,200, those took 34 s and 49 s. With holds, 300
check-ins at once took 3 to 7 s in all, and 11 s when 300 villages were holding. 300 corrections at
once, which made 100 calls, took about 3 s.

## What's proved
Each rule is about what one process does, given the drill as it has just read it. The proofs don't
cover what's really on the disk, or what other processes do meanwhile. Nor do they show that a
process finishes its steps, or never panics. The claims for the whole program are at the top of
src/main.stet.
- **Teams are proper.** A call becomes a team only if the village has none yet, and each role that
  it asked for has a different person. Each of them is still checked in, has the skill, is marked as
  having accepted and is on no other team. That's checked every time, and it's proved that the check
  means this and is never skipped.
- **Teams stay.** No command overwrites, moves or removes a team's file. Teams are synced to the
  disk before a check-in, the status or a refusal mentions one. Requests are synced before the
  status lists them, and before a village is told that it has or hasn't asked.
- **Calls are proper.** A new call has a different, qualified person for each role. None of them is
  on another call or a team, and none starts out as having accepted.
- **Nobody accepts for anyone else.** The only change that a process makes to a call is to mark its
  own volunteer as having accepted. That takes `--yes`, or a typed yes with that call's number,
  heard while that very call was the last to have been shown. So it can't count for another call
  with the same number. Keeping track of what's on the screen, and dropping a yes that was typed
  before the call appeared, are only tested.
- **Holds are kept.** A new call takes only people whom the waiting, holding villages ahead of it
  can spare: without them, as many of those villages' roles could still be filled at once. Any team
  that meets this is allowed. With no running hold ahead of a village, every team is.
- **An allowed team is called, and the most urgent first.** No call is made while there's an allowed
  team for a waiting village that's ahead. Once a process has taken its steps, no waiting village
  has an allowed team, however the free people are arranged. That the people who are picked under a
  hold make a whole team is checked on every call.
- **A hold costs nobody their place, their yes or their team.** Holds make no difference to who may
  be checked out, or to which calls may fall through or become teams. Saving a request again changes
  only its hold. That only `cancel` removes a request is only tested.
- **A failed call frees its people.** A call is withdrawn only once it can't make a proper team. No
  such call is left, nor one with a member whose time had run out, when a process makes a new call
  or finishes its steps.
- **Nobody takes your place away.** A check-in gets a place behind everyone who's checked in, and a
  new request counts as later than all the others, whatever counters.json says. Neither a failed
  call nor a correction changes a place. A card is removed only if its lock is gone, as when its
  process ends, or if its volunteer let the whole time to answer pass with no yes saved. That time
  runs from the call or the card's last touch, whichever is later. That a process stays running, and
  keeps its lock, for as long as its volunteer is waiting is only tested.
- **Leaving doesn't wait.** A process that checks its volunteer out unlocks their card before it
  waits for a turn. How soon it notices that they've left is only tested.
- **You correct only your own skills.** A process replaces only its own volunteer's card, before
  they have a team, and with skills that they typed. The change of skills gets nobody checked out,
  and spoils a call only if it drops the skill that they were called for. That a correction writes
  nothing into anyone else's card is only tested.
- **The search follows the ranking.** People are ranked so as to spare rare skills. With no hold
  ahead, the search never gives a role to someone while leaving out a better-ranked person who could
  do it. Behind a hold, it leaves someone out only if no allowed team has both them and the
  better-ranked members. The ranking, and that the search's choice is the one called, are only
  tested.

## What's only tested
- That the command line and typed answers are understood, so that the rules above get the names,
  skills, roles, urgency, `--yes` and yeses that people gave. That includes the commas between
  skills, and that a yes goes by what was on the screen when it was typed (src/answers.tests).
- That nobody is sent who left a second before the last yes. src/holdups.tests draws each way to
  leave, behind each kind of hold-up. test/paused.sh tries it at a real terminal that's paused,
  along with the time to answer there.
- That a crowd which waits for the desk doesn't stall it (test/queue.sh, and slow/release.sh, which
  the gate doesn't run).
- That rare skills are spared, and that places decide between equals. Generated boards and random
  drills compare each call with a plain model, src/choosing.tests, which tries every arrangement.
- That some process does take the steps that are due, soon after an arrival, an answer, a death, a
  missed deadline or the end of a hold, and that each volunteer is told the right thing. Random
  drills have all of those, with and without `--yes`, and check the rules after each event.
- That a hold lasts as long as was asked, and outlasts kills and power cuts, as a release does. That
  the most urgent village, if it holds, gets a team whenever those who came could make one. A script
  races 300 real check-ins against 40 holds.
- That a `skills` line is understood and gets the right reply, that the status and new calls then go
  by the new skills, and that the card stays locked and the time to answer gets no shorter
  meanwhile. The random drills have corrections, another test tries each single fault during one,
  and a script has 100 real check-ins correct their skills at once.
- What the status says of holds and shortages. The plain model checks "short of" too.
- That a card is touched when it should be, so that a busy desk, a slow or full disk or a damaged
  file takes nothing from anyone's time to answer. src/holdups.tests draws those. A sync that's slow
  and then fails can still use that time up, as REVIEWS.md shows.
- That places, requests and calls are numbered in order, with no number used twice while
  counters.json is intact.
- That the files are named, read and written faithfully, that a card stays locked, and that the
  locks keep turns apart. A script races 200 real processes and kills some of them.
- That a team is whole and outlasts a power cut once anyone has been told of it, and that the others
  keep their places, under simulated kills, power cuts and disk errors. The gate tries every single
  fault as the last member accepts or declines, and about 500 of 4,800 as a crowd arrives.
