# muster

Forms complete volunteer teams from whoever turns up at a cyclone drill. Villages say which skills
they need, and volunteers check in at separate terminals of one Linux machine. There's no server:
the waiting processes assemble the teams themselves, in a folder that they share.

Build it with `stet release -o out/muster`, and put out/ on your PATH.

## A drill

    muster drill open
    muster drill need Kalapara medic boat --urgency 3
    muster drill check-in Ann medic boat

Ann waits. At another terminal, Bob agrees in advance to go wherever he's needed:

    muster drill check-in Bob medic --yes

Ann shifts to the boat to make room for him, and types her answer:

    ann is checked in at place 1, and waiting for a team.
    Call 1: kalapara needs you as boat.
    Type "yes 1" within 120s to accept, or "no" to check out.
    yes 1
    Go to kalapara as boat. Your team: bob (medic), ann (boat).

| `muster DRILL …` | What it does |
|-|-|
| `open` | Starts a drill in the folder DRILL, unless files that are there would be in its way. |
| `need VILLAGE ROLE…` | Asks for a team. Repeat a skill for each person, as in `medic boat boat`. A higher `--urgency` is served first, and `--answer-within 5m` changes the two minutes that people have to accept. `--hold 30m` holds people for it. |
| `cancel VILLAGE` | Takes back a request whose team isn't published yet. |
| `hold VILLAGE TIME` | Starts or replaces the village's hold, counted from now. |
| `release VILLAGE` | Ends its hold, if it has one. |
| `check-in NAME SKILL…` | Waits for a team. `skills …` corrects the skills. `no`, Ctrl-D or Ctrl-C checks out. With `--yes` it reads no input. |
| `status` | Lists the teams, the open calls, and the villages and volunteers who are waiting, with what each village is short of. |

The exit code is 1 for a refusal or a failure, and 2 for a mistake on the command line. A check-in
exits with 0 on a team, and otherwise with 3, or by the signal that stopped it.

## Correcting skills
A volunteer who's checked in can type `skills` and all of their skills, which replace the old ones.
Spaces or commas separate them, and a skill that has either goes in double quotes:

    skills medic, boat "first aid"
    Your skills are now medic, boat, first aid. You still have place 4.

Any call that this makes possible is made at once. A correction isn't an answer, so a call that's
open stays open, with its yeses, and the volunteer's time to answer starts afresh. But if they drop
the skill that they were called for, the call falls through, and everyone keeps their place. If a
correction can't be saved, they're told so and stay checked in with their old skills.

## Holding people
When volunteers trickle in, small teams can take each arrival before an urgent village has enough.
A village that holds prevents that:

    muster drill need Kalapara medic pilot --urgency 9 --hold 30m
    muster drill need Ferry boat
    muster drill check-in Ann medic boat

Ann waits, and `status` says why:

    kalapara, urgency 9: medic, pilot; holding 30m; short of pilot
    ferry, urgency 0: boat; short of boat

Nobody in particular is held. Once Bob (medic, radio) arrives, Ann is called for the ferry. A
village is called with any team that leaves as many roles fillable at once for the waiting, holding
villages ahead of it, which are those that are more urgent, or as urgent and asked earlier. A hold
lasts at least a second. When it ends, the teams that it kept back are called within about a second.

## Limits
- **Changing the clock.** The time to answer and the holds go by the wall clock. Setting it forward
  checks out whoever is still to answer, and ends holds early. Setting it back gives both that much
  longer, and can revive a hold that ran out, though not one that was released.
- **Separate accounts.** The program sets no permissions. The terminals have to share one account,
  or else a group and a umask that let each write the others' files. That hasn't been tried.
- **A terminal in trouble.** A call waits, without a limit, for a member whose process can't show it
  or save their yes, as with a file that its user may not write. The rest of the call waits until
  that's mended or the member leaves.

## How it works
A check-in holds an flock on its card in cards/, so the kernel checks it out however it dies.
To correct it, the process writes and locks a new card, and renames that over the old one.
Processes take short turns under a second lock, and whoever has the turn takes every step that's
due. A call is a file in calls/ that collects its members' acceptances. After the last one, a single
rename moves it to teams/. Nobody owns an assembly, so any process carries on from one that was
killed. Members are woken by inotify, and a death or a missed deadline is noticed in about a second.
A member who's kept from taking a turn keeps touching their card, which holds off their deadline.

src/board.stet has the rules, src/matching.stet, src/sparing.stet and src/holds.stet choose the
people, src/desk.stet has the files and locks, and src/volunteer.stet is the waiting process.

Turns take longer as more people wait. On four cores, 200 check-ins started at once took 3 s to get
in line and 3 s to form 40 teams. With 1,200, each took a little over a minute. With holds, 300
check-ins at once took 3 to 7 s in all, and 11 s when 300 villages were holding. 300 corrections at
once, which made 100 calls, took about 3 s.

## What's proved
These are about the drill as a process has just read it from the folder. The rules for the whole
program are at the top of src/main.stet.
- **Teams are proper.** A call is renamed into a team only if the village has no team yet, and each
  role that it asked for has a different person, who is still checked in, has the skill, is marked
  as having accepted and is on no other team. That's checked before every rename, and it's proved
  that the check means this and is never skipped.
- **Teams stay.** No command saves over a team's file, removes it, moves it or opens it for writing.
  The teams are synced before a check-in is told where to go, before the status is read, and before
  a refusal mentions one. So are the requests, before the status is read, and before a village is
  told that it has or hasn't asked.
- **Calls are proper.** A new call has a different, qualified person for each role, however they
  were shifted. None of them is on another call or a team, and none starts out as having accepted.
- **Nobody accepts for anyone else.** The only other thing that's saved in a call's file is that
  same call with the process's own volunteer marked as having accepted. That takes `--yes`, or a yes
  from the keyboard with that call's number. Making sense of the typed line is only tested.
- **Holds are kept.** Without a new call's members, the free people could still fill as many roles
  at once for the waiting, holding villages ahead of it. Such a team is allowed, and so is any team
  for a village that has no running hold ahead of it.
- **A team is called whenever one is allowed, and the most urgent first.** No call is made while
  there's an allowed team for a village that's more urgent, or as urgent with an earlier request.
  Once a process has taken its steps, no waiting village has one, by any arrangement of the free
  people. That the people who are picked under a hold make a whole team is checked on every call.
- **Holding costs nobody anything that they have.** Once a village has asked, only the hold in its
  request is ever changed, unless it cancels. Holds make no difference to who may be checked out, or
  to which calls may be withdrawn or published.
- **A failed call frees its people.** Once a process has taken its steps, and before it makes a new
  call, each call that's left can still succeed, and had nobody late when those steps began. A
  call is withdrawn only once it can no longer make a proper team.
- **Places are kept.** A process adds one card, with a place behind the last that was given out.
  Apart from corrections, a card then only gains blank lines, which is all that withdrawing a call
  does to it. It's removed only if its process has ended, or the whole time to answer has passed
  with no yes saved, both since the call and since the card was last touched.
- **Only you correct your skills.** A process replaces only the card with its own volunteer's name,
  before they have a team, by one with the same place and with skills that came from its keyboard.
  Other skills on a card make no difference to who may be checked out, and spoil a call only if its
  member has dropped the skill for their role.
- **Nobody is passed over.** The search gives no role to someone who's ranked behind a person that
  it leaves out, and who could do that role. Behind a hold, it leaves someone out only if no allowed
  team has them along with the members who are ranked ahead. The ranking itself is only tested.

The proofs stop at the files. They know a path by the drawer and the name that it was made from,
and don't cover what's on the disk or what other processes do meanwhile. They also don't show that
a process's steps come to an end, or that it never panics.

## What's only tested
- That rare skills are spared, and that places decide between equals. Generated boards and random
  drills compare each call with a plain model, src/choosing.tests, which tries every arrangement.
- That some process does take the steps that are due, soon after an arrival, an answer, a death, a
  missed deadline or the end of a hold, and that each volunteer is told the right thing. Random
  drills have all of those, with and without `--yes`, and check the rules after each event.
- That a hold lasts as long as was asked, and outlasts kills and power cuts, as a release does. That
  the most urgent village, if it holds, gets a team whenever those who came could make one. A script
  races 300 real check-ins against 40 holds.
- That a `skills` line is understood and gets the right reply, that the status and new calls then go
  by the new skills, and that the card stays locked and the time to answer gets no shorter
  meanwhile. The random drills have corrections, another test tries each single fault during one,
  and a script has 100 real check-ins correct their skills at once.
- What the status says of holds and shortages. The plain model checks "short of" too.
- That a card is touched when it should be, so that a busy desk, a slow or full disk or a damaged
  file takes nothing from anyone's time to answer. src/holdups.tests draws those.
- That the files are named, read and written faithfully, that places and requests are numbered in
  order, that a card stays locked, and that the locks keep turns apart. A script races 200 real
  processes and kills some of them.
- That a team is whole and outlasts a power cut once anyone has been told of it, and that the others
  keep their places, under simulated kills, power cuts and disk errors. The gate tries every single
  fault as the last member accepts or declines, and about 500 of 3,750 as a crowd arrives.
