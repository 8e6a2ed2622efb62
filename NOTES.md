# Notes

## Rules that must always hold
1. Nobody is on two teams.
2. Nobody fills two roles.
3. A team is published only with every role covered by someone who is qualified and who accepted.
4. A team appears whole or not at all, and stays as it was announced, whatever is killed and
   whenever the power fails. A refusal that mentions a team announces it too.
5. If an assembly fails, the others are waiting again in their original places.
6. If the people who are waiting can make up a team, one is called, and the most urgent comes first.
   Only rule 7 keeps a team back, and only until the holds have ended.
7. No call takes people whom the waiting, holding villages ahead of it can't spare. "Ahead" means
   more urgent, or as urgent and asked earlier. Take those villages' roles together, and count the
   most that the free people could fill at once. The call has to leave that count as high.
8. Holding costs nobody their place, their yes or their team.
9. Correcting skills checks nobody out, and costs nobody their place.
10. From the reply to a correction on, the status and every new call go by the new skills alone.
11. Nobody's skills change except by what they type themselves.
12. Commas separate skills wherever they're typed.
13. However busy the drill is, nobody joins a team after leaving a second or more before its last
    yes.
14. A yes counts only for the call that it names, and only if the volunteer had been shown that call
    when they typed it. A script may send one early, from a pipe or a file, either at the very start
    (before the check-in's first turn is over) or in one piece with a `skills` line. That yes counts
    as typed when the process gets to it. A terminal gets no such exception.

## Other rules
These are the rules that neither SPEC.md nor README.md gives.

### Names and skills
- A name is the person. Names of volunteers, villages and skills are compared, and shown, in lower
  case, with single plain spaces and without invisible characters, such as a zero-width joiner. Each
  is a file's name, so it has at most 200 bytes, no slash, no control character and no leading dot.
- A name that's checked in already, or on a team, can't check in. The refusal names the team and the
  role, which is how someone whose terminal died finds out.
- Any word is a skill, so a misspelled one just never matches. An empty or blank word with no comma
  in it, such as `""`, is refused as a skill or a role.
- In a `skills` line, any kind of space separates skills. Quotes work as in a shell, so
  `first" "aid` is one skill. A typed skill can't contain a double quote.
- Nobody can offer a role that an older version saved with a comma in it. Its village has to cancel
  and ask again.

### Villages and holds
- A village has one request and gets one team, which lasts for the whole drill. A second team needs
  another name. `hold` and `release` refuse the villages that `cancel` does.
- Urgency is 0 unless it's given. Of two equally urgent villages, the one that asked first is served
  first.
- A hold is counted from when its command gets its turn at the desk. While the village's call is
  open it holds nobody else, and its time keeps running. If the call fails, what's left of the hold
  applies before anyone is called elsewhere. People whom a hold keeps waiting are told nothing of
  it.
- For "short of", the status starts from the roles of the waiting, holding villages ahead, and adds
  the village's own one by one, as listed. It names each that doesn't raise the most that the free
  people could fill at once. "holding" gives the time left in minutes, rounded up.

### Who is called
- A skill's rarity is the number of free volunteers who have it, less the roles that waiting
  villages want it for, even villages that can't be staffed. People are compared by their rarest
  skill, then by their next rarest, and someone with no further skill is sent before someone with
  one. Places decide only between equals.
- A team is chosen by going through the free people in that order, and taking each who can be on an
  allowed team with those already taken.
- Several villages can have calls open at once, for different people. A call keeps its members even
  if a more urgent need or a hold comes up while they're answering.

### Answering and leaving
- No yes carries over to another call, even when a village cancels and asks again.
- Each member's time to answer runs from when their terminal shows the call. A busy desk, a full
  disk or a damaged file takes nothing from it, and check-ins report such trouble once and keep
  trying. It can still run out if the process is stopped or hung, or if a sync is slow and then
  fails while their yes is being saved.
- Output that can't be written counts as paused. `--yes` accepts even while its terminal is paused.
- Someone who leaves after the last yes is typed, but before the team is published, may be sent or
  checked out, and is told which. A `no` or the end of the input is sure to wait behind their own
  yes only once all the others' yeses are saved.
- A place lasts as long as its process, so whoever checks in again joins the back of the line.

### Corrections
- A correction restarts only its own volunteer's time to answer, and does so even if it can't be
  saved. One that can't be saved is reported on standard error, and isn't tried again.
- A yes that's typed before a correction is dealt with first. A correction that comes after the
  volunteer missed a call changes nothing, and they're told only that news. However many a team
  overtakes, they're told once that it's too late.

### The folder and the processes
- A folder is a drill if it has `desk` and the folders requests/, cards/, calls/ and teams/. Any
  other is refused by `open` if it has `desk`, `counters.json` or anything under those four names.
- After a power cut, requests, holds and teams are as any command last reported them, and everyone
  who was waiting checks in again.
- Ctrl-Z is ignored. A process that's stopped by SIGSTOP during its turn holds up the drill until
  it's continued or killed.
