# Notes

## Open questions about the spec
- May a script answer a call before it's shown? Rule 14 says no, but the tickets' own cases pipe in
  `yes 1` ahead of the call. For now such a yes counts as typed when the process gets to it, if it
  comes from a pipe or a file, and either before the check-in's first turn is over or in one piece
  with a `skills` line. At a terminal there's no exception.

## Rules that must always hold
1. Nobody is on two teams.
2. Nobody fills two roles.
3. A team is published only with every role covered by someone who is qualified and who accepted.
4. A team appears whole or not at all, and stays as it was announced, whatever is killed and
   whenever the power fails. A refusal that mentions a team announces it too.
5. If an assembly fails, the others are waiting again in their original places.
6. If the people who are waiting can make up a team that the holds allow, one is called, and the
   most urgent comes first.
7. No call takes people whom the waiting, holding villages ahead of it can't spare. "Ahead" means
   more urgent, or as urgent and asked earlier. Take those villages' roles together, and count the
   most that the free people could fill at once. The call has to leave that count as high.
8. Holds keep back no other team, and none once they've ended.
9. Holding costs nobody their place, their yes or their team.
10. Correcting skills checks nobody out, and costs nobody their place.
11. From the reply to a correction on, the status and every new call go by the new skills alone.
12. Nobody's skills change except by what they type themselves.
13. Commas separate skills wherever they're typed.
14. A yes counts only for the call that the volunteer had been shown when they typed it.
15. However busy the drill is, nobody joins a team after leaving a second or more before its last yes.

## Other rules
- A name is the person. Names of volunteers, villages and skills are compared, and shown, in lower
  case, with single plain spaces and without invisible characters, such as a zero-width joiner. Each
  is a file's name, so it has at most 200 bytes, no slash, no control character and no leading dot.
- Any word is a skill, so a misspelled one just never matches.
- A village has one request and gets one team, which lasts for the whole drill. A second team needs
  another name. A village that cancels and asks again gets a new call, and nobody's yes carries
  over.
- Urgency is 0 unless it's given. Of two equally urgent villages, the one that asked first is served
  first. Several villages can have calls open at once, for different people.
- A village holds people only by asking, and requests from before there were holds don't hold. A
  call keeps its members even if a more urgent need or a hold comes up while they're answering.
- A hold lasts at least a second, counted from when its command gets its turn at the desk. While the
  village's call is open it holds nobody else, and its time keeps running. If the call fails, what's
  left of the hold applies before anyone is called elsewhere.
- `hold` and `release` change only the hold, and refuse the villages that `cancel` does. When a hold
  ends, the teams that it kept back are called within about a second in a small drill.
- A skill's rarity is the number of free volunteers who have it, less the roles that waiting
  villages want it for, even villages that can't be staffed. People are compared by their rarest
  skill, then by their next rarest, and someone with no further skill is sent before someone with
  one. Places decide only between equals.
- A team is chosen by going through the free people in that order, and taking each who can be on an
  allowed team with those already taken. People whom a hold keeps waiting are told nothing of it.
- For "short of", the status starts from the roles of the waiting, holding villages ahead, and adds
  the village's own one by one, as listed. It names each that doesn't raise the most that the free
  people could fill at once. "holding" gives the time left in minutes, rounded up.
- Whoever declines, leaves or doesn't answer in time is checked out, and joins the back of the line
  if they check in again.
- A yes has to name its call, and counts for no other. When a call fails, those who had accepted are
  asked again for the next.
- Each member's time to answer runs from when their terminal shows the call. It doesn't run out
  while their process is waiting to read a call or to save a yes, so a crowd, a full disk or a
  damaged file costs nobody their place. Check-ins report such trouble once and keep trying. A
  process that's stopped or hung does miss its call. Output that can't be written counts as paused.
- `--yes` accepts even while its terminal is paused.
- The time to answer is at least a second.
- A correction leaves an open call as it is, with its roles and its yeses, unless it drops the skill
  that its volunteer was called for, which ends the call even after their yes. Their own time to
  answer starts afresh, even if the correction can't be saved. Nobody else's does.
- A yes that's typed before a correction is dealt with first. A correction that comes after the
  volunteer missed a call changes nothing, and they're told only that news. However many a team
  overtakes, they're told once that it's too late.
- In a `skills` line, any kind of space separates skills. Quotes work as in a shell, so
  `first" "aid` is one skill. A typed skill can't contain a double quote.
- An empty or blank word with no comma in it, such as `""`, is refused as a skill or a role.
- A request that was saved with a comma in a role keeps that role, which nobody can now offer. The
  village has to cancel and ask again.
- A correction that can't be saved is reported on standard error, and isn't tried again.
- A name that's checked in already, or on a team, can't check in. The refusal names the team and the
  role, which is how someone whose terminal died finds out.
- Someone who leaves after their team was published is still on it, and is told so. After a signal
  they're told only if their process gets a turn within five seconds.
- Someone who leaves after the last yes is typed, but before the team is published, may be sent or
  checked out, and is told which. If that yes is their own, and is only waiting for the desk, a `no`
  or the end of the input waits behind it.
- A place lasts as long as its process. After a power cut, requests, holds and teams are as any
  command last reported them, and everyone who was waiting checks in again.
- A folder is a drill if it has `desk` and the folders requests/, cards/, calls/ and teams/. Any
  other is refused by `open` if it has `desk`, `counters.json` or anything under those four names.
- Ctrl-Z is ignored. A process that's stopped by SIGSTOP during its turn holds up the drill until
  it's continued or killed.
- Everyone who takes part has to be able to write the drill's folder and files, and is trusted with
  them.
