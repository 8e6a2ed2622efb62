# Notes

## Open questions about the spec
- **Does an urgent village that can't be staffed yet hold people back?** Taken as no. A less urgent
  team that can be completed is called, and keeps its members even if a more urgent need comes up
  while they're answering.
- **What happens to the person who makes an assembly fail?** The spec only says that "the others"
  return to waiting. Whoever declines, leaves or doesn't answer in time is checked out, and joins
  the back of the line if they check in again.
- **Which wins, a rare skill or a place in line?** Taken as the rare skill. Places decide between
  people whose skills are equally easy to spare.
- **Does a team ever end?** The spec doesn't say so, so a team lasts for the whole drill.
- **Should a village that can't be staffed make a skill rare?** Taken as yes. So if one waits for
  three pilots and there's only one, a ferry gets the only medic as its boat driver and the pilot is
  spared, though that leaves a clinic without a team. Leaving such villages out would staff the
  clinic, and spend the pilot.
- **Should a call wait for a member whose process is in trouble?** Taken as yes, without a limit.
  If only that process has the trouble, as with a file that its user may not write, the rest of the
  call waits until it's mended or the member leaves. A limit would check out people who said yes.
- **May the time to answer go by the wall clock?** Taken as yes. Setting the clock forward checks
  out whoever is still to answer, and setting it back gives them that much longer.
- **Do the terminals share one account?** Taken as yes, or else that their umask and group let each
  write the others' files. The program sets no permissions.

## Rules that must always hold
1. Nobody is on two teams.
2. Nobody fills two roles.
3. A team is published only with every role covered by someone who is qualified and who accepted.
4. A team appears whole or not at all, and stays as it was announced, whatever is killed and
   whenever the power fails. A refusal that mentions a team announces it too.
5. If an assembly fails, the others are waiting again in their original places.
6. If the people who are waiting can make up a team, one is called, and the most urgent comes first.

## Other rules
- A name is the person. Names of volunteers, villages and skills are compared, and shown, in lower
  case, with single plain spaces and without invisible characters, such as a zero-width joiner. Each
  is a file's name, so it has at most 200 bytes, no slash, no control character and no leading dot.
- Any word is a skill, so a misspelled one just never matches.
- A village has one request and gets one team. A second team needs another name. A village that
  cancels and asks again gets a new call, and nobody's yes carries over.
- Urgency is 0 unless it's given. Of two equally urgent villages, the one that asked first is served
  first. Several villages can have calls open at once, for different people.
- A skill's rarity is the number of free volunteers who have it, less the roles that waiting villages
  want it for. People are compared by their rarest skill, then by their next rarest, and someone with
  no further skill is sent before someone with one.
- A yes has to name its call, and counts for no other. When a call fails, those who had accepted are
  asked again for the next.
- Each member's time to answer runs from when their terminal shows the call. It doesn't run out
  while their process is waiting to show a call or to save a yes, so a crowd, a full disk or a
  damaged file costs nobody their place. Check-ins report such trouble once and keep trying. A
  process that's stopped or hung does miss its call.
- The time to answer is at least a second.
- A name that's checked in already, or on a team, can't check in. The refusal names the team and the
  role, which is how someone whose terminal died finds out.
- Someone who leaves after their team was published is still on it, and is told so. After a signal
  they're told only if their process gets a turn within five seconds.
- A place lasts as long as its process. After a power cut, requests and teams are as any command
  last reported them, and everyone who was waiting checks in again.
- A folder is a drill if it has `desk` and the folders requests/, cards/, calls/ and teams/. Any
  other is refused by `open` if it has `desk`, `counters.json` or anything under those four names.
- Ctrl-Z is ignored. A process that's stopped by SIGSTOP during its turn holds up the drill until
  it's continued or killed.
- Everyone who takes part has to be able to write the drill's folder and files, and is trusted with
  them.
