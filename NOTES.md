# Notes

## Open questions about the spec
- **Does an urgent village that can't be staffed yet hold people back?** Taken as no. A less urgent
  team that can be completed is called, and keeps its members even if a more urgent need comes up
  while they're answering.
- **What happens to the person who makes an assembly fail?** The spec only says that "the others"
  return to waiting. Whoever declines, leaves or doesn't answer in time is checked out, and joins
  the back of the line if they check in again.
- **Which wins, a rare skill or a place in line?** Taken as the rare skill. Places decide between
  people whose skills are equally easy to spare.
- **Does a team ever end?** The spec doesn't say so, so a team lasts for the whole drill.

## Rules that must always hold
1. Nobody is on two teams.
2. Nobody fills two roles.
3. A team is published only with every role covered by someone who is qualified and who accepted.
4. A team appears whole or not at all, and stays as it was announced, whatever is killed and
   whenever the power fails.
5. If an assembly fails, the others are waiting again in their original places.
6. If the people who are waiting can make up a team, one is called, and the most urgent comes first.
