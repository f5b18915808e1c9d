# Notes

## Open questions about the spec
The spec is a short brief. These are the readings that were chosen.
- **Who gets a clearing when trees tie for the most?** They share its points, rounded down.
- **Is it secret which day a tree has seen?** No. Only the card is secret, so that there is
  something to read in a tree's timing.
- **How long is a game?** Four weeks. Seeds stay on the ground, and count again each week.
- **What of seeds that are in the air when a week ends?** There are none: Sunday always rains.

## Rules that must always hold
1. Every seed is in a pod, in the air, on the ground or off the map, and the total never changes.
2. The weather is fixed before anyone acts. No move changes a card.
3. Rivals don't peek: they forecast only from their own card and public play.
4. Airborne seeds drift with every gust until rain drops them, and a seed that's down stays down.
5. A clearing goes to the tree with the most seeds in it, and never pays more than it's worth.
6. Nothing that I'm shown gives away a card that I haven't seen.
7. A mistyped line never costs me a turn or a pod.
