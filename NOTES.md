# Notes

## Open questions
- What becomes of a dropped potato? Here it stays in the dirt, scores nothing, and is still cut open
  and counted.
- Must even a lukewarm potato be tossed? Here it must: hot ash clings to every potato, so no palm
  lasts the whole walk.

## Rules that must always hold
1. Each layer of a potato cooks by the heat that reached it, and heat gets there only through the
   layers around it.
2. Cooking never reverses.
3. A hand drops its potato only after I've seen its gauge full.
4. No potato reaches a plate without being tossed.
5. Every buried potato appears exactly once in the final count.
6. Raking neither makes nor loses embers, and the fire only ever dies down.
