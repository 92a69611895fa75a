# Notes

## Open questions
- **What happens when a painted face lands on a painted tile?** The spec says that the face "swaps its paint with that tile", and also that "everything else rides along". Here the two paints trade places, and "everything else" is read as the other five faces.

## Rules that must always hold
1. The faces turn exactly as a real cube's would.
2. A roll swaps the paint of the landing face and its tile, and changes no other paint. No paint is ever made or lost.
3. Every puzzle that I'm dealt can be solved, and isn't solved already.
4. Par is the true fewest moves: it can be reached, and it can't be beaten.
5. I win as soon as the floor matches the pattern, by any route, wherever the cube is and whatever it carries.
6. Undo takes back exactly my last move, and restart gives me the same puzzle as it was dealt.
7. The screen shows the floor, the pattern and all six faces as they really are, and I can tell the paints apart without color.
