# Notes

## Open questions about the spec

- **Is the radius a square or a circle?** The spec doesn't say. The default is a square, which
  holds the circle and so never counts too little. `--shape circle` gives the other reading.
- **Can the player stand where there's no folder?** Taken as no, since the world has "one folder per
  map square". Such a place gets no total and no crossings. An empty folder makes it a square.
- **How is a square's folder named?** Taken as `X_Y`, such as `12_-3`.

## Rules that must always hold

1. An asset that I reach from several loaded squares, by whatever links, counts once.
2. An asset counts at its full length, even if it's sparse on disk.
3. The total that I'm shown for a spot is what a fresh count at that spot would give.
4. A neighborhood with a broken link, or with anything else that couldn't be measured, is never
   marked within budget.
5. A crossing costs just the bytes that I need after it and didn't have before it, and no worse
   crossing is left off the list.
6. The survey never changes my world.
