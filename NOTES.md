# Notes

## Open questions

- **Which file format?** The spec names none, and every engine has its own. The command reads a
  small JSON format, which README.md describes.
- **What if the right place for an element is off the screen?** A drawer that's parked beyond the
  right edge at 16:9 can come into view on an ultrawide. The rule about the screen wins: the drawer
  is moved as far as the edge, and the report says that it was held back.

## Rules that must always hold

1. A child that merely follows its misplaced parent gets no correction of its own.
2. An overlap that my ordinary layout already has is never reported as a fault.
3. Corrections are in whole pixels.
4. No correction pushes something that I can see off the screen, not even a child that's carried
   along by its parent.
5. An interface that already suits my monitor is left alone.
6. My captures are never overwritten.
