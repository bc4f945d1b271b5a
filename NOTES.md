# Notes

## Open questions about the spec
- It names no key for jumping, so there's none. The runner takes off from the last footfall that fits before a hurdle, and a stride is added by shortening all of them.
- It doesn't say how effort is chosen. Two more keys move it between three levels.
- It doesn't say which leg is the weaker. It's always the right.

## Rules that must always hold
1. My feet strictly alternate. An odd number of strides between hurdles keeps my leading leg, and an even number swaps it.
2. The marks don't lie. They're laid out at my present stride, and my next foot lands on the first of them.
3. Only my takeoff distance, speed and leg decide how I clear a hurdle. Arriving too close or on the weaker leg always costs me speed.
4. My legs only tire. Tiring or tapping faster never lengthens my stride, and trying harder never shortens it.
5. Mashing or holding keys can't carry me faster than a sprinter, and my rivals run by the same rules.
6. My results are what I ran: all ten hurdles in order, with their exact stride counts, and splits that add up to my time.
7. My personal best is only ever replaced by a faster lap that I finished.
