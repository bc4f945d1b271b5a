# Reviews

## 2027-01-09, of 5c834c9

### Bugs
1. **Ctrl-Z pauses the race, and the paused lap is saved as a personal best.**
   - Input: start the game from a shell, with no saved best. Race at 260 ms a tap, press Ctrl-Z after eight taps, wait 10 s, type `fg`, and run on to the finish.
   - Right answer: about 62.4 s, with the speed lost to a stop. NOTES.md says "There's no pause. The clock runs while the game is suspended", and that a runner who stops has to gather speed again. The same wait does give 62.40 if the game is stopped by `kill -TSTP` or `kill -STOP`, and the speed falls from 8.6 to 3.5 m/s.
   - What it did: the clock went from 2.33 to 2.42 over those 10 s, the rivals waited, and the runner went on at 8.5 m/s. The last tap came 59.76 s after the gun, but the results said "You finish 3rd in 49.74" and "A new personal best!", and best.json got 49.74. With no wait, the same taps ran 49.70.

### For the owner to decide
README.md or NOTES.md allows each of these, but a player could mind.
- **A settled beat doesn't always stay,** though the ticket says that it does (the open question in NOTES.md). After 17 taps at 260 ms and two at 350, it jumps from 220 to 450, and one more tap at 260 takes the beat and the pacer away. In 100 simulated laps of following the beat, it never gave way with taps within 20 ms of it. It did 3 times within 40 ms, 25 times within 60 ms and 109 times within 100 ms.
- **"A new personal best!" can be slower than the saved one.** With 47.18 put on file during a race, as another window would, a lap of 51.67 was called a new best, and the title showed it as the best until the next race began. The file kept 47.18.
- **Deleting a damaged best.json doesn't save a waiting best until the game ends.** After "Your best isn't saved", I deleted the file, then started a race and left it. The warning still said that the file was cut short, and nothing was saved until I quit. Quitting before the delete loses that lap, with a message.
- **A made-up best of 36.37 s is believed,** though nobody can beat it, so no real lap is saved until it's deleted.
- **After a stop, the advice can ignore the beat that's shown,** though the ticket says that it follows it. After three taps 0.7 s apart, the call has a beat of 290 ms that clears cleanly, and the advice reads "too slow to clear it".
- **Okafor isn't always "under 48",** as README.md has it. Of 1,000 laps, 103 took from 48.00 to 49.11.

### Tried, with no bug found
- The built game, on a terminal: a lap that followed the pacer (47.18, against the rehearsal's 47.20), steady laps, mashing, pasted keys, Esc run together with an arrow, 400 edits of the plan at once, windows from 0 by 0 to 500 by 200, and output to a pipe.
- Two windows racing at once, where the faster lap was kept. An edited plan was saved after Ctrl-C, SIGINT, SIGTERM, SIGHUP and closing the terminal.
- Saved files that were empty, cut short, doubled, deeply nested, of the wrong kind or length, or had a byte order mark, an extra field, control characters or huge numbers, and a plan that was damaged while the game was open.
- Absolute and relative links within the folder. The folder as a link, and removed or replaced during a game. Odd and missing values of HOME and XDG_STATE_HOME.
- In tests that aren't committed: 500 laps of uneven taps on the beat, 1,000 laps of each rival, and a 20-minute wait in the blocks.

Not tried: files that the player has no permission to read or write, and a computer that sleeps during a race.

## 2027-01-09, a second look, of 8336914

### Bugs
None that's new. The code hasn't changed since the review above, so its Ctrl-Z bug is still open.

### For the owner to decide
- **An edited plan is lost if the game is terminated while its terminal takes no output,** as over a dead connection. I pressed P and →, stopped the terminal's output, and sent SIGTERM. The game ended 10 to 12 s later, with no plan.json. Closing that terminal instead did save it. I don't count this as a bug, since it needs both troubles at once, on the plan's screen.
- **A terminal that falls behind costs strides.** With no output read for about 1 s of a race, four taps at 260 ms made only two strides, the screen said "Other foot!", and the speed fell from 8.6 to 5.8 m/s. A race writes about 87 KB a second. Read at 11 KB a second, a lap at 260 ms a tap took 56.87, against 49.51.
- **"Can't make 21 cleanly" is shown for a count that an even rhythm makes.** One → on the starting plan gives "Breaks down at hurdle 1", and no rehearsal at all. Yet any even rhythm from 236 to 239 ms takes off cleanly after 21, and one did in the built game. Only multiples of 5 ms count, as README.md says. The same goes for 23 at steady and 25 at easy. No even rhythm from 200 to 450 ms makes 26, at any effort, though the plan allows it.
- **A plan that's repaired while the game is open can be overwritten.** I started with a count of 21 for hurdle 10 in plan.json, and corrected the file after the warning. P, → and Esc then replaced all of it with the starting plan and that one edit, without a word.
- **Deleting best.json while the game is open doesn't start afresh, and the next lap isn't saved.** With a best of 47.00 deleted at the title, a lap of 49.50 was set against it, and after Q there was no best on file.
- **Alt with a running key gives up the race,** since Alt-F arrives as Esc and F.

### Tried, with no bug found
- The built game, on a terminal: 450 s of random keys and plans, with three finished laps and no panic. Function keys, End, Shift with an arrow, Ctrl-S, Ctrl-D, Ctrl-backslash, other alphabets and bad UTF-8. NO_COLOR, TERM=dumb and LANG=C. Input from a pipe, and standard error closed.
- An edited plan was saved after SIGQUIT, after Ctrl-Z and then `kill %1`, `exit`, `bg` or closing the terminal, and when the terminal was closed during a burst of keys, with SIGHUP ignored or not.
- Writes that fail partway, under a limit on file size: both warnings showed, the old plan stayed, nothing was left behind, and the game exited with 1.
- A link to itself, a link from best.json to plan.json, the folder as a broken link, `.local` as a link or a file, a missing XDG_STATE_HOME folder, and a home with wide characters. Saved times and counts from 2^31 to 2^63.
- In tests that aren't committed: every even rhythm from 200 to 450 ms to hurdle 1, at each effort, and mashing at each effort (54.86 at best). A finer search for the fastest lap found 45.51. In 100 laps of taps within 20 ms of the beat, there was always a beat, and keeping the cadence at "hold it" would have missed a clean call in 16 cases of 5,713.

Still not tried: files that the player has no permission to read or write, and a computer that sleeps during a race.
