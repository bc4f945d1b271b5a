# Reviews

## 2027-01-09, of 5c834c9

### Bugs
1. **Ctrl-Z pauses the race, and the paused lap is saved as a personal best.**
   - Input: start the game from a shell, with no saved best. Race at 260 ms a tap, press Ctrl-Z after eight taps, wait 10 s, type `fg`, and run on to the finish.
   - Right answer: about 62.4 s, with the speed lost to a stop. NOTES.md says "There's no pause. The clock runs while the game is suspended", and that a runner who stops has to gather speed again. The same wait does give 62.40 if the game is stopped by `kill -TSTP` or `kill -STOP`, and the speed falls from 8.6 to 3.5 m/s.
   - What it did: the clock went from 2.33 to 2.42 over those 10 s, the rivals waited, and the runner went on at 8.5 m/s. The last tap came 59.76 s after the gun, but the results said "You finish 3rd in 49.74" and "A new personal best!", and best.json got 49.74. With no wait, the same taps ran 49.70.

### For the owner to decide
README.md or NOTES.md allows each of these, but a player could mind.
- **A settled beat doesn't always stay,** though the ticket says that it does (the open question in NOTES.md). After 17 taps at 260 ms and two at 350, it jumps from 220 to 450, and one more tap at 260 takes the beat and the pacer away. In 100 simulated laps of following the beat, it never gave way with taps within 20 ms of it. It did 3 times within 40 ms, 25 times within 60 ms and 109 times within 100 ms.
- **"A new personal best!" can be slower than the saved one.** With 47.18 put on file during a race, as another window would, a lap of 51.67 was called a new best, and the title showed it as the best until the next race began. The file kept 47.18.
- **Deleting a damaged best.json doesn't save a waiting best until the game ends.** After "Your best isn't saved", I deleted the file, then started a race and left it. The warning still said that the file was cut short, and nothing was saved until I quit. Quitting before the delete loses that lap, with a message.
- **A made-up best of 36.37 s is believed,** though nobody can beat it, so no real lap is saved until it's deleted.
- **After a stop, the advice can ignore the beat that's shown,** though the ticket says that it follows it. After three taps 0.7 s apart, the call has a beat of 290 ms that clears cleanly, and the advice reads "too slow to clear it".
- **Okafor isn't always "under 48",** as README.md has it. Of 1,000 laps, 103 took from 48.00 to 49.11.

### Tried, with no bug found
- The built game, on a terminal: a lap that followed the pacer (47.18, against the rehearsal's 47.20), steady laps, mashing, pasted keys, Esc run together with an arrow, 400 edits of the plan at once, windows from 0 by 0 to 500 by 200, and output to a pipe.
- Two windows racing at once, where the faster lap was kept. An edited plan was saved after Ctrl-C, SIGINT, SIGTERM, SIGHUP and closing the terminal.
- Saved files that were empty, cut short, doubled, deeply nested, of the wrong kind or length, or had a byte order mark, an extra field, control characters or huge numbers, and a plan that was damaged while the game was open.
- Absolute and relative links within the folder. The folder as a link, and removed or replaced during a game. Odd and missing values of HOME and XDG_STATE_HOME.
- In tests that aren't committed: 500 laps of uneven taps on the beat, 1,000 laps of each rival, and a 20-minute wait in the blocks.

Not tried: files that the player has no permission to read or write, and a computer that sleeps during a race.
