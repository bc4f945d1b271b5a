# Notes

There are no open questions about the spec.

## Rules that must always hold
1. My feet strictly alternate. An odd number of strides between hurdles keeps my leading leg, and an even number swaps it.
2. The marks don't lie. They're laid out at my present stride, and my next foot lands on the first of them.
3. Only my takeoff distance, speed and leg decide how I clear a hurdle. Arriving too close or on the weaker leg always costs me speed.
4. My legs only tire. Tiring never lengthens my stride, and trying harder never shortens it. Faster taps never lengthen the stride of a runner who keeps going, with no stop of over 0.45 s.
5. Mashing or holding keys can't carry me faster than a sprinter, and my rivals run by the same rules.
6. My results are what I ran: all ten hurdles in order, with their exact stride counts, and splits that add up to my time. That's the time that really passed, however the game was suspended.
7. Unless I delete it, my personal best is only ever replaced by a faster lap that I finished, in this window or another. A rehearsal is never a personal best.
8. When I'm told that I'm good for a count, some steady beat really takes off cleanly after exactly that many strides, and none does after fewer.
9. The same taps and efforts always run the same lap. Plans, calls and looking ahead never move my feet, and only I change the call.
10. A best or a plan that can't be read never keeps me from playing, and is never overwritten. Neither file's trouble affects the other. A stand-in never overwrites my own plan.
11. Holding the beat that I'm given, at my present effort, takes off cleanly after exactly the call, on the leg shown. "Can't make" means that no steady beat does.
12. The pacer, the advice and the rehearsal all follow the one beat that I'm shown, and tapping as the rehearsal did runs exactly its times.

## Other rules
These are the ones that neither SPEC.md nor README.md gives.

### Running
- The first hurdle is at 45 m, and the rest are 35 m apart.
- The left foot takes the first stride, so an even count to the first hurdle leads with the left.
- A tap with the wrong foot, or before the gun, does nothing. There are no false starts.
- A tap that's too early for the legs lands as soon as they allow, which is later for the long step over a hurdle. Further taps are dropped until it has.
- A tap's timing changes the strides after it, and not its own. A change of effort moves the marks at once.
- Tapping slower than 3.3 a second doesn't lengthen the stride, and faster than 4 a second doesn't add speed. Once the legs are empty, effort makes no difference.
- Over 0.45 s between footfalls is a stop, which shortens the stride until the runner has gathered speed again. So a runner who taps sooner than that can outstride one who stopped.

### Hurdles
- A runner takes off when another stride would land within 0.8 m of the hurdle, so a stride is added by shortening all of them.
- A count leaves out the step over the hurdle. A split is taken when the leading foot lands, always 1.4 m past it.
- The takeoff speed is the speed on arriving at the last footfall. A runner who waits there can still clear cleanly, and loses the time and the momentum after.
- The ideal takeoff is 2.1 m out at 9 m/s, and nearer when slower. It's clean within 45 cm of that with the left leg leading, and 30 cm with the right. Up to 50 cm further off is too close or stretched. Beyond that, or below 4 m/s, the hurdle is hit.
- Too close or stretched costs 12% of the speed, a hit 32%, and the weaker leg 6% more, on top of any loss from stopping. Each also costs energy. The speed comes back over the next few strides.

### The plan and the call
- The plan's screen opens on hurdle 1.
- The call can be changed from "On your marks", and even to a count that's already been passed. The legs of the coming hurdles follow from it.
- A change of effort in a race leaves the plan alone, as a call does. The results show the plan's own counts, even if the call was changed in the blocks.

### The beat and the readouts
- Of the beats that make the call, the one that's given is a multiple of 5 ms if any is, then is of 300 ms or less if any is, then takes off nearest the ideal spot, then is nearest the present cadence, and then is the quicker.
- The strides to go, which say when the beat settles, are the call less those taken. With no beat in those last strides, one is looked for at each footfall, and the first stays.
- The keys that change nothing, and so leave a settled beat alone, are K at hard, D at easy, A or S at the call's limit, and a tap that's refused.
- The beat and "Good for" are there from the blocks. They follow each footfall and each change of effort, and not the clock, so a late tap leaves the pacer full. From the landing after the tenth hurdle, there's no call, pacer or "Good for".
- The advice is "hold it" when the cadence is within 5 ms of the beat, and otherwise "tap faster" or "tap slower", however slow the runner is.
- In the blocks, or with no beat, the advice steers by the forecast instead. It then says "gathering speed" only while the present cadence would gain some. A runner whose cadence is over 0.45 s gets no steering, and is told that they're too slow or losing speed.

### The clock and the results
- There's no pause. From "On your marks" on, the clock and the rivals also run while the computer sleeps or the window is too small.
- It takes a tap to land past the line, though the runner is drawn there first, so the run-in counts down the strides to go.
- Times are rounded up to a hundredth. Equal times share a place, and equalling the personal best doesn't replace it.
- The rivals keep their plans from race to race, but their taps are uneven, so their times vary.

### Both saved files
- A file can't be read if it fails README.md's checks, or is a link to nothing or to somewhere outside the game's folder ("access is denied"). The folder itself may be a link. Starting the game, starting a race and saving never wait on such a file.
- Each file has its own warning, with its whole path and the reason, though Stet's messages cut a path at 1,000 bytes. A file that becomes unreadable while the game is open is reported when there's something to save in it, and makes the game forget nothing.
- A save that has failed is tried again on quitting. If it still fails, the game says why and exits with 1.
- A relative XDG_STATE_HOME is ignored, as an empty one is, so nothing under it is read, saved or moved.

### The saved best
- The file is read again as each race starts. A lap that's saved from another window during a race, or a file that's deleted then, makes no difference until the next.
- If there's no file as a race starts, any warning about it goes, and a best that's waiting to be saved is saved then.

### The saved plan
- The plan is read as the game starts, and after that only while there's a stand-in, when quitting looks at the file too. The warning stays until the file can be read or is found to be gone.
- Once the file is found to be gone, the plan with its edits is no longer a stand-in, even if the file is then put back.
- The plan is saved on leaving its screen or quitting, if it differs from the one that this window last read or saved, or if the last save failed. The last save wins, but a window with no change never undoes another's.
