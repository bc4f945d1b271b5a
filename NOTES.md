# Notes

## Rules that must always hold
1. My feet strictly alternate. An odd number of strides between hurdles keeps my leading leg, and an even number swaps it.
2. The marks don't lie. They're laid out at my present stride, and my next foot lands on the first of them.
3. Only my takeoff distance, speed and leg decide how I clear a hurdle. Arriving too close or on the weaker leg always costs me speed.
4. My legs only tire. Tiring never lengthens my stride, and trying harder never shortens it. Faster taps never lengthen the stride of a runner who keeps going, with no stop of over 0.45 s.
5. Mashing or holding keys can't carry me faster than a sprinter, and my rivals run by the same rules.
6. My results are what I ran: all ten hurdles in order, with their exact stride counts, and splits that add up to my time.
7. Unless I delete it, my personal best is only ever replaced by a faster lap that I finished, in this window or another.
8. When I'm told that I'm good for a count, some steady beat really takes off cleanly after exactly that many strides, and none does after fewer.
9. The same taps always run the same lap. Looking ahead changes nothing.
10. A best or a plan that can't be read never keeps me from playing, and is never overwritten. Neither file's trouble affects the other. A stand-in never overwrites my own plan.
11. Holding the beat that I'm given, at my present effort, takes off cleanly after exactly the call, on the leg shown. "Can't make" means that no steady beat does.
12. Plans and calls never move my feet: the same taps and efforts run the same lap as before. Only I change the call.
13. Tapping as the rehearsal did runs exactly its times. A rehearsal is never a personal best.
14. The pacer, the advice and the rehearsal all follow the one beat that I'm shown.
15. My lap's time is the time that really passed, however the game was suspended.

## Other rules
- The lap is 400 m, with ten hurdles: the first at 45 m, and the rest 35 m apart.
- The left foot takes the first stride, so an even count to the first hurdle leads with the left.
- A count leaves out the step over the hurdle. A split is taken when the leading foot lands, always 1.4 m past it.
- There's no key for jumping. A runner takes off when another stride would land within 0.8 m of the hurdle, and a stride is added by shortening all of them.
- Two keys move the effort between three levels.
- The right leg is always the weaker.
- The takeoff speed is the speed on arriving at the last footfall. A runner who waits there can still clear cleanly, and loses the time and the momentum after.
- Over 0.45 s between footfalls is a stop, which shortens the stride. So a runner who taps sooner than that can outstride one who stopped.
- It takes a tap to land past the line, though the runner is drawn there first, so the run-in counts down the strides to go.
- The ideal takeoff is 2.1 m out at 9 m/s, and nearer when slower. It's clean within 45 cm of that with the left leg leading, and 30 cm with the right. Up to 50 cm further off is too close or stretched. Beyond that, or below 4 m/s, the hurdle is hit.
- Too close or stretched costs 12% of the speed, a hit 32%, and the weaker leg 6% more. Each also costs energy. The speed comes back over the next few strides. That loss comes on top of any from stopping.
- A tap's timing changes the strides after it, and not its own. A change of effort moves the marks at once.
- Tapping slower than 3.3 a second doesn't lengthen the stride, and faster than 4 a second doesn't add speed. Once the legs are empty, effort makes no difference.
- Of the steady beats that make the call, the one that's given is a multiple of 5 ms if any is, then is of 300 ms or less if any is, then takes off nearest the ideal spot, then is nearest the present cadence, and then is the quicker. It follows each footfall and each change of effort or call, and not the clock, so a late tap leaves the pacer full.
- A beat that's given with three or fewer strides to go (the call less those taken) is settled, and stays until the landing over the hurdle. It's worked out afresh only on a change of effort or call, or at a footfall from which holding it would no longer take off cleanly after exactly the call. The new beat is then settled in its turn. With no beat, one is looked for at each footfall, and the first stays.
- A key that changes nothing leaves the beat alone: K at hard, D at easy, A or S at the call's limit, or a tap that's refused.
- The advice is "hold it" when the cadence is within 5 ms of that beat, and otherwise "tap faster" or "tap slower", however slow the runner is. In the blocks, or with no beat, it steers by the forecast instead.
- Advice that steers by the forecast says "gathering speed" only while the present cadence would gain some. With no beat, a runner whose cadence is over 0.45 s gets no steering, and is told that they're too slow or losing speed.
- The call can be changed from "On your marks", and even to a count that's already been passed. After hurdle 10 there's no call or pacer. Neither a call nor a change of effort in a race changes the plan.
- The results show the plan's own counts, even if the call was changed in the blocks.
- The legs of the coming hurdles follow from the last real lead, then the call, and then the plan.
- The plan's screen opens on hurdle 1. There the arrows don't stand in for F, J, K and D.
- The "Good for" readout is there from the blocks, and follows each footfall and each change of effort. From the landing after the tenth hurdle, the Legs line has only its bar.
- A tap with the wrong foot, or before the gun, does nothing. There are no false starts.
- A tap that's too early for the legs lands as soon as they allow, which is later for the long step over a hurdle. Further taps are dropped until it has.
- There's no pause. From "On your marks" on, the clock and the rivals run while the game is suspended, the computer sleeps or the window is too small, and a runner who stops has to gather speed again. A stop before the last stride counts too, so a lap's time is within 0.45 s of its last footfall.
- Times are rounded up to a hundredth. Equal times share a place, and equalling the personal best doesn't replace it.
- The rivals keep their plans from race to race, but their taps are uneven, so their times vary.
- The saved best is read again as each race starts, so a faster lap from another window becomes the time to beat. One that's saved during the race doesn't count until the next.
- If there's no file as a race starts, the best that had been on it is forgotten, with any warning about it. A best that's still waiting to be saved is kept instead, and saved then. A file that can't be read makes the game forget nothing, and one that's deleted during a race makes no difference until the next.
- A saved best needn't be genuine. A made-up lap of 36.37 s or more is believed, if it's within README.md's limits.
- A saved best that nobody could have run counts as one that can't be read. The game warns and plays on. If a new best still can't be saved at the end, it says why and exits with 1.
- Anything at best.json but an ordinary file, or a link to one, is a best that can't be read, and that includes a link to nothing. Starting the game, starting a race and saving never wait on it.
- A link that leads outside the game's folder is refused ("access is denied"). A link within the folder works, and so does making the folder itself a link.
- Every warning about a best that can't be read has the file's whole path and the reason, though Stet's messages cut a path at 1,000 bytes. One that becomes unreadable while the game is open is reported when there's a new best to save.
- A relative XDG_STATE_HOME is ignored, as an empty one is, for both reading and saving. A best that's already in such a folder is left there.
- A plan that's unreadable or outside the limits is treated as an unreadable best is, in all of the above, and the starting plan stands in. Each file has its own warning.
- While the starting plan stands in, the file is looked at again on opening the plan, leaving it, starting a race and quitting. If it can be read, it replaces the stand-in and any edits to that, and the warning goes. If it still can't, the warning stays.
- Once that file is found to be gone, the warning goes, and the plan with its edits is no longer a stand-in. It's saved at the usual times, and the last save wins, even over a plan that has been put back since.
- Otherwise the plan is read only as the game starts. It's saved on leaving its screen or quitting, if it differs from the one that this window last read or saved, so a window with no change never undoes another's save. A save that fails is tried again at each of those times.
