# Notes

## Open questions about the spec
- **Must rule 2 hold on a disk that has already failed a flush?** Today it can break there, by one more pick. Linux goes on serving a save whose flush failed, so the program blanks that slot. If it can't, because it's killed in that save or the disk refuses the blanking too, the next run can't tell that save from a real one. If that run's first save is then torn by a power cut, or fails too, the bookmark can end up a pick from the last place shown, and so two from the cloth. A bookmark that was cut down to one slot, and then fails a flush as it grows back, can do the same. The weaver is told to check the cloth. Writing every step to both slots in turn would mend the first case, for a second flush at each pick. The spec asks for one write to the older slot, so that's what's built.
- **When "may" a torn write have happened?** A power cut can also drop a write whole, which leaves two sound slots and a lost pick. So the weaver is told whenever a slot is damaged, and also whenever the last run didn't end with the weaver quitting. That takes a save in both slots at the start of each run, and one more at its end.
- **What counts as a changed draft?** Any change to the file's bytes, even in a comment. Asking once too often costs less than weaving from the wrong place.
- **What if there's no bookmark yet?** The program asks there too, since a missing file may be a lost bookmark or a mistyped name, and the cloth may be half woven.

## Rules that must always hold
1. The treadles that I'm shown are the ones my draft has at that pick, with all its repeats written out.
2. A pick is on the disk before I'm shown it, and a power cut at any moment costs me one pick at most. (The first open question has the one known breach.)
3. When a pick may have been lost, I'm told to check the cloth.
4. My latest save wins, even if it was a step backward.
5. If both slots are damaged or my draft has changed, I'm asked for my place, and nothing is written until I answer.
6. A second copy of the program can't move my bookmark.

## Other rules
- A warning stays on the screen through steps, so the weaver can move to match the cloth. If they quit without clearing it, the next run warns again.
- Closing the terminal, or any signal that ends the program, counts as a run that was cut short. A step's save gets five seconds to finish first after a hangup, an interrupt or a request to terminate.
- The question has no default answer, and the stepping keys can't answer it.
- The question about a changed draft names the pick that came next in the old one. If the new draft has no such pick, it says how many were woven.
- If a save fails, or the bookmark is removed or replaced during a run, the step isn't shown. The program stops, and names the last place that it showed, if there was one.
- A slot that the disk can't read counts as damaged.
- Ctrl-H counts as Backspace, since some terminals send it for that key.
- A key that's held down repeats, and each repeat is a step. So is a stepping key that's pressed while the program starts, before its screen appears.
- A draft is UTF-8 text, whose lines end in LF, CR LF or CR.
- The draft is read once, at startup, so an edit is noticed by the next run.
- On a narrow screen, treadles go on to the next line after a plus, and any other line that's cut ends in an ellipsis. It takes five rows to show a warning and the treadles together.
- A step past the last pick shows "Finished", and can be undone.
- It needs a terminal. It exits with 0 after a quit, 2 for a wrong command line, and 1 for any other failure.
