# Notes

## Open questions about the spec
None.

## Rules that must always hold
1. The treadles that I'm shown are those of my draft written out in full, with every repeat, reuse, reversal and tabby, however I came to that pick.
2. A pick is on the disk before I'm shown it, and a power cut at any moment costs me one pick at most. (A disk that has failed a flush can cost one more, which README.md states under Limits.)
3. When a pick may have been lost, I'm told to check the cloth.
4. My latest save wins, even if it was a step backward.
5. If both slots are damaged or my draft has changed, I'm asked for my place, and nothing is written until I answer.
6. A second copy of the program can't move my bookmark.
7. Along an unbroken stretch of tabby, the same turn never comes twice running.
8. Every draft that was accepted before reuse, reversal and tabby keeps its picks, and its bookmark resumes as before. The one exception is a draft with a name that begins with two picks, which is refused.
9. When I go to a pick, I land on the one whose number I typed, with the same treadles, repeat lines and chart as if I had stepped there.
10. Once `g` has opened its question, my place doesn't move until I press Enter on a pick that's in the draft.
11. If my bookmark was removed, replaced or overwritten since its last save, my next step, jump or quit tells me so and names my place.
12. Each stepping key, and each key of a jump, counts once and in order, however slow the disk is.
13. A warning that I haven't cleared stays, and comes back in the next run.

## Other rules
- Each step is one write, to the older slot. A run also saves in both slots as it starts, and once more at a quit.
- Going to a pick saves it in both slots before it's shown, so that losing one can't undo the jump. If the run is cut short before then, the next one resumes at the pick that was left or the one that was asked for, with a warning.
- Any run that was cut short brings a warning, even if both slots are sound, since a power cut can drop a write whole.
- Any change to the draft's bytes, even in a comment, makes it a changed draft.
- A missing bookmark brings the question, since it may be a lost one or a mistyped name.
- A warning stays on the screen through steps, `g`'s question and a jump, so the weaver can move to match the cloth. The Enter that answers that question doesn't clear it. If they quit without clearing it, the next run warns again.
- A warning's first second starts when the screen is first painted, and an Enter goes by when it was pressed. But if a stalled read or write holds up the whole program past that second, an Enter that's pressed meanwhile is ignored too.
- Closing the terminal, or any signal that ends the program, counts as a run that was cut short. A step's save gets five seconds to finish first after a hangup, an interrupt or a request to terminate.
- The question has no default answer, and the stepping keys can't answer it.
- `g` asks the same question while weaving or at "Finished", under "You're at pick 3." or "You're at the end of the draft.", with nothing typed. It takes digits, Backspace, Enter, Esc, q and Ctrl-C, and ignores other keys. Esc goes back to the pick that the weaver was on, and a quit there is an ordinary quit at that pick.
- `g` and Esc do nothing in the question that starts a run, and digits and Esc do nothing while weaving.
- The question about a changed draft names the pick that came next in the old one. If the new draft has no such pick, it says how many were woven.
- If a save fails, or the bookmark is removed, replaced or overwritten during a run, the step isn't shown. The program stops, and names the last place that it saved, if there was one. If just the second save of a jump fails, it names the new place too, since the next run resumes there.
- A step that the draft has no room for, and a quit under a warning, save nothing, but stop in the same way if the bookmark is lost. A quit from the question that starts a run has no place to name, and doesn't.
- A bookmark counts as overwritten if its size, or any byte of either slot's block, has changed. Nothing more is written to it.
- A slot that the disk can't read counts as damaged, and not as overwritten.
- Ctrl-H counts as Backspace, since some terminals send it for that key.
- Alt with a key counts as Esc and then that key, if the terminal sends it that way.
- A key that's held down repeats, and each repeat is a step.
- A key that's pressed while the program starts waits for the screen, and then has its usual meaning. That includes Ctrl-C, Ctrl-Z and the Enter that answers a question.
- A draft is UTF-8 text, whose lines end in LF, CR LF or CR.
- `[@rose]` holds what's inside the brackets of the latest repeat named rose to have closed before it in the text, without what followed that `]`. Reusing a repeat doesn't close the repeats inside it again.
- A reuse's name runs to the `]`, is trimmed, and must match exactly. `[@a: 1 2]` is a repeat named `@a`, and a repeat with no name can't be reused.
- After a repeat's `]` may come its count, `reversed` and `tabby(…)`, in any order and once each. Neither word may follow a bare pick, or run into a letter or a digit.
- `reversed` weaves a repeat's picks in the opposite order, inner repeats included. Only the repeat that it's written on is shown as "(reversed)".
- `tabby(1 2)` has exactly two picks, on different treadles. One goes before each pick of the repeat, after all reversing, from the innermost tabby around that pick.
- Tabby picks take turns, through rounds and from one repeat into the next, and start again at the first after a pick with no tabby. Turns go by position and not by treadle, so `[3] tabby(1 2) [4] tabby(2 1)` has treadle 1 for both.
- A tabby pick is numbered, counted, stepped, saved and chosen like any other, and shows "tabby" before its note.
- The repeat lines count in weaving order and leave tabby picks out. A tabby pick shows the lines of the pick after it.
- The chart has columns for every tabby's treadles, even one whose turn never comes.
- A draft is refused if it has over 2^56 picks or repeats over 100 deep, once reuse and tabby are counted in. A pick's own count, as in `7 x2`, adds no depth.
- A short draft opens and steps at once, in little memory, however many picks it makes.
- The draft is read once, at startup, so an edit is noticed by the next run.
- On a narrow screen, treadles go on to the next line after a plus, and any other line that's cut ends in an ellipsis. It takes four rows to show a warning and the treadles together.
- A step past the last pick shows "Finished", and can be undone.
- It needs a terminal. It exits with 0 after a quit, 2 for a wrong command line, and 1 for any other failure.
