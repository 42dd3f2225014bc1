# Notes

## Open questions about the spec
None.

## Rules that must always hold
1. The treadles that I'm shown are those of my draft written out in full, with every repeat, reuse, reversal and tabby, however I came to that pick.
2. A pick is on the disk before I'm shown it, and a power cut at any moment costs me one pick at most. (A disk that has failed a flush can cost one more, which README.md states under Limits.)
3. When a pick may have been lost, I'm told to check the cloth.
4. My latest save wins, even if it was a step backward.
5. If both slots are damaged or my draft has changed, I'm asked for my place, and nothing is written until I answer.
6. A second copy of the program can't move my bookmark.
7. Along an unbroken stretch of tabby, the same turn never comes twice running.
8. Every draft that was accepted before reuse, reversal and tabby keeps its picks, and its bookmark resumes as before. The one exception is a draft with a name that begins with two picks, which is refused.
9. When I go to a pick, I land on the one whose number I typed, with the same treadles, repeat lines and chart as if I had stepped there.
10. Once `g` has opened its question, my place doesn't move until I press Enter on a pick that's in the draft.
11. If my bookmark was removed, replaced or overwritten since its last save, my next step, jump or quit tells me so and names my place.
12. Each stepping key, and each key of a jump, counts once and in order, however slow the disk is. (Keys can be lost while Linux loads the program, or after Esc and a typed `[` or `O`, which README.md states under Limits.)
13. A warning that I haven't cleared stays, and comes back in the next run.

## Other rules

### Saves and warnings
- A run that resumes saves its place in both slots before it shows it, and so does an answer or a jump. A quit saves once more, unless there's a warning. A step that the draft has no room for saves nothing.
- If a save fails or the bookmark is lost, the move isn't shown. The program stops, and names the last place that it saved, if there was one. If just the second save of a jump fails, it names both ends, since the next run resumes at the new one.
- A warning stays on the screen in `g`'s question too. Its first second starts when the screen is first painted, and an Enter goes by when it was pressed. But if a stalled read or write holds up the whole program past that second, an Enter that's pressed meanwhile is ignored too.

### Starting and stopping
- The draft is read once, at startup, so an edit is noticed by the next run.
- Closing the terminal, or any signal that ends the program, counts as a run that was cut short. A step's save gets five seconds to finish first after a hangup, an interrupt or a request to terminate.
- It needs a terminal. It exits with 0 after a quit, 2 for a wrong command line, and 1 for any other failure.

### Keys and questions
- A question opens with nothing typed, and has no default answer. It takes digits, Backspace, Enter, q and Ctrl-C, and `g`'s takes Esc too. Other keys are ignored, so the stepping keys can't answer it.
- `g` asks while weaving or at "Finished", under "You're at pick 3." or "You're at the end of the draft." A quit there is an ordinary quit at that place.
- The question about a changed draft names the pick that came next in the old one. If the new draft has no such pick, it says how many were woven.
- Ctrl-H counts as Backspace, since some terminals send it for that key. Alt with a key counts as Esc and then that key, if the terminal sends it that way.

### Drafts
- A draft is UTF-8 text, whose lines end in LF, CR LF or CR.
- A reuse's name runs to the `]`, is trimmed, and must match exactly. `[@a: 1 2]` is a repeat named `@a`, and a repeat with no name can't be reused. Reusing a repeat doesn't close the repeats inside it again.
- Neither `reversed` nor `tabby` may follow a bare pick, or run into a letter or a digit. A tabby has exactly two picks.
- A draft is refused if it has over 2^56 picks, once reuse and tabby are counted in. A reuse counts toward the depth of 100 too, but a pick's own count, as in `7 x2`, doesn't.
- A short draft opens and steps at once, in little memory, however many picks it makes.

### The screen
- A step past the last pick shows "Finished", and can be undone.
- The repeat lines count in weaving order, and only the repeat that `reversed` is written on is shown as "(reversed)". A tabby pick shows the lines of the pick after it.
- The chart has columns for every tabby's treadles, even one whose turn never comes.
- On a narrow screen, treadles go on to the next line after a plus, and any other line that's cut ends in an ellipsis. It takes four rows to show a warning and the treadles together.
