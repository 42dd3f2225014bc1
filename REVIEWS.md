# Reviews

## 2027-01-06, at adc6671
I drove the built program on a pseudo-terminal and in tmux, and slowed or failed its writes and flushes with `strace -e inject`. No real power cut was tried.

These showed no bug:
- 900 jumps in 150 generated drafts with reuse, reversal and tabby, against a model of my own, for the treadles, the total and the repeat lines.
- Odd text in notes, names and comments, the limits on depth and picks, and drafts of a million picks, 300,000 names or 100,000 treadles. Each of those opened in under a second.
- Odd keys, a paste and Ctrl-Z in `g`'s question, a closed terminal, and screens from 1×1 to 1,000 columns.
- Bookmarks that were cut short, removed, renamed over or reached through a link, second copies, and a failed save at the start, in a step, in either half of a jump and at a quit.

### Bugs, worst first
The draft is `[hem: 1 2] x2 [rose: 3 4 5] x2 tabby(1 2) [@hem]`, unless another is given.

**1. A bookmark that's copied over during a run isn't noticed, and the next run can resume far away with no warning.**
- Input: with a new `other.bookmark`, answer 15 and quit, and then start and quit twice more. With a new `a.bookmark`, answer 3, quit and start again. While that runs, do `cp other.bookmark a.bookmark`, as when bringing a bookmark over from another laptop. Press Space, and then `kill -9` the program.
- Right: the step isn't shown, and the program stops and names pick 3. NOTES.md says so for a bookmark that's "removed or replaced during a run", and `mv` gets that answer. If it does show pick 4, the next run has to resume there with a warning (rules 2, 3 and 4).
- Seen: it shows "Pick 4 of 18". The next run shows "Pick 15 of 18", with no warning. With `q` in place of Space and the kill, it exits with 0 at pick 3, and the next run is again at 15 with no warning. With Space and then `q`, the next run is at 4.

**2. Backspace is lost if it's pressed while the program starts, and can take other steps with it.**
- Input: quit at pick 10, start again, and press Backspace before the screen appears. With a draft of `1 2 3 4 ` written 250,000 times, 80 ms after the shell's Enter is early enough. For the rows below, I used the short draft and made each flush take 0.3 s.
- Right: pick 9. NOTES.md says that "a stepping key that's pressed while the program starts, before its screen appears" is a step, and Backspace is the key that the bottom line names for unweaving.
- Seen: pick 10, with no warning. Left works.

| Keys before the screen, at pick 10 | Right | Seen |
|-|-|-|
| Left three times | 7 | 7 |
| Backspace three times | 7 | 10 |
| Backspace, Space (no slow flush) | 10 | 11 |
| Page Down, Backspace (no slow flush), and then Space once the screen is up | 11 | 10 |
| A stray Enter, Space, Space | 12 | 10 |

**3. While a save is slow, Esc and the key after it are both lost, however far apart they are, so a jump can land on the wrong pick.**
- Input: make each flush take 2.5 s, as when a disk spins up (`strace -f -o log -e inject=fsync:delay_exit=2500000`). At pick 3, press Space, `g`, `1`, Esc, `g`, `2` and Enter, 0.3 s apart.
- Right: pick 2, which the same keys give on a quick disk. Esc leaves the question, `g` opens it with nothing typed, and I land on the number that I typed (rule 9). NOTES.md reads Esc as Alt only if the next key comes within 50 ms.
- Seen: "Pick 12 of 18", saved in both slots. Likewise Space, `g`, `1`, `4`, Esc, Space, Space should reach pick 6, but ends at pick 4 with the question still open on 14, so an Enter would go there.

### For the owner to decide
- **The warning says "a pick or two" when the gap is larger.** README.md names both cases under Limits, but the weaver at the loom sees just the warning. In `[1 2 3 4] x100`, a kill during a jump from 3 to 300 resumed at 300, which the screen had never shown. And with 0.3 s flushes, 20 taps in two seconds from pick 3 and then a kill resumed at 12. The cloth would be at 23, and the screen was at 7, since taps that wait together are all saved before it's painted again.
- **After such taps, a failed save names a place that wasn't shown.** With eight waiting at pick 3 and the fifth failing, the screen stayed at 3, and it said "The last place saved was pick 7." That's true, but NOTES.md says it names the last place that it showed.
- **A failed flush can be taken for a save,** as README.md says. With the blanking refused too, it said "The last place saved was pick 7", and the next run resumed at 8 with a warning. I couldn't stage the loss of the second pick.
- **Tabby can use one treadle twice running.** `[3] tabby(1 2) [4] tabby(2 1)` gives 1, 3, 1, 4, as NOTES.md says. That would be a flaw in the cloth, and nothing points it out.
- **Any file whose name ends in `.bookmark` is overwritten** once the question is answered. A text file of 16,000 bytes was called a damaged bookmark, and then replaced.
- **A bookmark that's created through a symbolic link to another folder** doesn't get that folder flushed, by `strace`. On some file systems, a power cut soon afterward could lose the whole file. I saw no loss.

## 2027-01-06, a second look, at 42403aa
The code hasn't changed since the review above, so its findings stand. I drove the built program on a pseudo-terminal and under a shell in tmux. No real power cut was tried.

These showed no bug:
- 200 generated drafts in the older notation, with names such as `@a` and `tabby`. Each was bookmarked by a build of 3c8dd70, and resumed in this one with the same screen, apart from the bottom line.
- 150 kills at random moments of a step, a flipped bit in each byte of both records, a read error in either slot or both, and a disk with no locks.
- Job control (Ctrl-Z, `bg`, `fg`, `kill %1`, and a start with `&`), nine signals, and a signal during a slow save.
- 100 steps while the window was being resized, 20,000 steps in one run, keys that follow `q`, and the odd key codes of the Linux console and rxvt.
- A pipe, a device, a folder, a dangling link or the draft's hard link as the bookmark, a renamed folder, and names that aren't UTF-8.
- About 45 typing slips and odd encodings in a draft, and notes in wide, combining and right-to-left scripts.

### Bugs, worst first
Both are small. The draft is `[hem: 1 2] x2 [rose: 3 4 5] x2 tabby(1 2) [@hem]`.

**1. A quit with a warning on the screen doesn't notice that the bookmark was removed or replaced, so the place is lost in silence.**
- Input: with a new `other.bookmark`, answer 15 and quit. With a new `a.bookmark`, answer 3 and `kill -9` the program. Start again, leave the warning up, and press Space three times, to pick 6. Do `rm a.bookmark` or `mv other.bookmark a.bookmark`, and then press `q`.
- Right: it exits with 1 and names pick 6. NOTES.md says that a run saves "once more at a quit", and that it "names the last place that it showed" if the bookmark is removed or replaced during a run. It does just that if Enter is pressed before the `q`, or if there was no warning.
- Seen: it exits with 0 and prints nothing, so pick 6 is neither on the screen nor in a bookmark. After `rm`, the next run says "Nothing is saved in this bookmark yet." After `mv`, it shows "Pick 15 of 18" with no warning, though NOTES.md says that a warning which wasn't cleared comes back.

**2. A finished draft that's made longer is said to have had a pick that it never had.**
- Input: answer 18, press Space for "Finished", and quit. Add ` [3 4] x5` to the draft, and start again.
- Right: something true of the old draft, such as "you had woven 18 picks", which it says if only a comment is added. The old one had 18 picks, so none came next.
- Seen: "The draft has changed. In the old one, pick 19 came next." That's the right number to type if picks were added at the end. But a weaver who has put a new, longer pattern in the file is told that the old one was left unfinished.

### For the owner to decide
- **The Enter that starts the program can clear the warning, if it bounces or is held.** After a kill, the warning appeared 0.11 s into the next run, and an Enter at 0.25 s, when a held key may begin to repeat, cleared it. It was up for 0.15 s, and after `q` it didn't come back. An Enter that comes before the screen is dropped, as it should be.
- **Picks before a name are dropped without a word.** `[1 2 3 4 rose: 5 6] x2`, where an inner pair of brackets was forgotten, has 4 picks and begins with "Press 5". The only sign is a repeat named "1 2 3 4 rose". Likewise `[#1: 1 2 3` with `4 5] x2` on the next line loses 1, 2 and 3 to a comment.
- **A very small screen hides parts of a question, which can still be answered.** At 30×8, the question about a changed draft has no room for "Check the cloth", and the answer ends that warning. At 80×5, or 80×6 with a warning, `g` doesn't show the number that's typed, and Enter goes there.
- **Scrolling may move the place.** Many terminals send Up and Down for the wheel or the touchpad in a full-screen program. Those are stepping keys, and the program's output doesn't turn that off. I had no such terminal to try.
- **With SIGHUP ignored, closing the terminal exits with 0,** which NOTES.md keeps for a quit. The next run does warn.
