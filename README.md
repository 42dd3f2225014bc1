# Loom Bookmark
Loom Bookmark keeps a handweaver's place in a long draft. It runs in a Linux terminal, on a laptop by the loom. You throw the shuttle and tap Space, and it shows which treadles to press for the next pick, or row.

Each step is saved to the disk before it's shown, so a sudden power loss costs one pick at most, and you're told to check the cloth. The exceptions are under [Limits](#limits).

## A first run
In this folder, build the program, and start it on the sample draft:

    stet build
    tmp/main scarf.draft scarf.bookmark

The second file is the bookmark, which the program creates to hold your place. It can be anywhere, but its name has to end in `.bookmark`. Since this one is new, you're asked where to start:

    scarf.draft
    Nothing is saved in this bookmark yet.

    Which pick will you weave next, from 1 to 184?
    > _

Type `1` and press Enter. The screen tells you to press treadles 1 and 3 together. Below that, it says where you are in the hem, and charts the picks to come:

    Pick 1 of 184                                      scarf.draft
    ░░░░░░░░░░░░░░░░░░░░░░░░░░░░░░░░░░░░░░░░░░░░░░░░░░░░░░░░░░░░░░

    Press 1+3

    ████            ██████
      ██      ██        ██
      ██    ██████   █████
      ██      ██        ██
    ██████          ██████

    hem: round 1 of 6, pick 1 of 2

            1  2  3  4
    >   1   ■  ·  ■  ·
        2   ·  ■  ·  ■
        3   ■  ·  ■  ·
        4   ·  ■  ·  ■

    Space: next pick   Backspace: unweave   g: go to   q: quit

Weave that pick and tap Space. The screen now says `Pick 2 of 184` and `Press 2+4`. Tap Space twice more to reach pick 4, and then Backspace to go back to pick 3, as you would to unweave.

Press `q` to quit. To resume, run the same command again:

    tmp/main scarf.draft scarf.bookmark

This time there's no question. The screen says `Pick 3 of 184` and `Press 1+3`, just as you left it.

## At the loom
| Key | What it does |
|-|-|
| Space, Right, Down, Page Down | Goes to the next pick |
| Backspace, Left, Up, Page Up | Goes back one, for unweaving |
| g | Asks which pick to go to. Type its number and press Enter, or press Esc to stay |
| Enter | Clears a warning, once you've checked the cloth. It does nothing in the warning's first second on the screen |
| q, Ctrl-C | Quits |

The bookmark holds your last two saves. If one was damaged or the last run was cut short, the program resumes from the newest sound save, and warns you to check the cloth. Step or jump until the screen matches the cloth, and then press Enter to clear the warning. The Enter that ends a jump doesn't clear it.

If both saves are damaged, the bookmark is missing or the draft has changed, the program asks for your place. Any edit to the draft counts as a change, even in a comment.

If the bookmark is removed, replaced or overwritten while you weave, your next step, jump or quit writes nothing, names your place and ends the run. A second copy of the program is refused while the first is using the bookmark.

## Writing a draft
A draft is a text file that lists the treadles for each pick. This is the sample, scarf.draft:

    # A rosepath scarf on four shafts.
    [hem: 1+3 2+4] x6

    [border:
      [rose: 1+2 "red" 2+3 3+4 1+4 3+4 2+3] x3
      1+2 "gold" x2
    ] x8

| Write | For |
|-|-|
| `1 2 12` | Three picks, on treadles 1, 2 and 12. Spaces or new lines separate picks |
| `1+3` | One pick, with two treadles pressed together |
| `1+3 "red"` | A pick with a note, such as its weft |
| `1+3 x4` | A pick woven four times |
| `[1 2 3] x4` | A repeat, woven four times in all. Repeats nest, up to 100 deep |
| `[rose: 1 2 3] x4` | A repeat with a name to show. With no `x`, it's woven once |
| `[@rose]` | What's inside the latest repeat named rose to have closed. What followed its `]` doesn't come along |
| `[1 2 3] reversed` | A repeat woven from its last pick to its first, inner repeats included |
| `[3 4 5] tabby(1 2)` | A tabby pick before each pick, on 1 and 2 in turn. They may have notes |
| `# …` | A comment, to the end of the line |

A name can't begin with two picks, since that usually means a forgotten bracket, as in `[1 2 3 4 rose: 5 6]`. It's refused if each of its first two words is digits, or groups of digits joined by `+`. Names such as `4 shaft twill`, `7` and `block 1 2` are fine.

A repeat's count, `reversed` and `tabby(…)` may come in any order, once each. Here's an overshot runner, with its tabby on treadles 1 and 2:

    [hem: 1 2] x4

    [
      [border: 3 "blue" x2 4 "blue" x2 5 "blue" x3]
      [rose: 6 "red" x3 5 "red" x3 6 "red" x3] x4
      [@border] reversed
    ] tabby(1 "white" 2 "white")

    [@hem] x4

It has 116 picks, and pick 9 reads `Press 1  tabby white`. Tabby picks take turns through rounds and from one repeat with tabby into the next, and start again at the first after a pick that has none. They go in after all reversing, and where tabbies nest, the innermost counts. A tabby pick has a number and takes a step like any other, but the repeat lines leave it out, so that they match the printed draft.

Plain weave that's typed out, as the hem is, doesn't take up the tabby's turn, so check where the two meet. Here the last tabby, pick 107, is on treadle 2, and the hem begins on treadle 1. With five roses, both would be on treadle 1, which is a flaw in the ground cloth.

## How your place is saved
The bookmark is a file of two slots, each in its own block of 4,096 bytes. Each save goes to the older slot, and is then flushed, which means that the program waits until the disk has it. A slot has a counter, which tells the newer from the older, and a checksum (CRC-32), which tells a sound slot from one that's damaged, or torn by a power cut. It also has a fingerprint of the draft's text (CRC-64). src/slots.stet gives the layout. The program holds a lock (`flock`) on the file while it runs.

## What's proved
The program is written in Stet, whose compiler can prove that a claim about the code holds for every input. A test tries only some inputs. `stet prove` checks the proofs, and `stet test --scripts` runs the tests.

All of the proofs share these gaps:
- The proofs are about the place that the program holds, and the commands that it's given. Reading your keys and drawing the screen are only tested. On a slow disk, the screen can be several picks behind what's saved.
- They suppose that nothing else writes to the bookmark during a run. The program looks for that before each save.
- No proof says that a file call succeeds, so it's the tests that show that a good draft and bookmark are accepted.

**The treadles are the right ones.** The pick that's looked up is the one you'd reach by writing every repeat out, reversing those that are marked, and then putting the tabby in, as src/written_out.stet defines. The total is the length of that list, and the chart's width allows for every treadle that's used. Reading the draft's text, which includes finding what a reuse names, is only tested. So are the lines that say where you are in each repeat, though their round and pick numbers are proved to be in range.

**Tabby takes turns.** A tabby pick is always followed by a pick that isn't one, and the pick after that never has the same turn. Each tabby is checked as it's read, and is refused if its two picks press the same treadles. Where two different tabbies meet, the same treadle can still come twice running, as in `[3] tabby(1 2) [4] tabby(2 1)`.

**A draft with no tabby gains no picks.** It's only tested that a draft from before the notation had reuse, reversal and tabby still reads as it did, and that its bookmark resumes. One with a name that begins with two picks is refused.

**A power cut costs one pick at most, and you're warned.**
- A slot reads back as it was written, and counts as sound only if its checksum matches. The slots share no block.
- A save never writes to the newest sound slot, and is written and flushed before it counts. A failed save doesn't move your place in that run.
- A step moves exactly one pick, except at the draft's ends. While you weave, even just after a jump, both slots hold a place in this draft within a pick of yours, and both were written and flushed by this run.
- If the power fails while a step or a jump is being saved, the next run resumes where that move ended, or else where it began, with a warning. For a jump, those can be far apart.
- If the power fails in the saves that start a run, you keep your place and any warning.
- A run that resumes has a warning unless both slots are sound and the newest was saved by a quit. Steps and jumps don't clear a warning, and nor does a quit.

The two proofs about power cuts suppose that a cut touches only the slot that's being written, and that the slot which a run resumes from is really on the disk (see Limits). They also suppose that no step or jump follows a quit, which is tested.

**The latest save wins.** It counts as the newest even if it was a step backward, and losing either slot leaves that save or the one before. At startup the file is flushed before it's read, and each slot is taken from its own block, unless the disk fails to read one.

**You're asked when the bookmark can't be trusted.** A run resumes only from the newest sound save, and only if that has this draft's fingerprint, which is the CRC-64 of all its text. Otherwise it asks, and saves nothing until you answer with a pick that's in the draft. Then it saves just that place. Opening the bookmark may create an empty file, but the program changes a bookmark only when it saves.

**A jump goes to the pick that you asked for.** The number in `g`'s question counts only if the draft has that pick, and then it stands for just that pick. Once it's saved in both slots, you're there with any warning that you had, just as steps would have left you. Until then your place doesn't move, and nothing else is saved but a quit, at the pick that you were on. That the question holds just the digits that you typed is only tested.

**The bookmark is locked first.** The slots are read only after an exclusive lock has been taken on the bookmark. That the lock keeps a second copy out is only tested.

**Each move checks that the bookmark is still yours.** Once you have a place, no step, jump or quit succeeds unless a check of the bookmark has passed, even if it has nothing to save. Each save makes that check before it writes. That the check notices a change is only tested.

## What's only tested
Besides the gaps that are named above, these have tests and no proof:
- The checksum notices a torn slot, and the fingerprint notices a changed draft, even one of the same length. Random damage would get past the checksum about once in four billion times.
- A draft's text is read and shown correctly. Generated drafts are followed from their text to the treadles, the large digits, the repeats and the chart. Drafts with reuse, reversal and tabby are generated too, and compared with a slow model, but how they look on the screen is tested by examples.
- Each large digit matches a picture, and each warning and question has the right words. At every width from 10 columns to 99, a number is shown whole or is marked as cut.
- Every key does its job, and the screen is painted only after the save. Generated keys are compared with a plain model on quick disks and slow ones, and keys that are typed ahead are tried on the built program.
- Enter clears a warning only if it's pressed after the first second, even when it waits on a slow save.
- The right places are named when a save fails. Where strace can run, test/failing_flush.py checks that nothing else is printed.
- Flushes that keep failing, run after run, leave the disk within a pick of the last place shown. A slot whose flush failed is blanked.
- After a power cut while your first answer is saved, the program asks again or resumes at that answer.
- The program stops when the bookmark is removed, replaced or overwritten.
- The whole program keeps your place through kills, signals, power cuts, torn writes, a failing disk and second copies. Those tests are in src/scenes/, and run on a simulated machine. test/at_the_loom.py also kills the built program and damages its file. No real power cut was tried.

Indexes and arithmetic that the compiler couldn't prove safe are checked as the program runs. If such a check failed, the run would end as one that was cut short.

## Limits
Those that a weaver is likeliest to meet come first.
- A key that's held down repeats, and each repeat is a step, so it can move you many picks. If your terminal sends arrows for the mouse's wheel or the touchpad, scrolling may step too.
- If you finish a draft of 18 picks and then make it longer, the question says that "pick 19 came next" in the old one, which had no such pick.
- A very small screen can hide parts of a question, which can still be answered. So can a question that hasn't appeared yet, since keys that you type ahead wait for the screen, and then have their usual meaning.
- A `#` in a name begins a comment, so `[block #1: 1 2 3` loses the rest of its line.
- A forgotten bracket is noticed only if it makes a name whose first two words are picks. In `[1 rose: 5]`, `[1 x2 rose: 5]` and `[1 + 3 rose: 5]`, all that's before the colon is a name, and isn't woven.
- The Enter that starts the program can't clear a warning by bouncing. But if you hold it for longer than the warning's first second on the screen, it may.
- A tap counts once the screen has moved. If the disk stalls and you weave on, a power cut loses every tap that was still waiting.
- A jump counts once the screen has moved, too. If the power or the disk fails before then, the next run may resume at either end of it, however far apart they are. You're told to check the cloth.
- Ctrl-C and Ctrl-Z don't interrupt a start that has stalled. They wait for the screen, as other keys do.
- Keys count from the moment that the program takes the keyboard, which is before it opens the draft or the bookmark. While Linux is still loading it, a Backspace is lost, and rubs out the key before it, and an Enter is ignored. That's usually a few milliseconds, but longer if the program itself is on a slow disk.
- Terminals send the arrows as Esc followed by `[` or `O`. So if you type one of those pairs yourself while the program is starting or saving, it's lost, and so can the next few keys be.
- Any file whose name ends in `.bookmark` is overwritten once the question is answered, even if it never was a bookmark.
- An overwritten bookmark is noticed by its size and the bytes of both slots, apart from a slot that the disk can't read. If the run is cut short before your next step, jump or quit, or the copy lands in the instant between that check and the write, the next run may resume from the other bookmark.
- A bookmark that's created through a link to another folder doesn't get that folder flushed. On some file systems, a power cut soon afterward could lose the whole file.
- Every promise here relies on a disk that has really kept what it says it has flushed.
- A disk that fails can cost two picks: the step that it failed to save, and one more. Linux goes on serving a save whose flush failed, so the program blanks that slot. If it's killed first, or the disk refuses that too, the next run takes the save for a real one, and the second pick is lost if that run's first save is torn or fails. A bookmark that was cut down to one slot, and fails a flush as it grows back, can do the same. You're still told to check the cloth, and that's why a warning says "a pick or two".
