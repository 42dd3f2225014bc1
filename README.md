# Loom Bookmark
Keeps a handweaver's place in a long draft. Throw the shuttle, tap Space, and see which treadles to press next. Each step is flushed to the disk before it's shown, so a sudden power loss costs one pick at most.

    stet build
    tmp/main scarf.draft scarf.bookmark

The bookmark can be anywhere, but its name has to end in `.bookmark`. The first time, type the number of the pick to start at, usually 1, and press Enter.

| Key | What it does |
|-|-|
| Space, Right, Down, Page Down | Goes to the next pick |
| Backspace, Left, Up, Page Up | Goes back one, for unweaving |
| Enter | Clears a warning, once you've checked the cloth |
| q, Ctrl-C | Quits |

If a save was damaged or the last run was cut short, it resumes from the newest sound save and tells you to check the cloth. If both saves are damaged or the draft has changed, it asks for your place. To start over or jump far, quit and remove the bookmark.

## Writing a draft
    # A rosepath scarf on four shafts.
    [hem: 1+3 2+4] x6

    [border:
      [rose: 1+2 "red" 2+3 3+4 1+4 3+4 2+3] x3
      1+2 "gold" x2
    ] x8

| Write | For |
|-|-|
| `1 2 12` | Three picks, on treadles 1, 2 and 12. Spaces or new lines separate picks |
| `1+3` | One pick, with two treadles pressed together |
| `1+3 "red"` | A pick with a note, such as its weft |
| `1+3 x4` | A pick woven four times |
| `[1 2 3] x4` | A repeat, woven four times in all. Repeats nest, up to 100 deep |
| `[rose: 1 2 3] x4` | A repeat with a name to show. With no `x`, it's woven once |
| `# …` | A comment, to the end of the line |

## The bookmark
It's a file of two slots, each in its own block of 4,096 bytes, with a counter and a CRC-32. src/slots.stet gives the layout. The program holds an `flock` on it while it runs.

## What's proved
- The pick that's looked up for a place is the one you'd reach by writing every repeat out, and the total is the length of that list. Reading the draft's text and drawing the screen are only tested.
- A slot reads back as it was written. The latest save is the newest whatever place it holds, and losing either slot leaves that save or the one before.
- The slots share no block. A save never writes to the newest sound slot, and is written and flushed before it counts. A failed save doesn't move your place.
- A step moves exactly one pick, except at the draft's ends, and no save while you weave is more than a pick from the one before.
- A run resumes only from the newest sound save, and only if that has this draft's fingerprint. Otherwise it asks, and saves nothing until you answer.
- A run that resumes has a warning unless both slots are sound and the newest was saved by a quit. Steps don't clear a warning, and nor does a quit.

## What's only tested
- That the checksum notices a torn slot, and the fingerprint (a CRC-64) a changed draft. Random damage would get past the checksum about once in four billion times.
- Reading the slots from the file at startup, and that the lock keeps a second copy out.
- The keys, and the whole program under kills, power cuts, torn writes and a failing disk. Those run on a simulated machine, and test/at_the_loom.py kills the built program and damages its file.

## Limits
- All of it relies on a disk that has really kept what it says it has flushed.
- A disk that fails can cost two picks. That takes a failed flush, a slot that can't then be blanked (the program is killed, or the disk refuses that too), and a power cut that tears the next run's first save. You're still told to check the cloth. So after a disk error, look two picks each way.
