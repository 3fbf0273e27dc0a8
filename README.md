# Sound Landmarks Level Plan

A keyboard-operated level plan for audio games. Lay out rooms, place fountains, clocks and humming
doors, and mark the route that the player should take. The page carries each sound through the
doorways, and reports silent stretches, drowned-out clues and look-alike sounds, with a step-by-step
account of what the player hears. It can play that in stereo too.

It has no server, and is written in Stet, whose pages are experimental.

    stet run --watch    # serves it at http://127.0.0.1:8080 (needs Node 22.15 or later)
    stet test           # runs the tests, a few of which need Chromium
    stet prove          # proves the claims
    stet release        # writes the site to site/dist

## Using it

The page opens on a sample level with three faults to mend. Every move is described in the line
under the drawing, which is a live region for screen readers. Clicking and dragging work too.

| Keys, while the plan has the focus | |
|-|-|
| Arrows, Shift+arrows | Move a square, or skip to the next thing |
| R, S, G | Draw a room, resize it, or grab anything. Enter finishes, and Escape cancels |
| D | Add a door in a wall between two rooms, or open or close it |
| 1 to 8 | Place a sound. Enter then edits its loudness, pitch range, character and role |
| T | Add a stop to the route |
| W | Go to the next warning |
| N, P, Space | Step along the route, step back, or walk it |
| H, L | Say all that's heard here, or listen to it |
| Delete, Ctrl+Z, Ctrl+K, ? | Remove, undo, find a command, and see all the keys |

The level is saved in the browser. The File menu opens and downloads levels, and a text report.

## The rules that it keeps

**A sound from another room seems to come from the doorway it passes through.**
- Proved: if such a sound is heard at all, its direction is that of a door in a wall of the
  listener's room.
- Only tested: that it's the last door of the loudest way there, and at the right level. That's
  compared with figures worked out by hand, and with a model that tries every chain of doors.
  Rounding a direction to eight points, its wording and its stereo position are only tested too.

**Closing a door never makes anything louder.**
- Proved: closing any set of doors never raises the level that's worked out for any sound on any
  square. A sound can still become easier to make out, if what drowned it is shut away.
- Only tested: the command that closes a door, and the figures and volumes made from that level.

**Every object and warning on the drawing appears exactly once in the text view.**
- Proved: the list that both are made from has each room, door, sound, stop and warning exactly
  once, and nothing else.
- Only tested: that both views show that list, including during random editing.

**Making just one of two look-alike landmarks or clues background never removes or shortens their
warning.**
- Proved: given what's heard and drowned at each step, a pair's warnings cover just the steps that
  the rule for look-alikes below gives, and making one of the pair background loses none of them.
- Only tested: that a role doesn't change what's heard or drowned, how much overlap in pitch makes
  two sounds alike, that each stretch is one warning, and the warnings' wording and order.

Two smaller things are proved:
- The search for silent stretches finds a step just when all that's heard there is drowned or is
  background. Deciding what's drowned, and turning stretches into warnings, are only tested.
- An edit that's accepted leaves a valid plan, because that's checked on every edit. The check
  itself, and that good edits are accepted, are only tested.

The route, the other warnings, the walkthrough, undo, saving and files are only tested. The page has
been run only in Chromium. Nobody has yet tried it with a real screen reader, or judged its
synthesized sounds by ear.

## What the brief left open

The acoustics are a planning model, like a game engine's, and not a simulation. There are no echoes,
and several sounds don't add up to drown another. The numbers are design choices, and haven't been
tried with players.

- A square is one step. A sound loses 1 to 1.7 dB a step, more if it's high, and isn't heard below
  30 dB. Walls stop it.
- A doorway takes 2 dB, turning out of it up to 6 dB, and a closed door 10 to 24 dB more. A sound on
  a door is in both rooms, and so is a listener in a doorway, even if the door is closed.
- A sound is drowned by one that's 10 dB louder and overlaps it in pitch, or by any 20 dB louder.
- A sound is made out at a step if it's heard there and isn't drowned, whatever its role.
- A sound's role is landmark, clue or background. The player steers by the first two. Even one step
  where neither is made out is a silent stretch. A clue that's never heard gets a warning, as does a
  stop that can't be reached.
- Look-alikes have the same character, share half of the narrower pitch range, and are made out
  within three steps of each other. At least one is a landmark or a clue. The other can be
  background, since a player can't hear a role. Two background sounds are never look-alikes, since
  nobody steers by either.
- The route takes a shortest way between stops. Closed doors shut again behind the player.
- Rooms are rectangles on a grid of 32 by 18. A level holds 24 rooms, 40 doors, 24 sounds and 16
  stops. What loses its floor or its wall is removed with it, and the page says so.

## The code

It's all in site/src. The first three rows have no vars or views.

| Part | Files |
|-|-|
| The level | grid, sound, plan, changes, gesture, sample |
| What's heard | acoustics, bearing, hearing, route, runs, warnings, survey, marks, shading, mix, synth |
| Words | phrases, narration, deeds, entries, account, report |
| State | level, editor, building, walk, pointer, commands, filing, speaker, status |
| Views | app, and the files that it draws |

It uses Stet's look, icons, dialog, menus, tabs, tooltips, shortcuts, range slider, sortable and
undo. These parts were left out:
- zoomable takes the arrows, plus, minus and dragging, which the cursor needs.
- toasts would be a second voice beside the one line that describes every move.
- data_table and tree_view can hide rows by paging, filtering or folding, and the text view has to
  show everything. Its entries are sentences, with no columns.
- panes fill a parent of fixed size, but this page has to become one column when it's narrow or
  magnified.
- uploads is for sending files, and the one file here is read in the page.
