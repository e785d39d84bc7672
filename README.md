# Witness at the Puppet Show

Watch a sausage theft, hear a slightly false retelling, and find out which invented details you now remember seeing.

1. **Watch** a generated Punch and Judy farce, at one of three speeds. It lasts under 40 seconds.
2. **Listen** to Mrs. Prattle retell it. Of the details that you'll be asked about, she changes a third, repeats a third and leaves out a third.
3. **Testify.** Pick each answer from the constable's line-up, and say whether you saw it or only heard it.
4. **Replay.** Each answer is acted out beside the real moment, and counted as right, an ordinary lapse or a planted memory. You can also see the whole show with the lights on, and send the same case to a friend.

Your results are kept in the browser, and only your first try at a case counts toward them. A reload abandons the case in hand. Sound is off until you turn it on.

The page is HTML and SVG, and is written in Stet, whose pages are experimental. It needs Node 22.15 or later to run, and some of its tests need Chromium.

    stet run --watch    # serves it at http://127.0.0.1:8080
    stet prove          # proves the claims
    stet test           # runs the tests
    stet release        # writes the site to site/dist

## The rules that it keeps

The proofs are about the code in site/src/rules, and cover calls that return. None covers what's drawn, or how a sentence is worded.

**Every prop has exactly one holder or location at each step.** The stage maps each prop to a place, so it has no way to record two places, or none.

- *Proved:* A prop moves only from where it really is, and no other prop moves with it. Nothing moves between steps. A prop that has come on never goes back to the wings. No hand or box has two props, and no prop is held by a puppet who hasn't come on.
- *Only tested:* Each kind of event moves its prop in the right direction, and a prop that's in view is drawn once.

**The constable asks only about events that were visible on stage.** Every show has a blackout in which a prop changes hands, so there's always something that he mustn't ask about.

- *Proved:* Every question is about a moment when the lights were on. Its true answer is what happened then, and is among the choices. If that's a puppet, the puppet was in view as the moment began or as it ended, and if it's a prop, it had come on.
- *Only tested:* The code that reads who did what out of an event, which the proofs take on trust. The true answer is drawn in the open part of the stage, and a blackout draws none of the action. A question's words fit just one moment.

**An error counts as planted only when it matches a false detail in the retelling.** It has to match in the same role and at the same moment. If she says that the Ghost stole the sausages, and you say that the Ghost threw the fish, that's a lapse.

- *Proved:* An answer is judged planted exactly when it matches a detail that she changed, and every detail that she changes is false. An answer is judged right exactly when it's what happened. The totals count each answer once, under its own verdict.
- *Only tested:* Her sentences really say those details, and the report shows the verdicts and totals that were worked out.

These are also only tested: that every case can be generated, with its full number of questions and false details; the record across cases; and the controls. The page has been tried only in Chromium. A test plays a case with the sound on, but nobody has listened to it, or tried the page with a screen reader.

## The code

| In site/src | |
|-|-|
| rules/ | The stage, the playwright, the retelling, the questions and the verdicts. Start with inquiry.stet. |
| motion/ | Turns a moment of a play into poses. Like the rules, it has no vars or views. |
| art/ | The SVG drawings. |
| screens/ | The screens, each with its styles and its page tests. |
| session.stet | The case in hand, and the answers so far. |

It uses Stet's look, icons, tabs and toasts. It leaves out extra/data_table, since the answers are shown as pairs of animations and the record as three bars, so there's no table. It leaves out widgets/shortcuts, since each screen has only a few native controls, which the keyboard already reaches.
