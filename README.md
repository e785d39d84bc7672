# Witness at the Puppet Show

This is a game about false memories. You watch a sausage theft, hear a slightly false retelling, and find out which invented details you now remember seeing.

## Running it

The page is HTML and SVG, and is written in Stet, whose pages are experimental. It needs Node 22.15 or later, and some of its tests need Chromium and Python 3.10 or later.

    stet run --watch       # serves it at http://127.0.0.1:8080
    stet prove             # proves the claims
    stet test --scripts    # runs the tests, and generates every case
    stet release           # writes the site to site/dist

Run the first of those, and open <http://127.0.0.1:8080/?case=7&show=matinee>. That's matinée 7, and the next paragraph spoils it.

Judy steals the sausages, and the crocodile takes them from her. Mrs. Prattle will tell you that the Doctor stole them, and that the crocodile took them from the Ghost. Swear to both, and your report has two planted memories.

## Playing it

1. **Watch** a generated Punch and Judy farce, which lasts under 40 seconds. The matinée, the evening and the gala go at three speeds, and lead to 6, 9 or 12 questions.
2. **Listen** to Mrs. Prattle retell it. Of the details that you'll be asked about, she changes a third, repeats a third and leaves out a third. Until she says goodbye, you can make your excuses, and go straight to the constable.
3. **Testify.** Pick each answer from the constable's line-up, and say whether you saw it, only heard it or are guessing.
4. **Replay.** Each answer is acted out beside the real moment, and counted as right, an ordinary lapse, a planted memory or a guess. You can also see the whole show with the lights on, and send the case to a friend.

Your record adds up your cases. It has three bars for what she did with a detail, two for whether you said you saw it or only heard it, and a comparison with luck. It's at the foot of each report, and the playbill opens it too, once a case has counted.

A case is a show and a number together, and its link always plays the same way. A link with no known show opens a matinée, and one with a bad number gets a fresh number. Once the curtain has risen, a reload abandons the case and gives you a fresh one.

Sound is off until you turn it on. Mrs. Prattle stops speaking when any tab turns it off, and whenever you leave her. She ignores a reply, or your excuses, within half a second of the last reply. Every screen fits a phone 390 wide, with the browser's text at up to 24 pixels.

## The rules, and how we know that they hold

What's proved holds for every input. The proofs are about site/src/rules, and they share three gaps.

- They stop short of the page. What it draws, says and saves is only tested, and so is what each button does. The three exceptions below rest on Stet's experimental model of a page.
- They don't say that a case can always be made. The generator panics if it gets stuck, so test/every_case.stet makes all 299,997 cases. It checks that each has its blackout, its questions, its lies and its full line-ups, even after excuses.
- They trust rules/directions.stet for what each event means. It's written apart from the code that it checks.

**Every prop has exactly one holder or location at each step.** It's proved that each prop starts in the wings, moves only as an event says, and never goes back. No hand or box has two props, a puppet who hides has the box to themselves, and nobody holds a prop before coming on. It's only tested that props are drawn and listed where they are.

**The constable asks only about events that were visible on stage, and always asks who stole the sausages.** Every show has a blackout that he mustn't ask about. It's proved that his questions are about different lit moments, in order, and that just one asks for the thief. Each true answer is what happened and is among the choices, and if it's a puppet or a prop, it was in view. It's proved of the page that you reach Mrs. Prattle only after an animation has ended. The rest is only tested. You see every lit moment for its full time, even on a slow machine, and nothing of a blackout. The words and pictures fit the play, each line-up has three or four different choices, and she changes, repeats and leaves out the theft about equally often.

**Every answer counts once, and is planted only when it matches a false detail in the retelling.** It has to match in the same role and at the same moment. An answer is a guess if you say so. Otherwise it's right if it's what happened, planted if it's her version, and a lapse if it's neither. That's proved, and so are the totals. It's also proved that each of her lies is false and is in its question's line-up, and that a prop she invents has no part in the show, and is offered only where swearing to it counts as planted. The order is proved too. You answer every question after her story and before the report, and no step changes the play or an earlier answer. It's only tested that her sentences say those lies and no others, and that the report shows what was worked out.

**You're judged only on what she had told you.** If you make your excuses, a detail that she hadn't reached counts as left out. It's proved that excuses lead to question 1 of the same questions, with the same line-ups apart from one limit below, and that you're judged against every lie that she had told and no other. It's proved of the page that excuses run the code that's meant to stop her voice. That she does stop is only tested, as is telling a moment that she skipped from one that she never reached.

**Only your first viewing of a case counts toward your record.** That's the first raising of its curtain in this browser, whichever tab finishes first. A case that's in your record counts as seen, and looking at a playbill or the record uses nothing up. A later viewing gets a full report, which says that it wasn't counted. It's proved that a statement counts exactly when its viewing was the first and its case isn't yet in the record, and that it then adds each of its answers and misses once. It's only tested that the page notes each viewing, and that tabs share them.

**No save loses or alters a case that's in the record.** A statement that counts is either saved, or its report says that it wasn't.

- One that couldn't be saved waits in its tab's record, until you close or reload the tab. It's saved with the next statement there that counts and can be saved, unless another tab has saved the same case by then. A viewing waits in the same way, without a word.
- A second viewing's statement doesn't save those that are waiting.
- If there's room only for the new case, it's saved alone, and the others go on waiting.
- A case from before the page took guesses keeps its counts in the first three bars, and adds nothing to the other two or to the misses.

It's proved that merging two records, or two lists of viewings, keeps all that was there and adds just what was missing. It's also proved that an older case adds only those counts. The saving, the waiting and the reading of older records are only tested.

**The record says "She’s getting to you." exactly when luck would do as well less than 1 time in 20.** A miss is a wrong pick, guessed or sworn, on a detail that she changed. By luck it lands on her version one time in three, or one in two in a line-up of three. It's proved that the chance is worked out exactly, and that the figure for luck alone is right to the nearest tenth. Showing them is only tested.

**A fresh case has a number that this browser hasn't seen at any show, as long as there is one.** It's proved that the rule gives such a number, from 1 to 99,999, and it's proved of the page that nothing else draws on the browser's random numbers. It's only tested that every fresh case comes from that rule, with all that the tab knows.

A step that's taken out of turn panics, and so does a miss whose line-up isn't of three or four. Those two are checked on every call.

## Limits

- "Left out" means that she skips the moment, or that you left before she reached it. She may still name its answer at another.
- In a few cases in a hundred, such as matinée 122, she invents the same prop for two moments. If you make your excuses between the two, another prop takes its place in the second line-up. Otherwise you could be blamed for picking her invention.
- Her story may contradict itself. A witness who catches her out has earned it.
- A reload or Start over drops an unfinished statement without asking.
- The tab that raised the curtain first still counts, even if you've since seen the answers in another.
- A screen reader gets the show at the same pace as anyone, which at a gala is a sentence every 1.8 seconds.
- The page knows of an earlier viewing only if the browser kept it. If storage was full then, or has since been damaged or cleared, the next viewing may pass for the first, and its number may be offered as fresh. The report comes either way.
- A damaged record is set aside without a word.
- A browser has no lock on its storage, so if two tabs save within a few milliseconds, one save may be lost. A browser that's killed may lose its last minute of saves.
- An error that follows from her lie about another moment is a lapse, and the headline may call it your own.
- With forced colors, the pick in a line-up barely shows, and the bars keep only their words.
- The comparison with luck takes all wrong choices to be equally tempting.
- If a tab is still running the page from before guesses, and finishes a case after a newer tab has saved one, the guesses are kept. The old tab's own case isn't saved, and a notice says so.

The tests have limits too.

- The page has been tried only in Chromium. The tests of her voice listen to a stand-in, and nobody has listened to the real sound, or tried a screen reader.
- rules/wording.tests has every sentence written out by hand, so a change of wording has to be made there too. Whether a new one means what it should is for a reader to judge.
- rules/links.tests holds each show's first 50 cases to their play, and its first 200 to their line-ups. Of the 50, those that always asked about the theft are held to their questions and her story too.
- screens/tour.tests plays four cases, which have every gag and drawing between them. It knows a drawing by one telltale shape, so it can't say that the fish looks like a fish. It looks for anything in the way only at each gag's climax, at the middle of each drawing, and in one size of window for each case.
- test/large_text.py measures every screen of nine cases, 390 wide, with text from 16 to 24 pixels, in whichever of the page's fonts the machine has.

## The code

| In site/src | What's there |
|-|-|
| rules/ | The game's rules and their claims. Start with inquiry.stet, which makes a case, and then read progress.stet, verdict.stet and counting.stet. |
| motion/ | The code that turns a moment of a play into poses. Like the rules, it has no vars or views. |
| art/ | The SVG drawings. |
| screens/ | The screens, each with its styles. |
| session.stet | The case in hand. |
| saving/ | What the browser keeps. Start with history.stet. slots.stet explains why each key has two slots. |
| sound/ | The setting, the whistles and her speech. |
| testing/ | The steps, cases and saved records that page tests share. |

Tests are beside the code that they check. In saving/, each rule has a file of them, such as second_viewings.tests. The scripts in test/ try what a page test can't set up.

The page uses Stet's look, icons, dialog, tabs and toasts. It leaves out extra/data_table, since it has no table, and widgets/shortcuts, since each screen has only a few native controls, which the keyboard already reaches.
