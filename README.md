# Witness at the Puppet Show

Watch a sausage theft, hear a slightly false retelling, and find out which invented details you now remember seeing.

1. **Watch** a generated Punch and Judy farce, at one of three speeds. It lasts under 40 seconds.
2. **Listen** to Mrs. Prattle retell it. Of the details that you'll be asked about, she changes a third, repeats a third and leaves out a third. Until she says goodbye, you can make your excuses, and go straight to the constable.
3. **Testify.** Pick each answer from the constable's line-up, and say whether you saw it, only heard it or are guessing.
4. **Replay.** Each answer is acted out beside the real moment, and counted as right, an ordinary lapse, a planted memory or a guess. You can also see the whole show with the lights on, and send the same case to a friend.

If you make your excuses, her retelling is just what she had said by then. A lie that she never told plants nothing, so a detail that she hadn't reached counts as left out, in the report and in your record. The questions and line-ups are the same, with one exception, which is under Limits.

Your results are kept in the browser. A statement counts toward them only if it follows the first raising of that case's curtain there, whichever tab finishes first. A case is its number and its show together, and looking at its playbill uses nothing up. A later viewing gets a full report, which says that it wasn't counted. Any case that's in your record counts as seen.

If there's no room to save a statement that counts, its report says so. It stays in that tab's record, and is saved with the next statement there that counts and can be saved, unless you close or reload the tab first. A second viewing's statement doesn't save those that are waiting. If there's room only for the new case, it's saved alone, and the others go on waiting. A viewing that can't be saved waits in the same way, without a word.

Your record has three bars for what she did with a detail, and two for whether you said you saw it or only heard it. It also compares your misses with luck. It's at the foot of each report, and once a case has counted, the playbill opens it too, which uses nothing up.

Once the curtain has risen, a reload abandons the case and gives you a fresh one, even if you came by a link. A fresh case has a number that this browser hasn't seen at any of the three shows, as long as there is one. Mrs. Prattle ignores a reply, or your excuses, within half a second of the last reply. Sound is off until you turn it on. She stops as soon as any tab turns it off, and whenever you leave her. Every screen fits a phone 390 wide, with the browser's text at up to 24 pixels.

The page is HTML and SVG, and is written in Stet, whose pages are experimental. It needs Node 22.15 or later to run, and some of its tests need Chromium and Python 3.10 or later.

    stet run --watch       # serves it at http://127.0.0.1:8080
    stet prove             # proves the claims
    stet test --scripts    # runs the tests, and generates every case
    stet release           # writes the site to site/dist

## Limits

- "Left out" means that she skips the moment, or that you left before she reached it. She may still name its answer at another.
- In a few cases in a hundred, such as matinée 122, she invents the same prop for two moments. If you make your excuses between the two, another prop takes its place in the second line-up. Otherwise you could be blamed for picking her invention.
- Her story may contradict itself. A witness who catches her out has earned it.
- A reload or Start over drops an unfinished statement without asking.
- A screen reader gets the show at the same pace as anyone, which at a gala is a sentence every 1.8 seconds.
- The page knows of an earlier viewing only if the browser kept it. If storage was full then, or has since been damaged or cleared, the next viewing may pass for the first, and its number may be offered as fresh. The report comes either way.
- A damaged record is set aside without a word.
- A browser has no lock on its storage, so if two tabs save within a few milliseconds, one save may be lost. A browser that's killed may lose its last minute of saves.
- An error that follows from her lie about another moment is a lapse, and the headline may call it your own.
- With forced colors, the pick in a line-up barely shows, and the bars keep only their words.
- The comparison with luck takes all wrong choices to be equally tempting.
- If a tab is still running the page from before guesses, and finishes a case after a newer tab has saved one, the guesses are kept. The old tab's own case isn't saved, and a notice says so.

## The rules that it keeps

The proofs are about the game's rules, in site/src/rules, and they share three gaps.

- They stop short of the page. What it draws, says and saves is only tested, and so is that each button takes the right step. Three small proofs about the page are marked below, and rest on Stet's experimental model of one.
- They don't say that a case can always be made, or that it has a blackout, all its questions or any lies. A script checks that instead, for every case (see "Checked at run time").
- They trust rules/directions.stet for what each event means: who does what, and where each prop goes. It's written apart from the code that it checks.

**Every prop has exactly one holder or location at each step.** The stage maps each prop to a place, so it has no way to record two places, or none.

- *Proved:* Every prop starts in the wings. Each kind of event moves its prop the right way, from where it really is, and no other prop moves with it. Nothing moves between steps. A prop that has come on never goes back to the wings. No hand or box has two props, a puppet who hides has the box to themselves, and no prop is held by a puppet who hasn't come on.
- *Only tested:* A prop that's in view is drawn once, as itself, and in its holder's hand. The lights-on replay lists each prop where it's drawn, and one that's on its way at the nearer end.

**The constable asks only about events that were visible on stage.** Every show has a blackout in which a prop changes hands, so there's always something that he mustn't ask about.

- *Proved:* Every question is about a moment when the lights were on, and no two are about the same one. Its true answer is what happened, and is among the choices. If that's a puppet, they were in view as the moment began or ended. If it's a prop, a puppet in view held it then.
- *Proved of the page:* You reach Mrs. Prattle only after an animation has ended. That it was the whole show is only tested.
- *Only tested:* Every moment gets its full time with the curtains open, at all three speeds, and none is skipped on a slow machine. Each gag is acted by the right puppets. The true answer is drawn as itself, in the open part of the stage, and isn't covered or outside the window. A blackout draws none of the action, and everyone stands at rest on each side of it. A question's words ask for the part that's judged, and fit just one moment. A line-up has three or four different choices, and its pictures match their labels.

**The constable always asks who stole the sausages.** It's one of his 6, 9 or 12 questions.

- *Proved:* Every case asks it exactly once, and the questions come in the order of events.
- *Only tested:* Over many cases, she changes, repeats and leaves out the theft about equally often.

**An error counts as planted only when it matches a false detail in the retelling.** It has to match in the same role and at the same moment. If she says that the Ghost stole the sausages, and you say that the Ghost threw the fish, that's a lapse. So that nobody is blamed for her inventions, a prop that she invented is offered only where swearing to it counts as planted. In any other line-up, a prop that she didn't invent takes its place.

- *Proved:* An answer is judged planted exactly when it isn't a guess, and matches a detail that she changed. Every detail that she changes is false, is asked about, and is in that question's line-up. She tells of no moment twice, so a planted error comes from just one remark. A detail is counted as changed or left out exactly when it was. An answer is judged right exactly when it isn't a guess, and is what happened.
- *Proved:* A prop that she invented has no part in the show. No line-up offers one, unless swearing to it there is judged planted.
- *Proved:* You're judged only on remarks that your replies drew from her, at two to a reply. No answer is taken before you reach the constable, and you can't reach the report until every question has one. No step changes the play or an earlier answer.
- *Only tested:* Her sentences say those false details and no others, and each that she reaches is shown, even if you press each reply twice. The page shows the screen for the step that you've reached. The report shows the verdicts and totals that were worked out, beside the right moments, and a replay of who got a prop runs until they have it.

**Making your excuses always leads to question 1, with nothing answered, and with every question still to come.** The rules above then hold of what she had said.

- *Proved:* You get there with the same play and the same questions. You're judged against every lie that she had told, and none that she hadn't. The line-ups are the same too, apart from a prop that she invents twice (see Limits).
- *Proved of the page:* Your excuses run the code that's meant to stop her voice.
- *Only tested:* That it does stop her, as do the other ways of leaving her, and turning Sound off in any tab. When the button shows, when it's ignored, its place by Tab and its fit on a phone. The report gives the number of details that she had changed, and tells a moment that she skipped from one that she never reached.

**A witness who hears her out gets the report and the record that they did before there were excuses.**

- *Proved:* No reply changes her story or the questions. Nor do excuses that come after her last remark.
- *Only tested:* The report and the record read as they did.

**Every answer counts exactly once, as right, a lapse, planted or a guess.** It's a guess exactly when the witness said so, whatever they picked.

- *Proved:* An answer is judged a guess exactly when it was given as one. A guess is lucky exactly when it's what happened, and lands on her version exactly when it matches a detail that she changed. The totals count each answer once, under its own verdict, and so does the record. The record also counts each sworn answer once, as seen or heard.
- *Only tested:* Each button gives the answer that it names. The headline, the rulings and the bars say what was worked out.

**The record says "She’s getting to you." exactly when luck would do as well less than 1 time in 20.** A miss is a wrong pick, guessed or sworn, on a detail that she changed. By luck, it lands on her version one time in three, or one in two in a line-up of three. The chance is worked out exactly, over all the record's misses.

- *Proved:* A statement that counts adds each of its misses to the record, with the size of its line-up, and adds no others. Your misses are judged beyond luck exactly when picking among the wrong choices at random would land on her version that often, or more, less than 1 time in 20. The figure for luck alone is right to the nearest tenth.
- *Only tested:* The record shows those figures, and the sentence that goes with them. A line-up offers no choice twice, which the odds take for granted.
- *Measured once, by hand:* A record of 1,000 galas with 4,000 misses opens in about a tenth of a second.

**An older case keeps all its counts, and is never taken as seen, heard or guessed.** That's one that was saved before the page took guesses. It's in the first three bars, and stays out of the other two and the misses.

- *Proved:* An older case adds its counts to the first three bars, and adds no guess, no miss and nothing seen or heard. It's included in the number of older cases. Adding a new case loses none of those counts, and leaves that number as it was.
- *Only tested:* What the older page saved is read back as an older case.

**A statement made after a second viewing never changes the record.** Each tab is judged by its own viewing. So the tab that raised the curtain first still counts, even if you've since seen the answers in another.

- *Proved:* Your record and your list of shows seen both start empty. A viewing is the first exactly when its case is in neither, and no later step changes that. Each viewing puts its case on the list, and adds or removes no other. A statement counts, once, if its viewing was the first and its case isn't yet in the record. Any other changes nothing.
- *Only tested:* The page notes a viewing whenever the curtain rises, and judges the statement by that viewing. A viewing is saved whenever there's room as its curtain rises, whatever failed before, and tabs share the list and the record. If the browser loses them, a second viewing can count (see Limits). Showing the record is only tested too, as are the controls, and that opening it from the playbill uses nothing up.

**A statement that counts is either saved, or its report says that it wasn't. No save loses a case that was already saved.**

- *Proved:* Adding a tab's cases to a record leaves every case that was there as it was. Each of the others comes in whole, unless the record already has that case. Adding a tab's viewings to a list gives just those that were in either.
- *Only tested:* Every save adds to the newest saved record in that way, and the report warns exactly when it failed. Two tabs take drawn turns against a plain model, with storage full at some, and a script tries storage that has room for just one case.

**The page never chooses a number that you've seen, while another is left.**

- *Proved:* The rule gives a number from 1 to 99,999. It's in your record or your list of shows seen, at any show, only if they all are.
- *Proved of the page:* Nothing else draws on the browser's random numbers.
- *Only tested:* Every way of getting a fresh case uses that rule, with the newest record and list, and with what the tab couldn't save.

*Checked at run time:* A step that's taken out of turn, such as an answer during the show, panics, and so does recording a miss whose line-up isn't of three or four. The generator panics if a plot gets stuck, if Mrs. Prattle has no believable lie, or if she leaves too few props to fill a line-up. So test/every_case.stet generates all 299,997 cases, and checks that each has its blackout, its questions, its false details and its full line-ups, which stay full if she's stopped after any prop that she invents.

### How far the tests go

- **Words.** rules/wording.tests has every sentence and every question's answer written out by hand, so a change of wording has to be made there too. It also tries every name in every sentence, against a few rules of grammar. Whether a new sentence means what it should is for a reader to judge.
- **Old links.** rules/links.tests holds cases 1 to 50 of each show to the play that they've always had. Those that always asked about the theft are held to their questions and her story too, and to their line-ups, apart from the wrong props.
- **Acting.** motion/rehearsal.tests acts every gag from every starting position.
- **Pictures.** screens/tour.tests plays four cases, which between them have every gag, puppet, prop, box and hat. It knows a drawing by one telltale shape, listed in art/landmarks.tests, so it can't say that the fish looks like a fish. It looks for anything in the way only at each gag's climax, at the middle of each drawing, and in one size of window for each case.
- **Large text.** test/large_text.py measures every word and control on every screen, 390 wide, at each size of text from 16 to 24. It plays nine cases, in whichever of the page's fonts the machine has.

The page has been tried only in Chromium. The tests of her voice listen to a stand-in, and nobody has listened to the real sound, or tried the page with a screen reader.

## The code

| In site/src | |
|-|-|
| rules/ | The stage, the playwright, the retelling, the questions, the verdicts and the order of the steps. Start with inquiry.stet. |
| motion/ | Turns a moment of a play into poses. Like the rules, it has no vars or views. |
| art/ | The SVG drawings. |
| screens/ | The screens, each with its styles and its page tests. |
| session.stet | The case in hand, and the saved record. |
| journal.stet | Adds to the saved record or the list of shows seen, and holds on to what couldn't be saved. |

It uses Stet's look, icons, dialog, tabs and toasts. It leaves out extra/data_table, since the answers are shown as pairs of animations and the record as five bars, so there's no table. It leaves out widgets/shortcuts, since each screen has only a few native controls, which the keyboard already reaches.
