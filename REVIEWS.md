# Reviews

## 2027-01-08, at 2ce7b42

I found one small bug, and no wrong verdict, total or record.

### Bug: she talks over the constable, if another tab turned the sound off

- **Input.** Open `?case=7&show=matinee`, and turn Sound on. Open the page in a second tab too. In the first, watch the show and reply once. While she's speaking, turn Sound off in the second tab. Then press "Make your excuses" in the first.
- **Right answer.** She stops. The ticket says "if she's speaking aloud, she stops", and README.md called it proved that the page calls for her voice to stop.
- **What it did.** The first tab showed Sound as off, and went to question 1, but never told the browser to stop speaking. So she carries on to the end of that speech. With one tab, she's stopped.
- **How I saw it.** This Chromium has no voices. I logged the page's calls to `speechSynthesis`, and there was no `cancel`. A stand-in voice was still speaking at question 1.

### For the owner to decide

README.md names or implies each of these gaps, and I saw each happen.

1. **A damaged record is dropped without a word.** Cut the last five characters off the saved `casebook`. The playbill loses "Your record", and the next report says "over 1 case". The old text is kept as `casebook.unread`, but the page never mentions it. Should it say so?
2. **Excuses can change a line-up,** though the ticket asks for the same ones. Leave matinée 122 after one reply, and question 3 offers Sausages in place of Lollipop. That keeps the older rule that nobody is blamed for her inventions. In cases 1 to 20,000, it can happen at 1.1% of matinées, 2.4% of evenings and 4.8% of galas. Which rule should win?
3. **Excuses fill the "When she left it out" bar.** Leave matinée 7 at her greeting, and all six answers go there. For someone who often leaves, that bar is mostly answers given without her story, so it's a poorer comparison for the other two. Should they be kept apart?
4. **An error that follows from her lie is called your own.** At matinée 7 she says that the Doctor stole the sausages. Answer that the Doctor had them when the crocodile struck, and get the rest right: "Your mistakes were all your own." The verdict follows your rule. Should the headline claim so much?

I also saw two things that you've already accepted. She contradicts the stage: at matinée 16, she has Mr. Punch make a catch while he's shut in a box. And the first tab's statement counts even after a second tab has shown all the answers.

### What I tried

All of it was on the built page in Chromium, apart from the last item.

- 160 random cases, 100 of them with excuses, judged by a separate program that read only the page's words. Every verdict, total, quoted detail, bar and comparison with luck agreed, and no line-up offered a stray invention.
- The ticket's cases 4 and 5. Double clicks on the excuses and on every answer, in 13 sizes of window. The stage and her longest speeches in small windows. A matinée at its real speed (39 seconds), Pause, the lights-on replay, and a refused clipboard.
- Two tabs on one case, and coming Back to a statement after another tab had saved. Storage that's full, freed again, blocked or cut short. A record of 1,000 galas, on each side of 1 in 20.
- Odd links. A mistyped show, such as `show=Gala`, opens that number's matinée, and a bad number opens a random case. Neither gives a warning, but the playbill shows which case it is.
- Cases 1 to 20,000 of each show, cut short after every reply. None panicked, or asked two questions in the same words.

I didn't try real speech, a screen reader or another browser.

## 2027-01-08, at fd14890

A second review of the same code, which looked where the first didn't. I found three bugs, all on the built page in Chromium. The first two need storage to have been full once. To fill it, I wrote other keys to `localStorage` until it took no more, and to free it I removed them.

### Bug 1: a tab stops saving the record, though there's room, and doesn't say so

- **Input.** Fill storage, and finish matinée 7. Dismiss "Your changes couldn't be saved on this device." Free the storage. In a second tab, finish matinée 3, and close that tab. In the first, take three more cases and finish each. Then reload, and open "Your record".
- **Right answer.** It has at least four cases: matinée 3 and the last three. Each was a first viewing, and was finished with storage almost empty. README.md says "Your results are kept in the browser", and that tabs share them. If a case can't be saved, its report should say so.
- **What it did.** The three reports said "over 2 cases", "over 3 cases" and "over 4 cases", with no notice. After the reload, the record was "over 1 case". The first tab had saved nothing.
- **Also.** Without the second tab, nothing is lost. With just one tab, and storage that stays full, the notice doesn't come back after Dismiss either, so later cases look saved and aren't.

### Bug 2: a second viewing counts, though storage had room at the first

- **Input.** Fill storage, raise the curtain on matinée 7, and press Start over. Free the storage. In a second tab, raise the curtain on matinée 3, and close that tab. In the first, note the new case's number, watch it, read question 1, and press Start over. Open that case by its link, and finish it.
- **Right answer.** "You’ve seen this show before, so this statement isn’t in your record." A statement made after a second viewing never changes the record. README.md's limit is for storage that "was full then, or has since been damaged or cleared", and it was none of those for this case.
- **What it did.** It counted the statement, and said "Your record, over 1 case". There was no notice at any step.

### Bug 3: a "fresh" case can be one that you've already played

- **Input.** Save a record and a list of viewings that hold galas 1 to 1,000. Open `?case=50000&show=gala`. Raise the curtain and press Start over, until the playbill's number is 1,000 or less. That's about 1 try in 100, and I got gala 964. Play it.
- **Right answer.** A case that hasn't been seen, since nearly 99,000 are left. README.md says that abandoning a case "gives you a fresh one".
- **What it did.** The playbill gave no hint. After the show, her story and 12 questions, the report said "You’ve seen this show before, so this statement isn’t in your record." It's rare for any one case, but by my sum someone who plays 300 of one show has about a 1 in 3 chance of meeting it.

### For the owner to decide

1. **The limit that you accepted about an older tab isn't what I saw.** I opened the page as released at 6790a90, before guesses, and then served today's at the same address. A new tab saved a case with three guesses, and the old tab then finished another. README.md says that the guesses are lost, but they were kept. It was the old tab's own case that wasn't saved, under the "couldn't be saved" notice. Is that acceptable, and should the limit say it?
2. **Should the page support high contrast?** With forced colors on, the only sign of your pick in a line-up is that it sits 5 pixels higher, and an answer can't be taken back. The record's filled bars vanish too, though their words stay.
3. **Should it fit a phone with large text?** At 390 wide, with the browser's text at 24 pixels, the ends of her lines and of "Make your excuses" are off the screen until you scroll sideways. At 20 pixels it fits.

### What I tried

These found nothing more.

- **What's visible.** In galas 1 to 483, I measured how much of each head, prop and hat that could be asked about was uncovered, over several frames of its gag. Each was at least 70% in view at some point. On a phone held sideways, the "couldn't be saved" notice and the "Link copied" toast can last into the next show, where they cover the boxes in part.
- **The rules as JavaScript.** 9,000 cases, with their line-ups after excuses, gave the same checksum as in native code. The comparison with luck agreed with exact sums in Python, on each side of 1 in 20, for 1,440 mixes of line-ups.
- **Controls.** A whole gala by touch in four sizes of phone, and one by keyboard. Start over and Pause in the show's last frames, clicks that queue behind a busy page, and the encore's slider while it plays.
- **Leaving and returning.** Back to the playbill and to the show, with and without the browser's page cache, and a tab that was frozen while another saved.

I didn't try real speech, a screen reader, a real phone or another browser.
