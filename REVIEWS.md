# Reviews

## 2027-01-08, at 2ce7b42

I found one small bug, and no wrong verdict, total or record.

### Bug: she talks over the constable, if another tab turned the sound off

- **Input.** Open `?case=7&show=matinee`, and turn Sound on. Open the page in a second tab too. In the first, watch the show and reply once. While she's speaking, turn Sound off in the second tab. Then press "Make your excuses" in the first.
- **Right answer.** She stops. The ticket says "if she's speaking aloud, she stops", and README.md called it proved that the page calls for her voice to stop.
- **What it did.** The first tab showed Sound as off, and went to question 1, but never told the browser to stop speaking. So she carries on to the end of that speech. With one tab, she's stopped.
- **How I saw it.** This Chromium has no voices. I logged the page's calls to `speechSynthesis`, and there was no `cancel`. A stand-in voice was still speaking at question 1.

### For the owner to decide

README.md names or implies each of these gaps, and I saw each happen.

1. **A damaged record is dropped without a word.** Cut the last five characters off the saved `casebook`. The playbill loses "Your record", and the next report says "over 1 case". The old text is kept as `casebook.unread`, but the page never mentions it. Should it say so?
2. **Excuses can change a line-up,** though the ticket asks for the same ones. Leave matinée 122 after one reply, and question 3 offers Sausages in place of Lollipop. That keeps the older rule that nobody is blamed for her inventions. In cases 1 to 20,000, it can happen at 1.1% of matinées, 2.4% of evenings and 4.8% of galas. Which rule should win?
3. **Excuses fill the "When she left it out" bar.** Leave matinée 7 at her greeting, and all six answers go there. For someone who often leaves, that bar is mostly answers given without her story, so it's a poorer comparison for the other two. Should they be kept apart?
4. **An error that follows from her lie is called your own.** At matinée 7 she says that the Doctor stole the sausages. Answer that the Doctor had them when the crocodile struck, and get the rest right: "Your mistakes were all your own." The verdict follows your rule. Should the headline claim so much?

I also saw two things that you've already accepted. She contradicts the stage: at matinée 16, she has Mr. Punch make a catch while he's shut in a box. And the first tab's statement counts even after a second tab has shown all the answers.

### What I tried

All of it was on the built page in Chromium, apart from the last item.

- 160 random cases, 100 of them with excuses, judged by a separate program that read only the page's words. Every verdict, total, quoted detail, bar and comparison with luck agreed, and no line-up offered a stray invention.
- The ticket's cases 4 and 5. Double clicks on the excuses and on every answer, in 13 sizes of window. The stage and her longest speeches in small windows. A matinée at its real speed (39 seconds), Pause, the lights-on replay, and a refused clipboard.
- Two tabs on one case, and coming Back to a statement after another tab had saved. Storage that's full, freed again, blocked or cut short. A record of 1,000 galas, on each side of 1 in 20.
- Odd links. A mistyped show, such as `show=Gala`, opens that number's matinée, and a bad number opens a random case. Neither gives a warning, but the playbill shows which case it is.
- Cases 1 to 20,000 of each show, cut short after every reply. None panicked, or asked two questions in the same words.

I didn't try real speech, a screen reader or another browser.
