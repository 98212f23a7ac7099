# Reviews

## 9 January 2027, at afa6e5c

Three bugs, all on the page. None touches a saved notice or what visitors see.

### Bugs, worst first

**1. Changing language on an invitation's page makes the link look expired.**
- Input: an admin invites Mair. She opens the mailed link in a browser that's set to English, presses "Cymraeg" at the top, types a password, and presses "Gosod y cyfrinair".
- Right answer: her password is set, as it is if she stays in English. The link is new and unused, its mail is in both languages, and NOTES.md lets a reader pick theirs.
- What it did: it said "Mae'r ddolen hon wedi'i defnyddio neu wedi dod i ben" ("This link has been used or has expired"), and she couldn't sign in. The link does work if she opens it again, but the page tells her that it won't. A password reset fails in the same way, from Welsh to English too.

**2. Copy throws away a comment that's being typed, with no warning.**
- Input: on a notice's screen, type "Check the bus route." in the comment box, and press Copy before "Add comment". Return by "See the original", or by the browser's Back.
- Right answer: the comment is still in the original's box, or the page warns or quotes it. It's still there after leaving by the Board link and pressing Back, and an unsaved edit survives Copy.
- What it did: the box was empty, and the words were nowhere on either screen, even after a reload.

**3. One refusal is in English on the Welsh page.** This is a small one.
- Input: as an officer, a translator or an editor, open /people?lang=cy, as from a link that an admin has sent.
- Right answer: a refusal in Welsh, since README.md says that the app is in both languages.
- What it did: it said "You don't have permission to do that.", above a link in Welsh.

### For the owner to decide
Each of these was seen. They follow the notes, or aren't ruled out by them, but could hurt someone.
- **A copy escapes an embargo.** Copy a notice that's scheduled for 22 March, and one press of Publish puts the same words up today. Nothing on the copy's screen says that its original is scheduled.
- **So does "Publish until…".** On a scheduled notice that has a time to come down, its form opens filled in. Enter then publishes at once, without the question that Publish asks.
- **A cancelled revision leaves the old wording up for longer.** A public notice is to come down on 12 March, and a revision is scheduled for 10 March to 30 April. An officer's edit then cancels the schedule. The old pair is now set to stay until 30 April, a date that was chosen for the new one.
- **Archive drops a schedule in one press.** It doesn't ask, and after Restore the notice is only ready, with no cancelled mark.
- **A visitor's open page keeps a notice after its time to come down.** It was still there 50 seconds later, though the server had stopped sending it.
- **One translator can agree their own edit.** She changed "Monday" to "Friday" and confirmed, with the Welsh still saying "Llun". The notice was then ready, and only the editor's reading would catch it.
- **Some blank-looking text gets in,** as README.md says: a title and text of only U+2800, and a person's name of only U+00AD or U+3164. The history would then name nobody.
- **A copy of a notice with an open job isn't ready,** though the ticket says that a copy is. It keeps the job, and Publish is refused, which is the safe choice. NOTES.md already asks about this.

### What was tried, and was sound
All of it ran against the built server, with the page in Chromium.
- Callers: a stranger's replies and headers before and after a draft, a disabled account, inviting an address twice, four Publishes at once, and one Copy sent four times at once and again after a kill.
- Times, by the real clock: going up and coming down on the minute, with the editor disabled, and a restart after one or both times had passed. Also both changes of the clocks, and years from 0 to 20277.
- The page: double clicks on Copy, Publish and Archive, Back during a question, clashing edits with and without a reload, a job that changes while it's open or in a second tab, a half-typed date, and eight screens at a phone's width in Welsh.
- Text: 13 small revisions, such as an accent, a space or a moved line, which were all marked but for a blank line. Also searches with accents and apostrophes, and odd page numbers, filters and cursors.
- Size: a job with 50 edits of 4,000 characters opens in 1 to 2 s, as prose or as a list of 230 streets. It took 30 s when every line was one character, which no real notice is.
