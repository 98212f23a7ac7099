# Reviews

## 9 January 2027, at afa6e5c

Three bugs, all on the page. None touches a saved notice or what visitors see.

### Bugs, worst first

**1. Changing language on an invitation's page makes the link look expired.**
- Input: an admin invites Mair. She opens the mailed link in a browser that's set to English, presses "Cymraeg" at the top, types a password, and presses "Gosod y cyfrinair".
- Right answer: her password is set, as it is if she stays in English. The link is new and unused, its mail is in both languages, and NOTES.md lets a reader pick theirs.
- What it did: it said "Mae'r ddolen hon wedi'i defnyddio neu wedi dod i ben" ("This link has been used or has expired"), and she couldn't sign in. The link does work if she opens it again, but the page tells her that it won't. A password reset fails in the same way, from Welsh to English too.

**2. Copy throws away a comment that's being typed, with no warning.**
- Input: on a notice's screen, type "Check the bus route." in the comment box, and press Copy before "Add comment". Return by "See the original", or by the browser's Back.
- Right answer: the comment is still in the original's box, or the page warns or quotes it. It's still there after leaving by the Board link and pressing Back, and an unsaved edit survives Copy.
- What it did: the box was empty, and the words were nowhere on either screen, even after a reload.

**3. One refusal is in English on the Welsh page.** This is a small one.
- Input: as an officer, a translator or an editor, open /people?lang=cy, as from a link that an admin has sent.
- Right answer: a refusal in Welsh, since README.md says that the app is in both languages.
- What it did: it said "You don't have permission to do that.", above a link in Welsh.

### For the owner to decide
Each of these was seen. They follow the notes, or aren't ruled out by them, but could hurt someone.
- **A copy escapes an embargo.** Copy a notice that's scheduled for 22 March, and one press of Publish puts the same words up today. Nothing on the copy's screen says that its original is scheduled.
- **So does "Publish until…".** On a scheduled notice that has a time to come down, its form opens filled in. Enter then publishes at once, without the question that Publish asks.
- **A cancelled revision leaves the old wording up for longer.** A public notice is to come down on 12 March, and a revision is scheduled for 10 March to 30 April. An officer's edit then cancels the schedule. The old pair is now set to stay until 30 April, a date that was chosen for the new one.
- **Archive drops a schedule in one press.** It doesn't ask, and after Restore the notice is only ready, with no cancelled mark.
- **A visitor's open page keeps a notice after its time to come down.** It was still there 50 seconds later, though the server had stopped sending it.
- **One translator can agree their own edit.** She changed "Monday" to "Friday" and confirmed, with the Welsh still saying "Llun". The notice was then ready, and only the editor's reading would catch it.
- **Some blank-looking text gets in,** as README.md says: a title and text of only U+2800, and a person's name of only U+00AD or U+3164. The history would then name nobody.
- **A copy of a notice with an open job isn't ready,** though the ticket says that a copy is. It keeps the job, and Publish is refused, which is the safe choice. NOTES.md already asks about this.

### What was tried, and was sound
All of it ran against the built server, with the page in Chromium.
- Callers: a stranger's replies and headers before and after a draft, a disabled account, inviting an address twice, four Publishes at once, and one Copy sent four times at once and again after a kill.
- Times, by the real clock: going up and coming down on the minute, with the editor disabled, and a restart after one or both times had passed. Also both changes of the clocks, and years from 0 to 20277.
- The page: double clicks on Copy, Publish and Archive, Back during a question, clashing edits with and without a reload, a job that changes while it's open or in a second tab, a half-typed date, and eight screens at a phone's width in Welsh.
- Text: 13 small revisions, such as an accent, a space or a moved line, which were all marked but for a blank line. Also searches with accents and apostrophes, and odd page numbers, filters and cursors.
- Size: a job with 50 edits of 4,000 characters opens in 1 to 2 s, as prose or as a list of 230 streets. It took 30 s when every line was one character, which no real notice is.

## 9 January 2027, a second review, at c3496e4

Two more bugs, both small and both on the Welsh page. I found none that loses work, or touches a saved notice or what visitors see. The code hasn't changed since the review above, so its three bugs are still open.

### Bugs, worst first

**4. Some of a form's refusals are in English on the Welsh page.**
- Input: in a browser that's set to English, an editor presses "Cymraeg", and then "Amserlennu" on a ready notice. She types a date but no time, and presses "Cadw'r amserlen".
- Right answer: a refusal in Welsh, since NOTES.md lets a reader pick their language. The same field says "Mae angen hwn." when it's left empty.
- What it did: it wrote "Please enter a valid value. The field is incomplete or has an invalid date." on the page. An address with no @, on the sign-in or the invitation form, gets "Please include an '@' in the email address." Those are Chromium's words, so another browser's may differ.

**5. On the Welsh page, People can't be searched by the roles that it shows.**
- Input: an admin opens "Pobl", where Tesni's role is "Cyfieithydd", and types that word in the search box.
- Right answer: Tesni's row, as "Translator" gives on the English page.
- What it did: it said "Dim canlyniadau" ("No results"). "Golygydd" finds no editors either. The English words do find them, though they're nowhere on the screen.

### For the owner to decide
Each of these was seen. They follow the notes, or aren't ruled out by them, but could hurt someone.
- **Disabling an admin leaves their invitations working.** An admin invited a second address as an admin, and was then disabled. That link still set a password, and gave a full admin.
- **Cancel throws away an edit or a new draft in one press.** It's next to Save, it doesn't ask, and the words can't be got back. A job's "Start again" does ask.
- **Take down drops a scheduled revision without saying so.** Its question speaks only of visitors and the board. The revision is then only ready, with no cancelled mark.
- **A table that's pasted with tabs runs together for visitors.** They get "Monday 29 March Wednesday 31 March" with one space. An editor who reads a revision sees the tabs kept, so has no reason to expect that. A vertical tab is drawn as an empty box.
- **An admin isn't told that an invitation bounced.** The relay refused the address, and the server gave up, which only its log said. The person is listed as invited, like any other.
- **Visitors' search misses some ordinary tries.** "Caerfyrddin" doesn't find "yng Nghaerfyrddin", though the glossary knows such changes. Words in quotation marks, or followed by a question mark, find nothing.
- **A job misses glossary terms with some English plurals.** It found "council" in "Councils", but not "library" in "libraries" or "bus" in "buses".
- **A "needed by" date on a published notice is saved, but only its history shows it.** Nothing in the heading changes.

### What was tried, and was sound
All of it ran against the built server, with the page in Chromium.
- The first screen, which the server draws: markup and script in a notice, cache headers, a draft's address, a notice just taken down, Welsh, and summer times. With the script held back, an early Publish or Confirm on wording that had since changed did nothing, and early typing didn't replace a kept translation.
- Strangers: waiting on the live updates while a draft is saved, and a request from another site in a signed-in browser.
- Accounts: two admins demoting each other at once, 30 times, and a restart with the first admin demoted or disabled. Also withdrawn and outdated links, odd addresses, and a relay that was down through a kill.
- Kept typing: a closed browser, a session that ends, someone else signing in, a demotion, a change of language, two new drafts in two tabs, and both languages open at once.
- Clashes: an officer and a translator both writing a notice's first Welsh, and a pair replaced before Publish, Schedule or "Publish until…".
- Marking: 900 random revisions, with lines moved, split, joined and repeated. Spaces aside, the marks gave back the old and the new wording every time.
- Data: a journal cut short, a second server on one folder, and a missing folder were each refused at the start. The earlier release's data opened. After one account had filled the memory until it got 507, Take down, disabling it and a set time still worked.
- Size: with 5,000 public notices of nearly the largest length, 1,000 open jobs and 3,000 terms, the board and the glossary each opened in under 2 s, and a search took 0.1 s. Paging a long history, or a list with many ties, lost no row.
