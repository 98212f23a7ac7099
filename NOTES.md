# Notes

## Open questions
None.

## Rules that must always hold
1. Visitors see only a Welsh and an English text that a translator confirmed together, and an editor then published.
2. The public page changes only by an editor's or an admin's decision, made then or at a time that they set beforehand, and the history shows it. Until then the last published pair stays up, word for word.
3. Any edit opens a job on the other language, and only a translator's confirmation closes it.
4. A confirmation is refused if either text has changed since the translator opened it.
5. A notice that was edited on both sides always has to be reconciled, with a note of how.
6. A translation never changes the text that it was made from.
7. Nobody's edit is overwritten by someone who hadn't seen it. A topic or a date changes only when someone saves a new one, or Publish clears the date. The history gives every change of a topic, a date or a time, before and after.
8. No notice is ever deleted, and its history is never rewritten.
9. Visitors learn nothing of drafts, comments or staff. The one exception is that notices drafted before 9 January 2027 keep their ids, so that links to them work, and those ids begin with the time of drafting.
10. What goes up, at once or at a set time, is exactly the confirmed pair and the topic that the editor read. Nothing goes up while its job is open, not even the last agreed pair.
11. An archived notice is off the public page, and takes comments and nothing else until it's restored.
12. An editor is shown every change of wording or topic that Publish will make to a public notice.
13. Everything that an earlier release saved still opens, and visitors see it as before.
14. No visitor gets a scheduled pair before its time, or a notice from its time to come down, even just after a restart. They're sent neither time in advance.
15. Copying changes nothing in the original, not even its history, and later work on either never changes the other.
16. Visitors can't tell that a notice is a copy, or that it has been copied.
17. Nobody joins without an invitation, or by one whose last sender has since been disabled or has stopped being an admin. Such an invitation is withdrawn for good, whatever role it gives, though any admin can invite that address afresh, and people who had accepted keep their accounts. The one exception is an invitation from before senders were kept, which README.md describes.
18. Changing the page's language changes only its words, and every refusal on it is in that language. README.md gives the limits.
19. Copying a notice loses nothing that was being typed on its screen.

| Who | May |
|-|-|
| Visitor | Read and search the published notices |
| Officer | Read everything on the board, draft or copy a notice, edit either language of any notice, and comment |
| Translator | Do what an officer may, and take jobs, confirm, reconcile and keep the glossary |
| Editor | Do what an officer may, and publish, take down, set times for those, archive and restore. An editor can't confirm |
| Admin | Do all of that, and invite people, give roles and disable accounts |

## Other rules

### Edits and jobs
- Saving a text as it already is doesn't count as an edit.
- A translator's update in a job isn't an edit, and is saved with the confirmation. Any other change of wording is one, whoever makes it, so a translator who edits the second language outside the job has edited both sides.
- Undoing an edit doesn't close its job.
- A translator may confirm a notice that they drafted or edited.
- Taking a job tells colleagues who is on it, and locks nothing. Another translator may take it over or confirm it.
- A translator's unfinished work is kept on their device, and not on the server. If a text changes meanwhile, or while the job's screen is open, they have to say that they've read the change before they can confirm. That holds even if a colleague has confirmed in between.
- A figure that's in only one language gets a warning, for the translator and then the editor. It stops nothing.

### Topics and dates
- A notice's topic and its "needed by" date belong to neither language, so changing them opens no job. A new date can't be in the past, by UK time.
- A public notice's heading and its "On the public page" tab name the topic that visitors see. If it has a new one, its screen and its job's name both. Once it's ready or scheduled with the same wording, they say that only the topic is changing for visitors, even if Publish will also clear a date. The board and the list of all notices go by the new topic.

### Publishing
- Visitors aren't shown a text's blank lines, so a change to those isn't marked.
- Publish can be pressed, and a schedule saved, only while the latest wording is on the screen, with neither language open for editing. Publish also waits while a form for the times is open.
- A notice has to be taken down before it's archived, and is restored with whatever job it had.

### Comments and the history
- A comment that hasn't been added is kept on its author's device, and is in the box on both the notice's screen and its job's.
- A draft's or a copy's first topic and date aren't a change, so its entry doesn't give them. An entry that an early release saved says only that the topic or date was changed, and so does a card on the board.
- A notice's history is shown 50 entries at a time, newest first.

### Language
- Dates and times are shown in UK time, wherever the reader is.
- The app's own words follow the browser's language until the reader picks one. A notice is always shown in both, with the Welsh first.
- A refusal that's showing goes when the language is changed, and the next press gives it in the new one.

### Copies
- Any notice can be copied, including a copy and one that's public, scheduled, Ended or archived. The copy has the latest saved wording and topic, even if visitors see earlier ones.
- A copy of a notice with a job has the same words marked and nobody on it, and each of the two needs its own confirmation.
- A copy has its own address, isn't public, and has none of the original's comments.
- A copy's card says that it was copied, until something else happens to it.
- Copy is refused from a screen that doesn't show the latest edit, even if that edit was undone.
- What was being typed stays with the original, unsent. An open form for the times is kept only until the page is reloaded or closed. If a time is half typed, or "Topic and date" was opened meanwhile, the copy is made but the original stays on the screen, and says so.

### Times to go up and come down
- Setting a time counts as that editor's Publish or Take down, even if they're later disabled or demoted. Its entry names whoever last set that time. Saving a time as it already is doesn't count as setting it.
- A time is a date and a minute in UK time. One that the clocks skip is refused, and one that they repeat means the first.
- A notice can be scheduled wherever it can be published. Until it goes up it's in the Scheduled lane, soonest first, and counts among the notices that are waiting. An editor may move it, cancel it or publish at once.
- The question that Publish asks on a scheduled notice names the time to go up.
- Any edit, or change of topic or date, cancels a schedule. The forms warn of that as soon as the screen hears of the schedule, and a save from one that hasn't heard is still accepted. The notice is then marked as cancelled until it's next published, scheduled or archived. An editor's own cancelling, Take down and archiving add no mark.
- A time to come down lasts through edits, jobs and Publishes, and is dropped once the notice is neither public nor scheduled.
- A notice that comes down at its time is Ended, and leaves the board, unless it has a job, or a pair or topic that's waiting to be published. An edit or a new topic brings it back, and a new date alone doesn't.
- An Ended notice is Ended again if it's archived and restored, or if an editor schedules it and then cancels that. If its schedule is cancelled with the mark, it's on the board.
- What fell due while the server was off happens when it starts. If both times have passed, nothing goes up, any earlier pair comes down, and the notice is marked as cancelled.
