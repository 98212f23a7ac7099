# Notes

## Open questions
None.

## Rules that must always hold
1. Visitors see only a Welsh and an English text that a translator confirmed together, and an editor then published.
2. The last published pair stays up, word for word, until an editor publishes another or takes it down.
3. Any edit opens a job on the other language, and only a translator's confirmation closes it.
4. A confirmation is refused if either text has changed since the translator opened it.
5. A notice that was edited on both sides always has to be reconciled, with a note of how.
6. A translation never changes the text that it was made from.
7. Nobody's edit is overwritten by someone who hadn't seen it. A topic or a date changes only when someone saves a new one, or Publish clears the date.
8. No notice is ever deleted, and its history is never rewritten.
9. Visitors learn nothing of drafts, comments or staff. The one exception is that notices drafted before 9 January 2027 keep their ids, so that links to them work, and those ids begin with the time of drafting.
10. An editor publishes only the pair that they read.
11. An archived notice is off the public page, and takes comments and nothing else until it's restored.
12. An editor is shown every change of wording or topic that Publish will make to a public notice.
13. A topic or a date changes only with an entry in the history that gives it before and after.
14. Everything that an earlier release saved still opens, and visitors see it as before.

| Who | May |
|-|-|
| Visitor | Read and search the published notices |
| Officer | Read everything on the board, draft a notice, edit either language of any notice, and comment |
| Translator | Do what an officer may, and take jobs, confirm, reconcile and keep the glossary |
| Editor | Do what an officer may, and publish, take down, archive and restore. An editor can't confirm |
| Admin | Do all of that, and invite people, give roles and disable accounts |

## Other rules
- Nobody joins without an invitation.
- An account has no lower limit on saves than Stet's own, which README.md gives, since staff are invited and an admin can disable them.
- A title is one line of up to 150 characters, and a text has up to 4,000.
- A title, text, comment, reconciliation note or glossary term that looks blank is refused, as an empty one is. README.md says which characters count. Among visible ones they're kept.
- A blank title or text that an earlier release saved has to be corrected whenever its language is next edited or translated into. Until then it can still be translated from, and published.
- Saving a text as it already is doesn't count as an edit.
- A translator's update in a job isn't an edit, and is saved with the confirmation. Any other change of wording is one, whoever makes it, so a translator who edits the second language outside the job has edited both sides.
- Undoing an edit doesn't close its job.
- Nothing is published while its job is open, not even the last agreed pair.
- A translator may confirm a notice that they drafted or edited.
- A notice's topic and its "needed by" date belong to neither language, so changing them opens no job. A new date can't be in the past, by UK time.
- Taking a job tells colleagues who is on it, and locks nothing. Another translator may take it over or confirm it.
- A new topic reaches visitors only when an editor publishes it. Publishing clears the "needed by" date, so an editor is stopped once if that has changed since they looked.
- A public notice's heading and its "On the public page" tab name the topic that visitors see. If it has a new one, its screen and its job's name both. Once it's ready with the same wording, they say that only the topic is changing for visitors, even if Publish will also clear a date. The board and the list of all notices go by the new topic.
- Visitors aren't shown a text's blank lines, so a change to those isn't marked.
- Publish can be pressed only while the latest wording is on the screen, with neither language open for editing.
- A notice has to be taken down before it's archived, and is restored with whatever job it had.
- A translator's unfinished work is kept on their device, and not on the server. If a text changes meanwhile, or while the job's screen is open, they have to say that they've read the change before they can confirm. That holds even if a colleague has confirmed in between.
- A figure that's in only one language gets a warning, for the translator and then the editor. It stops nothing.
- A draft's first topic and date aren't a change, so its entry doesn't give them. Entries from before rule 13 say only that the topic or date was changed, and so does a card on the board.
- A notice's history is shown 50 entries at a time, newest first.
- Dates and times are shown in UK time, wherever the reader is.
- The app's own words follow the browser's language until the reader picks one. A notice is always shown in both, with the Welsh first.
