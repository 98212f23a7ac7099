# Both Languages Together

A council's editorial board that keeps Welsh and English notices in step. Officers draft and edit in either language. Each edit opens a job on the other one, which shows the wording changed since the two last agreed, and a notice that's edited on both sides is flagged for reconciling. Translators confirm each pair, helped by a glossary and a check on figures, and editors publish it to a page that anyone can read. An editor can also set a time for a notice to go up, and one for it to come down. Anyone on the staff can start a notice from a copy of another. NOTES.md has the rules.

A title, text, note or term is refused if it looks blank: that is, if it has only white space, control characters and Unicode's default ignorable characters, which include U+00AD, U+200B to U+200F, U+2060 and U+FEFF. That's the limit of the rule. Anything else counts as visible even if it's drawn as nothing, as the blank Braille pattern U+2800 is, and people's names aren't held to it.

The app itself is in both languages too. Its own Welsh, in site/catalogs/cy.json and src/account_mail.stet, hasn't been read by a qualified translator.

## Starting it

    ADMIN_EMAIL=you@example.com ADMIN_PASSWORD=a-long-password stet run --watch

The public page is at http://127.0.0.1:8081, and Staff leads to the board. The admin can do every step, and invites the others from People. Admins can demote or disable each other. `stet run` prints each invitation in place of mailing it. It needs Node 22.15 or later, and test/large.py needs Python.

    stet test     # add --scripts to run the built server too
    stet prove
    stet accept   # after the saved types change

slow/same_minute.py isn't part of those, since it waits for the real clock. Its first lines say how to run it.

## What's proved
The numbers are the rules in NOTES.md. The proofs take Stet's store, sign-in and sending of requests on trust, and say nothing of a call that panics, which saves nothing.

**Of every change that the server can save,** including by a route that's added later (src/state.stet). These are also checked as each change is made.
- A pair goes on the public page only if it's the one that a translator last confirmed, for that notice or before it was copied, and neither text has been edited since (1).
- A copy starts with just its original's texts, agreement, job and topic, in the name of whoever copied it. It has no date, times or marks, and isn't archived (1, 3, 5). Which notice it was copied from never changes.
- What's on the public page changes only by an editor's or an admin's decision, made then or beforehand, which is in the notice's history as a Publish or a Take down. No edit, confirmation or change of topic alters it (2, 17).
- Only an editor or an admin sets a time, in their own name, and it's then in the future. Without one of them, a notice goes up only from its time to go up and before its time to come down, and comes down only from that time (15).
- While a notice stays scheduled, its texts, agreement, topic and date don't change (16).
- No change leaves a scheduled notice with a job, archived, or coming down at or before its time to go up. None leaves a time to come down on a notice that's neither public nor scheduled, and a public notice's is the one that visitors' queries go by (15). These are also checked of the rows that a new release starts with.
- A time changes only with an entry that gives it before and after (18). No comment, confirmation or taken job changes one, and Take down and archiving leave none.
- Any edit opens a job, which only a confirmation by a translator or an admin closes (3).
- Edits to both sides are confirmed only with a note of how they were reconciled, and a one-way job never changes its source (5, 6).
- No notice is deleted, each change to one adds to its history, and no entry there is ever changed (8).
- Each entry has who acted, when, and the wording before and after. A timed one names the editor in whose name the time was set, and has that time. It says just when wording was written, confirmed or reconciled, and when a notice was copied, published, taken down, archived or restored. Telling a draft from an edit, and the entries for comments and taken jobs, are only tested.
- Once a notice is drafted, its topic or date changes only with an entry that gives both before and after, and no other entry gives them (13). That entry is a change of topic or date, or else a Publish, which only clears the date (7).
- No new title, text, comment, reconciliation note or glossary term looks blank. Which characters count as blank is only tested.
- An archived notice is off the public page and stays as it is, and only an editor or an admin archives or restores one (11). The first of those is also checked of the rows that a new release starts with. The other rules don't look at rows that were saved earlier.
- Only a translator or an admin changes the glossary, and only an admin sets someone else's name.

**Of what each request does,** whatever it sends and whatever is saved (src/promises.stet). No other route can change a text, an agreement, a topic, a date or the public page, and the only other code that can is the timers' (src/main.stet). A new method in src/state.stet can't save a notice's new contents either, but one could write to the public page, and would be held only to the rules above.
- A confirmation is accepted just when it's a translator's or an admin's, names the latest version of both texts, has a job to close, has nothing blank in what the translator may write, and keeps rules 5, 6 and 11. It saves the pair that was sent. However long ago the server sent those versions, the texts are still the ones that it sent with them (4).
- An edit is accepted just when it began from the wording that's saved, has wording of its own that doesn't look blank, and isn't to an archived notice. It saves what was typed, and changes no other text. A draft never replaces a notice, and a new topic or date is saved only over the one that its sender saw. Publishing clears only a date that the editor was sent (7).
- Copy is accepted just when the notice exists, its latest versions and topic were sent, and neither title nor text looks blank. The copy is a new notice, with the wording and the topic that the server sent, however long ago. It's ready just if the original has no job. Copying changes no other notice or history, and nothing on the public page (19, 20).
- No edit, change of topic or date, comment, confirmation, taken or returned job, editor's decision or timer changes another notice, its history or what visitors see of it (19). A route that's added later has to be listed in that proof.
- Publish is accepted just when an editor or an admin has seen the notice and its times as they stand, its time to come down hasn't passed, and there's an agreed pair or topic to put up. If it's sent with a time, it may be refused for that too, and otherwise it keeps the notice's time to come down. It puts up the pair and the topic that the server sent them, however long ago (10). Take down is accepted just when they've seen a published notice as it stands, before its time to come down. Neither alters what visitors see of another notice.
- An editor's change to a time is accepted only if they've seen the notice and its times as they stand. They schedule the pair and the topic that the server sent them, however long ago, and never with a job open (16).
- When a notice's timer runs, it's refused just if nothing is due. If the time to come down has come, the notice is then off the public page. Otherwise its confirmed pair and its topic go up, dated then, with no job open (15, 16). That the timers do run, within a minute and after a restart, is only tested.
- The pair and the topic that a notice's screen is sent as public are the ones that visitors are sent, and it's sent none if they aren't (12).

That the page shows what it was sent, marks what Publish will change, sends back the versions that were read, allows Publish only while the pair is on the screen, and asks before publishing a scheduled notice, is only tested.

**Of what visitors are sent** (src/privacy.stet and src/noticeboard.stet).
- The two public queries give the same reply, or the same refusal, at any one moment, whatever drafts, schedules, comments, names and glossary there are (9, 15). That doesn't cover how long they take, a public query that's added later, or the sign-in and password forms.
- Each pair and topic that they send is the published one for its notice, with the date that it was last published, and neither sends a notice from its time to come down (15). Until then, a published notice can always be read at its own address. Whether it's called an update, that the list's count leaves out what has come down, and that a time to come down can't be told in advance, are only tested.

**Of the job and the stage that a notice's screen is sent** (src/notice.stet, src/stage.stet and src/promises.stet): the job runs away from the edited language, and is a reconciliation exactly when both were edited. That the board's cards carry that stage is only tested.

## What's only tested
Everything on the page, including the marked changes, the lanes and the warnings. On the server:
- That the public list misses no published notice, and searching, ordering and "needed by" dates.
- That a fair draft, change of topic, comment, archiving or restoring is accepted, and that the last two are refused from a screen that's out of date.
- That a fair time is accepted and saved as it was typed, reading it by the UK's clocks, the mark on a cancelled schedule, and which notices are Scheduled or Ended.
- That a copy's history begins with just one entry, which links to the original, and that a published copy looks to visitors like any new notice (20).
- That every entry of a long history is on one of its pages, and is sent as it was saved.
- That what an earlier release saved still opens and can be corrected (14). src/old_data.tests starts the server on test/old_data, which that release wrote.
- Taking jobs, the glossary's contents, accounts, and keeping visitors and disabled accounts out of the staff's routes.
- That the sign-in and password forms don't show who has an account, and that a notice's id doesn't show when it was drafted.

The tests compare generated runs of work, copies, waits and outages with a plain model (src/routes.tests), and all that a visitor is sent with and without unpublished work (src/access.tests). They try runs of events on an open job screen, and of presses on an editor's, and compare what a notice's screen marks with what visitors get. They cover races in a few orders each, lost replies and crashes, and run 2,000 notices through the built server. src/scheduling.tests follows notices through their set times, on a simulated clock, and src/copying.tests follows copies.

## Finding your way
- src/notice.stet is how a notice changes, and src/state.stet with src/rules.stet is what every change is held to. src/access.stet and src/roles.stet say who may do what. src/publishing.stet sets a notice's times, and src/timers.stet carries them out.
- site/src/ has a file for each screen. Each keeps its words in a `Say` table, and `stet build` lists any that lack Welsh in site/tmp/cy.missing.json.
- The page uses Stet's data table, diff view, tabs, menus, dialogs and toasts. It leaves widgets/relative_time, since Chromium has no Welsh for it; extra/sortable, since a card's lane is worked out and can't be chosen; and extra/panes, since the two languages always get equal room. The forms for a notice's times aren't dialogs, which would cover the pair that's being scheduled.

## Putting it online
Stet's pages are experimental, and `stet doc KNOWN.pages` lists their known bugs.

For a hosting service, run `stet release --verify --target x86_64-linux-gnu` and then `stet deploy docker`, which adds a Dockerfile and out/backup. Ship everything in out/, and give it these settings. `stet doc DEPLOY BACKUPS` has the rest.
- HOST=0.0.0.0 serves other machines, and PORT is 8080 by default. HOSTS lists the names that people call it by, separated by commas, such as notes.example.com or a router's nas.lan or nas.fritz.box. The server refuses any other, apart from an address or a local name such as localhost.
- STET_BEHIND_PROXY=https says that a proxy in front of it handles TLS. With no proxy, as on a local network, set it to `none`. Passwords and cookies then travel unencrypted.
- DATA is the folder that it saves in, which has to be on a disk that lasts. After the first start, set DATA_THERE=1, so that it won't start empty if that disk is missing. Back it up with `out/backup --from FOLDER --to NEW_FOLDER`, and never with cp.
- ADMIN_EMAIL and ADMIN_PASSWORD add an admin. Use an address that's yours, since its mail can reset the password. If no admin can sign in, a new address adds another.
- SMTP is the mail relay's HOST:PORT, and SMTP_LOGIN is user:password@HOST if it needs a login. MAIL_FROM is the sender's address, and SITE_URL is where a mail's links lead.

Notices and their history now keep times, and which notices are copies. A release from before that may not start on what this one saves, so take a backup before you upgrade.

Set times go by the server's clock, so keep that right. Nothing goes up while the server is off or can't save, but visitors stop getting a notice at its time to come down regardless. The UK's changes of clocks are built into the program, so if the law on those changes, build it again with a newer Stet and check the times that are already set.

One account can save 100,000 times a day, and further saves are refused with 429. At the largest size that could be 3 GB of history, all of which is held in memory and never deleted. Once the disk is full, or three quarters of the memory limit is in use, everyone's saves are refused with 507. Visitors and staff can still read, and a small reserve lets most sign-ins and admins' changes through. Disable the account that filled it, and give the server more disk or memory. STET_MEMORY sets the limit, as in 2G, and otherwise it's the container's or the machine's.
