# Both Languages Together

A council's editorial board that keeps Welsh and English notices in step. Officers draft and edit in either language. Each edit opens a job on the other one, which shows the wording changed since the two last agreed, and a notice that's edited on both sides is flagged for reconciling. Translators confirm each pair, helped by a glossary and a check on figures, and editors publish it to a page that anyone can read. An editor can also set a time for a notice to go up, and one for it to come down. Anyone on the staff can start a notice from a copy of another. NOTES.md has the rules.

A title, text, note or term is refused if it looks blank: that is, if it has only white space, control characters and Unicode's default ignorable characters, which include U+00AD, U+200B to U+200F, U+2060 and U+FEFF. That's the limit of the rule. Anything else counts as visible even if it's drawn as nothing, as the blank Braille pattern U+2800 is, and people's names aren't held to it.

The app itself is in both languages too. Its own Welsh, in site/catalogs/cy.json and src/account_mail.stet, hasn't been read by a qualified translator. Its refusals are in the page's language, whatever the browser's is, except that the browser itself checks a form that's sent before the page's script has loaded. A change of language doesn't translate a toast, a question about a colleague's edit or a warning about a save that's already showing.

## Starting it

    ADMIN_EMAIL=you@example.com ADMIN_PASSWORD=a-long-password stet run --watch

The public page is at http://127.0.0.1:8081, and Staff leads to the board. The admin can do every step, and invites the others from People. Admins can demote or disable each other, which withdraws the other's unused invitations. `stet run` prints each invitation in place of mailing it. It needs Node 22.15 or later, and the scripts in test/ need Python.

    stet test     # add --scripts to run the built server too
    stet prove
    stet accept   # after the saved types change

slow/same_minute.py isn't part of those, since it waits for the real clock. Its first lines say how to run it.

## What's proved
The numbers are the rules in NOTES.md. An admin counts as both a translator and an editor, "wording" is a title and its text, and a "date" is a "needed by" date.

The proofs are about the server, and none covers the page. They take Stet's store, sign-in and sending of requests on trust. They say nothing of a request or a timer that panics, which saves nothing.

**Of every change that the server can save,** even by a route that's added later (src/state.stet). These are also checked as each change is made.
- A pair goes on the public page only if a translator confirmed it, and neither language has been edited since. For a copy, the original's confirmation counts (1).
- What's on the public page changes only when an editor publishes or takes down, at once or at a time that they set, and the history shows it. No edit, confirmation or change of topic alters it (2, 17).
- Any edit opens a job, which only a translator's confirmation closes (3).
- Edits to both sides are confirmed only with a note of how they were reconciled. A translation never changes the wording that it was made from (5, 6).
- A copy starts with its original's wording, agreement, job and topic, in the name of whoever copied it. It has no date, times or cancelled mark, and isn't Ended or archived. So the original's schedule doesn't hold it back. Which notice it came from never changes.
- Only an editor sets a time, in their own name, and it has to be in the future. A notice goes up by itself only between its two times, and comes down by itself only once that time has come (15).
- While a notice stays scheduled, its wording, agreement, topic and date don't change (16).
- A scheduled notice has no job, isn't archived, and can't be set to come down at or before its time to go up. Only a public or a scheduled notice has a time to come down, and visitors' queries go by that same time (15).
- No comment, confirmation or taken job changes a time. Take down and archiving drop both.
- An archived notice is off the public page, and stays as it is, apart from comments. Only an editor archives or restores one (11).
- No notice is deleted, each change to one adds to its history, and no entry is ever changed (8).
- Each entry says who acted and when, and gives any change of wording, topic, date or times, before and after (13, 18). One that a timer made names the editor who set it, and when it was due.
- An entry says that wording was written, confirmed or reconciled just when it was. The same goes for a notice being copied, published, taken down, archived or restored.
- A topic or a date changes only when someone saves a new one, or Publish clears the date (7).
- No new wording, comment, reconciliation note or glossary term looks blank. No new title has a line break.
- Only a translator changes the glossary, and only an admin sets someone else's name.
- Only an admin is recorded as an invitation's sender, and only by their own request.

A new release checks only two of these on what an earlier one saved: that archived notices are off the public page, and the point that begins "A scheduled notice has no job".

**Of what each request does,** whatever it sends and however old the sender's screen is (src/promises.stet).
- A translator can't confirm if either language has changed since the server sent it to them (4). A confirmation saves the pair that they sent. It's otherwise refused only if there's no job, it has blank text or a title with a line break, or it would break rule 5, 6 or 11.
- An edit is accepted just when it began from the saved wording, doesn't look blank, has a title of one line, and isn't to an archived notice. It saves what was typed, and leaves the other language alone (7).
- A new topic or date is saved only over the one that its sender saw, and Publish clears only a date that the editor was sent (7).
- Copy is accepted just when the sender had the notice's latest edit and topic, no title or text looks blank, and each title is one line. The copy has that wording and topic, and is ready just if the original has no job.
- Copying changes no other notice or history, and nothing on the public page (19, 20). That a draft or a copy never replaces another notice is checked on every call.
- No other work on a notice, by the staff or a timer, changes another notice, its history or what visitors see of it (19).
- An editor can publish, take down or change a time only if they were sent the notice as it now stands, and its time to come down hasn't passed. Take down then always works on a public notice, and so does a plain Publish if there's an agreed pair or a topic to put up.
- An editor publishes or schedules exactly the pair and the topic that the server sent them, and never with a job open (10, 16). A plain Publish keeps the time to come down.
- When a notice's timer runs, it does what's due, and nothing early. If the time to come down has come, the notice is then off the public page. Otherwise its confirmed pair and its topic go up, dated then (15, 16).
- What the staff are sent as a notice's public pair and topic is what visitors are sent (12).
- The job that a notice's screen is sent runs away from the edited language, and is a reconciliation just when both were edited. Its stage says the same, unless it's archived (src/notice.stet and src/stage.stet).
- An admin who is disabled or given another role is left as the recorded sender of no invitation (21). That a record goes only once its invitation has been accepted or withdrawn is checked on every call. That inviting makes the record, and that a withdrawn link is refused, are only tested.

These cover today's routes. A new one can't change wording, an agreement, a topic, a date or the public page until it's listed in src/main.stet. But it could set a notice's times, or reach the public page by a new method in src/state.stet, and would then be held only to the first list.

**Of what visitors are sent** (src/privacy.stet and src/noticeboard.stet).
- The two public queries depend only on what's published and its time to come down. No draft, waiting revision, comment, name or glossary term makes any difference to a reply or a refusal (9, 15). That doesn't cover how long they take, the sign-in and password forms, or a query that's added later.
- Each notice that they send has its published pair and topic, and the day that it was last published.
- A published notice can be read at its own address until its time to come down, and from then on neither query sends it (15). A page that's already open can go on showing it.

## What's only tested
Everything on the page. That includes showing what it was sent, marking what has changed, sending back the versions that were read, allowing Publish only while the pair is on the screen, asking before it publishes a scheduled notice, what a change of language does and the language of its refusals (22), and keeping what's being typed through Copy (23).

On the server:
- That the public list misses no published notice, counts only those that are up, and says which are updates. That visitors can't tell a time to come down in advance.
- Searching, ordering, "needed by" dates, and that the board's cards carry the right stage.
- That the timers do run, within a minute and after a restart.
- Which characters count as blank, and which as line breaks.
- That a fair draft, change of topic, comment, archiving or restoring is accepted, and that the last two are refused from a screen that's out of date.
- That a fair time, including one for "Publish until…", is accepted and saved as it was typed, reading it by the UK's clocks, the mark on a cancelled schedule, and which notices are Scheduled or Ended.
- That a copy's history begins with just one entry, which links to the original, and that a published copy looks to visitors like any new notice (20).
- That every entry of a long history is on one of its pages, and is sent as it was saved. That an entry tells a draft from an edit, and what it says of comments and taken jobs.
- That what an earlier release saved still opens and can be corrected (14). src/saved_blank_text.tests and src/saved_invitations_and_line_breaks.tests start the server on what two of them wrote.
- Taking jobs, the glossary's contents, accounts, and keeping visitors and disabled accounts out of the staff's routes.
- That the sign-in and password forms don't show who has an account, and that a notice's id doesn't show when it was drafted.

The tests compare generated runs of work, copies, waits and outages with a plain model (src/routes.tests), and all that a visitor is sent with and without unpublished work (src/access.tests). They try runs of events on an open job screen, and of presses on an editor's, and compare what a notice's screen marks with what visitors get. They cover races in a few orders each, lost replies and crashes, and run 2,000 notices and 2,000 invitations through the built server. src/scheduling.tests follows notices through their set times, on a simulated clock, and src/copying.tests follows copies. src/invitations.tests compares runs of changes to accounts with a model of its own.

## Finding your way
- src/notice.stet is how a notice changes, and src/state.stet with src/rules.stet is what every change is held to. src/access.stet and src/roles.stet say who may do what. src/publishing.stet sets a notice's times, and src/timers.stet carries them out.
- site/src/ has a file for each screen. Each keeps its words in a `Say` table, and `stet build` lists any that lack Welsh in site/tmp/cy.missing.json.
- The page uses Stet's data table, diff view, tabs, menus, dialogs and toasts. It leaves widgets/relative_time, since Chromium has no Welsh for it; extra/sortable, since a card's lane is worked out and can't be chosen; and extra/panes, since the two languages always get equal room. The forms for a notice's times aren't dialogs, which would cover the pair that's being scheduled.

## Putting it online
Stet's pages are experimental, and `stet doc KNOWN.pages` lists their known bugs.

For a hosting service, run `stet release --verify --target x86_64-linux-gnu` and then `stet deploy docker`, which adds a Dockerfile and out/backup. Ship everything in out/, and give it these settings. `stet doc DEPLOY BACKUPS` has the rest.
- HOST=0.0.0.0 serves other machines, and PORT is 8080 by default. HOSTS lists the names that people call it by, separated by commas, such as notes.example.com or a router's nas.lan or nas.fritz.box. The server refuses any other, apart from an address or a local name such as localhost.
- STET_BEHIND_PROXY=https says that a proxy in front of it handles TLS. With no proxy, as on a local network, set it to `none`. Passwords and cookies then travel unencrypted.
- DATA is the folder that it saves in, which has to be on a disk that lasts. After the first start, set DATA_THERE=1, so that it won't start empty if that disk is missing. Back it up with `out/backup --from FOLDER --to NEW_FOLDER`, and never with cp.
- ADMIN_EMAIL and ADMIN_PASSWORD add an admin. Use an address that's yours, since its mail can reset the password. If no admin can sign in, a new address adds another.
- SMTP is the mail relay's HOST:PORT, and SMTP_LOGIN is user:password@HOST if it needs a login. MAIL_FROM is the sender's address, and SITE_URL is where a mail's links lead.

Notices and their history now keep times, and which notices are copies, and invitations keep their sender. A release from before that may not start on what this one saves, so take a backup before you upgrade.

An invitation that an earlier release sent has no known sender, so it goes on working for the rest of its week, whoever is disabled or demoted. After you upgrade, look through those who are marked Invited in People. Withdraw any that you don't expect, or invite them again, which gives the invitation a sender.

Set times go by the server's clock, so keep that right. Nothing goes up while the server is off or can't save, but visitors stop getting a notice at its time to come down regardless. The UK's changes of clocks are built into the program, so if the law on those changes, build it again with a newer Stet and check the times that are already set.

One account can save 100,000 times a day, and further saves are refused with 429. At the largest size that could be 3 GB of history, all of which is held in memory and never deleted. Once the disk is full, or three quarters of the memory limit is in use, everyone's saves are refused with 507. Visitors and staff can still read, and a small reserve lets most sign-ins and admins' changes through. Disable the account that filled it, and give the server more disk or memory. STET_MEMORY sets the limit, as in 2G, and otherwise it's the container's or the machine's.
