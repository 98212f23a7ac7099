# Both Languages Together

This is a web app for a Welsh council's public notices. It keeps each notice's Welsh and English in step, so that visitors only ever read two texts that agree.

An officer drafts or edits a notice in either language. That opens a job on the other language, which shows the wording that has changed since the two last agreed. If both were edited, the notice is flagged for reconciling. A translator does the job, helped by a glossary and a check on figures, and confirms the pair. An editor then publishes it to a page that anyone can read, either at once or at a set time, and can also set a time for it to come down. Anyone on the staff can start a notice from a copy of another. The app's own words are in both languages too, and NOTES.md has its rules.

## Running it
You need Stet and Node 22.15 or later. This starts the app with one admin, who can do every step:

    ADMIN_EMAIL=you@example.com ADMIN_PASSWORD=a-long-password stet run --watch

Then take a notice through from start to finish.

1. **Sign in.** Open http://127.0.0.1:8081, which is the public page, and press Staff. Sign in with the address and the password above.
2. **Draft a notice.** Press "Draft a notice", and choose English. Type the title `Bins` and the text `Bins go out on Monday.`, and press "Send for translation". The notice is marked "English → Welsh".
3. **Translate and confirm it.** Press Translate. Type the Welsh title `Biniau` and the Welsh text `Biniau allan ddydd Llun.`, and press "Confirm that both agree". It's now "Ready to publish".
4. **Publish it.** Press Publish, and it's marked "Published".
5. **Edit it.** Press Edit above the English, change Monday to Friday, and press Save. It's "English → Welsh" again, with the changed word marked.
6. **See what visitors get.** Press "Public page". It still says "Biniau allan ddydd Llun." and "Bins go out on Monday.", and will until the Welsh has been confirmed and an editor publishes the new pair.

The admin invites officers, translators, editors and other admins from People. `stet run` prints each invitation in place of mailing it.

## Limits

**Publishing and times**
- A copy of a scheduled notice can be published at once, and nothing on the copy says that its original is scheduled.
- Publish asks first on a scheduled notice, but "Publish until…" doesn't. Its form's button says "Publish now".
- Archive and Take down drop a schedule without saying so. Only the history shows it.
- If a scheduled revision is cancelled, its time to come down stays on the old pair.
- A visitor's page that's already open can go on showing a notice after its time to come down.
- A "needed by" date that's given to a published notice isn't shown in its heading until there's a revision.

**Typing**
- Cancel drops an edit or a draft without asking.
- Visitors see the tabs in a text as single spaces, so a pasted table runs together.
- A title has up to 150 characters, a text 4,000, a comment or a reconciliation note 1,000, a glossary term 80 and a person's name 100.
- A title is one line, so it can't have any of U+000A to U+000D, U+0085, U+2028 or U+2029. A text may have them all.
- A title, text, comment, note or term is refused if it looks blank. That means that it has only white space, control characters and Unicode's default ignorable characters, such as U+00AD, U+200B to U+200F, U+2060 and U+FEFF. Among visible characters those are kept. Anything else counts as visible even if it's drawn as nothing, as the blank Braille pattern U+2800 is, and people's names aren't held to this rule.
- An earlier release may have saved a blank title or text, or a title with a line break. It has to be corrected when its language is next edited or translated into. Until then it can be translated from and published, but its notice can't be copied.

**Searching**
- Search misses Welsh mutations, so "Caerfyrddin" doesn't find "yng Nghaerfyrddin". It also misses words that are typed with punctuation, such as quotation marks.
- A job shows a glossary term whose English plural just adds an s, but misses plurals such as "libraries".
- People is searched by a role's English name, even on the Welsh page.

**Accounts and space**
- An admin isn't told that an invitation bounced. Only the server's log says so.
- One account can save 100,000 times a day. All that's saved is held in memory and never deleted, so one account could fill the server. "Putting it online" says what happens then.

**The app's own Welsh**
- No qualified translator has read it. It's in site/catalogs/cy.json and src/account_mail.stet.
- A form that's sent before the page's script has loaded is checked by the browser, in the browser's language.
- A change of language doesn't translate a toast, a question about a colleague's edit or a warning about a save that's already showing.

## What's proved
The numbers are the rules in NOTES.md. An admin counts as both a translator and an editor, "wording" is a title and its text, and a "date" is a "needed by" date.

The proofs are about the server, and none covers the page. They take Stet's store, sign-in and sending of requests on trust. They say nothing of a request or a timer that panics, which saves nothing.

**These are proved of every change that the server can save,** even by a route that's added later (src/state.stet). They're also checked as each change is made.
- A pair goes on the public page only if a translator confirmed it, and neither language has been edited since. For a copy, the original's confirmation counts (1).
- What's on the public page changes only when an editor publishes or takes down, at once or at a time that they set, and the history shows it. No edit, confirmation or change of topic alters it (2).
- Any edit opens a job, which only a translator's confirmation closes (3).
- Edits to both sides are confirmed only with a note of how they were reconciled. A translation never changes the wording that it was made from (5, 6).
- A copy starts with its original's wording, agreement, job and topic, in the name of whoever copied it. It has no date, times or cancelled mark, and isn't Ended or archived. So the original's schedule doesn't hold it back. Which notice it came from never changes.
- Only an editor sets a time, in their own name, and it has to be in the future. A notice goes up by itself only between its two times, and comes down by itself only once that time has come (14).
- While a notice stays scheduled, its wording, agreement, topic and date don't change (10).
- A scheduled notice has no job, isn't archived, and can't be set to come down at or before its time to go up. Only a public or a scheduled notice has a time to come down, and visitors' queries go by that same time (14).
- No comment, confirmation or taken job changes a time. Take down and archiving drop both.
- An archived notice is off the public page, and stays as it is, apart from comments. Only an editor archives or restores one (11).
- No notice is deleted, each change to one adds to its history, and no entry is ever changed (8).
- Each entry says who acted and when, and gives any change of wording, topic, date or times, before and after (7). One that a timer made names the editor who set it, and when it was due.
- An entry says that wording was written, confirmed or reconciled just when it was. The same goes for a notice being copied, published, taken down, archived or restored.
- A topic or a date changes only when someone saves a new one, or Publish clears the date (7).
- No new wording, comment, reconciliation note or glossary term looks blank. No new title has a line break.
- Only a translator changes the glossary, and only an admin sets someone else's name.
- Only an admin is recorded as an invitation's sender, and only by their own request.

A new release checks only two of these on what an earlier one saved: that archived notices are off the public page, and the point that begins "A scheduled notice has no job".

**These are proved of what each request does,** whatever it sends and however old the sender's screen is (src/promises.stet).
- A translator can't confirm if either language has changed since the server sent it to them (4). A confirmation saves the pair that they sent. It's otherwise refused only if there's no job, it has blank text or a title with a line break, or it would break rule 5, 6 or 11.
- An edit is accepted just when it began from the saved wording, doesn't look blank, has a title of one line, and isn't to an archived notice. It saves what was typed, and leaves the other language alone (7).
- A new topic or date is saved only over the one that its sender saw, and Publish clears only a date that the editor was sent (7).
- Copy is accepted just when the sender had the notice's latest edit and topic, no title or text looks blank, and each title is one line. The copy has that wording and topic, and is ready just if the original has no job.
- Copying changes no other notice or history, and nothing on the public page (15, 16). That a draft or a copy never replaces another notice is checked on every call.
- No other work on a notice, by the staff or a timer, changes another notice, its history or what visitors see of it (15).
- An editor can publish, take down or change a time only if they were sent the notice as it now stands, and its time to come down hasn't passed. Take down then always works on a public notice, and so does a plain Publish if there's an agreed pair or a topic to put up.
- An editor publishes or schedules exactly the pair and the topic that the server sent them, and never with a job open (10). A plain Publish keeps the time to come down.
- When a notice's timer runs, it does what's due, and nothing early. If the time to come down has come, the notice is then off the public page. Otherwise its confirmed pair and its topic go up, dated then (10, 14).
- What the staff are sent as a notice's public pair and topic is what visitors are sent (12).
- The job that a notice's screen is sent runs away from the edited language, and is a reconciliation just when both were edited. Its stage says the same, unless it's archived (src/notice.stet and src/stage.stet).
- An admin who is disabled or given another role is left as the recorded sender of no invitation (17). That a record goes only once its invitation has been accepted or withdrawn is checked on every call. That inviting makes the record, and that a withdrawn link is refused, are only tested.

These cover today's routes. A new one can't change wording, an agreement, a topic, a date or the public page until it's listed in src/main.stet. But it could set a notice's times, or reach the public page by a new method in src/state.stet, and would then be held only to the first list.

**These are proved of what visitors are sent** (src/privacy.stet and src/noticeboard.stet).
- The two public queries depend only on what's published and its time to come down. No draft, waiting revision, comment, name or glossary term makes any difference to a reply or a refusal (9, 14). That doesn't cover how long they take, the sign-in and password forms, or a query that's added later.
- Each notice that they send has its published pair and topic, and the day that it was last published.
- A published notice can be read at its own address until its time to come down, and from then on neither query sends it (14). That doesn't cover a page that's already open.

## What's only tested
Everything on the page is only tested. That includes showing what it was sent, marking what has changed, sending back the versions that were read, allowing Publish only while the pair is on the screen, asking before it publishes a scheduled notice, what a change of language does and the language of its refusals (18), and keeping what's being typed through Copy (19).

These things on the server are only tested too.
- The public list misses no published notice, counts only those that are up, and says which are updates. Visitors can't tell a time to come down in advance.
- Searching, ordering and "needed by" dates work, and the board's cards carry the right stage.
- The timers do run, within a minute and after a restart.
- The characters that count as blank or as line breaks, and the longest that each text may be, are as "Limits" says.
- A fair draft, change of topic, comment, archiving or restoring is accepted, and the last two are refused from a screen that's out of date.
- A fair time, including one for "Publish until…", is accepted, read by the UK's clocks and saved as it was typed. The right notices are Scheduled, Ended or marked as cancelled.
- A copy's history begins with just one entry, which links to the original, and a published copy looks to visitors like any new notice (16).
- Every entry of a long history is on one of its pages, and is sent as it was saved. An entry tells a draft from an edit, and is right about comments and taken jobs.
- What an earlier release saved still opens and can be corrected (13). src/saved_blank_text.tests and src/saved_invitations_and_line_breaks.tests start the server on what two of them wrote.
- Taking jobs, the glossary's contents and accounts work, and visitors and disabled accounts are kept out of the staff's routes.
- The sign-in and password forms don't show who has an account, and a notice's id doesn't show when it was drafted.

The tests compare generated runs of work, copies, waits and outages with a plain model (src/routes.tests), and all that a visitor is sent with and without unpublished work (src/access.tests). They try runs of events on an open job screen, and of presses on an editor's, and compare what a notice's screen marks with what visitors get. They cover races in a few orders each, lost replies and crashes, and run 2,000 notices and 2,000 invitations through the built server. src/scheduling.tests follows notices through their set times, on a simulated clock, and src/copying.tests follows copies. src/invitations.tests compares runs of changes to accounts with a model of its own. src/readme.tests follows the example above.

## Working on it

    stet test     # add --scripts to run the built server too, which needs Python
    stet prove
    stet accept   # after the saved types change

slow/same_minute.py isn't part of those, since it waits for the real clock. Its first lines say how to run it, and AGENTS.md says what a change has to keep to.

- src/notice.stet is how a notice changes, and src/state.stet with src/rules.stet is what every change is held to. src/access.stet and src/roles.stet say who may do what. src/publishing.stet sets a notice's times, and src/timers.stet carries them out.
- share/typed_text.stet and src/text_checks.stet say what may be typed. src/helpers/ has what the tests share.
- site/src/ has a file for each screen. Each keeps its words in a `Say` table, and `stet build` lists any that lack Welsh in site/tmp/cy.missing.json.
- The page uses Stet's data table, diff view, tabs, menus, dialogs and toasts. It leaves widgets/relative_time, since Chromium has no Welsh for it; extra/sortable, since a card's lane is worked out and can't be chosen; and extra/panes, since the two languages always get equal room. The forms for a notice's times aren't dialogs, which would cover the pair that's being scheduled.

## Putting it online
Stet's pages are experimental.

For a hosting service, run `stet release --verify --target x86_64-linux-gnu` and then `stet deploy docker`, which adds a Dockerfile and out/backup. Ship everything in out/, and give it these settings.
- HOST=0.0.0.0 serves other machines, and PORT is 8080 by default. HOSTS lists the names that people call it by, separated by commas, such as notes.example.com or a router's nas.lan or nas.fritz.box. The server refuses any other, apart from an address or a local name such as localhost.
- STET_BEHIND_PROXY=https says that a proxy in front of it handles TLS. With no proxy, as on a local network, set it to `none`. Passwords and cookies then travel unencrypted.
- DATA is the folder that it saves in, which has to be on a disk that lasts. After the first start, set DATA_THERE=1, so that it won't start empty if that disk is missing. Back it up with `out/backup --from FOLDER --to NEW_FOLDER`, and never with cp.
- ADMIN_EMAIL and ADMIN_PASSWORD add an admin. Use an address that's yours, since its mail can reset the password. If no admin can sign in, a new address adds another.
- SMTP is the mail relay's HOST:PORT, and SMTP_LOGIN is user:password@HOST if it needs a login. MAIL_FROM is the sender's address, and SITE_URL is where a mail's links lead.

Set times go by the server's clock, so keep that right. Nothing goes up while the server is off or can't save, but visitors stop getting a notice at its time to come down regardless. The UK's changes of clocks are built into the program, so if the law on those changes, build it again with a newer Stet and check the times that are already set.

An account's saves beyond its 100,000 a day are refused with 429. At the largest size, that many could be 3 GB of history. Once the disk is full, or three quarters of the memory limit is in use, everyone's saves are refused with 507. Visitors and staff can still read, and a small reserve lets most sign-ins and admins' changes through. Disable the account that filled it, and give the server more disk or memory. STET_MEMORY sets the limit, as in 2G, and otherwise it's the container's or the machine's.

### Upgrading
Take a backup before you upgrade, since an earlier release may not start on what a later one has saved.

An invitation from a release that didn't keep senders goes on working for the rest of its week, whoever is disabled or demoted. After you upgrade from one of those, look through the people who are marked Invited in People. Withdraw any that you don't expect, or invite them again, which gives the invitation a sender.
