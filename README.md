# Both Languages Together

A council's editorial board that keeps Welsh and English notices in step. Officers draft and edit in either language. Each edit opens a job on the other one, which shows the wording changed since the two last agreed, and a notice that's edited on both sides is flagged for reconciling. Translators confirm each pair, helped by a glossary and a check on figures, and editors publish it to a page that anyone can read. NOTES.md has the rules and the open questions.

The app itself is in both languages too. Its own Welsh, in site/catalogs/cy.json and src/account_mail.stet, hasn't been read by a qualified translator.

## Starting it

    ADMIN_EMAIL=you@example.com ADMIN_PASSWORD=a-long-password stet run --watch

The public page is at http://127.0.0.1:8081, and Staff leads to the board. The admin can do every step, and invites the others from People. Admins can demote or disable each other. `stet run` prints each invitation in place of mailing it. It needs Node 22.15 or later, and test/large.py needs Python.

    stet test     # add --scripts to run the built server too
    stet prove
    stet accept   # after the saved types change

## What's proved
These are proved of every change that the server can save, taking Stet's store and sign-in on trust. They're also checked as each change is made.
- A pair goes on the public page only if it's the one that a translator last confirmed, and neither text has been edited since.
- Only an editor or an admin changes the public page, and no edit or confirmation does.
- Any edit opens a job, which only a confirmation by a translator or an admin closes.
- A confirmation is saved only if it names the latest version of both texts, and every change of wording makes a new version. That the page names the versions which the translator opened is only tested.
- Edits to both sides are confirmed only with a note of how they were reconciled, and a one-way job never changes its source.
- No notice is deleted, each change to one adds to its history, and no entry there is ever changed. What the entries say is only tested.

These are proved of the functions that decide them.
- A job runs away from the edited language, and is a reconciliation exactly when both were edited.
- A notice accepts every confirmation that keeps those rules. That the server then saves it is only tested.
- Each pair that the two public queries send is the published one for its notice, and neither query can look inside a draft or its history.

## What's only tested
Everything on the page, including the marked changes, the lanes and the warnings. On the server: searching and ordering, dates, archiving, the glossary, accounts, and refusing an edit or an editor's decision from a screen that's out of date. The tests cover races, lost replies, crashes and strangers, compare all that a visitor is sent with and without unpublished work, and run 2,000 notices through the built server.

## Finding your way
- src/notice.stet is how a notice changes, and src/state.stet with src/rules.stet is what every change is held to. src/access.stet and src/roles.stet say who may do what.
- site/src/ has a file for each screen. Each keeps its words in a `Say` table, and `stet build` lists any that lack Welsh in site/tmp/cy.missing.json.
- The page uses Stet's data table, diff view, tabs, menus, dialogs and toasts. It leaves widgets/relative_time, since Chromium has no Welsh for it; extra/sortable, since a card's lane is worked out and can't be chosen; and extra/panes, since the two languages always get equal room.

## Putting it online
Stet's pages are experimental, and `stet doc KNOWN.pages` lists their known bugs.

For a hosting service, run `stet release --verify --target x86_64-linux-gnu` and then `stet deploy docker`, which adds a Dockerfile and out/backup. Ship everything in out/, and give it these settings. `stet doc DEPLOY BACKUPS` has the rest.
- HOST=0.0.0.0 serves other machines, and PORT is 8080 by default. HOSTS lists the names that people call it by, separated by commas, such as notes.example.com or a router's nas.lan or nas.fritz.box. The server refuses any other, apart from an address or a local name such as localhost.
- STET_BEHIND_PROXY=https says that a proxy in front of it handles TLS. With no proxy, as on a local network, set it to `none`. Passwords and cookies then travel unencrypted.
- DATA is the folder that it saves in, which has to be on a disk that lasts. After the first start, set DATA_THERE=1, so that it won't start empty if that disk is missing. Back it up with `out/backup --from FOLDER --to NEW_FOLDER`, and never with cp.
- ADMIN_EMAIL and ADMIN_PASSWORD add an admin. Use an address that's yours, since its mail can reset the password. If no admin can sign in, a new address adds another.
- SMTP is the mail relay's HOST:PORT, and SMTP_LOGIN is user:password@HOST if it needs a login. MAIL_FROM is the sender's address, and SITE_URL is where a mail's links lead.
