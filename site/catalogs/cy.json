{
  "deps/extra/data_table/data_table.Say.table_ascending: {column}, ascending": "{column}, esgynnol",
  "deps/extra/data_table/data_table.Say.table_blank: (blank)": "(gwag)",
  "deps/extra/data_table/data_table.Say.table_clear_filters: Clear filters": "Clirio'r hidlyddion",
  "deps/extra/data_table/data_table.Say.table_clear_selection: Clear selection": "Clirio'r dewis",
  "deps/extra/data_table/data_table.Say.table_columns: Columns": "Colofnau",
  "deps/extra/data_table/data_table.Say.table_descending: {column}, descending": "{column}, disgynnol",
  "deps/extra/data_table/data_table.Say.table_filter: Filter by {column}": "Hidlo yn ôl {column}",
  "deps/extra/data_table/data_table.Say.table_filter_in_use: Filter by {column} ({count, number})": "Hidlo yn ôl {column} ({count, number})",
  "deps/extra/data_table/data_table.Say.table_loading: Loading…": "Wrthi'n llwytho…",
  "deps/extra/data_table/data_table.Say.table_no: No": "Na",
  "deps/extra/data_table/data_table.Say.table_no_matches: No results": "Dim canlyniadau",
  "deps/extra/data_table/data_table.Say.table_no_matches_hint: Try other words, or fewer filters.": "Rhowch gynnig ar eiriau eraill, neu lai o hidlyddion.",
  "deps/extra/data_table/data_table.Say.table_no_rows: Nothing here yet": "Dim byd yma eto",
  "deps/extra/data_table/data_table.Say.table_number: {n, number}": "{n, number}",
  "deps/extra/data_table/data_table.Say.table_page_size: Rows per page": "Rhesi fesul tudalen",
  "deps/extra/data_table/data_table.Say.table_reset: Reset": "Ailosod",
  "deps/extra/data_table/data_table.Say.table_resize: Resize {column}": "Newid maint {column}",
  "deps/extra/data_table/data_table.Say.table_search: Search": "Chwilio",
  "deps/extra/data_table/data_table.Say.table_select_all: Select all {total, number}": "Dewis pob un o'r {total, number}",
  "deps/extra/data_table/data_table.Say.table_select_page: Select all rows shown": "Dewis pob rhes a ddangosir",
  "deps/extra/data_table/data_table.Say.table_select_row: Select {row}": "Dewis {row}",
  "deps/extra/data_table/data_table.Say.table_selected: {count, number} of {total, number} selected": "{count, number} o {total, number} wedi'u dewis",
  "deps/extra/data_table/data_table.Say.table_showing: {first, number}–{last, number} of {total, number}": "{first, number}–{last, number} o {total, number}",
  "deps/extra/data_table/data_table.Say.table_sort: Sort by": "Trefnu yn ôl",
  "deps/extra/data_table/data_table.Say.table_sort_rank: {column}, sort {rank, number}": "{column}, trefn {rank, number}",
  "deps/extra/data_table/data_table.Say.table_unsorted: Default order": "Y drefn arferol",
  "deps/extra/data_table/data_table.Say.table_yes: Yes": "Ie",
  "deps/extra/data_table/pagination.Say.pagination_next: Next page": "Y dudalen nesaf",
  "deps/extra/data_table/pagination.Say.pagination_number: {page, number}": "{page, number}",
  "deps/extra/data_table/pagination.Say.pagination_page: Page {page, number}": "Tudalen {page, number}",
  "deps/extra/data_table/pagination.Say.pagination_pages: Pages": "Tudalennau",
  "deps/extra/data_table/pagination.Say.pagination_previous: Previous page": "Y dudalen flaenorol",
  "deps/extra/diff_view/diff_view.Say.added: Added": "Ychwanegwyd",
  "deps/extra/diff_view/diff_view.Say.blank_line: Blank line": "Llinell wag",
  "deps/extra/diff_view/diff_view.Say.bold: Bold": "Trwm",
  "deps/extra/diff_view/diff_view.Say.bullet: {level, plural, =1 {Bulleted item} other {Level # bulleted item}}": "{level, plural, =1 {Eitem fwled} other {Eitem fwled lefel #}}",
  "deps/extra/diff_view/diff_view.Say.changed_count: {count, plural, =0 {No changes} one {# paragraph changed} other {# paragraphs changed}}": "{count, plural, =0 {Dim newidiadau} other {Paragraffau wedi newid: #}}",
  "deps/extra/diff_view/diff_view.Say.code: Code": "Cod",
  "deps/extra/diff_view/diff_view.Say.counts: {added, number} added, {removed, number} removed": "Ychwanegwyd {added, number}, tynnwyd {removed, number}",
  "deps/extra/diff_view/diff_view.Say.deleted_file: Deleted": "Dilëwyd",
  "deps/extra/diff_view/diff_view.Say.file_count: {count, plural, one {# file} other {# files}}": "{count, plural, other {# ffeil}}",
  "deps/extra/diff_view/diff_view.Say.heading: {level, plural, =1 {Heading} other {Level # heading}}": "{level, plural, =1 {Pennawd} other {Pennawd lefel #}}",
  "deps/extra/diff_view/diff_view.Say.inline_layout: Inline": "Mewn llinell",
  "deps/extra/diff_view/diff_view.Say.italic: Italic": "Italig",
  "deps/extra/diff_view/diff_view.Say.joined: Paragraphs joined": "Unwyd y paragraffau",
  "deps/extra/diff_view/diff_view.Say.kind_changed: {old_kind} changed to {new_kind}": "Newidiwyd: {old_kind} → {new_kind}",
  "deps/extra/diff_view/diff_view.Say.layout: Layout": "Cynllun",
  "deps/extra/diff_view/diff_view.Say.link: Link to {address}": "Dolen i {address}",
  "deps/extra/diff_view/diff_view.Say.mark_added: {mark} added": "Ychwanegwyd: {mark}",
  "deps/extra/diff_view/diff_view.Say.mark_removed: {mark} removed": "Tynnwyd: {mark}",
  "deps/extra/diff_view/diff_view.Say.moved_away: Moved from here": "Symudwyd oddi yma",
  "deps/extra/diff_view/diff_view.Say.moved_here: Moved to here": "Symudwyd yma",
  "deps/extra/diff_view/diff_view.Say.new_file: New": "Newydd",
  "deps/extra/diff_view/diff_view.Say.no_changes: No changes": "Dim newidiadau",
  "deps/extra/diff_view/diff_view.Say.no_newline: No newline at the end": "Dim llinell newydd ar y diwedd",
  "deps/extra/diff_view/diff_view.Say.not_a_patch: This text isn't a patch that can be shown.": "Nid oes modd dangos y testun hwn fel newidiadau.",
  "deps/extra/diff_view/diff_view.Say.numbered: {level, plural, =1 {Numbered item} other {Level # numbered item}}": "{level, plural, =1 {Eitem wedi'i rhifo} other {Eitem wedi'i rhifo, lefel #}}",
  "deps/extra/diff_view/diff_view.Say.old_label: (was {label})": "({label} gynt)",
  "deps/extra/diff_view/diff_view.Say.paragraph: Paragraph": "Paragraff",
  "deps/extra/diff_view/diff_view.Say.paragraph_added: {kind} added": "Ychwanegwyd: {kind}",
  "deps/extra/diff_view/diff_view.Say.paragraph_removed: {kind} removed": "Tynnwyd: {kind}",
  "deps/extra/diff_view/diff_view.Say.quote: Quote": "Dyfyniad",
  "deps/extra/diff_view/diff_view.Say.removed: Removed": "Tynnwyd",
  "deps/extra/diff_view/diff_view.Say.side_by_side: Side by side": "Ochr yn ochr",
  "deps/extra/diff_view/diff_view.Say.space_added: Space added": "Ychwanegwyd bwlch",
  "deps/extra/diff_view/diff_view.Say.space_changed: Kind of space changed": "Newidiwyd y math o fwlch",
  "deps/extra/diff_view/diff_view.Say.space_removed: Space removed": "Tynnwyd bwlch",
  "deps/extra/diff_view/diff_view.Say.split: Paragraph split": "Rhannwyd y paragraff",
  "deps/extra/diff_view/diff_view.Say.strikethrough: Strikethrough": "Llinell drwodd",
  "deps/extra/diff_view/diff_view.Say.underline: Underline": "Tanlinell",
  "deps/extra/diff_view/diff_view.Say.unfold: Show {count, number} unchanged lines": "Dangos {count, number} llinell heb eu newid",
  "deps/extra/diff_view/diff_view.Say.unfold_paragraphs: Show {count, number} unchanged paragraphs": "Dangos {count, number} paragraff heb eu newid",
  "deps/extra/diff_view/diff_view.Say.whole_text: Show the whole text": "Dangos y testun cyfan",
  "document: Both Languages Together": "Y Ddwy Iaith Ynghyd",
  "site/src/account_screen.Say.change: Change password": "Newid y cyfrinair",
  "site/src/account_screen.Say.changed: Your password has been changed.": "Mae eich cyfrinair wedi'i newid.",
  "site/src/account_screen.Say.current_password: Current password": "Cyfrinair presennol",
  "site/src/account_screen.Say.new_password: New password": "Cyfrinair newydd",
  "site/src/account_screen.Say.title: Your account": "Eich cyfrif",
  "site/src/all_notices_screen.Say.changed: Last activity": "Gweithgarwch diwethaf",
  "site/src/all_notices_screen.Say.intro: The search looks through the latest wording in both languages.": "Mae'r chwiliad yn edrych drwy'r geiriad diweddaraf yn y ddwy iaith.",
  "site/src/all_notices_screen.Say.no_notices: Nothing has been drafted yet.": "Does dim byd wedi'i ddrafftio eto.",
  "site/src/all_notices_screen.Say.not_written: Not written yet": "Heb ei ysgrifennu eto",
  "site/src/all_notices_screen.Say.stage: Stage": "Cam",
  "site/src/all_notices_screen.Say.title: All notices": "Pob hysbysiad",
  "site/src/all_notices_screen.Say.topic: Topic": "Pwnc",
  "site/src/app.Say.to_public_page: Go to the public notices": "Mynd i'r hysbysiadau cyhoeddus",
  "site/src/board_screen.Say.draft: Draft a notice": "Drafftio hysbysiad",
  "site/src/board_screen.Say.into_english: Into English": "I'r Saesneg",
  "site/src/board_screen.Say.into_welsh: Into Welsh": "I'r Gymraeg",
  "site/src/board_screen.Say.no_double_edits: Nothing has been edited on both sides.": "Does dim byd wedi'i olygu ar y ddwy ochr.",
  "site/src/board_screen.Say.no_jobs: Nothing to translate.": "Dim byd i'w gyfieithu.",
  "site/src/board_screen.Say.nothing_ready: Agreed pairs wait here for an editor.": "Mae parau cytunedig yn aros yma am olygydd.",
  "site/src/board_screen.Say.nothing_scheduled: Nothing is set to go up.": "Does dim byd wedi'i osod i fynd i fyny.",
  "site/src/board_screen.Say.only_mine: Only mine": "Fy rhai i yn unig",
  "site/src/board_screen.Say.reconcile: To reconcile": "I'w cysoni",
  "site/src/board_screen.Say.revision: Revision": "Diwygiad",
  "site/src/board_screen.Say.taken_by: With {name}": "Gyda {name}",
  "site/src/board_screen.Say.title: Board": "Bwrdd",
  "site/src/board_screen.Say.waiting: {count, plural, =0 {Nothing is waiting.} one {# notice is waiting.} other {# notices are waiting.}}": "{count, plural, =0 {Does dim byd yn aros.} other {Mae # hysbysiad yn aros.}}",
  "site/src/comment_form.Say.prompt: Ask a question, or explain a change": "Gofynnwch gwestiwn, neu esboniwch newid",
  "site/src/comment_form.Say.send: Add comment": "Ychwanegu sylw",
  "site/src/comment_form.Say.your_comment: Your comment": "Eich sylw",
  "site/src/dates.Say.clock_on: {clock} on {day}": "{clock} ar {day}",
  "site/src/dates.Say.day_at: {day} at {clock}": "{day} am {clock}",
  "site/src/dates.Say.months: January February March April May June July August September October November December": "Ionawr Chwefror Mawrth Ebrill Mai Mehefin Gorffennaf Awst Medi Hydref Tachwedd Rhagfyr",
  "site/src/dates.Say.today_at: today at {clock}": "heddiw am {clock}",
  "site/src/draft_screen.Say.cancel: Cancel": "Canslo",
  "site/src/draft_screen.Say.intro: Write in one language, and a translator will be asked for the other.": "Ysgrifennwch mewn un iaith, a gofynnir i gyfieithydd am y llall.",
  "site/src/draft_screen.Say.send: Send for translation": "Anfon i'w gyfieithu",
  "site/src/draft_screen.Say.title: Draft a notice": "Drafftio hysbysiad",
  "site/src/draft_screen.Say.which_language: Which language are you writing in?": "Ym mha iaith ydych chi'n ysgrifennu?",
  "site/src/editor_buttons.Say.archive: Archive": "Archifo",
  "site/src/editor_buttons.Say.early_detail: It's scheduled to go up by itself at that time. If you publish it now, visitors will see it at once.": "Mae wedi'i amserlennu i fynd i fyny'n awtomatig bryd hynny. Os byddwch yn ei gyhoeddi nawr, bydd ymwelwyr yn ei weld ar unwaith.",
  "site/src/editor_buttons.Say.early_question: Publish this before {time}?": "Cyhoeddi hwn cyn {time}?",
  "site/src/editor_buttons.Say.keep_schedule: Keep the schedule": "Glynu wrth yr amserlen",
  "site/src/editor_buttons.Say.not_showing: To publish, go to the latest wording, and save or cancel any edit.": "I gyhoeddi, ewch i'r geiriad diweddaraf, a chadwch neu canslwch unrhyw olygiad.",
  "site/src/editor_buttons.Say.publish: Publish": "Cyhoeddi",
  "site/src/editor_buttons.Say.publish_now: Publish now": "Cyhoeddi nawr",
  "site/src/editor_buttons.Say.publish_revision: Publish this revision": "Cyhoeddi'r diwygiad hwn",
  "site/src/editor_buttons.Say.published: Both languages are on the public page.": "Mae'r ddwy iaith ar y dudalen gyhoeddus.",
  "site/src/editor_buttons.Say.restore: Restore": "Adfer",
  "site/src/editor_buttons.Say.take_down: Take down": "Tynnu i lawr",
  "site/src/editor_buttons.Say.take_down_detail: Visitors will stop seeing it in both languages. It stays on the board until it's archived.": "Ni fydd ymwelwyr yn ei weld yn y naill iaith na'r llall. Bydd yn aros ar y bwrdd nes caiff ei archifo.",
  "site/src/editor_buttons.Say.take_down_question: Take this notice down?": "Tynnu'r hysbysiad hwn i lawr?",
  "site/src/figures.Say.differ: The figures don't match.": "Nid yw'r ffigurau'n cyfateb.",
  "site/src/figures.Say.only_english: Only in the English: {figures}.": "Yn y Saesneg yn unig: {figures}.",
  "site/src/figures.Say.only_welsh: Only in the Welsh: {figures}.": "Yn y Gymraeg yn unig: {figures}.",
  "site/src/glossary_screen.Say.add: Add term": "Ychwanegu term",
  "site/src/glossary_screen.Say.english_term: English term": "Term Saesneg",
  "site/src/glossary_screen.Say.in_this_notice: From the glossary": "O'r eirfa",
  "site/src/glossary_screen.Say.intro: The council's agreed terms. A job shows the ones that are in its notice.": "Termau cytunedig y cyngor. Mae pob tasg yn dangos y rhai sydd yn ei hysbysiad.",
  "site/src/glossary_screen.Say.no_terms: There are no terms yet.": "Does dim termau eto.",
  "site/src/glossary_screen.Say.remove: Remove": "Dileu",
  "site/src/glossary_screen.Say.remove_term: Remove {term}": "Dileu {term}",
  "site/src/glossary_screen.Say.title: Glossary": "Geirfa",
  "site/src/glossary_screen.Say.welsh_term: Welsh term": "Term Cymraeg",
  "site/src/history_entry.Say.changed_both: {name} changed its topic and date": "Newidiodd {name} y pwnc a'r dyddiad",
  "site/src/history_entry.Say.changed_date: {name} changed its date": "Newidiodd {name} y dyddiad",
  "site/src/history_entry.Say.changed_topic: {name} changed its topic": "Newidiodd {name} y pwnc",
  "site/src/history_entry.Say.date_cleared: The “needed by” date, {before}, was cleared.": "Cliriwyd y dyddiad ‘angen erbyn’, sef {before}.",
  "site/src/history_entry.Say.date_moved: The “needed by” date was {before}, and became {after}.": "Newidiwyd y dyddiad ‘angen erbyn’ o {before} i {after}.",
  "site/src/history_entry.Say.date_set: It had no “needed by” date, and was given {after}.": "Nid oedd dyddiad ‘angen erbyn’, a gosodwyd {after}.",
  "site/src/history_entry.Say.down_dropped: The time to come down, {before}, was dropped.": "Dilëwyd yr amser i ddod i lawr, sef {before}.",
  "site/src/history_entry.Say.down_moved: The time to come down was {before}, and became {after}.": "Newidiwyd yr amser i ddod i lawr o {before} i {after}.",
  "site/src/history_entry.Say.down_set: It had no time to come down, and was given {after}.": "Nid oedd amser i ddod i lawr, a gosodwyd {after}.",
  "site/src/history_entry.Say.original: See the original": "Gweld y gwreiddiol",
  "site/src/history_entry.Say.topic: The topic was {before}, and became {after}.": "Newidiwyd y pwnc o ‘{before}’ i ‘{after}’.",
  "site/src/history_entry.Say.up_cancelled: The time to go up, {before}, was cancelled.": "Canslwyd yr amser i fynd i fyny, sef {before}.",
  "site/src/history_entry.Say.up_moved: The time to go up was {before}, and became {after}.": "Newidiwyd yr amser i fynd i fyny o {before} i {after}.",
  "site/src/history_entry.Say.up_set: It had no time to go up, and was given {after}.": "Nid oedd amser i fynd i fyny, a gosodwyd {after}.",
  "site/src/history_entry.Say.was_due: This was set beforehand, and was due at {time}.": "Gosodwyd hyn ymlaen llaw, ac roedd i fod i ddigwydd am {time}.",
  "site/src/history_entry.Say.wording: {language, select, welsh {Welsh wording} other {English wording}}": "{language, select, welsh {Y geiriad Cymraeg} other {Y geiriad Saesneg}}",
  "site/src/history_list.Say.heading: History and comments": "Hanes a sylwadau",
  "site/src/history_list.Say.newer: Newer entries": "Cofnodion mwy diweddar",
  "site/src/history_list.Say.older: Older entries": "Cofnodion hŷn",
  "site/src/job_changes.Say.advice: Your typing is still here. Read what's new before you confirm.": "Mae'r hyn a deipioch yma o hyd. Darllenwch beth sy'n newydd cyn cadarnhau.",
  "site/src/job_changes.Say.heading: The wording has changed since you opened this job": "Mae'r geiriad wedi newid ers i chi agor y dasg hon",
  "site/src/job_changes.Say.read: I've read the changes": "Rwyf wedi darllen y newidiadau",
  "site/src/job_screen.Say.back: Back to the notice": "Yn ôl i'r hysbysiad",
  "site/src/job_screen.Say.confirm: Confirm that both agree": "Cadarnhau bod y ddwy'n cyfateb",
  "site/src/job_screen.Say.confirmed: Confirmed. An editor can now publish it.": "Cadarnhawyd. Gall golygydd ei gyhoeddi nawr.",
  "site/src/job_screen.Say.discard: Discard what you've typed for this job?": "Dileu'r hyn a deipioch ar gyfer y dasg hon?",
  "site/src/job_screen.Say.first_draft: Not agreed yet": "Heb ei gytuno eto",
  "site/src/job_screen.Say.how: How did you reconcile them?": "Sut wnaethoch chi eu cysoni?",
  "site/src/job_screen.Say.how_hint: Say which changes you kept. Both authors will see this in the history.": "Nodwch pa newidiadau a gadwyd. Bydd y ddau awdur yn gweld hyn yn yr hanes.",
  "site/src/job_screen.Say.no_job: There's nothing to translate here now.": "Does dim byd i'w gyfieithu yma ar hyn o bryd.",
  "site/src/job_screen.Say.only_translators: Only a translator can do that.": "Dim ond cyfieithydd all wneud hynny.",
  "site/src/job_screen.Say.reconcile: Reconcile and confirm": "Cysoni a chadarnhau",
  "site/src/job_screen.Say.since_agreed: Changes since the last agreement": "Newidiadau ers y cytundeb diwethaf",
  "site/src/job_screen.Say.start_again: Start again": "Dechrau eto",
  "site/src/job_screen.Say.your_translation: Your translation": "Eich cyfieithiad",
  "site/src/layout.Say.all_notices: All notices": "Pob hysbysiad",
  "site/src/layout.Say.board: Board": "Bwrdd",
  "site/src/layout.Say.glossary: Glossary": "Geirfa",
  "site/src/layout.Say.people: People": "Pobl",
  "site/src/layout.Say.public_page: Public page": "Tudalen gyhoeddus",
  "site/src/layout.Say.sign_in_again: Sign in again": "Mewngofnodi eto",
  "site/src/layout.Say.sign_out: Sign out": "Allgofnodi",
  "site/src/layout.Say.staff: Staff": "Staff",
  "site/src/layout.Say.your_account: Your account": "Eich cyfrif",
  "site/src/marks.Say.needed_by: Needed by {day}": "Angen erbyn {day}",
  "site/src/marks.Say.needed_today: Needed today": "Angen heddiw",
  "site/src/marks.Say.overdue: Overdue since {day}": "Yn hwyr ers {day}",
  "site/src/names.Say.admin: Admin": "Gweinyddwr",
  "site/src/names.Say.app: Both Languages Together": "Y Ddwy Iaith Ynghyd",
  "site/src/names.Say.archived: Archived": "Archifwyd",
  "site/src/names.Say.archived_by: {name} archived it": "Archifwyd gan {name}",
  "site/src/names.Say.cancelled_by: {name} cancelled its schedule": "Canslodd {name} yr amserlen",
  "site/src/names.Say.care: Health and care": "Iechyd a gofal",
  "site/src/names.Say.commented: {name} commented": "Sylw gan {name}",
  "site/src/names.Say.confirmed: {name} confirmed that both agree": "Cadarnhaodd {name} fod y ddwy'n cyfateb",
  "site/src/names.Say.copied: {name} copied it from another notice": "Copïwyd o hysbysiad arall gan {name}",
  "site/src/names.Say.council: Council business": "Busnes y cyngor",
  "site/src/names.Say.details_changed: {name} changed its topic or date": "Newidiodd {name} y pwnc neu'r dyddiad",
  "site/src/names.Say.down_time_changed: {name} changed its time to come down": "Newidiodd {name} yr amser i ddod i lawr",
  "site/src/names.Say.drafted: {name} drafted it": "Drafftiwyd gan {name}",
  "site/src/names.Say.edited: {name} edited it": "Golygwyd gan {name}",
  "site/src/names.Say.editor: Editor": "Golygydd",
  "site/src/names.Say.ended: Ended": "Wedi dod i ben",
  "site/src/names.Say.english: English": "Saesneg",
  "site/src/names.Say.housing: Housing": "Tai",
  "site/src/names.Say.into_english: Welsh → English": "Cymraeg → Saesneg",
  "site/src/names.Say.into_welsh: English → Welsh": "Saesneg → Cymraeg",
  "site/src/names.Say.job_given_back: {name} gave the job back": "Rhoddodd {name} y dasg yn ôl",
  "site/src/names.Say.job_taken: {name} took the job": "Cymerodd {name} y dasg",
  "site/src/names.Say.leisure: Libraries and leisure": "Llyfrgelloedd a hamdden",
  "site/src/names.Say.missed: It didn't go up as {name} had scheduled, since both its times had passed": "Nid aeth i fyny fel yr amserlennodd {name}, gan fod y ddau amser wedi mynd heibio",
  "site/src/names.Say.officer: Officer": "Swyddog",
  "site/src/names.Say.planning: Planning": "Cynllunio",
  "site/src/names.Say.published: Published": "Cyhoeddwyd",
  "site/src/names.Say.published_by: {name} published it": "Cyhoeddwyd gan {name}",
  "site/src/names.Say.ready: Ready to publish": "Barod i'w gyhoeddi",
  "site/src/names.Say.reconcile: Edited on both sides": "Golygwyd y ddwy ochr",
  "site/src/names.Say.reconciled: {name} reconciled the two": "Cysonwyd gan {name}",
  "site/src/names.Say.restored: {name} restored it": "Adferwyd gan {name}",
  "site/src/names.Say.roads: Roads and transport": "Ffyrdd a thrafnidiaeth",
  "site/src/names.Say.scheduled: Scheduled": "Wedi'i amserlennu",
  "site/src/names.Say.scheduled_by: {name} scheduled it": "Amserlennwyd gan {name}",
  "site/src/names.Say.schools: Schools": "Ysgolion",
  "site/src/names.Say.taken_down: {name} took it down": "Tynnwyd i lawr gan {name}",
  "site/src/names.Say.translator: Translator": "Cyfieithydd",
  "site/src/names.Say.waste: Bins and recycling": "Biniau ac ailgylchu",
  "site/src/names.Say.welsh: Welsh": "Cymraeg",
  "site/src/notice_editors.Say.cancels_schedule: This notice is set to go up at {time}. Saving a change cancels that, and an editor will have to schedule it again.": "Mae'r hysbysiad hwn wedi'i osod i fynd i fyny am {time}. Bydd cadw newid yn canslo hynny, a bydd rhaid i olygydd ei amserlennu eto.",
  "site/src/notice_editors.Say.details: Topic and date": "Pwnc a dyddiad",
  "site/src/notice_editors.Say.needs_reconciling: The other language has new wording too. If you save this, a translator will have to reconcile the two.": "Mae geiriad newydd yn yr iaith arall hefyd. Os byddwch yn cadw hwn, bydd rhaid i gyfieithydd gysoni'r ddwy.",
  "site/src/notice_editors.Say.opens_job: {language, select, welsh {Saving asks a translator to bring the English into line.} other {Saving asks a translator to bring the Welsh into line.}}": "{language, select, welsh {Ar ôl cadw, gofynnir i gyfieithydd ddiweddaru'r Saesneg.} other {Ar ôl cadw, gofynnir i gyfieithydd ddiweddaru'r Gymraeg.}}",
  "site/src/notice_editors.Say.save: Save": "Cadw",
  "site/src/notice_fields.Say.body: {language, select, welsh {Welsh text} other {English text}}": "{language, select, welsh {Testun Cymraeg} other {Testun Saesneg}}",
  "site/src/notice_fields.Say.needed_by: Needed by (optional)": "Angen erbyn (dewisol)",
  "site/src/notice_fields.Say.title: {language, select, welsh {Welsh title} other {English title}}": "{language, select, welsh {Teitl Cymraeg} other {Teitl Saesneg}}",
  "site/src/notice_fields.Say.topic: Topic": "Pwnc",
  "site/src/notice_header.Say.archived: This notice is off the board, and can't be edited.": "Nid yw'r hysbysiad hwn ar y bwrdd, ac nid oes modd ei olygu.",
  "site/src/notice_header.Say.ended: It came down at its set time, and has left the board. An edit or a new topic brings it back.": "Daeth i lawr ar yr amser a osodwyd, ac mae wedi gadael y bwrdd. Bydd golygiad neu bwnc newydd yn dod ag ef yn ôl.",
  "site/src/notice_header.Say.into_english: The Welsh has new wording, and is waiting for its English.": "Mae geiriad newydd yn y Gymraeg, ac mae'n aros am y Saesneg.",
  "site/src/notice_header.Say.into_welsh: The English has new wording, and is waiting for its Welsh.": "Mae geiriad newydd yn y Saesneg, ac mae'n aros am y Gymraeg.",
  "site/src/notice_header.Say.new_topic: Visitors see it under {public}. It will go under {next} with the next Publish.": "Mae ymwelwyr yn ei weld o dan ‘{public}’. Bydd yn mynd o dan ‘{next}’ pan gaiff ei gyhoeddi nesaf.",
  "site/src/notice_header.Say.not_public: Not public": "Ddim yn gyhoeddus",
  "site/src/notice_header.Say.only_topic: Only the topic is changing for visitors.": "Dim ond y pwnc sy'n newid i ymwelwyr.",
  "site/src/notice_header.Say.public: On the public page": "Ar y dudalen gyhoeddus",
  "site/src/notice_header.Say.published: Visitors see the latest wording.": "Mae ymwelwyr yn gweld y geiriad diweddaraf.",
  "site/src/notice_header.Say.ready: A translator has confirmed that both languages agree.": "Mae cyfieithydd wedi cadarnhau bod y ddwy iaith yn cyfateb.",
  "site/src/notice_header.Say.reconcile: Both languages have new wording, so a translator has to reconcile them.": "Mae geiriad newydd yn y ddwy iaith, felly rhaid i gyfieithydd eu cysoni.",
  "site/src/notice_header.Say.scheduled: Both languages agree, and will go up by themselves unless the notice is changed first.": "Mae'r ddwy iaith yn cyfateb, a byddant yn mynd i fyny'n awtomatig oni chaiff yr hysbysiad ei newid cyn hynny.",
  "site/src/notice_header.Say.stays_up: Visitors still see the last published pair.": "Mae ymwelwyr yn dal i weld y pâr diwethaf a gyhoeddwyd.",
  "site/src/notice_header.Say.taken_by: {name} has the job.": "Mae'r dasg gan {name}.",
  "site/src/notice_screen.Say.agreed: Last agreed": "Y cytundeb diwethaf",
  "site/src/notice_screen.Say.as_agreed: As last agreed": "Fel y cytunwyd ddiwethaf",
  "site/src/notice_screen.Say.change: Edit": "Golygu",
  "site/src/notice_screen.Say.change_in: {language, select, welsh {Edit the Welsh} other {Edit the English}}": "{language, select, welsh {Golygu'r Gymraeg} other {Golygu'r Saesneg}}",
  "site/src/notice_screen.Say.copied: A copy has been made.": "Mae copi wedi'i wneud.",
  "site/src/notice_screen.Say.copied_but_typing: A copy has been made, and is on the board. This is still the original, since you were typing.": "Mae copi wedi'i wneud, ac mae ar y bwrdd. Y gwreiddiol yw hwn o hyd, gan eich bod wrthi'n teipio.",
  "site/src/notice_screen.Say.latest: Latest wording": "Y geiriad diweddaraf",
  "site/src/notice_screen.Say.make_copy: Copy": "Copïo",
  "site/src/notice_screen.Say.not_written: Not written yet.": "Heb ei ysgrifennu eto.",
  "site/src/notice_screen.Say.public_topic: Topic: {topic}": "Pwnc: {topic}",
  "site/src/notice_screen.Say.since_published: Changes since it was published": "Newidiadau ers ei gyhoeddi",
  "site/src/notice_screen.Say.versions: Versions": "Fersiynau",
  "site/src/people_screen.Say.actions: Actions": "Gweithredoedd",
  "site/src/people_screen.Say.change: Change {email}": "Newid {email}",
  "site/src/people_screen.Say.disable: Disable account": "Analluogi'r cyfrif",
  "site/src/people_screen.Say.disabled: Disabled": "Analluogwyd",
  "site/src/people_screen.Say.email: Email": "E-bost",
  "site/src/people_screen.Say.enable: Enable account": "Galluogi'r cyfrif",
  "site/src/people_screen.Say.intro: Everyone can draft and edit. Translators confirm, editors publish, and admins do both and manage people, including each other.": "Gall pawb ddrafftio a golygu. Mae cyfieithwyr yn cadarnhau, golygyddion yn cyhoeddi, a gweinyddwyr yn gwneud y ddau ac yn rheoli pobl, gan gynnwys ei gilydd.",
  "site/src/people_screen.Say.invitation_sent: An invitation is on its way.": "Mae gwahoddiad ar ei ffordd.",
  "site/src/people_screen.Say.invite: Invite": "Gwahodd",
  "site/src/people_screen.Say.invited: Invited": "Gwahoddwyd",
  "site/src/people_screen.Say.name: Name": "Enw",
  "site/src/people_screen.Say.role: Role": "Rôl",
  "site/src/people_screen.Say.their_email: Their email": "E-bost y person",
  "site/src/people_screen.Say.their_name: Their name": "Enw'r person",
  "site/src/people_screen.Say.their_role: Their role": "Rôl y person",
  "site/src/people_screen.Say.title: People": "Pobl",
  "site/src/people_screen.Say.withdraw: Withdraw invitation": "Tynnu'r gwahoddiad yn ôl",
  "site/src/public_screens.Say.all_topics: All topics": "Pob pwnc",
  "site/src/public_screens.Say.count: {count, plural, one {# notice} other {# notices}}": "{count, plural, other {# hysbysiad}}",
  "site/src/public_screens.Say.newer: Newer notices": "Hysbysiadau mwy diweddar",
  "site/src/public_screens.Say.none_found: No notices match that search.": "Does dim hysbysiadau'n cyfateb i'r chwiliad hwnnw.",
  "site/src/public_screens.Say.none_yet: There are no notices at the moment.": "Does dim hysbysiadau ar hyn o bryd.",
  "site/src/public_screens.Say.older: Older notices": "Hysbysiadau hŷn",
  "site/src/public_screens.Say.published: Published {day}": "Cyhoeddwyd {day}",
  "site/src/public_screens.Say.search: Search in Welsh or English": "Chwilio yn Gymraeg neu Saesneg",
  "site/src/public_screens.Say.title: Public notices": "Hysbysiadau cyhoeddus",
  "site/src/public_screens.Say.topic: Topic": "Pwnc",
  "site/src/public_screens.Say.updated: Updated {day}": "Diweddarwyd {day}",
  "site/src/refusals.Say.bad_date: Enter a full date.": "Rhowch ddyddiad llawn.",
  "site/src/refusals.Say.bad_email: Enter an email address, such as name@example.com.": "Rhowch gyfeiriad e-bost, fel enw@example.com.",
  "site/src/refusals.Say.bad_other: This isn't valid.": "Nid yw hyn yn ddilys.",
  "site/src/refusals.Say.bad_time: Enter a full date and a time.": "Rhowch ddyddiad llawn ac amser.",
  "site/src/reset_screens.Say.back: Back": "Yn ôl",
  "site/src/reset_screens.Say.choose: Choose a password": "Dewiswch gyfrinair",
  "site/src/reset_screens.Say.forgot: Forgot your password?": "Wedi anghofio eich cyfrinair?",
  "site/src/reset_screens.Say.is_set: Your password has been set.": "Mae eich cyfrinair wedi'i osod.",
  "site/src/reset_screens.Say.new_link: Get a new link": "Cael dolen newydd",
  "site/src/reset_screens.Say.password: Password": "Cyfrinair",
  "site/src/reset_screens.Say.send: Send a link": "Anfon dolen",
  "site/src/reset_screens.Say.sent: If that address has an account, a link is on its way. We send at most one every ten minutes. If your invitation has expired, ask to be invited again.": "Os oes cyfrif gan y cyfeiriad hwnnw, mae dolen ar ei ffordd. Rydym yn anfon un bob deng munud ar y mwyaf. Os yw eich gwahoddiad wedi dod i ben, gofynnwch am un arall.",
  "site/src/reset_screens.Say.set: Set password": "Gosod y cyfrinair",
  "site/src/reset_screens.Say.sign_in: Sign in with it": "Mewngofnodi gydag ef",
  "site/src/set_times.Say.cancelled: Its schedule was cancelled": "Canslwyd ei amserlen",
  "site/src/set_times.Say.comes_down: Comes down at {time}": "Yn dod i lawr am {time}",
  "site/src/set_times.Say.goes_up: Goes up at {time}": "Yn mynd i fyny am {time}",
  "site/src/sign_in.Say.again: Sign in again": "Mewngofnodi eto",
  "site/src/sign_in.Say.as_visitor: Continue as a visitor": "Parhau fel ymwelydd",
  "site/src/sign_in.Say.ended: Your session has ended.": "Mae eich sesiwn wedi dod i ben.",
  "site/src/sign_in.Say.heading: Staff sign-in": "Mewngofnodi i staff",
  "site/src/sign_in.Say.sign_in: Sign in": "Mewngofnodi",
  "site/src/time_controls.Say.cancel_schedule: Cancel the schedule": "Canslo'r amserlen",
  "site/src/time_controls.Say.change_times: Change the times": "Newid yr amseroedd",
  "site/src/time_controls.Say.close: Close": "Cau",
  "site/src/time_controls.Say.comes_down: Comes down (UK time)": "Dod i lawr (amser y DU)",
  "site/src/time_controls.Say.down_time: Time to come down": "Amser i ddod i lawr",
  "site/src/time_controls.Say.goes_up: Goes up (UK time)": "Mynd i fyny (amser y DU)",
  "site/src/time_controls.Say.if_blank: With no time to come down, it stays up until an editor takes it down.": "Heb amser i ddod i lawr, bydd yn aros i fyny nes i olygydd ei dynnu i lawr.",
  "site/src/time_controls.Say.may_come_down: Comes down (UK time, optional)": "Dod i lawr (amser y DU, dewisol)",
  "site/src/time_controls.Say.publish_now: Publish now": "Cyhoeddi nawr",
  "site/src/time_controls.Say.publish_until: Publish until…": "Cyhoeddi tan…",
  "site/src/time_controls.Say.published: Both languages are on the public page.": "Mae'r ddwy iaith ar y dudalen gyhoeddus.",
  "site/src/time_controls.Say.save: Save the time": "Cadw'r amser",
  "site/src/time_controls.Say.save_schedule: Save the schedule": "Cadw'r amserlen",
  "site/src/time_controls.Say.schedule: Schedule": "Amserlennu",
  "site/src/translator_buttons.Say.give_back: Give it back": "Ei rhoi'n ôl",
  "site/src/translator_buttons.Say.reconcile: Reconcile": "Cysoni",
  "site/src/translator_buttons.Say.take_job: Take this job": "Cymryd y dasg hon",
  "site/src/translator_buttons.Say.take_over: Take over": "Cymryd drosodd",
  "site/src/translator_buttons.Say.translate: Translate": "Cyfieithu",
  "site/src/wording_views.Say.put_back: This was edited, and then put back as it was.": "Cafodd hwn ei olygu, ac yna ei roi'n ôl fel yr oedd.",
  "text: (what you haven't saved will be lost)": "(bydd yr hyn sydd heb ei gadw yn cael ei golli)",
  "text: A change made by the previous account may or may not have been saved.": "Nid yw'n sicr a gadwyd newid a wnaed gan y cyfrif blaenorol.",
  "text: A change wasn't kept, because its item has been closed, replaced or removed.": "Ni chadwyd newid, gan fod ei eitem wedi'i chau, ei disodli neu ei dileu.",
  "text: A password has to be 1 to 4,096 bytes.": "Rhaid i gyfrinair fod rhwng 1 a 4,096 beit.",
  "text: A service that this site needs isn't available. Please try again.": "Nid yw gwasanaeth sydd ei angen ar y wefan hon ar gael. Rhowch gynnig arall arni.",
  "text: A term needs a word in each language.": "Mae angen gair yn y ddwy iaith ar gyfer term.",
  "text: A title is one line, and this notice's isn't. Correct that before you copy it.": "Un llinell yw teitl, ond mae toriad llinell yn nheitl yr hysbysiad hwn. Cywirwch hynny cyn ei gopïo.",
  "text: A title is one line. Take out the line break.": "Un llinell yw teitl. Tynnwch y toriad llinell.",
  "text: A translation can't change the text that it's made from.": "Ni all cyfieithiad newid y testun gwreiddiol.",
  "text: A translator has to confirm the latest wording first.": "Rhaid i gyfieithydd gadarnhau'r geiriad diweddaraf yn gyntaf.",
  "text: Another tab is sending this.": "Mae tab arall yn anfon hwn.",
  "text: Both languages were edited. Say how you reconciled them.": "Golygwyd y ddwy iaith. Nodwch sut y gwnaethoch eu cysoni.",
  "text: Cancel": "Canslo",
  "text: Choose one of the options.": "Dewiswch un o'r opsiynau.",
  "text: Continue here": "Parhau yma",
  "text: Discard": "Dileu",
  "text: Discard all of your changes, including the ones that you've just made?": "Dileu eich holl newidiadau, gan gynnwys y rhai rydych newydd eu gwneud?",
  "text: Discard them all": "Dileu'r cyfan",
  "text: Dismiss": "Cau",
  "text: Done": "Wedi gorffen",
  "text: Enter a date and a time, without seconds.": "Rhowch ddyddiad ac amser, heb eiliadau.",
  "text: Enter a date.": "Rhowch ddyddiad.",
  "text: Enter a name of up to 100 characters.": "Rhowch enw hyd at 100 nod.",
  "text: Enter a note of up to 1,000 characters.": "Rhowch nodyn hyd at 1,000 nod.",
  "text: Enter a term of up to 80 characters.": "Rhowch derm hyd at 80 nod.",
  "text: Enter a text of up to 4,000 characters.": "Rhowch destun hyd at 4,000 nod.",
  "text: Enter a title and a text.": "Rhowch deitl a thestun.",
  "text: Enter a title of up to 150 characters.": "Rhowch deitl hyd at 150 nod.",
  "text: Enter a whole number.": "Rhowch rif cyfan.",
  "text: Enter the year in full.": "Rhowch y flwyddyn yn llawn.",
  "text: It has to come down later than it goes up.": "Rhaid iddo ddod i lawr yn hwyrach nag y mae'n mynd i fyny.",
  "text: It was saved": "Cafodd ei gadw",
  "text: It wasn't saved": "Ni chafodd ei gadw",
  "text: It will keep trying.": "Bydd yn dal i geisio.",
  "text: Keep mine": "Cadw fy un i",
  "text: Keep them": "Eu cadw",
  "text: Notifications": "Negeseuon",
  "text: OK": "Iawn",
  "text: Only a translator can do that.": "Dim ond cyfieithydd all wneud hynny.",
  "text: Only an editor can do that.": "Dim ond golygydd all wneud hynny.",
  "text: Part of it may have been done, so please check.": "Efallai fod rhan ohono wedi'i wneud, felly gwiriwch.",
  "text: Part of this form may not have loaded. Continue anyway?": "Efallai nad yw rhan o'r ffurflen hon wedi llwytho. Parhau beth bynnag?",
  "text: Please sign in.": "Mewngofnodwch.",
  "text: Reload": "Ail-lwytho",
  "text: See it": "Ei weld",
  "text: Sign in again first.": "Mewngofnodwch eto yn gyntaf.",
  "text: Signing out. Please keep this page open while your changes are sent.": "Wrthi'n allgofnodi. Cadwch y dudalen hon ar agor tra bydd eich newidiadau'n cael eu hanfon.",
  "text: Some changes haven't been saved. Sign out anyway?": "Mae rhai newidiadau heb eu cadw. Allgofnodi beth bynnag?",
  "text: Some of what you typed was missed while the form was busy. Please check the form before you send it.": "Collwyd peth o'r hyn a deipioch tra oedd y ffurflen yn brysur. Gwiriwch y ffurflen cyn ei hanfon.",
  "text: Someone else has just taken this job, or given it back.": "Mae rhywun arall newydd gymryd y dasg hon, neu ei rhoi'n ôl.",
  "text: Something that you sent earlier may not have been saved.": "Efallai na chadwyd rhywbeth a anfonoch yn gynharach.",
  "text: Something that you sent earlier wasn't saved.": "Ni chadwyd rhywbeth a anfonoch yn gynharach.",
  "text: Something wasn't saved, because you were being signed in or out. Please try again.": "Ni chadwyd rhywbeth, gan eich bod wrthi'n mewngofnodi neu'n allgofnodi. Rhowch gynnig arall arni.",
  "text: Something went wrong.": "Aeth rhywbeth o'i le.",
  "text: Take this notice off the public page first.": "Tynnwch yr hysbysiad hwn oddi ar y dudalen gyhoeddus yn gyntaf.",
  "text: That account has been disabled.": "Mae'r cyfrif hwnnw wedi'i analluogi.",
  "text: That account may be in use, so it can't be withdrawn.": "Efallai fod y cyfrif hwnnw'n cael ei ddefnyddio, felly ni ellir ei dynnu'n ôl.",
  "text: That account needs a code to sign in, and this page can't take one.": "Mae angen cod i fewngofnodi i'r cyfrif hwnnw, ac ni all y dudalen hon dderbyn un.",
  "text: That changed just as you pressed it, so nothing was done. Please check it and press again.": "Newidiodd hynny wrth i chi ei bwyso, felly ni wnaed dim. Gwiriwch ef a phwyswch eto.",
  "text: That could be two numbers. Write {whole} or {decimal}.": "Gallai hynny fod yn ddau rif. Ysgrifennwch {whole} neu {decimal}.",
  "text: That date has already passed.": "Mae'r dyddiad hwnnw wedi mynd heibio.",
  "text: That didn't get through, and wasn't saved. Please try again.": "Ni chyrhaeddodd hynny, ac ni chafodd ei gadw. Rhowch gynnig arall arni.",
  "text: That didn't go through, because this has changed since you saw it. Please check it and try again.": "Ni wnaed hynny, gan fod hwn wedi newid ers i chi ei weld. Gwiriwch ef a rhowch gynnig arall arni.",
  "text: That email address already has an account. If it's yours, sign in.": "Mae cyfrif gan y cyfeiriad e-bost hwnnw eisoes. Os mai chi biau ef, mewngofnodwch.",
  "text: That isn't a valid email address.": "Nid yw hwnnw'n gyfeiriad e-bost dilys.",
  "text: That isn't a valid name or email address.": "Nid yw hwnnw'n enw nac yn gyfeiriad e-bost dilys.",
  "text: That isn't your current password.": "Nid hwnnw yw eich cyfrinair presennol.",
  "text: That isn't your password.": "Nid hwnnw yw eich cyfrinair.",
  "text: That name or email address already has an account.": "Mae cyfrif gan yr enw neu'r cyfeiriad e-bost hwnnw eisoes.",
  "text: That name or email address already has an account. If it's yours, sign in.": "Mae cyfrif gan yr enw neu'r cyfeiriad e-bost hwnnw eisoes. Os mai chi biau ef, mewngofnodwch.",
  "text: That password is too common.": "Mae'r cyfrinair hwnnw'n rhy gyffredin.",
  "text: That time has already passed.": "Mae'r amser hwnnw wedi mynd heibio.",
  "text: That was saved, but the server's reply was lost. Please reload the page.": "Cadwyd hynny, ond collwyd ateb y gweinydd. Ail-lwythwch y dudalen.",
  "text: That was saved, but this page couldn't be brought up to date. {reason}": "Cadwyd hynny, ond nid oedd modd diweddaru'r dudalen hon. {reason}",
  "text: That was saved, but this page is out of date. Please reload it.": "Cadwyd hynny, ond nid yw'r dudalen hon yn gyfredol. Ail-lwythwch hi.",
  "text: That was the same as your earlier try, so it's been saved only once.": "Roedd hynny yr un fath â'ch ymgais gynharach, felly dim ond unwaith y'i cadwyd.",
  "text: That wasn't saved, because the server can't be reached. Please try again.": "Ni chadwyd hynny, gan nad oes modd cyrraedd y gweinydd. Rhowch gynnig arall arni.",
  "text: That wasn't saved, because this has changed since you opened it. Please check it and try again.": "Ni chadwyd hynny, gan fod hwn wedi newid ers i chi ei agor. Gwiriwch ef a rhowch gynnig arall arni.",
  "text: That's already in the glossary.": "Mae hwnnw yn yr eirfa eisoes.",
  "text: The change that this page was checking on was saved after all.": "Cadwyd y newid yr oedd y dudalen hon yn ei wirio wedi'r cyfan.",
  "text: The clocks go forward that night, and skip that time.": "Mae'r clociau'n mynd ymlaen y noson honno, ac yn neidio dros yr amser hwnnw.",
  "text: The form that you sent before this page loaded was saved.": "Cadwyd y ffurflen a anfonoch cyn i'r dudalen hon lwytho.",
  "text: The form was busy, so it didn't take what you typed: “{text}”": "Roedd y ffurflen yn brysur, felly ni dderbyniodd yr hyn a deipioch: “{text}”",
  "text: The form was busy, so your last press didn't count.": "Roedd y ffurflen yn brysur, felly ni wnaeth eich clic diwethaf gyfrif.",
  "text: The password is too long. It can be at most {count} bytes.": "Mae'r cyfrinair yn rhy hir. Gall fod hyd at {count} beit.",
  "text: The password is too long. It can have at most {count} characters.": "Mae'r cyfrinair yn rhy hir. Gall fod hyd at {count} nod.",
  "text: The password is too short. It needs at least {count} characters.": "Mae'r cyfrinair yn rhy fyr. Mae angen o leiaf {count} nod.",
  "text: The server can't be reached. Please try again.": "Nid oes modd cyrraedd y gweinydd. Rhowch gynnig arall arni.",
  "text: The server didn't answer. Please try again.": "Ni atebodd y gweinydd. Rhowch gynnig arall arni.",
  "text: The server isn't answering, so your change may not have been saved. This page will keep checking.": "Nid yw'r gweinydd yn ateb, felly efallai na chadwyd eich newid. Bydd y dudalen hon yn dal i wirio.",
  "text: The server refused that.": "Gwrthododd y gweinydd hynny.",
  "text: The server refused to sign you out, so you may still be signed in.": "Gwrthododd y gweinydd eich allgofnodi, felly efallai eich bod wedi mewngofnodi o hyd.",
  "text: The wording has changed since you opened this job, so nothing was confirmed. Read the changes first.": "Mae'r geiriad wedi newid ers i chi agor y dasg hon, felly ni chadarnhawyd dim. Darllenwch y newidiadau yn gyntaf.",
  "text: There have been too many attempts. Try again later.": "Bu gormod o ymgeisiau. Rhowch gynnig arall arni yn nes ymlaen.",
  "text: There have been too many tries. Please wait a while, and try again.": "Bu gormod o ymgeisiau. Arhoswch ychydig, a rhowch gynnig arall arni.",
  "text: There's no such notice.": "Does dim hysbysiad o'r fath.",
  "text: There's nothing at this address.": "Does dim byd yn y cyfeiriad hwn.",
  "text: There's nothing here.": "Does dim byd yma.",
  "text: These couldn't be put back:": "Nid oedd modd rhoi'r rhain yn ôl:",
  "text: This browser is too old for this page, so parts of it may not work.": "Mae'r porwr hwn yn rhy hen i'r dudalen hon, felly efallai na fydd rhannau ohoni'n gweithio.",
  "text: This changed to “{text}” while you were editing.": "Newidiodd hyn i “{text}” tra oeddech yn golygu.",
  "text: This changed while you were editing.": "Newidiodd hyn tra oeddech yn golygu.",
  "text: This device can't store all of your changes, so keep this page open.": "Ni all y ddyfais hon storio eich holl newidiadau, felly cadwch y dudalen hon ar agor.",
  "text: This form hasn't finished loading. Please try again.": "Nid yw'r ffurflen hon wedi gorffen llwytho. Rhowch gynnig arall arni.",
  "text: This is required.": "Mae angen hwn.",
  "text: This isn't valid.": "Nid yw hyn yn ddilys.",
  "text: This link has been used or has expired.": "Mae'r ddolen hon wedi'i defnyddio neu wedi dod i ben.",
  "text: This may already have been saved. Please check once you have a connection, and then say which.": "Efallai fod hyn wedi'i gadw eisoes. Gwiriwch pan fydd gennych gysylltiad, ac yna nodwch pa un.",
  "text: This may or may not have been saved. Please check.": "Nid yw'n sicr a gadwyd hyn. Gwiriwch.",
  "text: This notice has a blank title or text. Correct that before you copy it.": "Mae teitl neu destun yr hysbysiad hwn yn wag. Cywirwch hynny cyn ei gopïo.",
  "text: This notice is already archived.": "Mae'r hysbysiad hwn wedi'i archifo eisoes.",
  "text: This notice is archived. An editor has to restore it first.": "Mae'r hysbysiad hwn wedi'i archifo. Rhaid i olygydd ei adfer yn gyntaf.",
  "text: This notice isn't archived.": "Nid yw'r hysbysiad hwn wedi'i archifo.",
  "text: This notice isn't on the public page.": "Nid yw'r hysbysiad hwn ar y dudalen gyhoeddus.",
  "text: This notice isn't public or scheduled.": "Nid yw'r hysbysiad hwn yn gyhoeddus nac wedi'i amserlennu.",
  "text: This notice isn't scheduled.": "Nid yw'r hysbysiad hwn wedi'i amserlennu.",
  "text: This notice's time to come down has just passed, so nothing was done.": "Mae'r amser i dynnu'r hysbysiad hwn i lawr newydd fynd heibio, felly ni wnaed dim.",
  "text: This page changed as it loaded, so nothing was done. Please try again.": "Newidiodd y dudalen hon wrth lwytho, felly ni wnaed dim. Rhowch gynnig arall arni.",
  "text: This page changed before you could answer “{text}”": "Newidiodd y dudalen hon cyn i chi allu ateb “{text}”",
  "text: This page couldn't be brought up to date. It will keep trying.": "Nid oedd modd diweddaru'r dudalen hon. Bydd yn dal i geisio.",
  "text: This page did not load fully.": "Ni lwythodd y dudalen hon yn llawn.",
  "text: This page has changed, and your text may not have been saved. You had typed: “{text}”": "Mae'r dudalen hon wedi newid, ac efallai na chadwyd eich testun. Roeddech wedi teipio: “{text}”",
  "text: This page is finding out whether this was saved.": "Mae'r dudalen hon yn gwirio a gadwyd hyn.",
  "text: This page is out of date. Please reload it.": "Nid yw'r dudalen hon yn gyfredol. Ail-lwythwch hi.",
  "text: This pair has already been confirmed.": "Mae'r pâr hwn wedi'i gadarnhau eisoes.",
  "text: This pair is already published.": "Mae'r pâr hwn wedi'i gyhoeddi eisoes.",
  "text: This site can't send email yet.": "Ni all y wefan hon anfon e-bost eto.",
  "text: This site has no room to save that. Please try again later.": "Does dim lle gan y wefan hon i gadw hynny. Rhowch gynnig arall arni yn nes ymlaen.",
  "text: This wasn't saved. Please send it again.": "Ni chadwyd hwn. Anfonwch ef eto.",
  "text: This wasn't sent, because what you sent before may have been saved.": "Ni anfonwyd hwn, oherwydd efallai fod yr hyn a anfonoch o'r blaen wedi'i gadw.",
  "text: This wasn't sent, because you've continued it in another tab.": "Ni anfonwyd hwn, gan eich bod wedi parhau ag ef mewn tab arall.",
  "text: Those details don't match an account.": "Nid yw'r manylion hynny'n cyfateb i gyfrif.",
  "text: Use theirs": "Defnyddio eu hun nhw",
  "text: Waiting for the server. Please keep this page open.": "Yn aros am y gweinydd. Cadwch y dudalen hon ar agor.",
  "text: What you had typed here has been put back.": "Mae'r hyn a deipioch yma wedi'i roi'n ôl.",
  "text: You aren't allowed to do that.": "Does gennych chi ddim hawl i wneud hynny.",
  "text: You don't have enough storage left for that.": "Does gennych chi ddim digon o le storio ar ôl ar gyfer hynny.",
  "text: You don't have permission to do that.": "Does gennych chi ddim caniatâd i wneud hynny.",
  "text: You no longer have this job.": "Nid yw'r dasg hon gennych mwyach.",
  "text: You removed a row.": "Rydych wedi dileu rhes.",
  "text: You sign in with your organization's account, so you can't add another way to sign in.": "Rydych yn mewngofnodi gyda chyfrif eich sefydliad, felly ni allwch ychwanegu ffordd arall o fewngofnodi.",
  "text: You typed this earlier, and it hasn't been saved.": "Fe deipioch hwn yn gynharach, ac nid yw wedi'i gadw.",
  "text: You typed this in another tab, and it hasn't been saved.": "Fe deipioch hwn mewn tab arall, ac nid yw wedi'i gadw.",
  "text: You're signed in now. Please try again.": "Rydych wedi mewngofnodi nawr. Rhowch gynnig arall arni.",
  "text: You're signed out on this device. Waiting for the server.": "Rydych wedi allgofnodi ar y ddyfais hon. Yn aros am y gweinydd.",
  "text: Your earlier try may have been saved, so this one wasn't sent. Please check, and try again if you still need to.": "Efallai fod eich ymgais gynharach wedi'i chadw, felly ni anfonwyd hon. Gwiriwch, a rhowch gynnig arall arni os oes angen.",
  "text: Your earlier try was saved, so this one wasn't sent. Please check.": "Cadwyd eich ymgais gynharach, felly ni anfonwyd hon. Gwiriwch.",
  "text: Your last change may not have been saved before you left. Please check.": "Efallai na chadwyd eich newid diwethaf cyn i chi adael. Gwiriwch.",
  "text: Your last change wasn't saved before you left.": "Ni chadwyd eich newid diwethaf cyn i chi adael.",
  "text: the request is too large": "Mae'r cais yn rhy fawr.",
  "text: {reason} An earlier try may have been saved, so please check.": "{reason} Efallai fod ymgais gynharach wedi'i chadw, felly gwiriwch."
}
