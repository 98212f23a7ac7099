// Starts the server, which embeds the built page. Its settings are HOST, PORT, HOSTS, DATA,
// STET_BEHIND_PROXY, ADMIN_EMAIL, ADMIN_PASSWORD and those in mail_settings.stet.

import cores
import settings
import system
import server/backend
import server/built_page
import server/compression
import server/config
import server/earlier_pages
import server/http
import server/members
import server/password_reset
import server/private_rows
import server/saved_state
import ./access
import ./drafting
import ./people
import ./privacy
import ./promises
import ./publishing
import ./routes
import ./saving
import ./state { database }
import ./timers
import ./translating

// Only these can look inside a draft, and `access.open` takes someone who is signed in.
claim never uses private_rows.read_as except [
  access.open,
  access.notice_that_is_due,
  state.State.rules,
  state.State.invariants,
]

claim never uses access.notice_that_is_due except [timers.carry_out]

// `State.rules` can't see a request, so these changes are left to the mutations that
// promises.stet ties to what was sent. package.stet stops other code from calling those mutations.
claim never uses state.State.put_notice except [saving.save_content, saving.save_timed]

// A saved notice is a private row, so this stops a new method of State from writing one.
claim never uses private_rows.Private.new except [state.State.put_notice, saving.record]

claim never uses saving.save_content except [
  saving.save,
  drafting.draft,
  drafting.make_copy,
  drafting.revise,
  drafting.set_details,
  publishing.publish,
  translating.confirm,
]

claim never uses saving.save_timed except [timers.carry_out]
claim never uses state.State.put_up except [publishing.put_up]
claim never uses publishing.put_up except [publishing.publish, timers.carry_out]
claim never uses state.State.take_down except [publishing.take_down, timers.carry_out]
claim never uses state.State.keep_up_until except [publishing.schedule, publishing.set_down_time]

// Only these record who sent an invitation, or withdraw those of someone who stops being an admin.
claim never uses password_reset.invite except [people.Invitation.save]
claim never uses members.set_role except [people.Invitation.save, people.set_role]
claim never uses members.disable except [people.set_disabled]
claim never uses members.remove_account

fn main() {
  system.private_file_modes()  // so that this machine's other users can't read what it saves
  host = settings.host("HOST") else "127.0.0.1"
  port = settings.port("PORT") else 8080
  routes.config().validate(host)  // so that a bad setting stops it before it upgrades the data
  var page = built_page.load()
  with saved_state.Store = database.open(state.store_options) {
    // After a deploy, a returning visitor then downloads only what has changed in the scripts.
    earlier_pages.remember(edit page, database.upload_folder().path)
    people.add_first_admin()

    // Up to four cores serve requests. They share what's provided above, and each has its own
    // copy of anything that's created inside this call (stet doc SERVICE.cores).
    cores.each(config.core_count(port), _ => {
      http.serve(
        host,
        port,
        routes.config(),
        routes.identify,
        backend.error_response,
        store: database.upkeep(),
        router => {
          routes.add(edit router)

          router.public_page("GET /*", page)
          router.health("/healthz", () => true)
        },
        order: compression.Gzipped(),
      )
    })
  }
}
