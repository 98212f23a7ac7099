// The page. Each screen is a view with an address. To add one, write it in a file of its own and
// import that file here.
import calls { CallError }
import messages
import site
import ./layout { PublicFrame, PublicLayout }
import ./account_screen
import ./all_notices_screen
import ./board_screen
import ./draft_screen
import ./glossary_screen
import ./job_screen
import ./notice_screen
import ./people_screen
import ./public_screens
import ./refusals
import ./reset_screens
import ./sign_in { SignInForm }

const config = site.Config { language: "en-GB" }

table Say        | text: Literal? {
  to_public_page | `Go to the public notices`
}

Say is translated

// This takes a screen's place if there's no such address, or if a query that the screen awaits is
// refused.
view ErrorPage(error: CallError) at else in PublicLayout {
  // If a session has just ended, the layout is already offering a sign-in.
  if error.kind is :signed_out and not Server.session_ended {
    <PublicFrame><SignInForm/></PublicFrame>
  } else {
    <div class="empty">
      <h2>{error.message}</h2>
      <a href="/">{say(:to_public_page)}</a>
    </div>
  }
}
