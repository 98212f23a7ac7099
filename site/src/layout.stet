// What the screens share.
import avatar { Avatar }
import drafts
import icons { Icon }
import locale
import messages
import router
import widgets/dialog
import widgets/toasts
import ../../src/account
import ./names
import ./sign_in { SignInAgain }

table Say       | text: Literal? {
  sign_in_again | `Sign in again`
  board         | `Board`
  public_page   | `Public page`
  staff         | `Staff`
  glossary      | `Glossary`
  all_notices   | `All notices`
  people        | `People`
  your_account  | `Your account`
  sign_out      | `Sign out`
}

Say is translated

// Goes around every screen.
pub view Layout(children: view()) {
  <title>{names.app()}</title>
  if Server.session_ended { <SignInAgain/> }

  // An invisible screen keeps its typing and its scroll position.
  <div class.signed-out={Server.session_ended}>children()</div>
  <dialog.ConfirmDialog/>
  <toasts.ToastList/>

  // The last title wins, and the screen's may be private.
  if Server.session_ended { <title>{say(:sign_in_again)}</title> }
}

// Goes around the visitors' screens.
pub view PublicLayout(children: view()) in Layout { <PublicFrame>children()</PublicFrame> }

// Its heading is in both languages, whichever the page is in.
pub view PublicFrame(children: view()) {
  <header class="masthead">
    <div>
      <h1>
        <a href="/">
          <span lang="cy">"Hysbysiadau cyhoeddus"</span><span lang="en">"Public notices"</span>
        </a>
      </h1>
      <nav><LanguageLink/><a href="/board">{say(:staff)}</a></nav>
    </div>
  </header>
  <main class="flow public">children()</main>
}

// Goes around the screens that need an account.
pub view StaffLayout(children: view()) in Layout {
  live me = await Server.account.me()

  task live { await Server.follow_changes() }

  <div class="shell">
    <header>
      <a class="brand" href="/board" aria-label={names.app()}>
        <Icon name={icons.languages}/><span class="wide-only">{names.app()}</span>
      </a>
      <nav>
        <NavLink section="board" icon={icons.square_kanban} label={say(:board)}/>
        <NavLink section="all" icon={icons.files} label={say(:all_notices)}/>
        <NavLink section="glossary" icon={icons.book_open} label={say(:glossary)}/>
        if @me.duties.has(:manage_people) {
          <NavLink section="people" icon={icons.users} label={say(:people)}/>
        }
        <a href="/"><Icon name={icons.globe}/>{say(:public_page)}</a>
      </nav>
      <div class="row">
        <LanguageLink/>
        <a class="me" href="/account" aria-label={say(:your_account)}>
          <Avatar name={@me.name}/>
          <span class="wide-only">{@me.name}<small>{names.role(@me.role)}</small></span>
        </a>
        <button
          class="ghost icon"
          aria-label={say(:sign_out)}
          title={say(:sign_out)}
          on.click={Server.sign_out("/")}
        >
          <Icon name={icons.log_out}/>
        </button>
      </div>
    </header>
    <main class="flow">
      children()
      <drafts.UnsavedDrafts/>
    </main>
  </div>
}

// It's in the language that it leads to, so that whoever needs it can read it.
view LanguageLink() {
  // The server draws the first screen without its fragment, so a link there would lose the code.
  var is_in_browser = false

  task notice_the_browser { @is_in_browser = true }

  if router.segments().first() == "reset" and not @is_in_browser { return }
  if locale.language() == "cy" {
    <a href={here_in("en-GB")} lang="en" hreflang="en">"English"</a>
  } else {
    <a href={here_in("cy")} lang="cy" hreflang="cy">"Cymraeg"</a>
  }
}

// The whole of this address, since a mailed link's code is in its fragment.
fn here_in(language: Str) -> Href {
  (here, fragment) = (router.with_current_query("?lang={language}"), router.fragment())
  if fragment.is_empty() { here } else { "{here}#{fragment}" }
}

view NavLink(section: Str, icon: icons.Drawing, label: Str) {
  <a href="/{section}" aria-current={if router.segments().first() == section { "page" }}>
    <Icon name={icon}/>
    {label}
  </a>
}

// An input and its label. If what's typed is refused, Stet puts the reason after the label, inside
// the div.
pub view Field(label: Str, ...input) {<div><label>{label} <input .../></label></div>}
